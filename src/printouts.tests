// Writes out what the program should print for a drawn course, from the model and README.md. It
// calls none of the program's code.
import random
import ./courses { DrawnCourse, DrawnStudent, DrawnTeam, Outcome }
import ./model { Fraction }

// All that's said of one student.
type Row { name: Text, score: Text, mark: Int, hangs_on: Text, is_confirmed: Bool, notes: Text }

fn rows_of(drawn: DrawnCourse, team: DrawnTeam) -> List<Row> {
  outcomes = drawn.outcomes(team) else panic("a refused course isn't printed")
  marks = outcomes.map(outcome => outcome.mark)
  scores = model.scores_of(team.forms())
  List.filled_by(marks.size, at => Row {
    name: team.students[at].name,
    score: three_places(scores[at]),
    mark: marks[at],
    hangs_on: outcomes[at].swings
      .map(((rater, mark)) => "{graded(drawn, mark)} without {rater}'s form")
      .join(", "),
    is_confirmed: team.students[at].confirmed == marks[at],
    notes: (
      mark_notes(drawn, team, scores, marks, at)
        + form_notes(team, at)
        + decision_notes(drawn, team.students[at], outcomes[at])
        + pass_notes(drawn, team, marks[at], at)
    ).join("; "),
  })
}

fn three_places(score: Fraction) -> Text {
  thousandths = (2000 * score.top + score.bottom) / (2 * score.bottom)
  "{thousandths / 1000}.{(thousandths % 1000).zero_pad(3)}"
}

fn graded(drawn: DrawnCourse, mark: Int) -> Text {
  match drawn.grade(mark) {
    some(grade) => "{drawn.shown(mark)} ({grade})"
    none => drawn.shown(mark)
  }
}

fn mark_notes(
  drawn: DrawnCourse,
  team: DrawnTeam,
  scores: [Fraction],
  marks: [Int],
  at: Int,
) -> List<Text> {
  (low, high) = drawn.policy.limits(team.mark)
  var notes = List<Text>()
  if marks[at] == high { notes.push("at the upper limit") }
  if marks[at] == low { notes.push("at the lower limit") }
  if marks[at] == drawn.policy.pass_for(team.mark) { notes.push("at the pass mark") }

  // Only those above are looked at, since the note says that the winner is listed first.
  for above in 0..at {
    if team.students[above].fixed is not none or team.students[at].fixed is not none { continue }
    if scores[above] == scores[at] and marks[above] != marks[at] {
      return notes + ["tied with {team.students[above].name}, who's listed first"]
    }
  }

  notes
}

fn form_notes(team: DrawnTeam, rater: Int) -> List<Text> {
  var given = List<Int>(), blanks = 0
  for rated, rating in team.students[rater].form {
    if rated == rater { continue }
    if rating is some(number) { given.push(number) } else { blanks += 1 }
  }

  if team.students[rater].is_set_aside { return ["form set aside (late)"] }
  if team.students.size == 1 { return [] }
  if given.is_empty() { return ["rated no teammates"] }
  if given.sum() == 0 { return ["gave only zeros, counted as equal"] }
  match blanks {
    0 => []
    1 => ["left 1 teammate unrated"]
    else => ["left {blanks} teammates unrated"]
  }
}

fn decision_notes(drawn: DrawnCourse, student: DrawnStudent, outcome: Outcome) -> List<Text> {
  var notes = List<Text>()
  if student.fixed is not none { notes.push("fixed (viva)") }
  if student.confirmed == outcome.mark {
    notes.push("confirmed (logs)")
  } else if student.confirmed is some(mark) {
    notes.push("confirmation of {drawn.shown(mark)} lapsed")
  }

  if outcome.unmoderated != outcome.mark { notes.push("was {graded(drawn, outcome.unmoderated)}") }
  notes
}

fn pass_notes(drawn: DrawnCourse, team: DrawnTeam, mark: Int, at: Int) -> List<Text> {
  pass = drawn.policy.rounded_pass() else return []
  no_forms = team.students.map(_ => List<Int?>.filled(team.students.size, none))
  unrated = model.marks_with(no_forms, team.fixed(), team.mark, drawn.policy)
    else panic("ratings don't decide whether there are marks")
  if mark < pass <= unrated[at] { ["would pass with no ratings"] } else { [] }
}

// A mark in the table has as many decimal places as the step.
fn in_column(drawn: DrawnCourse, mark: Int) -> Text {
  step = drawn.shown(drawn.policy.step)
  places = (step.cut('.').1 else "").size
  shown = drawn.shown(mark)
  (whole, fraction) = shown.cut('.')
  if places == 0 { shown } else { "{whole}.{(fraction else "").pad_end(places, '0')}" }
}

// The score and the mark are on the right of their columns.
fn lined_up(cells: [List<Text>]) -> List<Text> {
  cells.map(row => {
    var line = ""
    for column, cell in row {
      width = cells.map(other => other[column].size).max() else 0
      line.add(if column is 1 | 2 { cell.pad_start(width) } else { cell.pad_end(width) })
      line.add("  ")
    }

    copy line.trim_end()
  })
}

fn section(drawn: DrawnCourse, team: DrawnTeam, rows: [Row]) -> List<Text> {
  var cells: List<List<Text>> = [["Student", "Score", "Mark", "Grade", "Notes"]]
  for row in rows {
    cells.push([
      row.name,
      row.score,
      in_column(drawn, row.mark),
      drawn.grade(row.mark) else "",
      row.notes,
    ])
  }

  if drawn.bands.is_empty() {
    for edit row in cells { row.remove(3) }
  }

  (low, high) = drawn.policy.limits(team.mark)
  pass = if drawn.policy.rounded_pass() is some(mark) and team.mark < mark {
    ", below the pass mark {drawn.shown(mark)}"
  } else {
    drawn.policy.pass_for(team.mark).map(mark => ", pass mark {drawn.shown(mark)}") else ""
  }

  limits = "limits {drawn.shown(low)} to {drawn.shown(high)}{pass}"
  var lines: List<Text> = ["Team {team.name}: {drawn.shown(team.mark)} ({limits})"]
  lines.append(lined_up(cells))
  if rows.size == 2 { lines.push("Ratings can't move marks in a team of two.") }
  for row in rows {
    if row.hangs_on == "" { continue }
    sign = if row.is_confirmed { "=" } else { "!" }
    lines.push("{sign} {row.name} has {graded(drawn, row.mark)}, but would get {row.hangs_on}")
  }

  lines
}

pub fn report(drawn: DrawnCourse) -> Text {
  var text = "", flagged = 0, confirmed = 0, students = 0
  for team in drawn.teams {
    rows = rows_of(drawn, team)
    text.add("{section(drawn, team, rows).join("\n")}\n\n")
    flagged += rows.count(row => row.hangs_on != "")
    confirmed += rows.count(row => row.hangs_on != "" and row.is_confirmed)
    students += rows.size
  }

  text.add("Grades that hang on one person's form: {flagged} of {students}")
  if confirmed == 0 { "{text}\n" } else { "{text} ({confirmed} confirmed)\n" }
}

pub fn spreadsheet(drawn: DrawnCourse) -> List<List<Text>> {
  var cells: List<List<Text>> = [
    ["Team", "Team mark", "Student", "Score", "Mark", "Grade", "Hangs on", "Notes"],
  ]
  for team in drawn.teams {
    for row in rows_of(drawn, team) {
      cells.push([
        team.name,
        drawn.shown(team.mark),
        row.name,
        row.score,
        drawn.shown(row.mark),
        drawn.grade(row.mark) else "",
        row.hangs_on,
        row.notes,
      ])
    }
  }

  cells
}

// A comparison shows nothing about a line that the drawn courses never have.
test "drawn courses are often accepted, and have every kind of line" {
  var rng = random.new(3)
  drawn = List.filled_by(200, _ => courses.draw(edit rng))
  reports = drawn.filter(course => course.refusal() is none).map(course => report(course))
  expect 100 <= reports.size <= 190
  for words in [
    "at the upper limit",
    "at the lower limit",
    "at the pass mark",
    "below the pass mark",
    "would pass with no ratings",
    "tied with",
    "rated no teammates",
    "gave only zeros",
    "1 teammate unrated",
    "2 teammates unrated",
    "form set aside",
    "confirmed (logs)",
    "lapsed",
    "fixed (viva)",
    "\n= ",
    "; was ",
    "team of two",
    "Mark  Notes",
    ") without",
    "'s form, ",
  ] {
    expect (words, reports.count(text => text.contains(words)) >= 10) == (words, true)
  }
}
