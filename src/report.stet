// Lays out the results for people to read, or for a spreadsheet.
import csv
import unicode
import ./marks { Points }
import ./notes { Note }
import ./numbers { show, show_on_step }
import ./results { StudentResult, TeamResult }

pub fn text(teams: [TeamResult]) -> Text {
  (teams.map(team => team_text(team)) + [summary(teams)]).join("\n")
}

pub fn spreadsheet(teams: [TeamResult]) -> Text {
  // No cell can run as a formula. If one has a semicolon, its whole row is put in quotes.
  var writer = csv.Writer.for_people(',', line_ending: :lf)
  writer.write_row(["Team", "Team mark", "Student", "Score", "Mark", "Grade", "Hangs on", "Notes"])
  for team in teams {
    for student in team.students {
      writer.write_row([
        team.name,
        show(team.mark),
        student.name,
        "{student.score}",
        show(student.mark),
        student.grade else "",
        swings_text(student),
        notes_text(student),
      ])
    }
  }

  writer.take_text()
}

fn summary(teams: [TeamResult]) -> Text {
  total = teams.sum(team => team.students.size)
  flagged = teams.sum(team => team.students.count(student => not student.swings.is_empty()))
  confirmed = teams.sum(team => {
    team.students.count(student => not student.swings.is_empty() and student.is_confirmed())
  })

  aside = if confirmed > 0 { " ({confirmed} confirmed)" } else { "" }
  "Grades that hang on one person's form: {flagged} of {total}{aside}\n"
}

fn team_text(team: TeamResult) -> Text {
  var header: List<Text> = ["Student", "Score", "Mark"]
  if team.students.any(student => student.grade is not none) { header.push("Grade") }
  var rows: List<List<Text>> = [header + ["Notes"]]
  for student in team.students {
    var row: List<Text> = [student.name, "{student.score}", show_on_step(student.mark, team.step)]
    if student.grade is some(grade) { row.push(grade) }
    rows.push(row + [notes_text(student)])
  }

  var limits = "limits {show(team.lowest)} to {show(team.highest)}"
  match team.standing {
    :unaffected => {}
    :protected(pass) => limits.add(", pass mark {show(pass)}")
    :below(pass) => limits.add(", below the pass mark {show(pass)}")
  }

  var section = "Team {team.name}: {show(team.mark)} ({limits})\n"
  section.add(unicode.format_table(rows, [:left, :right, :right]))
  if team.students.size == 2 { section.add("Ratings can't move marks in a team of two.\n") }
  for student in team.students {
    if student.swings.is_empty() { continue }
    sign = if student.is_confirmed() { "=" } else { "!" }
    section.add(
      "{sign} {student.name} has {outcome(student.mark, student.grade)}, but would get {swings_text(student)}\n"
    )
  }

  section
}

fn outcome(mark: Points, grade: Text?) -> Text {
  if grade is some(name) { "{show(mark)} ({name})" } else { show(mark) }
}

fn swings_text(student: StudentResult) -> Text {
  student.swings
    .map(swing => "{outcome(swing.mark, swing.grade)} without {swing.rater}'s form")
    .join(", ")
}

fn notes_text(student: StudentResult) -> Text {
  student.notes.map(note => note_text(note)).join("; ")
}

fn note_text(note: Note) -> Text {
  match note {
    :at_upper_limit => "at the upper limit"
    :at_lower_limit => "at the lower limit"
    :at_pass_mark => "at the pass mark"
    :lost_tie(winner) => "tied with {winner}, who's listed first"
    :no_form => "rated no teammates"
    :gave_only_zeros => "gave only zeros, counted as equal"
    :left_blanks(count) => "left {count.with_noun("teammate", "teammates")} unrated"
    :set_aside(reason) => "form set aside ({reason})"
    :fixed(reason) => "fixed ({reason})"
    :confirmed(reason) => "confirmed ({reason})"
    :confirmation_lapsed(mark) => "confirmation of {show(mark)} lapsed"
    :was(mark, grade) => "was {outcome(mark, grade)}"
    :would_pass_unrated => "would pass with no ratings"
  }
}
