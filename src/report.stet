// Lays out the results for people to read.
import unicode
import ./numbers { show }
import ./results { Note, StudentResult, TeamResult }

pub fn text(teams: [TeamResult]) -> Text { teams.map(team => team_text(team)).join("\n") }

fn team_text(team: TeamResult) -> Text {
  var header: List<Text> = ["Student", "Score", "Mark"]
  if team.students.any(student => student.grade is not none) { header.push("Grade") }
  var rows: List<List<Text>> = [header + ["Notes"]]
  for student in team.students {
    var row: List<Text> = [student.name, "{student.score}", show(student.mark)]
    if student.grade is some(grade) { row.push(grade) }
    rows.push(row + [notes_text(student)])
  }

  var section =
    "Team {team.name}: {show(team.mark)} (limits {show(team.lowest)} to {show(team.highest)})\n"
  section.add(unicode.format_table(rows, [:left, :right, :right]))
  if team.students.size == 2 { section.add("Ratings can't move marks in a team of two.\n") }
  section
}

fn notes_text(student: StudentResult) -> Text {
  student.notes.map(note => note_text(note)).join("; ")
}

fn note_text(note: Note) -> Text {
  match note {
    :at_upper_limit => "at the upper limit"
    :at_lower_limit => "at the lower limit"
    :lost_tie(winner) => "tied with {winner}, who's listed first"
    :no_form => "rated no teammates"
    :gave_only_zeros => "gave only zeros, counted as equal"
    :left_blanks(count) => "left {count.with_noun("teammate", "teammates")} unrated"
  }
}
