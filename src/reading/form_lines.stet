// Reads a team's students and their forms, such as `Ann: - 4 3`.
import ../forms { Form }
import ../numbers
import ./lines { Entry, Line, may_have_setting, with_plain_spaces }
import ./names { Names }

// `members` is the roster's lines that have a student's name.
pub fn read(roster: [Line], members: [Entry], edit student_names: Names) -> List<Form> {
  claim if succeeds { not may_have_setting(roster) }
  claim if succeeds {
    result.size == members.size and every form in result { form.size == members.size }
  }

  add_students(roster, edit student_names) catch stray {
    // The team's size is in doubt, so the ratings above this line are judged, but not counted.
    for member in members {
      if member.line < stray.line { _ = read_ratings(member) }
    }

    fail stray
  }

  members.map(member => read_form(member, members))
}

// Fails at the first line that's neither a new student's nor a decision.
fn add_students(roster: [Line], edit student_names: Names) {
  claim if succeeds { not may_have_setting(roster) }

  for line in roster {
    match line {
      :named(member) =>
        student_names.add(member, ". If these are two people, add their student numbers")
      :decision(_, _) => {}
      :setting(_, _) => fail line.mistake("settings go before the first team")
      :unreadable(_, _, flaw) => fail line.mistake(flaw.message)
    }
  }
}

// This is none for a missing form.
fn read_ratings(member: Entry) -> Form? {
  if member.value.equals_no_case_ascii("missing") { return none }

  numbers.read_form(with_plain_spaces(member.value)) catch e {
    fail member.mistake(
      "'{e.word}' isn't a rating. Write a number such as 4 or 2.5, or - for a blank"
    )
  }
}

fn read_form(member: Entry, members: [Entry]) -> Form {
  form = read_ratings(member) else return forms.missing_form(members.size)
  if form.size != members.size {
    found = form.size.with_noun("rating", "ratings")
    fail member.mistake(
      "{member.label} has {found} for a team of {members.size} ({lines_of(members)}). "
        + "Write one for each member, with - for a blank or a self-rating, or write 'missing'"
    )
  }

  form
}

// This shows up a mistyped heading, which is counted as a student of the team above.
fn lines_of(members: [Entry]) -> Text {
  require members.size > 0

  (first, last) = (members[0].line, members[members.size - 1].line)
  if first == last { "line {first}" } else { "lines {first} to {last}" }
}
