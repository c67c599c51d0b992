// Reads a course file, which has the settings and then each team. README.md describes it.
import unicode
import ./forms { Form }
import ./grades { Band, Grades }
import ./marks { Mark, Rules, Step }
import ./numbers
import ./scores

pub data Course { rules: Rules, grades: Grades, teams: List<Team> }

pub data Team { name: Text, line: Int, mark: Mark, students: List<Text>, forms: List<Form> }
  where students.size > 0, forms.size == students.size, scores.is_square(forms)

// Something in the file that the instructor has to mend.
pub data Mistake { line: Int, message: Text }

// A line of the form `label: value`.
type Entry { line: Int, label: Text, value: Text }

table Setting | label: Str {
  step        | "step"
  max_up      | "max up"
  max_down    | "max down"
  out_of      | "out of"
  grades      | "grades"
}

pub fn read(text: Str) -> Course {
  entries = read_entries(text)
  starts = List.filled_by(entries.size, at => at).filter(at => entries[at].team_name() is not none)
  first = starts.first() else fail Mistake {
    line: max(text.lines().size, 1),
    message: "the file has no line such as 'team Red: 68'",
  }

  rules = read_rules(entries[..first], entries[first])
  grades_entry = entries[..first].first_where(entry => entry.setting() == :grades)
  course_grades = if grades_entry is some(entry) { read_grades(entry, rules) } else { Grades {} }

  var teams = List<Team>(), team_names = Names {}, student_names = Names {}
  for at, start in starts {
    end = starts.get(at + 1) else entries.size
    team_names.add(entries[start], "")
    for member in entries[start + 1..end] {
      if member.setting() is not none { fail member.mistake("settings go before the first team") }
      student_names.add(member, ". If these are two people, add their student numbers")
    }

    teams.push(read_team(entries[start], entries[start + 1..end], rules))
  }

  Course { rules, grades: course_grades, teams }
}

fn read_entries(text: Str) -> List<Entry> {
  var entries = List<Entry>(), is_in_team = false
  for index, raw in text.trim_prefix("\u{feff}").lines() {
    line = index + 1
    content = unicode.trim(raw)
    if content.is_empty() or content.starts_with("#") { continue }

    (before, some(after)) = cut_label(content, is_in_team)
      else fail Mistake { line, message: "expected a name and a colon, as in 'Ann: - 4 3'" }

    entry = Entry { line, label: tidy(before), value: tidy(after) }
    if entry.label.is_empty() { fail entry.mistake("there's no name before the colon") }
    if "{entry.label}{entry.value}".chars.any(char => char.is_unsafe_to_print()) {
      fail entry.mistake("this line has an invisible control character")
    }

    if entry.team_name() is not none { is_in_team = true }
    entries.push(entry)
  }

  entries
}

// Any name may have colons. A team's or a student's comes before the colon that ends the label, but
// the names of grades come after it.
fn cut_label(content: Str, is_in_team: Bool) -> (Str, Str?) {
  (label, value) = content.cut(':')
  is_grades = unicode.trim(label).equals_no_case_ascii(Setting.grades.label)
    and not (is_in_team and is_name_and_form(value else ""))
  if is_grades { (label, value) } else { content.cut_last(':') }
}

// Tells a student's line such as `grades: Ann: - 1 0` from a misplaced `grades: 2:1 60, 2:2 0`.
fn is_name_and_form(text: Str) -> Bool {
  (name, some(form)) = tidy(text).cut_last(':') else return false
  if name.has(',') or not form.starts_with(" ") { return false }
  _ = numbers.read_form(form) catch _ { return form.trim().equals_no_case_ascii("missing") }
  true
}

fn tidy(text: Str) -> Text { unicode.trim(text).words().list().join(" ") }

fn Entry.mistake(self, message: Str) -> Mistake { Mistake { line: @line, message } }

fn Entry.team_name(self) -> Text? {
  (keyword, name) = @label.cut(' ')
  if keyword.equals_no_case_ascii("team") { name else "" } else { none }
}

fn Entry.setting(self) -> Setting? {
  Setting.all.first_where(setting => @label.equals_no_case_ascii(setting.label))
}

fn Entry.number(self) -> Mark {
  numbers.read_mark(@value) else fail @mistake(
    "expected a number from 0 to 1000000 with at most 4 decimal places, not '{@value}'"
  )
}

// The line on which each name was first seen.
type Names { lines: Map<Text, Int> = Map() }

fn Names.add(edit self, entry: Entry, advice: Str) {
  key = unicode.name_key(entry.label)
  if @lines.get(key) is some(earlier) {
    fail entry.mistake("'{entry.label}' is already on line {earlier}{advice}")
  }

  @lines[key] = entry.line
}

fn read_rules(entries: [Entry], first_team: Entry) -> Rules {
  var step: Step = 1, out_of: Mark = 100, max_up: Mark? = none, max_down: Mark? = none
  var seen = Names {}
  for entry in entries {
    setting = entry.setting() else {
      known = Setting.all.map(setting => setting.label).join(", ")
      fail entry.mistake("'{entry.label}' isn't a team or a setting ({known})")
    }

    seen.add(entry, "")
    match setting {
      :step => step = Step.of(entry.number()) else fail entry.mistake("the step can't be 0")
      :max_up => max_up = entry.number()
      :max_down => max_down = entry.number()
      :out_of => out_of = entry.number()
      :grades => {}  // These are read once the top mark is known.
    }
  }

  // The limits have no default, since they're the course's policy.
  (some(up), some(down)) = (max_up, max_down)
    else fail first_team.mistake("set both 'max up' and 'max down' before the first team")

  Rules { step, max_up: up, max_down: down, out_of }
}

fn read_grades(entry: Entry, rules: Rules) -> Grades {
  var bands = List<Band>()
  for item in entry.value.split(',') {
    (name, number) = item.trim().cut_last(' ')
    lowest = numbers.read_mark(number else "") else fail entry.mistake(
      "expected each grade's name and lowest mark, as in 'grades: A 70, B 60, F 0'"
    )

    if lowest > rules.out_of {
      fail entry.mistake("grade {name} is above the top mark, {numbers.show(rules.out_of)}")
    }

    if bands.any(
      band => band.lowest == lowest or unicode.name_key(band.name) == unicode.name_key(name)
    ) {
      fail entry.mistake("'{item.trim()}' repeats the name or the mark of another grade")
    }

    bands.push(Band { name, lowest })
  }

  if not bands.any(band => band.lowest == 0) {
    fail entry.mistake("the lowest grade has to start at 0")
  }

  Grades { bands }
}

fn read_team(heading: Entry, members: [Entry], rules: Rules) -> Team {
  name = heading.team_name() else panic("a heading names a team")
  if name.is_empty() {
    fail heading.mistake("the team needs a name, as in 'team Red: 68'")
  }

  if members.is_empty() { fail heading.mistake("team {name} has no students") }

  mark = heading.number()
  if mark > rules.out_of {
    fail heading.mistake(
      "the mark is {heading.value}, but marks are out of {numbers.show(rules.out_of)}"
    )
  }

  Team {
    name,
    line: heading.line,
    mark,
    students: members.map(member => member.label),
    forms: members.map(member => read_form(member, members.size)),
  }
}

fn read_form(member: Entry, team_size: Size) -> Form {
  if member.value.equals_no_case_ascii("missing") { return forms.missing_form(team_size) }

  form = numbers.read_form(member.value) catch e {
    fail member.mistake(
      "'{e.word}' isn't a rating. Write a number such as 4 or 2.5, or - for a blank"
    )
  }

  if form.size != team_size {
    found = form.size.with_noun("rating", "ratings")
    fail member.mistake(
      "{member.label} has {found} for a team of {team_size}. Write one for each member, "
        + "with - for a blank or a self-rating, or write 'missing'"
    )
  }

  form
}
