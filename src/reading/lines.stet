// Splits a course file into teams and lines, drops the comments, and tells what kind each line is.
// Nothing is refused here, since a line above may have a mistake that's still to be found.
import unicode
import ../marks { Mark }
import ../numbers

// Something in the file that the instructor has to mend.
pub data Mistake { line: Int, message: Text }

pub data Outline { above_teams: List<Line> = [], sections: List<Section> = [] }

// A team's heading, and the lines from there to the next one.
pub data Section { team_name: Text, heading: Entry, roster: List<Line> = [] }

// A decision's text is all that follows `moderate`, since it takes the team's names to tell where
// the student's ends.
pub type Line =
  | setting(Setting, Entry)
  | named(Entry)  // Any other label, which in a team is a student's name.
  | decision(line: Int, text: Text)
  | unreadable(line: Int, text: Text, flaw: Flaw)

// A line of the form `label: value`.
pub data Entry { line: Int, label: Text, value: Text }

pub table Flaw | message: Str {
  control      | "this line has an invisible control character"
  no_colon     | "expected a name and a colon, as in 'Ann: - 4 3'"
  no_name      | "there's no name before the colon"
}

pub table Setting | label: Str {
  step            | "step"
  max_up          | "max up"
  max_down        | "max down"
  out_of          | "out of"
  grades          | "grades"
  pass_mark       | "pass mark"
}

// Files that were joined together may each have begun with one of these.
const byte_order_mark: Char = '\u{feff}'

pub fn read(text: Str) -> Outline {
  var outline = Outline {}
  for index, raw in text.lines() {
    line = read_line(index + 1, raw, is_in_team: not outline.sections.is_empty()) else continue
    if line is :named(heading) and name_of_team(heading.label) is some(team_name) {
      outline.sections.push(Section { team_name, heading })
    } else if edit outline.sections.last() is some(section) {
      section.roster.push(line)
    } else {
      outline.above_teams.push(line)
    }
  }

  outline
}

// This is none for a line that's blank, or is all a comment.
fn read_line(line: Int, raw: Str, is_in_team: Bool) -> Line? {
  (content, comment) = cut_comment(trim_line(raw))

  // This goes for comments too, since an editor may show what follows a control as a new line.
  if has_control(content) or has_control(comment) { return :unreadable(line, content, :control) }
  if content.is_empty() or content.starts_with("#") { return none }

  (keyword, rest) = unicode.split_prefix_where(content, char => not char.is_space() and char != ':')
  if keyword.equals_no_case_ascii("moderate") { return :decision(line, tidy(rest)) }

  (label, some(value)) =
    cut_label(content, is_in_team) else return :unreadable(line, content, :no_colon)
  entry = Entry { line, label: tidy(label), value: tidy(value) }
  if entry.label.is_empty() { return :unreadable(line, content, :no_name) }
  if setting_called(entry.label) is some(setting) {
    :setting(setting, entry)
  } else {
    :named(entry)
  }
}

fn trim_line(text: Str) -> Str {
  unicode.trim_where(text, char => char.is_space() or char == byte_order_mark)
}

// After a line's first colon, a space and a `#` begin a comment. What's before them is trimmed as
// it would be with no comment.
fn cut_comment(line: Str) -> (Str, Str) {
  colon = line.find(':') else return (line, "")
  for (at, char) in unicode.char_indices(line) {
    if at > colon and char.is_space() and line[at + char.utf8_size()..].starts_with("#") {
      return (trim_line(line[..at]), line[at..])
    }
  }

  (line, "")
}

fn has_control(text: Str) -> Bool {
  text.chars.any(char => char != '\t' and char.is_unsafe_to_print())
}

// Any name may have colons. A team's or a student's comes before the colon that ends the label, but
// the names of grades come after it.
fn cut_label(content: Str, is_in_team: Bool) -> (Str, Str?) {
  (label, value) = content.cut(':')
  is_grades = unicode.trim(label).equals_no_case_ascii(Setting.grades.label)
    and not (is_in_team and is_name_and_form(value else ""))
  if is_grades { (label, value) } else { content.cut_last(':') }
}

// Tells a student's line such as `grades: Ann: - 1 0` from a misplaced `grades: 2:1 60, 2:2 0`.
fn is_name_and_form(text: Str) -> Bool {
  (name, some(form)) = with_plain_spaces(text).cut_last(':') else return false
  if name.has(',') or not form.starts_with(" ") { return false }
  _ = numbers.read_form(form) catch _ { return form.trim().equals_no_case_ascii("missing") }
  true
}

fn name_of_team(label: Str) -> Text? {
  (keyword, name) = unicode.split_prefix_where(label, char => not char.is_space())
  if keyword.equals_no_case_ascii("team") { unicode.trim(name) } else { none }
}

fn setting_called(label: Str) -> Setting? {
  plain = with_plain_spaces(label)
  Setting.all.first_where(setting => plain.equals_no_case_ascii(setting.label))
}

// This keeps a no-break or a wide space between words, since it's part of how a name is spelled.
fn tidy(text: Str) -> Text { unicode.trim(text).words().list().join(" ") }

// Wherever words are read or compared, one kind of space is as good as another.
pub fn with_plain_spaces(text: Str) -> Text { unicode.words(text).join(" ") }

// A line with a control character isn't read, so it may hide a setting.
pub fn may_have_setting(roster: [Line]) -> Bool {
  roster.any(line => line is :setting(_, _) | :unreadable(_, _, :control))
}

pub fn Line.position(self) -> Int {
  match self {
    :setting(_, entry) | :named(entry) => entry.line
    :decision(line, _) | :unreadable(line, _, _) => line
  }
}

pub fn Line.mistake(self, message: Str) -> Mistake { Mistake { line: @position(), message } }

pub fn Entry.mistake(self, message: Str) -> Mistake { Mistake { line: @line, message } }

pub fn Entry.number(self) -> Mark {
  numbers.read_mark(@value) else fail @mistake(
    "expected a number from 0 to 1000000 with at most 4 decimal places, not '{@value}'"
  )
}
