// Splits a course file into lines, drops their comments, and finds each one's label and value.
import unicode
import ../marks { Mark }
import ../numbers

// Something in the file that the instructor has to mend.
pub data Mistake { line: Int, message: Text }

// A line of the form `label: value`. One that can't be read has a flaw and no label, and all of it
// is in the value. A decision has no label either, and its value is all that follows `moderate`,
// since it takes the team's names to tell where the student's ends.
pub data Entry {
  line: Int,
  label: Text,
  value: Text,
  flaw: Flaw? = none,
  is_decision: Bool = false,
} where not is_decision or flaw is none

pub table Flaw | message: Str {
  control      | "this line has an invisible control character"
  no_colon     | "expected a name and a colon, as in 'Ann: - 4 3'"
  no_name      | "there's no name before the colon"
}

pub table Setting | label: Str {
  step            | "step"
  max_up          | "max up"
  max_down        | "max down"
  out_of          | "out of"
  grades          | "grades"
  pass_mark       | "pass mark"
}

// Files that were joined together may each have begun with one of these.
const byte_order_mark: Char = '\u{feff}'

pub fn read(text: Str) -> List<Entry> {
  var entries = List<Entry>(), is_in_team = false
  for index, raw in text.lines() {
    line = index + 1
    (content, comment) = cut_comment(trim_line(raw))

    // This goes for comments too, since an editor may show what follows a control as a new line.
    if has_control(content) or has_control(comment) {
      entries.push(flawed_entry(line, content, :control))
      continue
    }

    if content.is_empty() or content.starts_with("#") { continue }

    entry = read_entry(line, content, is_in_team)
    if entry.team_name() is not none { is_in_team = true }
    entries.push(entry)
  }

  entries
}

fn trim_line(text: Str) -> Str {
  unicode.trim_where(text, char => char.is_space() or char == byte_order_mark)
}

// After a line's first colon, a space and a `#` begin a comment. What's before them is trimmed as
// it would be with no comment.
fn cut_comment(line: Str) -> (Str, Str) {
  colon = line.find(':') else return (line, "")
  for (at, char) in unicode.char_indices(line) {
    if at > colon and char.is_space() and line[at + char.utf8_size()..].starts_with("#") {
      return (trim_line(line[..at]), line[at..])
    }
  }

  (line, "")
}

fn has_control(text: Str) -> Bool {
  text.chars.any(char => char != '\t' and char.is_unsafe_to_print())
}

fn read_entry(line: Int, content: Str, is_in_team: Bool) -> Entry {
  (keyword, rest) = unicode.split_prefix_where(content, char => not char.is_space() and char != ':')
  if keyword.equals_no_case_ascii("moderate") {
    return Entry { line, label: "", value: tidy(rest), is_decision: true }
  }

  (before, some(after)) =
    cut_label(content, is_in_team) else return flawed_entry(line, content, :no_colon)

  label = tidy(before)
  if label.is_empty() { return flawed_entry(line, content, :no_name) }

  Entry { line, label, value: tidy(after) }
}

fn flawed_entry(line: Int, content: Str, flaw: Flaw) -> Entry {
  Entry { line, label: "", value: content, flaw }
}

// Any name may have colons. A team's or a student's comes before the colon that ends the label, but
// the names of grades come after it.
fn cut_label(content: Str, is_in_team: Bool) -> (Str, Str?) {
  (label, value) = content.cut(':')
  is_grades = unicode.trim(label).equals_no_case_ascii(Setting.grades.label)
    and not (is_in_team and is_name_and_form(value else ""))
  if is_grades { (label, value) } else { content.cut_last(':') }
}

// Tells a student's line such as `grades: Ann: - 1 0` from a misplaced `grades: 2:1 60, 2:2 0`.
fn is_name_and_form(text: Str) -> Bool {
  (name, some(form)) = with_plain_spaces(text).cut_last(':') else return false
  if name.has(',') or not form.starts_with(" ") { return false }
  _ = numbers.read_form(form) catch _ { return form.trim().equals_no_case_ascii("missing") }
  true
}

// This keeps a no-break or a wide space between words, since it's part of how a name is spelled.
fn tidy(text: Str) -> Text { unicode.trim(text).words().list().join(" ") }

// Wherever words are read or compared, one kind of space is as good as another.
pub fn with_plain_spaces(text: Str) -> Text { unicode.words(text).join(" ") }

pub fn Entry.mistake(self, message: Str) -> Mistake { Mistake { line: @line, message } }

pub fn Entry.team_name(self) -> Text? {
  (keyword, name) = unicode.split_prefix_where(@label, char => not char.is_space())
  if keyword.equals_no_case_ascii("team") { unicode.trim(name) } else { none }
}

pub fn Entry.setting(self) -> Setting? {
  if @is_decision { return none }
  label = with_plain_spaces(@label)
  Setting.all.first_where(setting => label.equals_no_case_ascii(setting.label))
}

// A line with a control character isn't read, so it may hide a setting.
pub fn may_have_setting(entries: [Entry]) -> Bool {
  entries.any(entry => entry.setting() is not none or entry.flaw == :control)
}

pub fn Entry.number(self) -> Mark {
  numbers.read_mark(@value) else fail @mistake(
    "expected a number from 0 to 1000000 with at most 4 decimal places, not '{@value}'"
  )
}
