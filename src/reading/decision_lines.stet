// Reads a team's decisions, such as `moderate Bob: mark 72, viva on 3 May`.
import unicode
import ../decisions { Moderation }
import ../marks { Mark, Rules }
import ../numbers
import ./lines { Entry, Line, Mistake }
import ./names { Names }
import ./settings { Settings }

pub type Action = set_aside | fix(Mark) | confirm(Mark)

// A student may have one decision about their form, and one about their mark.
fn Action.is_about_form(self) -> Bool { self is :set_aside }

// One line of the course file. `student` is a position in the team.
pub data Decision { line: Int, student: Size, action: Action, reason: Text }

const example = "moderate Bob: mark 72, viva on 3 May"

// Adds to `decided` until a line has a mistake. The reasons are left for `second_action` to judge.
pub fn read(
  roster: [Line],
  members: [Entry],
  student_names: Names,
  given: Settings,
  team_mark: Mark,
  edit decided: List<Decision>,
) {
  for line in roster {
    :decision(_, text) = line else continue
    decision = read_decision(line, text, members, student_names, decided)
    if not given.are_in_doubt and decision.action is :fix(mark) {
      check_fixed_mark(line, mark, given.rules, team_mark)
    }

    decided.push(decision)
  }
}

// Finds the first of these decisions whose reason has a part that reads as a whole action, and so
// was surely meant as one.
pub fn second_action(decided: [Decision]) -> Mistake? {
  for decision in decided {
    part = decision.reason.split(',').first_where(part => is_action(part)) else continue
    action = unicode.trim(part)
    return Mistake {
      line: decision.line,
      message: "put each action on its own line. Here, '{action}' would only be part of the reason",
    }
  }

  none
}

pub fn by_student(decided: [Decision], team_size: Size) -> List<Moderation> {
  require decided.all(decision => decision.student < team_size)
  claim result.size == team_size

  var moderation = List.filled(team_size, Moderation {})
  for decision in decided {
    edit student = moderation[decision.student]
    match decision.action {
      :set_aside => student.set_aside_for = decision.reason
      :fix(mark) => student.verdict = :fixed(mark, decision.reason)
      :confirm(mark) => student.verdict = :confirmed(mark, decision.reason)
    }
  }

  moderation
}

fn read_decision(
  line: Line,
  text: Str,
  members: [Entry],
  student_names: Names,
  above: [Decision],
) -> Decision {
  (student, rest) = cut_student(line, text, members, student_names) else fail line.mistake(
    "expected the name of a student above this line in the team, and a colon, as in '{example}'"
  )

  (wording, reason) = cut_reason(rest)
  action = read_action(wording) catch e { fail line.mistake(e.message) }
  if reason.is_empty() {
    fail line.mistake("give a reason after a comma and a space, as in '{example}'")
  }

  for earlier in above {
    is_about_form = earlier.action.is_about_form()
    if earlier.student == student and is_about_form == action.is_about_form() {
      repeat = if is_about_form { "form is already set aside" } else { "mark is already decided" }
      fail line.mistake("{members[student].label}'s {repeat} on line {earlier.line}")
    }
  }

  Decision { line: line.position(), student, action, reason }
}

// Returns the position of the student that a decision names, and what follows their name's colon.
fn cut_student(line: Line, text: Str, members: [Entry], student_names: Names) -> (Size, Str)? {
  for at, byte in text.bytes {
    if byte != ':' { continue }
    listed_on = student_names.line_of(text[..at]) else continue
    if listed_on < line.position()
        and members.find_where(member => member.line == listed_on) is some(student) {
      return (student, text[at + 1..])
    }
  }

  none
}

fn cut_reason(text: Str) -> (Str, Str) {
  for (at, char) in unicode.char_indices(text) {
    if char.is_space() and text[..at].ends_with(",") {
      return (text[..at - 1], unicode.trim(text[at..]))
    }
  }

  (text.trim_suffix(","), "")
}

type NotAnAction { message: Text }

fn read_action(wording: Str) -> Action {
  plain = unicode.words(wording).join(" ")
  if plain.equals_no_case_ascii("set aside") { return :set_aside }
  (keyword, number) = plain.cut(' ')
  if keyword.equals_no_case_ascii("mark") { return :fix(read_mark(number else "")) }
  if keyword.equals_no_case_ascii("confirm") { return :confirm(read_mark(number else "")) }
  fail NotAnAction {
    message: "expected 'mark', 'set aside' or 'confirm', then a comma and a space, not '{plain}'",
  }
}

fn read_mark(text: Str) -> Mark {
  numbers.read_mark(text) else fail NotAnAction {
    message: "expected a mark such as 67.5, then a comma and a space, not '{text}'",
  }
}

fn is_action(wording: Str) -> Bool {
  _ = read_action(wording) catch _ { return false }
  true
}

fn check_fixed_mark(line: Line, mark: Mark, rules: Rules, team_mark: Mark) {
  claim succeeds == rules.allows(team_mark, mark)

  shown = numbers.show(mark)
  if mark.units % rules.step.units != 0 {
    fail line.mistake("{shown} isn't a multiple of the step, {numbers.show(rules.step)}")
  }

  limits = rules.limits(team_mark)
  if not limits.low <= mark.units / rules.step.units <= limits.high {
    fail line.mistake("{shown} is outside the team's limits, {numbers.show_range(rules, limits)}")
  }
}
