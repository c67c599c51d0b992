// The instructor's decisions about students, and what they do to a team's forms.
import unicode
import ./forms { Form }
import ./marks { Mark }
import ./numbers

pub type Action = set_aside | fix(Mark) | confirm(Mark)

// A student may have one decision about their form, and one about their mark.
pub fn Action.is_about_form(self) -> Bool { self is :set_aside }

// One line of the course file. `student` is a position in the team.
pub data Decision { line: Int, student: Size, action: Action, reason: Text }

// All that was decided about one student.
pub data Moderation { set_aside_for: Text? = none, verdict: Verdict? = none }

pub type Verdict = fixed(mark: Mark, reason: Text) | confirmed(mark: Mark, reason: Text)

pub fn Moderation.fixed_mark(self) -> Mark? {
  if @verdict is some(:fixed(mark, _)) { mark } else { none }
}

pub data Unreadable { message: Text }

// Reads what follows the student's name, such as "set aside, rated out of spite".
pub fn read(line: Int, student: Size, text: Str) -> Decision {
  (wording, reason) = cut_reason(text)
  action = read_action(wording)
  if reason.is_empty() {
    fail Unreadable { message: "give a reason after a comma and a space, as in '{example}'" }
  }

  Decision { line, student, action, reason }
}

// The first part of the reason that reads as a whole action, and so was surely meant as one.
pub fn Decision.second_action(self) -> Str? {
  @reason.split(',').first_where(part => is_action(part)).map(part => unicode.trim(part))
}

fn is_action(wording: Str) -> Bool {
  _ = read_action(wording) catch _ { return false }
  true
}

pub const example = "moderate Bob: mark 72, viva on 3 May"

fn cut_reason(text: Str) -> (Str, Str) {
  for (at, char) in unicode.char_indices(text) {
    if char.is_space() and text[..at].ends_with(",") {
      return (text[..at - 1], unicode.trim(text[at..]))
    }
  }

  (text.trim_suffix(","), "")
}

fn read_action(wording: Str) -> Action {
  plain = unicode.words(wording).join(" ")
  if plain.equals_no_case_ascii("set aside") { return :set_aside }
  (keyword, number) = plain.cut(' ')
  if keyword.equals_no_case_ascii("mark") { return :fix(read_mark(number else "")) }
  if keyword.equals_no_case_ascii("confirm") { return :confirm(read_mark(number else "")) }
  fail Unreadable {
    message: "expected 'mark', 'set aside' or 'confirm', then a comma and a space, not '{plain}'",
  }
}

fn read_mark(text: Str) -> Mark {
  numbers.read_mark(text) else fail Unreadable {
    message: "expected a mark such as 67.5, then a comma and a space, not '{text}'",
  }
}

pub fn by_student(decided: [Decision], team_size: Size) -> List<Moderation> {
  require decided.all(decision => decision.student < team_size)
  claim result.size == team_size

  var moderation = List.filled(team_size, Moderation {})
  for decision in decided {
    edit student = moderation[decision.student]
    match decision.action {
      :set_aside => student.set_aside_for = decision.reason
      :fix(mark) => student.verdict = :fixed(mark, decision.reason)
      :confirm(mark) => student.verdict = :confirmed(mark, decision.reason)
    }
  }

  moderation
}

// The team's forms, with those that are set aside all blank.
pub spec fn counted(team: [Form], moderation: [Moderation]) -> [Form] {
  range_list(0, min(team.size, moderation.size)).map(rater => {
    if moderation[rater].set_aside_for is none { team[rater] } else { team.map(_ => none) }
  })
}

pub fn forms_that_count(team: [Form], moderation: [Moderation]) -> List<Form> {
  require moderation.size == team.size
  claim result == counted(team, moderation)

  List.filled_by(team.size, rater => {
    if moderation[rater].set_aside_for is none {
      team[rater]
    } else {
      forms.missing_form(team.size)
    }
  })
}
