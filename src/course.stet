// Reads a course file, which has the settings and then each team. README.md describes it.
//
// The mistake on the earliest line is the one to report. So lines are judged from the top down, and
// whatever looks ahead mustn't fail for a line before those above it have been judged.
import ./decisions { Moderation }
import ./forms { Form }
import ./grades { Grades }
import ./marks { Indivisible, Mark, Rules }
import ./numbers
import ./reading/decision_lines { Decision }
import ./reading/lines { Entry, Mistake, may_have_setting, with_plain_spaces }
import ./reading/names { Names }
import ./reading/settings
import ./scores

pub type Course {
  pub readonly rules: Rules,
  pub readonly grades: Grades,
  pub readonly teams: List<Team>,
}
  // Every team's mark can be divided, so nothing is left to refuse once a file has been read.
  claim every team in @teams { @rules.can_divide(team.mark, team.fixed()) }

  // The name of a grade tells whether it's a pass.
  claim if @rules.pass_mark is some(pass) { @grades.start_at(pass) }
  claim @grades.have_different_names()

// The forms are as they were written, even those that are set aside.
pub data Team {
  name: Text,
  mark: Mark,
  students: List<Text>,
  forms: List<Form>,
  moderation: List<Moderation>,
} where students.size > 0, forms.size == students.size == moderation.size, scores.is_square(forms)

pub spec fn Team.counted(self) -> [Form] { decisions.counted(@forms, @moderation) }

pub fn Team.fixed(self) -> List<Mark?> { @moderation.map(student => student.fixed_mark()) }

pub fn read(text: Str) -> Course {
  entries = lines.read(text)
  starts = List.filled_by(entries.size, at => at).filter(at => entries[at].team_name() is not none)
  first = starts.first() else fail mistake_without_teams(entries, max(text.lines().size, 1))

  // The lines under each heading.
  rosters = List.filled_by(
    starts.size,
    at => entries[starts[at] + 1..(starts.get(at + 1) else entries.size)],
  )

  // A misplaced setting may be the very one that a mark needs, so no mark is judged by the others.
  are_rules_in_doubt = rosters.any(roster => may_have_setting(roster))

  given = settings.read(entries[..first], are_rules_in_doubt)
  (some(max_up), some(max_down)) = (given.max_up, given.max_down)
    else fail entries[first].mistake("set both 'max up' and 'max down' before the first team")
  rules = Rules {
    step: given.step,
    max_up,
    max_down,
    out_of: given.out_of,
    pass_mark: given.pass_mark,
  }

  var teams = List<Team>(), team_names = Names(), student_names = Names()
  for at, roster in rosters {
    // If the rules are in doubt, the loop never finishes, since it fails at the doubtful line.
    invariant every earlier in rosters[..at] { not may_have_setting(earlier) }
    invariant are_rules_in_doubt
      or every team in teams { rules.can_divide(team.mark, team.fixed()) }

    heading = entries[starts[at]]
    team_names.add(heading, "")
    teams.push(read_team(heading, roster, rules, are_rules_in_doubt, edit student_names))
  }

  Course { rules, grades: given.grades, teams }
}

// The lack of a team is a mistake on the last line, unless that line can't be read.
fn mistake_without_teams(entries: [Entry], last_line: Int) -> Mistake {
  _ = settings.read(entries, are_rules_in_doubt: false) catch mistake {
    if mistake.line < last_line or entries.last()?.flaw is not none { return mistake }
  }

  Mistake { line: last_line, message: "the file has no line such as 'team Red: 68'" }
}

fn read_team(
  heading: Entry,
  roster: [Entry],
  rules: Rules,
  are_rules_in_doubt: Bool,
  edit student_names: Names,
) -> Team {
  claim if succeeds { not may_have_setting(roster) }
  claim if succeeds and not are_rules_in_doubt { rules.can_divide(result.mark, result.fixed()) }

  name = heading.team_name() else panic("a heading names a team")
  if name.is_empty() {
    fail heading.mistake("the team needs a name, as in 'team Red: 68'")
  }

  members = roster.filter(entry => not entry.is_decision)
  if members.is_empty() { fail heading.mistake("team {name} has no students") }

  mark = heading.number()
  if mark > rules.out_of and not are_rules_in_doubt {
    fail heading.mistake(
      "the mark is {heading.value}, but marks are out of {numbers.show(rules.out_of)}"
    )
  }

  sure_rules: Rules? = if are_rules_in_doubt { none } else { rules }
  written = read_forms(members, edit student_names) catch mistake {
    // A decision above that line may have an earlier mistake.
    above = roster.filter(entry => entry.line < mistake.line)
    decided_above = decision_lines.read(above, members, student_names, sure_rules, mark)
    fail decision_lines.mistake_in_reasons(decided_above) else mistake
  }

  decided = decision_lines.read(roster, members, student_names, sure_rules, mark)
  team = Team {
    name,
    mark,
    students: members.map(member => member.label),
    forms: written,
    moderation: decision_lines.by_student(decided, members.size),
  }

  // This comes after the lines below the heading, since mending one may change the team's size or
  // its fixed marks. It's only ahead of a second action on the very line that it blames.
  in_total = if are_rules_in_doubt { none } else { mistake_in_total(heading, rules, team, decided) }
  if decision_lines.mistake_in_reasons(decided) is some(mistake)
      and mistake.line != in_total?.line {
    fail mistake
  }

  if in_total is some(mistake) { fail mistake }

  team
}

fn mistake_in_total(heading: Entry, rules: Rules, team: Team, decided: [Decision]) -> Mistake? {
  claim (result is none) == rules.can_divide(team.mark, team.fixed())

  _ = rules.budget(team.mark, team.fixed()) catch reason {
    message = explain(reason, rules, team)
    if reason is not :fixed_marks_do_not_fit { return heading.mistake(message) }
    last = decided.last_where(decision => decision.action is :fix(_)) else panic("a mark is fixed")
    return Mistake { line: last.line, message }
  }

  none
}

fn read_forms(members: [Entry], edit student_names: Names) -> List<Form> {
  claim if succeeds { not may_have_setting(members) }
  claim if succeeds {
    result.size == members.size and every form in result { form.size == members.size }
  }

  add_students(members, edit student_names) catch stray {
    // The team's size is in doubt, so the ratings above this line are judged, but not counted.
    for member in members {
      if member.line < stray.line { _ = read_ratings(member) }
    }

    fail stray
  }

  members.map(member => read_form(member, members))
}

// Fails at the first line that isn't a new student's.
fn add_students(members: [Entry], edit student_names: Names) {
  claim if succeeds { not may_have_setting(members) }

  for member in members {
    if member.flaw is some(flaw) { fail member.mistake(flaw.message) }
    if member.setting() is not none { fail member.mistake("settings go before the first team") }
    student_names.add(member, ". If these are two people, add their student numbers")
  }
}

// This is none for a missing form.
fn read_ratings(member: Entry) -> Form? {
  if member.value.equals_no_case_ascii("missing") { return none }

  numbers.read_form(with_plain_spaces(member.value)) catch e {
    fail member.mistake(
      "'{e.word}' isn't a rating. Write a number such as 4 or 2.5, or - for a blank"
    )
  }
}

fn read_form(member: Entry, members: [Entry]) -> Form {
  form = read_ratings(member) else return forms.missing_form(members.size)
  if form.size != members.size {
    found = form.size.with_noun("rating", "ratings")
    fail member.mistake(
      "{member.label} has {found} for a team of {members.size} ({lines_of(members)}). "
        + "Write one for each member, with - for a blank or a self-rating, or write 'missing'"
    )
  }

  form
}

// This shows up a mistyped heading, which is counted as a student of the team above.
fn lines_of(members: [Entry]) -> Text {
  require members.size > 0

  (first, last) = (members[0].line, members[members.size - 1].line)
  if first == last { "line {first}" } else { "lines {first} to {last}" }
}

fn explain(reason: Indivisible, rules: Rules, team: Team) -> Text {
  count = team.students.size.with_noun("mark", "marks")
  problem = "{count} in steps of {numbers.show(rules.step)} can't average {numbers.show(team.mark)}"
  match reason {
    :total_is_off_step => "{problem}. Change the team's mark or the step"
    :limits_are_too_tight =>
      "{problem} within the limits. Change the team's mark, the step or the limits"
    :fixed_marks_do_not_fit => {
      totals = numbers.show_range(rules, rules.fixed_totals(team.mark, team.fixed()))
      "for the team to average {numbers.show(team.mark)}, its fixed marks must total {totals}"
    }
  }
}
