// Reads a team, and decides which of its mistakes is reported.
import ../course { Team }
import ../marks { Indivisible, Mark, Rules }
import ../numbers
import ./decision_lines { Decision }
import ./form_lines
import ./lines { Entry, Mistake, Section, may_have_setting }
import ./names { Names }
import ./settings { Settings }

// Of a team's mistakes, the one that's reported is:
// 1. One in its heading.
// 2. Or else the one on the earliest line below that, in a form or a decision.
// 3. Or else a total that can't be divided. This is last, since mending a line may change the
//    team's size or its fixed marks.
// A second action in a reason counts as 2, but it gives way to a total that's blamed on its line.
pub fn read(section: Section, given: Settings, edit student_names: Names) -> Team {
  claim if succeeds { not may_have_setting(section.roster) }
  claim if succeeds and not given.are_in_doubt {
    given.rules.can_divide(result.mark, result.fixed())
  }

  mark = read_heading(section, given)
  roster = section.roster
  members = roster.filter_map(line => if line is :named(member) { member } else { none })

  var earliest: Mistake? = none, decided = List<Decision>()
  written = form_lines.read(roster, members, edit student_names) catch mistake {
    earliest = mistake
    []
  }

  // Only the decisions above a form's mistake are read, so a mistake in one of them is earlier.
  end = roster.find_where(line => line.position() == earliest?.line) else roster.size
  above = roster[..end]
  decision_lines.read(above, members, student_names, given, mark, edit decided) catch mistake {
    earliest = mistake
  }

  moderation = decision_lines.by_student(decided, members.size)
  fixed = moderation.map(student => student.fixed_mark())
  other = earliest else mistake_in_total(section.heading, given, mark, fixed, decided)
  if decision_lines.second_action(decided) is some(mistake) and mistake.line != other?.line {
    fail mistake
  }

  if other is some(mistake) { fail mistake }

  // allow(slow-guard): It only looks at each form's size, once, which is far less than reading it.
  Team {
    name: section.team_name,
    mark,
    students: members.map(member => member.label),
    forms: written,
    moderation,
  }
}

// Returns the team's mark.
fn read_heading(section: Section, given: Settings) -> Mark {
  Section { team_name, heading, roster } = section
  if team_name.is_empty() {
    fail heading.mistake("the team needs a name, as in 'team Red: 68'")
  }

  if roster.all(line => line is :decision(_, _)) {
    fail heading.mistake("team {team_name} has no students")
  }

  mark = heading.number()
  if not given.are_in_doubt and mark > given.rules.out_of {
    fail heading.mistake(
      "the mark is {heading.value}, but marks are out of {numbers.show(given.rules.out_of)}"
    )
  }

  mark
}

fn mistake_in_total(
  heading: Entry,
  given: Settings,
  team_mark: Mark,
  fixed: [Mark?],
  decided: [Decision],
) -> Mistake? {
  claim (result is none) == (given.are_in_doubt or given.rules.can_divide(team_mark, fixed))

  if given.are_in_doubt { return none }
  _ = given.rules.budget(team_mark, fixed) catch reason {
    message = explain(reason, given.rules, team_mark, fixed)
    if reason is not :fixed_marks_do_not_fit { return heading.mistake(message) }
    last = decided.last_where(decision => decision.action is :fix(_)) else panic("a mark is fixed")
    return Mistake { line: last.line, message }
  }

  none
}

fn explain(reason: Indivisible, rules: Rules, team_mark: Mark, fixed: [Mark?]) -> Text {
  count = fixed.size.with_noun("mark", "marks")
  problem = "{count} in steps of {numbers.show(rules.step)} can't average {numbers.show(team_mark)}"
  match reason {
    :total_is_off_step => "{problem}. Change the team's mark or the step"
    :limits_are_too_tight =>
      "{problem} within the limits. Change the team's mark, the step or the limits"
    :fixed_marks_do_not_fit => {
      totals = numbers.show_range(rules, rules.fixed_totals(team_mark, fixed))
      "for the team to average {numbers.show(team_mark)}, its fixed marks must total {totals}"
    }
  }
}
