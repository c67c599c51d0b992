// Reads a team, and decides which of its mistakes is reported.
import ../course { Team }
import ../marks { Indivisible, Rules }
import ../numbers
import ./decision_lines { Decision }
import ./form_lines
import ./lines { Entry, Mistake, Section, may_have_setting }
import ./names { Names }
import ./settings { Settings }

pub fn read(section: Section, given: Settings, edit student_names: Names) -> Team {
  claim if succeeds { not may_have_setting(section.roster) }
  claim if succeeds and not given.are_in_doubt {
    given.rules.can_divide(result.mark, result.fixed())
  }

  Section { team_name: name, heading, roster } = section
  if name.is_empty() {
    fail heading.mistake("the team needs a name, as in 'team Red: 68'")
  }

  if roster.all(line => line is :decision(_, _)) {
    fail heading.mistake("team {name} has no students")
  }

  mark = heading.number()
  if mark > given.rules.out_of and not given.are_in_doubt {
    fail heading.mistake(
      "the mark is {heading.value}, but marks are out of {numbers.show(given.rules.out_of)}"
    )
  }

  members = roster.filter_map(line => if line is :named(member) { member } else { none })
  written = form_lines.read(roster, members, edit student_names) catch mistake {
    // A decision above that line may have an earlier mistake.
    above = roster.filter(line => line.position() < mistake.line)
    decided_above = decision_lines.read(above, members, student_names, given, mark)
    fail decision_lines.mistake_in_reasons(decided_above) else mistake
  }

  decided = decision_lines.read(roster, members, student_names, given, mark)
  team = Team {
    name,
    mark,
    students: members.map(member => member.label),
    forms: written,
    moderation: decision_lines.by_student(decided, members.size),
  }

  // This comes after the lines below the heading, since mending one may change the team's size or
  // its fixed marks. It's only ahead of a second action on the very line that it blames.
  in_total = if given.are_in_doubt {
    none
  } else {
    mistake_in_total(heading, given.rules, team, decided)
  }

  if decision_lines.mistake_in_reasons(decided) is some(mistake)
      and mistake.line != in_total?.line {
    fail mistake
  }

  if in_total is some(mistake) { fail mistake }

  team
}

fn mistake_in_total(heading: Entry, rules: Rules, team: Team, decided: [Decision]) -> Mistake? {
  claim (result is none) == rules.can_divide(team.mark, team.fixed())

  _ = rules.budget(team.mark, team.fixed()) catch reason {
    message = explain(reason, rules, team)
    if reason is not :fixed_marks_do_not_fit { return heading.mistake(message) }
    last = decided.last_where(decision => decision.action is :fix(_)) else panic("a mark is fixed")
    return Mistake { line: last.line, message }
  }

  none
}

fn explain(reason: Indivisible, rules: Rules, team: Team) -> Text {
  count = team.students.size.with_noun("mark", "marks")
  problem = "{count} in steps of {numbers.show(rules.step)} can't average {numbers.show(team.mark)}"
  match reason {
    :total_is_off_step => "{problem}. Change the team's mark or the step"
    :limits_are_too_tight =>
      "{problem} within the limits. Change the team's mark, the step or the limits"
    :fixed_marks_do_not_fit => {
      totals = numbers.show_range(rules, rules.fixed_totals(team.mark, team.fixed()))
      "for the team to average {numbers.show(team.mark)}, its fixed marks must total {totals}"
    }
  }
}
