// Proves that the marks do no harm that a student would notice, whatever the method is taken to
// say. Nothing here runs.
import ./allocation { Limits }
import ./forms { Form, part, whole }
import ./marks { Mark, Rules }
import ./method { is_settled, shortfall }
import ./scores { denominator, numerator }
import ./targets { divisor }

// A team's scores average 1, so no rater and no blank adds points to it or takes any away.
pub proof fn scores_average_one(team: [Form]) {
  require every form in team { form.size == team.size }
  claim range_list(0, team.size).sum(student => numerator(team, team.size, student))
    == team.size * denominator(team, team.size)

  each_form_adds_one_point(team, team.size)
}

// Unless one is fixed, teammates with the same score are at most a step apart, and that step goes
// to the one who's listed first.
pub proof fn equal_scores_get_equal_marks(
  rules: Rules,
  team_mark: Mark,
  team: [Form],
  fixed: [Mark?],
  first: Size,
  second: Size,
) {
  require scores.is_square(team), first < second < team.size == fixed.size
  require fixed[first] is none, fixed[second] is none
  require numerator(team, team.size, first) == numerator(team, team.size, second)
  claim if marks.divide(rules, team_mark, team, fixed) returns divided {
    0 <= divided[first].units - divided[second].units <= rules.step.units
  }

  if rules.can_divide(team_mark, fixed) {
    spec total = rules.total_steps(team_mark, team.size)
    spec limits = rules.limits_by_student(team_mark, fixed)
    spec due = method.marks_due(team, total, limits)
    method.marks_due_are_settled(team, total, limits)
    equal_scores_settle_alike(team, total, limits, due, first, second)
    prove 0
      <= rules.mark_due(team_mark, team, fixed, first)
        - rules.mark_due(team_mark, team, fixed, second)
      <= rules.step.units
  }
}

// If a team has no fixed mark, and no target past a limit or below a pass mark that protects it,
// each mark is less than a step from the team's mark times the student's score.
pub proof fn marks_are_near_targets(
  rules: Rules,
  team_mark: Mark,
  team: [Form],
  fixed: [Mark?],
  student: Size,
) {
  require scores.is_square(team), student < team.size == fixed.size
  require every mark in fixed { mark is none }

  // Multiplying by this makes a target, in the units of Points, a whole number.
  spec scale = denominator(team, team.size)
  spec step = rules.step.units * scale
  spec limits = rules.rated_limits(team_mark)

  require every member in 0..team.size {
    limits.low * step <= team_mark.units * numerator(team, team.size, member) <= limits.high * step
  }

  claim if marks.divide(rules, team_mark, team, fixed) returns divided {
    -step
      < divided[student].units * scale - team_mark.units * numerator(team, team.size, student)
      < step
  }

  if rules.can_divide(team_mark, fixed) {
    spec total = rules.total_steps(team_mark, team.size)
    spec by_student = rules.limits_by_student(team_mark, fixed)
    spec due = method.marks_due(team, total, by_student)
    method.marks_due_are_settled(team, total, by_student)
    prove every member in 0..team.size {
      shortfall(team, total, member, limits.high) <= 0 <= shortfall(team, total, member, limits.low)
    } by {
      // The lower limit is the same bound in steps as it is in points.
      shortfall_in_points(rules.step.units, team_mark.units, team, total, member, limits.low)

      // The upper limit goes the same way.
      shortfall_in_points(rules.step.units, team_mark.units, team, total, member, limits.high)
    }

    settled_marks_are_near_targets(team, total, by_student, due, student)
    shortfall_in_points(rules.step.units, team_mark.units, team, total, student, due[student])
  }
}

proof fn equal_scores_settle_alike(
  team: [Form],
  total: Int,
  limits: [Limits],
  steps: [Int],
  first: Int,
  second: Int,
) {
  require is_settled(team, total, limits, steps), 0 <= first < second < team.size
  require limits[first] == limits[second]
  require numerator(team, team.size, first) == numerator(team, team.size, second)
  claim 0 <= steps[first] - steps[second] <= 1

  // Either way, one of the two would hold a step that the other has more right to.
  if steps[first] < steps[second] {
    prove method.goes_first(team, total, first, steps[first], second, steps[second] - 1)
  } else if steps[first] > steps[second] + 1 {
    prove method.goes_first(team, total, second, steps[second], first, steps[first] - 1)
  }
}

proof fn shortfall_in_points(
  step: Int,
  team_mark: Int,
  team: [Form],
  total: Int,
  student: Int,
  mark: Int,
) {
  require team.size > 0, step > 0, total * step == team_mark * team.size

  spec in_steps = shortfall(team, total, student, mark)
  spec step_size = step * denominator(team, team.size)
  spec in_points = team_mark * numerator(team, team.size, student) - mark * step_size
  claim (in_steps >= 0) == (in_points >= 0) and (in_steps <= 0) == (in_points <= 0)
  claim if -divisor(team) < in_steps < divisor(team) { -step_size < in_points < step_size }

  // The two differ only by a positive factor.
  prove in_steps * step == in_points * team.size
}

// The shortfalls add up to nothing, so one of a whole step would leave a teammate with a surplus
// to give, and the other way round.
proof fn settled_marks_are_near_targets(
  team: [Form],
  total: Int,
  limits: [Limits],
  steps: [Int],
  student: Int,
) {
  require every form in team { form.size == team.size }
  require is_settled(team, total, limits, steps), steps.sum() == total, 0 <= student < team.size
  require every member in 0..team.size {
    shortfall(team, total, member, limits[member].high)
      <= 0
      <= shortfall(team, total, member, limits[member].low)
  }

  claim -divisor(team) < shortfall(team, total, student, steps[student]) < divisor(team)

  scores_average_one(team)
  first_shortfalls_add_up(team, total, steps, team.size)

  // What some students are short of their targets, the others have over theirs.
  spec members = range_list(0, team.size)
  prove members.sum(member => shortfall(team, total, member, steps.get(member) else 0)) == 0

  // Without this step, each case below takes a long search.
  one_shortfall_shows_in_the_sum(team, total, steps, student, team.size)
  if shortfall(team, total, student, steps[student]) >= divisor(team) {
    prove every member in 0..team.size { shortfall(team, total, member, steps[member]) >= 0 } by {
      if steps[member] > limits[member].low {
        prove not method.goes_first(team, total, student, steps[student], member, steps[member] - 1)
      }
    }
  } else if shortfall(team, total, student, steps[student]) <= -divisor(team) {
    prove every member in 0..team.size { shortfall(team, total, member, steps[member]) <= 0 } by {
      if steps[member] < limits[member].high {
        prove not method.goes_first(team, total, member, steps[member], student, steps[student] - 1)
      }
    }
  }
}

// If the shortfalls all lean one way, their sum leans at least as far as any one of them.
proof fn one_shortfall_shows_in_the_sum(
  team: [Form],
  total: Int,
  steps: [Int],
  student: Int,
  end: Int,
) {
  require 0 <= end <= steps.size, 0 <= student < steps.size

  spec sum =
    range_list(0, end).sum(member => shortfall(team, total, member, steps.get(member) else 0))
  spec own = if student < end { shortfall(team, total, student, steps[student]) } else { 0 }
  claim if every member, mark in steps { shortfall(team, total, member, mark) >= 0 } { sum >= own }
  claim if every member, mark in steps { shortfall(team, total, member, mark) <= 0 } { sum <= own }

  if end > 0 {
    one_shortfall_shows_in_the_sum(team, total, steps, student, end - 1)
  }
}

proof fn first_shortfalls_add_up(team: [Form], total: Int, steps: [Int], end: Int) {
  require 0 <= end <= steps.size
  claim range_list(0, end).sum(member => shortfall(team, total, member, steps.get(member) else 0))
    == total * range_list(0, end).sum(member => numerator(team, team.size, member))
      - steps[..end].sum() * divisor(team)

  if end > 0 { first_shortfalls_add_up(team, total, steps, end - 1) }
}

proof fn each_form_adds_one_point(team: [Form], raters: Int) {
  require 0 <= raters <= team.size, every form in team { form.size == team.size }
  claim range_list(0, team.size).sum(student => numerator(team, raters, student))
    == raters * denominator(team, raters)

  if raters > 0 {
    last = raters - 1
    each_form_adds_one_point(team, last)
    forms.shares_add_up_to_one(team[last], last)
    first_scores_add_up(team, last, team.size)
  }
}

proof fn first_scores_add_up(team: [Form], last: Int, end: Int) {
  require 0 <= last < team.size, end >= 0
  claim range_list(0, end).sum(student => numerator(team, last + 1, student))
    == range_list(0, end).sum(student => numerator(team, last, student)) * whole(team[last], last)
      + range_list(0, end).sum(student => part(team[last], last, student)) * denominator(team, last)

  if end > 0 { first_scores_add_up(team, last, end - 1) }
}
