// Proves that a decision does what it says, and no more. Nothing here runs.
import ./course { Course }
import ./forms { Form }
import ./influence
import ./invariance { have_same_outcomes }
import ./marks { Mark, Rules }
import ./method { is_settled, marks_due }
import ./results
import ./scores

// A student whose mark is fixed gets exactly that mark, and has no flag.
pub proof fn fixed_mark_is_final(input: Course, at: Size, student: Size) {
  require at < input.teams.size, student < input.teams[at].students.size
  claim if results.of(input) returns found
      and input.teams[at].moderation[student].verdict is some(:fixed(written, _)) {
    found[at].students[student].mark == written and found[at].students[student].swings.is_empty()
  }

  spec team = input.teams[at]
  if team.fixed()[student] is not none {
    prove every rater in 0..team.students.size {
      not influence.decides(
        input.rules,
        input.grades,
        team.mark,
        team.counted(),
        team.fixed(),
        rater,
        student,
      )
    } by {
      fixed_mark_is_due(input.rules, team.mark, team.counted(), team.fixed(), student)

      // The same mark is due without the rater's form.
      fixed_mark_is_due(
        input.rules,
        team.mark,
        influence.blanked(team.counted(), rater),
        team.fixed(),
        student,
      )
    }
  }
}

// Fixing a mark at what it would be anyway is never refused, and changes nobody's mark.
pub proof fn fixing_a_mark_where_it_is_changes_nothing(
  rules: Rules,
  team_mark: Mark,
  team: [Form],
  fixed: [Mark?],
  pinned: [Mark?],
  student: Size,
) {
  require scores.is_square(team),
    fixed.size == team.size,
    differ_in_one_mark(fixed, pinned, student)
  require marks.divide(rules, team_mark, team, fixed) returns before
    and pinned[student] == before[student]

  claim rules.can_divide(team_mark, pinned)
  claim if marks.divide(rules, team_mark, team, fixed) returns before
      and marks.divide(rules, team_mark, team, pinned) returns after {
    before == after
  }

  spec total = rules.total_steps(team_mark, team.size)
  spec limits = rules.limits_by_student(team_mark, fixed)
  spec narrowed = rules.limits_by_student(team_mark, pinned)
  spec due = marks_due(team, total, limits)
  method.marks_due_are_settled(team, total, limits)
  prove narrowed[student].low == due[student] == narrowed[student].high
  prove is_settled(team, total, narrowed, due)
  method.settled_marks_are_due(team, total, narrowed, due)
}

// Raising a fixed mark never raises a teammate's.
pub proof fn raising_a_fixed_mark_raises_no_other(
  rules: Rules,
  team_mark: Mark,
  team: [Form],
  fixed: [Mark?],
  raised: [Mark?],
  student: Size,
  teammate: Size,
) {
  require scores.is_square(team),
    fixed.size == team.size,
    differ_in_one_mark(fixed, raised, student)
  require fixed[student] is some(lower) and raised[student] is some(higher) and lower <= higher
  require teammate < team.size, teammate != student

  claim if marks.divide(rules, team_mark, team, fixed) returns before
      and marks.divide(rules, team_mark, team, raised) returns after {
    after[teammate] <= before[teammate]
  }

  if rules.can_divide(team_mark, fixed) and rules.can_divide(team_mark, raised) {
    spec total = rules.total_steps(team_mark, team.size)
    spec old_limits = rules.limits_by_student(team_mark, fixed)
    spec new_limits = rules.limits_by_student(team_mark, raised)
    method.marks_due_are_settled(team, total, old_limits)
    method.marks_due_are_settled(team, total, new_limits)
    method.none_is_lower(
      team,
      total,
      old_limits,
      new_limits,
      marks_due(team, total, old_limits),
      marks_due(team, total, new_limits),
      teammate,
    )
  }
}

// The ratings on a form that's set aside change no mark, grade or flag.
pub proof fn form_set_aside_changes_no_result(
  original: Course,
  changed: Course,
  at: Size,
  rater: Size,
) {
  require invariance.differ_in_one_rater(original, changed, at, rater)
  require original.teams[at].moderation[rater].set_aside_for is not none

  // The scores are worked out from these alone.
  claim original.teams[at].counted() == changed.teams[at].counted()
  claim if results.of(original) returns before and results.of(changed) returns after {
    have_same_outcomes(before[at], after[at])
  }

  invariance.same_shares_give_same_results(original, changed, at)
}

// Confirming a mark, rightly or wrongly, changes no mark, grade or flag.
pub proof fn confirming_changes_no_result(
  original: Course,
  changed: Course,
  at: Size,
  student: Size,
) {
  require invariance.have_same_team(original, changed, at)

  spec was = original.teams[at].moderation
  spec now = changed.teams[at].moderation

  require original.teams[at].forms == changed.teams[at].forms, student < was.size
  require every other in 0..was.size { other == student or was[other] == now[other] }
  require was[student].set_aside_for == now[student].set_aside_for
  require was[student].verdict is none, now[student].verdict is some(:confirmed(_, _))

  claim if results.of(original) returns before and results.of(changed) returns after {
    have_same_outcomes(before[at], after[at])
  }

  invariance.same_shares_give_same_results(original, changed, at)
}

pub spec fn differ_in_one_mark(a: [Mark?], b: [Mark?], student: Int) -> Bool {
  0 <= student < a.size == b.size
    and every other in 0..a.size { other == student or a[other] == b[other] }
}

proof fn fixed_mark_is_due(
  rules: Rules,
  team_mark: Mark,
  team: [Form],
  fixed: [Mark?],
  student: Int,
) {
  require 0 <= student < team.size == fixed.size, rules.can_divide(team_mark, fixed)
  claim if fixed[student] is some(written) {
    rules.mark_due(team_mark, team, fixed, student) == written.units
  }

  method.marks_due_are_settled(
    team,
    rules.total_steps(team_mark, team.size),
    rules.limits_by_student(team_mark, fixed),
  )
}
