// Proves that a pass mark keeps ratings from failing a student, and does no more. Nothing here
// runs.
import ./course { Course }
import ./forms { Form }
import ./influence
import ./marks { Mark, Rules }
import ./method { is_settled, marks_due }
import ./results
import ./scores

// If the team has at least `passing`, a mark on the step that passes, then every student who isn't
// fixed passes. So does each mark that their flags say they'd get.
pub proof fn ratings_fail_nobody(
  input: Course,
  at: Size,
  student: Size,
  pass: Mark,
  passing: Mark,
) {
  require at < input.teams.size, student < input.teams[at].students.size
  require input.rules.pass_mark == pass, passing.units % input.rules.step.units == 0
  require pass <= passing <= input.teams[at].mark
  require input.teams[at].moderation[student].verdict is not some(:fixed(_, _))

  claim if results.of(input) returns found {
    reported = found[at].students[student]
    reported.mark >= pass and every swing in reported.swings { swing.mark >= pass }
  }

  spec team = input.teams[at]
  prove every rater in 0..team.students.size {
    pass.units <= input.rules.mark_due(
      team.mark,
      influence.blanked(team.counted(), rater),
      team.fixed(),
      student,
    )
  } by {
    mark_due_passes(
      input.rules,
      team.mark,
      influence.blanked(team.counted(), rater),
      team.fixed(),
      student,
      pass,
      passing,
    )
  }
}

// In any team, a student who would pass if every form were missing, with the same fixed marks,
// either passes or has a note that says so. Nobody else has that note.
pub proof fn ratings_fail_nobody_unnoticed(
  input: Course,
  at: Size,
  student: Size,
  pass: Mark,
  missing: [Form],
) {
  require at < input.teams.size, student < input.teams[at].students.size
  require input.rules.pass_mark == pass

  spec team = input.teams[at]

  require missing.size == team.students.size, scores.is_square(missing)
  require every form in missing {
    every rating in form { rating is none }
  }

  claim if results.of(input) returns found
      and marks.divide(input.rules, team.mark, missing, team.fixed()) returns unrated {
    reported = found[at].students[student]
    reported.notes.has(:would_pass_unrated) == (reported.mark < pass <= unrated[student])
  }

  prove missing == results.no_forms(missing.size)
}

// A student who reaches the pass mark never has the same grade as one who doesn't, in any team.
// With no bands, each mark is its own grade.
pub proof fn passing_and_failing_share_no_grade(
  input: Course,
  pass: Mark,
  at: Size,
  student: Size,
  other_at: Size,
  other: Size,
) {
  require at < input.teams.size, student < input.teams[at].students.size
  require other_at < input.teams.size, other < input.teams[other_at].students.size
  require input.rules.pass_mark == pass, not input.grades.bands.is_empty()

  claim if results.of(input) returns found {
    passed = found[at].students[student]
    failed = found[other_at].students[other]
    if failed.mark < pass <= passed.mark { passed.grade != failed.grade }
  }
}

// Setting a pass mark that a whole team already reaches is never refused, and changes nobody's
// mark.
pub proof fn pass_mark_that_all_reach_changes_no_mark(
  rules: Rules,
  pass: Mark,
  team_mark: Mark,
  team: [Form],
  fixed: [Mark?],
) {
  require team.size > 0, scores.is_square(team), fixed.size == team.size, rules.pass_mark is none
  require marks.divide(rules, team_mark, team, fixed) returns before
    and every mark in before { mark >= pass }

  spec with_pass = Rules { ..rules, pass_mark: pass }
  claim with_pass.can_divide(team_mark, fixed)
  claim if marks.divide(rules, team_mark, team, fixed) returns before
      and marks.divide(with_pass, team_mark, team, fixed) returns after {
    before == after
  }

  spec total = rules.total_steps(team_mark, team.size)
  spec limits = rules.limits_by_student(team_mark, fixed)
  spec narrowed = with_pass.limits_by_student(team_mark, fixed)
  spec due = marks_due(team, total, limits)
  method.marks_due_are_settled(team, total, limits)
  prove every student, own in narrowed {
    limits[student].low <= own.low <= due[student] and own.high == limits[student].high
  }

  prove is_settled(team, total, narrowed, due)
  method.settled_marks_are_due(team, total, narrowed, due)
}

// Nor does a pass mark change any mark, or get one refused, in a team whose own mark is below it.
pub proof fn pass_mark_above_the_team_changes_no_mark(
  rules: Rules,
  pass: Mark,
  team_mark: Mark,
  team: [Form],
  fixed: [Mark?],
) {
  require team.size > 0, scores.is_square(team), fixed.size == team.size, rules.pass_mark is none
  require team_mark.units < pass.units.ceil_div(rules.step.units) * rules.step.units

  spec with_pass = Rules { ..rules, pass_mark: pass }
  claim with_pass.can_divide(team_mark, fixed) == rules.can_divide(team_mark, fixed)
  claim if marks.divide(rules, team_mark, team, fixed) returns before
      and marks.divide(with_pass, team_mark, team, fixed) returns after {
    before == after
  }

  prove with_pass.limits_by_student(team_mark, fixed) == rules.limits_by_student(team_mark, fixed)
}

proof fn mark_due_passes(
  rules: Rules,
  team_mark: Mark,
  team: [Form],
  fixed: [Mark?],
  student: Int,
  pass: Mark,
  passing: Mark,
) {
  require 0 <= student < team.size == fixed.size, rules.can_divide(team_mark, fixed)
  require rules.pass_mark == pass, passing.units % rules.step.units == 0
  require pass <= passing <= team_mark, fixed[student] is none
  claim rules.mark_due(team_mark, team, fixed, student) >= pass.units

  method.marks_due_are_settled(
    team,
    rules.total_steps(team_mark, team.size),
    rules.limits_by_student(team_mark, fixed),
  )
}
