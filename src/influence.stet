// Finds the grades that hang on one person's opinion, by dividing the team's mark again as if each
// rater in turn had handed in no form. That student stays in the team, and is still rated. Fixed
// marks are held throughout.
import ./forms { Form }
import ./grades { Grades }
import ./marks { Mark, Points, Rules }
import ./scores

// The team's forms, with this rater's all blank.
pub spec fn blanked(team: [Form], rater: Int) -> [Form] {
  if 0 <= rater < team.size { team.with_item_at(rater, team.map(_ => none)) } else { team }
}

// True if the student would be due another grade without this rater's form.
pub spec fn decides(
  rules: Rules,
  course_grades: Grades,
  team_mark: Mark,
  team: [Form],
  fixed: [Mark?],
  rater: Int,
  student: Int,
) -> Bool {
  course_grades.separates(
    rules.mark_due(team_mark, team, fixed, student),
    rules.mark_due(team_mark, blanked(team, rater), fixed, student),
  )
}

// True if `found` has the other mark of each student whose grade this rater decides, and no others.
pub spec fn is_check_of(
  rules: Rules,
  course_grades: Grades,
  team_mark: Mark,
  team: [Form],
  fixed: [Mark?],
  rater: Int,
  found: [Points?],
) -> Bool {
  found.size == team.size and every student, swing in found {
    (swing is not none) == decides(rules, course_grades, team_mark, team, fixed, rater, student)
      and if swing is some(mark) {
        mark.units == rules.mark_due(team_mark, blanked(team, rater), fixed, student)
      }
  }
}

// Returns the mark that each student would get without this rater's form if that changes their
// grade, and none for the others. `actual` is the marks that the team got with every form.
pub fn swings(
  rules: Rules,
  course_grades: Grades,
  team_mark: Mark,
  team: [Form],
  fixed: [Mark?],
  actual: [Points],
  rater: Size,
) -> List<Points?> {
  require scores.is_square(team), rater < team.size, actual.size == team.size == fixed.size
  proved require every student, mark in actual {
    mark.units == rules.mark_due(team_mark, team, fixed, student)
  }

  claim if succeeds {
    is_check_of(rules, course_grades, team_mark, team, fixed, rater, result)
  }

  // If the mark could be divided with the form, it can be divided without it.
  claim succeeds == rules.can_divide(team_mark, fixed)

  recomputed = marks.divide(rules, team_mark, without_form(team, rater), fixed)
  List<Points?>.filled_by(team.size, student => {
    if course_grades.differ(actual[student], recomputed[student]) {
      recomputed[student]
    } else {
      none
    }
  })
}

pub fn without_form(team: [Form], rater: Size) -> List<Form> {
  require rater < team.size
  claim result == blanked(team, rater)

  var rest = copy team
  rest[rater] = forms.missing_form(team.size)
  rest
}
