// Gathers all that's reported about each student.
import ./course { Course, Team }
import ./decisions { Moderation }
import ./forms { Form }
import ./grades { Grades }
import ./influence
import ./marks { Mark, Points, Rules, Standing, Step }
import ./notes { Facts, Note }
import ./scores

pub data TeamResult {
  name: Text,
  mark: Points,
  lowest: Points,
  highest: Points,
  standing: Standing,
  step: Step,
  students: List<StudentResult>,
}

pub data StudentResult {
  name: Text,
  score: scores.Rounded,
  mark: Points,
  grade: Text?,
  notes: List<Note>,
  swings: List<Swing>,
}

pub fn StudentResult.is_confirmed(self) -> Bool { @notes.any(note => note is :confirmed(_)) }

// Without this rater's form, the student would get this mark, which is a different grade.
pub data Swing { rater: Text, mark: Points, grade: Text? }

// True if `found` has a swing for just those of the first `end` raters whose form decides this
// student's grade, in order, and each has the rater's name and the mark and grade without them.
pub spec fn reports_swings(
  rules: Rules,
  course_grades: Grades,
  team: Team,
  student: Int,
  end: Int,
  found: [Swing],
) -> Bool {
  raters = range_list(0, end).filter(
    rater => influence.decides(
      rules,
      course_grades,
      team.mark,
      team.counted(),
      team.fixed(),
      rater,
      student,
    )
  )
  found.size == raters.size and every at, swing in found {
    team.students.get(raters[at]) == swing.rater
      and swing.mark.units == rules.mark_due(
        team.mark,
        influence.blanked(team.counted(), raters[at]),
        team.fixed(),
        student,
      )
      and swing.grade == course_grades.band_of(swing.mark)?.name
  }
}

// True if `found` has this student's name, the mark and grade that they're due, and their swings
// from every rater.
pub spec fn reports_student(
  rules: Rules,
  course_grades: Grades,
  team: Team,
  student: Int,
  found: StudentResult,
) -> Bool {
  team.students.get(student) == found.name
    and found.mark.units == rules.mark_due(team.mark, team.counted(), team.fixed(), student)
    and found.grade == course_grades.band_of(found.mark)?.name
    and reports_swings(rules, course_grades, team, student, team.students.size, found.swings)
}

pub spec fn reports_team(
  rules: Rules,
  course_grades: Grades,
  team: Team,
  found: TeamResult,
) -> Bool {
  found.name == team.name
    and found.mark == team.mark
    and found.students.size == team.students.size
    and every at, student in found.students {
      reports_student(rules, course_grades, team, at, student)
    }
}

// True if the marks in `found` average to the team's mark and are allowed. Those that are fixed are
// as written, and the others follow the scores.
pub spec fn keeps_the_rules(rules: Rules, team: Team, found: TeamResult) -> Bool {
  rules.is_division(team.mark, team.fixed(), found.students.map(student => student.mark))
    and every a, higher in found.students {
      every b, lower in found.students {
        if team.fixed()[a] is none
            and team.fixed()[b] is none
            and scores.is_higher(team.counted(), a, b) {
          higher.mark >= lower.mark
        }
      }
    }
}

// True if this mark is below the pass mark, but the student would reach it if every form were
// missing.
pub spec fn is_lost_pass(
  rules: Rules,
  team_mark: Mark,
  fixed: [Mark?],
  student: Int,
  mark: Points,
) -> Bool {
  rules.pass_mark is some(pass)
    and mark.units < pass.units <= rules.mark_due(team_mark, no_forms(fixed.size), fixed, student)
}

pub spec fn no_forms(team_size: Int) -> [Form] {
  range_list(0, team_size).map(_ => range_list(0, team_size).map(_ => none))
}

pub spec fn notes_lost_passes(rules: Rules, team: Team, found: TeamResult) -> Bool {
  every at, student in found.students {
    student.notes.has(:would_pass_unrated)
      == is_lost_pass(rules, team.mark, team.fixed(), at, student.mark)
  }
}

pub fn of(input: Course) -> List<TeamResult> {
  claim result.size == input.teams.size
  claim every at, team in input.teams { reports_team(input.rules, input.grades, team, result[at]) }
  claim every at, team in input.teams { keeps_the_rules(input.rules, team, result[at]) }
  claim every at, team in input.teams { notes_lost_passes(input.rules, team, result[at]) }

  // No team is refused here, so the panic below is never reached.
  claim team_result never failed

  input.teams.map(team => {
    team_result(input.rules, input.grades, team) catch _ {
      panic("a Course has only marks that can be divided")
    }
  })
}

fn team_result(rules: Rules, course_grades: Grades, team: Team) -> TeamResult {
  claim succeeds == rules.can_divide(team.mark, team.fixed())
  claim if succeeds { reports_team(rules, course_grades, team, result) }
  claim if succeeds { keeps_the_rules(rules, team, result) }
  claim if succeeds { notes_lost_passes(rules, team, result) }

  counted = decisions.forms_that_count(team.forms, team.moderation)
  fixed = team.fixed()
  divided = marks.divide(rules, team.mark, counted, fixed)
  is_moderated = team.moderation.any(student => student != Moderation {})
  unmoderated = if is_moderated {
    none_fixed = List<Mark?>.filled(fixed.size, none)
    proof marks.no_mark_has_to_be_fixed(rules, team.mark, fixed, none_fixed)
    marks.divide(rules, team.mark, team.forms, none_fixed)
  } else {
    copy divided
  }

  team_scores = scores.of(counted)
  limits = rules.limits(team.mark)
  lowest = rules.in_points(limits.low)
  highest = rules.in_points(limits.high)
  standing = rules.standing(team.mark)
  has_lost_pass = lost_passes(rules, team.mark, fixed, divided)
  facts = Facts {
    team,
    grades: course_grades,
    scores: team_scores,
    lowest,
    highest,
    standing,
    marks: divided,
    unmoderated,
    has_lost_pass,
  }

  swings_by_rater = List.filled_by(divided.size, rater => {
    influence.swings(rules, course_grades, team.mark, counted, fixed, divided, rater)
  })

  students = List.filled_by(divided.size, student => StudentResult {
    name: team.students[student],
    score: team_scores.rounded(student),
    mark: divided[student],
    grade: course_grades.band_of(divided[student])?.name,
    notes: facts.notes_on(student),
    swings: swings_of(rules, course_grades, team, swings_by_rater, student),
  })

  // Without this step, `reports_team` takes a long search.
  prove every at, student in students { reports_student(rules, course_grades, team, at, student) }
  TeamResult {
    name: team.name,
    mark: team.mark,
    lowest,
    highest,
    standing,
    step: rules.step,
    students,
  }
}

// Says for each student whether it's the ratings that leave them below the pass mark.
fn lost_passes(rules: Rules, team_mark: Mark, fixed: [Mark?], divided: [Points]) -> List<Bool> {
  require divided.size == fixed.size
  claim if rules.can_divide(team_mark, fixed) { succeeds }
  claim if succeeds {
    result.size == divided.size and every student, mark in divided {
      result[student] == is_lost_pass(rules, team_mark, fixed, student, mark)
    }
  }

  size = divided.size
  if rules.pass_mark is some(pass) and divided.any(mark => mark < pass) {
    unrated = marks.divide(rules, team_mark, List.filled(size, forms.missing_form(size)), fixed)
    return List.filled_by(size, student => divided[student] < pass <= unrated[student])
  }

  List.filled(size, false)
}

// Picks out one student's swings from what the check of each rater found.
fn swings_of(
  rules: Rules,
  course_grades: Grades,
  team: Team,
  by_rater: [List<Points?>],
  student: Size,
) -> List<Swing> {
  require by_rater.size == team.students.size, student < team.students.size
  proved require every rater, found in by_rater {
    influence.is_check_of(
      rules,
      course_grades,
      team.mark,
      team.counted(),
      team.fixed(),
      rater,
      found,
    )
  }

  claim reports_swings(rules, course_grades, team, student, team.students.size, result)

  var swings = List<Swing>()
  for rater, name in team.students {
    // No rater so far has been passed over.
    invariant reports_swings(rules, course_grades, team, student, rater, swings)

    otherwise = by_rater[rater][student] else continue
    swings.push(Swing {
      rater: name,
      mark: otherwise,
      grade: course_grades.band_of(otherwise)?.name,
    })
  }

  swings
}
