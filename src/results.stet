// Gathers all that's reported about each student.
import ./course { Course, Team }
import ./forms
import ./grades { Grades }
import ./influence
import ./marks { Points, Rules, Step }
import ./scores

pub data TeamResult {
  name: Text,
  mark: Points,
  lowest: Points,
  highest: Points,
  step: Step,
  students: List<StudentResult>,
}

pub data StudentResult {
  name: Text,
  score: scores.Rounded,
  mark: Points,
  grade: Text?,
  notes: List<Note>,
  swings: List<Swing>,
}

// Without this rater's form, the student would get this mark, which is a different grade.
pub data Swing { rater: Text, mark: Points, grade: Text? }

// What an instructor would need to know to explain a mark.
pub type Note =
  | at_upper_limit
  | at_lower_limit
  | lost_tie(winner: Text)
  | no_form
  | gave_only_zeros
  | left_blanks(count: Int)

pub fn of(input: Course) -> List<TeamResult> {
  // No team is refused here, so the panic below is never reached.
  claim team_result never failed

  input.teams.map(team => {
    team_result(input.rules, input.grades, team) catch _ {
      panic("a Course has only marks that can be divided")
    }
  })
}

fn team_result(rules: Rules, course_grades: Grades, team: Team) -> TeamResult {
  claim succeeds == rules.can_divide(team.mark, team.students.size)

  divided = marks.divide(rules, team.mark, team.forms)
  team_scores = scores.of(team.forms)
  limits = rules.limits(team.mark)
  lowest = Points(rules.step) * limits.low
  highest = Points(rules.step) * limits.high

  swings_by_rater = List.filled_by(divided.size, rater => {
    influence.swings(rules, course_grades, team.mark, team.forms, divided, rater)
  })

  var students = List<StudentResult>()
  for student, mark in divided {
    var notes = List<Note>()
    if mark == highest { notes.push(:at_upper_limit) }
    if mark == lowest { notes.push(:at_lower_limit) }
    if tie_winner(team_scores, divided, student) is some(winner) {
      notes.push(:lost_tie(team.students[winner]))
    }

    if form_note(team.forms[student], student) is some(note) { notes.push(note) }

    var swings = List<Swing>()
    for rater, name in team.students {
      otherwise = swings_by_rater[rater][student] else continue
      swings.push(Swing {
        rater: name,
        mark: otherwise,
        grade: course_grades.band_of(otherwise)?.name,
      })
    }

    students.push(StudentResult {
      name: team.students[student],
      score: team_scores.rounded(student),
      mark,
      grade: course_grades.band_of(mark)?.name,
      notes,
      swings,
    })
  }

  TeamResult { name: team.name, mark: team.mark, lowest, highest, step: rules.step, students }
}

// Finds a teammate who has exactly this student's score, but got a step that they didn't.
fn tie_winner(team_scores: scores.Scores, divided: [Points], student: Size) -> Size? {
  for other, mark in divided {
    if mark > divided[student] and team_scores.are_equal(other, student) { return other }
  }

  none
}

fn form_note(form: forms.Form, rater: Size) -> Note? {
  var ratings = copy form
  _ = ratings.remove(rater)
  blanks = ratings.count(rating => rating is none)
  if ratings.is_empty() { return none }
  if blanks == ratings.size { return :no_form }
  if not ratings.any(rating => rating is some(given) and not given.is_zero()) {
    return :gave_only_zeros
  }

  if blanks > 0 { :left_blanks(blanks) } else { none }
}
