// Says exactly which marks a team is due, in the plainest way: everyone starts at the lower limit,
// and each step goes to the student who's then furthest below their target. The program takes a
// faster way, which is proved to end in the same place. Nothing here runs.
//
// All marks here are counts of steps, and `total` is the team's. Each student has their own limits.
// They're the team's, with the pass mark as the lower one if it protects the team. If the
// student's mark is fixed, both are that mark.
import ./allocation { Limits, have_room }
import ./forms { Form }
import ./scores { is_higher, numerator }
import ./targets { divisor, leftover, whole_steps }

// How far a mark is below the student's target, times `divisor(team)` to make it whole.
pub spec fn shortfall(team: [Form], total: Int, student: Int, mark: Int) -> Int {
  total * numerator(team, team.size, student) - mark * divisor(team)
}

// True if student `a` has more right to another step than `b`. A tie goes to the higher score, and
// then to the student who's listed first.
pub spec fn goes_first(team: [Form], total: Int, a: Int, a_mark: Int, b: Int, b_mark: Int) -> Bool {
  lead = shortfall(team, total, a, a_mark) - shortfall(team, total, b, b_mark)
  lead > 0 or (lead == 0 and (is_higher(team, a, b) or (not is_higher(team, b, a) and a < b)))
}

// Who gets the next step, of the first `end` students. It's none if they're all at the limit.
pub spec fn next_in_line(
  team: [Form],
  total: Int,
  limits: [Limits],
  marks: [Int],
  end: Int,
) -> Int? {
  claim if result is some(next) {
    0 <= next < end <= marks.size == limits.size and marks[next] < limits[next].high
  }

  claim if end <= marks.size == limits.size {
    every other in 0..end {
      if marks[other] < limits[other].high {
        result is some(next) and not goes_first(team, total, other, marks[other], next, marks[next])
      }
    }
  }

  if not 0 < end <= marks.size == limits.size { return none }
  last = end - 1
  earlier = next_in_line(team, total, limits, marks, last)
  if marks[last] >= limits[last].high { return earlier }
  leader = earlier else return last
  if goes_first(team, total, last, marks[last], leader, marks[leader]) { last } else { leader }
}

// The marks once `count` steps have been handed out.
pub spec fn handed_out(team: [Form], total: Int, limits: [Limits], count: Int) -> [Int] {
  claim result.size == limits.size

  if count <= 0 { return limits.map(own => own.low) }
  marks = handed_out(team, total, limits, count - 1)
  next = next_in_line(team, total, limits, marks, marks.size) else return marks
  marks.with_item_at(next, marks[next] + 1)
}

pub spec fn marks_due(team: [Form], total: Int, limits: [Limits]) -> [Int] {
  claim result.size == limits.size

  handed_out(team, total, limits, total - limits.sum(own => own.low))
}

// True if the marks are within the limits, and nobody holds a step that a teammate who could take
// it has more right to.
pub spec fn is_settled(team: [Form], total: Int, limits: [Limits], marks: [Int]) -> Bool {
  marks.size == team.size == limits.size
    and every student, mark in marks { limits[student].low <= mark <= limits[student].high }
    and every taker in 0..marks.size {
      every giver in 0..marks.size {
        if marks[taker] < limits[taker].high and marks[giver] > limits[giver].low {
          not goes_first(team, total, taker, marks[taker], giver, marks[giver] - 1)
        }
      }
    }
}

pub proof fn marks_due_are_settled(team: [Form], total: Int, limits: [Limits]) {
  require limits.size == team.size, have_room(limits, total)
  claim is_settled(team, total, limits, marks_due(team, total, limits))
  claim marks_due(team, total, limits).sum() == total

  handing_out_stays_settled(team, total, limits, total - limits.sum(own => own.low))
}

// However settled marks with the right total were found, they're the ones that are due.
pub proof fn settled_marks_are_due(team: [Form], total: Int, limits: [Limits], marks: [Int]) {
  require team.size > 0, is_settled(team, total, limits, marks), marks.sum() == total
  claim marks == marks_due(team, total, limits)

  marks_due_are_settled(team, total, limits)
  spec due = marks_due(team, total, limits)
  prove every student in 0..team.size { marks[student] == due[student] } by {
    none_is_lower(team, total, limits, limits, marks, due, student)
    none_is_lower(team, total, limits, limits, due, marks, student)
  }
}

proof fn handing_out_stays_settled(team: [Form], total: Int, limits: [Limits], count: Int) {
  require limits.size == team.size, have_room(limits, limits.sum(own => own.low) + count)
  claim is_settled(team, total, limits, handed_out(team, total, limits, count))
  claim handed_out(team, total, limits, count).sum() == limits.sum(own => own.low) + count

  if count > 0 { handing_out_stays_settled(team, total, limits, count - 1) }
}

// If a student had less in `a`, a teammate would have more, and one of the two would hold a step
// that the other has more right to. That teammate can't be one whose limits differ, since those
// have no more in `a`.
pub proof fn none_is_lower(
  team: [Form],
  total: Int,
  a_limits: [Limits],
  b_limits: [Limits],
  a: [Int],
  b: [Int],
  student: Int,
) {
  require is_settled(team, total, a_limits, a), is_settled(team, total, b_limits, b)
  require a.sum() == b.sum(), 0 <= student < team.size, a_limits[student] == b_limits[student]
  require every other in 0..team.size { a_limits[other] == b_limits[other] or a[other] <= b[other] }
  claim a[student] >= b[student]

  if a[student] < b[student] {
    prove every other in 0..team.size { a[other] <= b[other] } by {
      if a[other] > b[other] {
        // In `a`, the teammate's last step goes ahead of the student's next.
        prove not goes_first(team, total, student, a[student], other, a[other] - 1)

        // In `b` it's the other way round, and both can't hold.
        prove not goes_first(team, total, other, b[other], student, b[student] - 1)
      }
    }
  }
}

pub proof fn shortfalls_compare_by_parts(
  team: [Form],
  total: Int,
  a: Int,
  a_mark: Int,
  b: Int,
  b_mark: Int,
) {
  require total > 0

  spec lead = shortfall(team, total, a, a_mark) - shortfall(team, total, b, b_mark)
  spec whole_lead = (whole_steps(team, total, a) - a_mark) - (whole_steps(team, total, b) - b_mark)
  spec fraction_lead = leftover(team, total, a) - leftover(team, total, b)
  claim if whole_lead < 0 { lead < 0 }
  claim if whole_lead == 0 { lead == fraction_lead }
  claim if fraction_lead == 0 {
    is_higher(team, a, b) == (whole_steps(team, total, a) > whole_steps(team, total, b))
      and is_higher(team, b, a) == (whole_steps(team, total, b) > whole_steps(team, total, a))
  }
}
