// A student's target is the team's mark times their score. Counted in steps, that's
// `total * score / team.size`.
import big { Nat }
import ./allocation { Target }
import ./forms { Form, nat }
import ./scores { denominator, numerator }

pub spec fn whole_steps(team: [Form], total: Int, student: Int) -> Int {
  total * numerator(team, team.size, student) / divisor(team)
}

// A target's fraction of a step is `leftover / divisor`.
pub spec fn leftover(team: [Form], total: Int, student: Int) -> Int {
  total * numerator(team, team.size, student) % divisor(team)
}

pub spec fn divisor(team: [Form]) -> Int {
  claim result > 0

  max(team.size, 1) * denominator(team, team.size)
}

// How many of the team have a smaller fraction than this student.
pub spec fn fraction_rank(team: [Form], total: Int, student: Int) -> Int {
  range_list(0, team.size)
    .count(other => leftover(team, total, other) < leftover(team, total, student))
}

pub fn of(team: [Form], total: Int) -> List<Target> {
  require team.size > 0, scores.is_square(team), total >= 0
  claim result.size == team.size
  claim every student, target in result {
    target.whole_steps == whole_steps(team, total, student)
      and target.fraction_rank == fraction_rank(team, total, student)
  }

  claim every a in 0..team.size {
    every b in 0..team.size {
      if total > 0 and scores.is_higher(team, a, b) {
        result[a].whole_steps > result[b].whole_steps
          or (result[a].whole_steps == result[b].whole_steps
            and result[a].fraction_rank > result[b].fraction_rank)
      }
    }
  } by {
    higher_score_has_higher_target(team, total, a, b)
  }

  found = scores.of(team)
  common = found.denominator.mul(nat(team.size))
  divisions = found.numerators.map(sum => {
    sum.mul(nat(total)).div_rem(common) else panic("the divisor isn't zero")
  })

  leftovers = divisions.map(division => division.remainder)
  prove every student, left in leftovers { left.value() == leftover(team, total, student) }

  List.filled_by(team.size, student => Target {
    whole_steps: divisions[student].quotient.to_integer().to_int()
      else panic("a target is at most the total"),
    fraction_rank: count_below(leftovers, student),
  })
}

fn count_below(numbers: [Nat], at: Size) -> Int {
  require at < numbers.size
  claim result
    == range_list(0, numbers.size).count(other => numbers[other].value() < numbers[at].value())

  var count = 0
  for number in numbers {
    if number.compare(numbers[at]) < 0 { count += 1 }
  }

  count
}

proof fn higher_score_has_higher_target(team: [Form], total: Int, a: Int, b: Int) {
  require total > 0, 0 <= b < team.size, scores.is_higher(team, a, b)
  claim whole_steps(team, total, a) >= whole_steps(team, total, b)
  claim if whole_steps(team, total, a) == whole_steps(team, total, b) {
    fraction_rank(team, total, a) > fraction_rank(team, total, b)
  }

  if whole_steps(team, total, a) == whole_steps(team, total, b) {
    larger_fraction_ranks_higher(team, total, a, b, team.size)
  }
}

pub proof fn ranks_follow_fractions(team: [Form], total: Int, a: Int, b: Int) {
  require 0 <= a < team.size, 0 <= b < team.size
  claim (fraction_rank(team, total, a) - fraction_rank(team, total, b)).sign()
    == (leftover(team, total, a) - leftover(team, total, b)).sign()

  if leftover(team, total, a) > leftover(team, total, b) {
    larger_fraction_ranks_higher(team, total, a, b, team.size)
  } else if leftover(team, total, b) > leftover(team, total, a) {
    larger_fraction_ranks_higher(team, total, b, a, team.size)
  }
}

proof fn larger_fraction_ranks_higher(team: [Form], total: Int, a: Int, b: Int, end: Int) {
  require end >= 0, b >= 0, leftover(team, total, a) > leftover(team, total, b)
  claim range_list(0, end).count(other => leftover(team, total, other) < leftover(team, total, a))
    >= range_list(0, end).count(other => leftover(team, total, other) < leftover(team, total, b))
      + Int(b < end)

  if end > 0 { larger_fraction_ranks_higher(team, total, a, b, end - 1) }
}
