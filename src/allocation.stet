// Hands out a team's total in whole marking steps, as near to each student's target as the limits
// allow. All marks here are counts of steps.
//
// Every target is shifted by the same amount and then held within that student's limits, which
// shares the points that hit a limit equally among the other students. The steps that are left
// after rounding down go to the largest fractions.

// The mark that a student would get with no limits and no rounding. Only the order of the fractions
// matters, so a larger fraction of a step has a larger `fraction_rank`.
pub data Target { whole_steps: Int, fraction_rank: Int }

pub data Limits { low: Int, high: Int }

// True if marks within the limits can add up to `total`.
pub fn Limits.can_hold(self, total: Int, team_size: Size) -> Bool {
  i128(@low) * team_size <= total <= i128(@high) * team_size
}

// The same, where each student has their own limits.
pub spec fn have_room(limits: [Limits], total: Int) -> Bool {
  every own in limits { own.low <= own.high }
    and limits.sum(own => own.low) <= total <= limits.sum(own => own.high)
}

pub fn can_reach(limits: [Limits], total: Int) -> Bool {
  claim result == have_room(limits, total)

  limits.all(own => own.low <= own.high)
    and limits.sum(own => own.low) <= total <= limits.sum(own => own.high)
}

// True if moving a step from `giver` to `taker` would bring the two nearer to their targets, or
// would leave them as near and the taker wins the tie.
pub spec fn is_owed_a_step(targets: [Target], marks: [Int], taker: Int, giver: Int) -> Bool {
  if not (0 <= taker < targets.size == marks.size and 0 <= giver < marks.size) { return false }
  taker_short = targets[taker].whole_steps - marks[taker]
  giver_short = targets[giver].whole_steps - (marks[giver] - 1)
  taker_short > giver_short
    or (taker_short == giver_short and rounds_up_first(targets, taker, giver))
}

// The largest fraction goes first, then the larger target, and then the student who's listed first.
pub spec fn rounds_up_first(targets: [Target], a: Int, b: Int) -> Bool {
  if not (0 <= a < targets.size and 0 <= b < targets.size) { return false }
  fraction_lead = targets[a].fraction_rank - targets[b].fraction_rank
  whole_lead = targets[a].whole_steps - targets[b].whole_steps
  if fraction_lead != 0 {
    fraction_lead > 0
  } else if whole_lead != 0 {
    whole_lead > 0
  } else {
    a < b
  }
}

pub fn allocate(targets: [Target], total: Int, limits: [Limits]) -> List<Int> {
  require targets.size > 0, limits.size == targets.size, can_reach(limits, total)
  claim result.size == targets.size
  claim result.sum() == total
  claim every student, mark in result { limits[student].low <= mark <= limits[student].high }
  claim every taker in 0..targets.size {
    every giver in 0..targets.size {
      if result[taker] < limits[taker].high and result[giver] > limits[giver].low {
        not is_owed_a_step(targets, result, taker, giver)
      }
    }
  }

  shift = find_shift(targets, total, limits)
  round_up_to_total(
    targets,
    shifted(targets, shift, limits),
    shifted(targets, shift + 1, limits),
    total,
  )
}

fn shifted(targets: [Target], shift: Int, limits: [Limits]) -> List<Int> {
  require limits.size == targets.size
  claim result == held(targets, shift, limits)

  List.filled_by(targets.size, student => {
    max(limits[student].low, min(targets[student].whole_steps + shift, limits[student].high))
  })
}

spec fn held(targets: [Target], shift: Int, limits: [Limits]) -> [Int] {
  range_list(0, min(targets.size, limits.size)).map(student => {
    max(limits[student].low, min(targets[student].whole_steps + shift, limits[student].high))
  })
}

// Finds by bisection the whole number of steps that the exact shift rounds down to.
fn find_shift(targets: [Target], total: Int, limits: [Limits]) -> Int {
  require targets.size > 0, limits.size == targets.size, can_reach(limits, total)
  claim held(targets, result, limits).sum() <= total <= held(targets, result + 1, limits).sum()

  // These start with everyone at their low limit, and with everyone at their high one.
  to_low = List.filled_by(targets.size, at => limits[at].low - targets[at].whole_steps)
  to_high = List.filled_by(targets.size, at => limits[at].high - targets[at].whole_steps)
  var below = to_low.min() else panic("the team isn't empty")
  var above = (to_high.max() else panic("the team isn't empty")) + 1
  while above - below > 1 {
    invariant held(targets, below, limits).sum() <= total <= held(targets, above, limits).sum()

    middle = below + (above - below) / 2
    if shifted(targets, middle, limits).sum() <= total { below = middle } else { above = middle }
  }

  below
}

// Raises marks from `floors` to `ceilings`, one at a time, until they add up to `total`.
fn round_up_to_total(targets: [Target], floors: [Int], ceilings: [Int], total: Int) -> List<Int> {
  require floors.size == targets.size, ceilings.size == targets.size
  proved require every i in 0..targets.size { floors[i] <= ceilings[i] <= floors[i] + 1 }
  proved require floors.sum() <= total <= ceilings.sum()
  claim result.size == targets.size and result.sum() == total
  claim is_rounded_in_order(targets, floors, ceilings, result)

  var marks = copy floors
  for spare in reverse 0..total - floors.sum() {
    invariant marks.size == targets.size and marks.sum() + spare == total

    // No mark has been raised ahead of one that goes first.
    invariant is_rounded_in_order(targets, floors, ceilings, marks)

    next = next_to_round_up(targets, marks, ceilings) else panic("the ceilings reach the total")
    marks[next] += 1
  }

  marks
}

spec fn is_rounded_in_order(
  targets: [Target],
  floors: [Int],
  ceilings: [Int],
  marks: [Int],
) -> Bool {
  targets.size == floors.size == ceilings.size == marks.size
    and every i in 0..marks.size { floors[i] <= marks[i] <= ceilings[i] }
    and every raised in 0..marks.size {
      every waiting in 0..marks.size {
        if marks[raised] > floors[raised] and marks[waiting] < ceilings[waiting] {
          not rounds_up_first(targets, waiting, raised)
        }
      }
    }
}

fn next_to_round_up(targets: [Target], marks: [Int], ceilings: [Int]) -> Size? {
  require marks.size == targets.size, ceilings.size == targets.size
  claim if result is some(next) { next < marks.size and marks[next] < ceilings[next] }
  claim every i in 0..marks.size {
    if marks[i] < ceilings[i] {
      result is some(next) and not rounds_up_first(targets, i, next)
    }
  }

  var best: Size? = none
  for student, target in targets {
    if marks[student] >= ceilings[student] { continue }
    if best is some(leader) and priority(targets[leader]) >= priority(target) { continue }
    best = student
  }

  best
}

fn priority(target: Target) -> (Int, Int) { (target.fraction_rank, target.whole_steps) }
