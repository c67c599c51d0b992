// Works out a team's individual marks.
import ./allocation { Limits, Target, have_room }
import ./forms { Form }
import ./method
import ./scores
import ./targets

// The upper bound only keeps a team's total well inside an Int.
pub type Mark = Points where 0 <= it <= 1_000_000
pub type Points = Decimal(4)
pub type Step = Mark where it > 0

// `max_up` and `max_down` are how far anyone may move from their team's mark. `pass_mark` is as it
// was written, so it may be between steps.
pub data Rules { step: Step, max_up: Mark, max_down: Mark, out_of: Mark, pass_mark: Mark? = none }

// No marks that the rules allow average to the team's mark. In the last case some would, but none
// that keep the fixed marks.
pub type Indivisible = total_is_off_step | limits_are_too_tight | fixed_marks_do_not_fit

// What the pass mark means for a team. Here it's rounded up to the step.
pub type Standing =
  | unaffected                    // There's none, or the team's lower limit already reaches it.
  | protected(pass_mark: Points)  // It's what stops ratings, in place of the lower limit.
  | below(pass_mark: Points)      // The team's own mark doesn't reach it.

// What a team has to share out, and each student's limits, counted in steps.
pub data Budget { total: Int, limits: List<Limits> }

pub spec fn Rules.allows(self, team_mark: Mark, mark: Points) -> Bool {
  0 <= mark <= @out_of
    and -@max_down.units <= mark.units - team_mark.units <= @max_up.units
    and mark.units % @step.units == 0
}

// True if the team passes and this mark doesn't, so that only the instructor may give it. A team
// passes if the step at or below its mark does.
pub spec fn Rules.turns_pass_into_fail(self, team_mark: Mark, mark: Points) -> Bool {
  @pass_mark is some(pass)
    and mark.units < pass.units <= team_mark.units / @step.units * @step.units
}

// The lowest and highest marks that are allowed, in steps. A limit that's between steps is rounded
// toward the team's mark, so that rounding never takes anyone past it.
pub fn Rules.limits(self, team_mark: Mark) -> Limits {
  claim every mark: Points {
    @allows(team_mark, mark)
      == (mark.units % @step.units == 0 and result.low <= mark.units / @step.units <= result.high)
  }

  Limits {
    low: max(team_mark.units - @max_down.units, 0).ceil_div(@step.units),
    high: min(team_mark.units + @max_up.units, @out_of.units) / @step.units,
  }
}

pub fn Rules.standing(self, team_mark: Mark) -> Standing {
  written = @pass_mark else return :unaffected
  steps = written.units.ceil_div(@step.units)
  pass = Points.units(steps * @step.units)
  if team_mark < pass { return :below(pass) }
  if @limits(team_mark).low < steps { :protected(pass) } else { :unaffected }
}

// How far ratings may move a student who isn't fixed.
pub fn Rules.rated_limits(self, team_mark: Mark) -> Limits {
  claim every mark: Points {
    @may_give(team_mark, none, mark)
      == (mark.units % @step.units == 0 and result.low <= mark.units / @step.units <= result.high)
  }

  limits = @limits(team_mark)
  :protected(pass) = @standing(team_mark) else return limits
  Limits { ..limits, low: pass.units / @step.units }
}

// True if the rules allow this mark, and it's the student's fixed mark or one that ratings may
// give.
pub spec fn Rules.may_give(self, team_mark: Mark, fixed: Mark?, mark: Points) -> Bool {
  @allows(team_mark, mark)
    and if fixed is some(written) {
      mark == written
    } else {
      not @turns_pass_into_fail(team_mark, mark)
    }
}

// A fixed mark narrows a student's limits to that mark, or to nothing if the rules don't allow it.
fn Rules.own_limits(self, team_mark: Mark, fixed: Mark?) -> Limits {
  claim every mark: Points {
    @may_give(team_mark, fixed, mark)
      == (mark.units % @step.units == 0 and result.low <= mark.units / @step.units <= result.high)
  }

  mark = fixed else return @rated_limits(team_mark)
  limits = @limits(team_mark)
  Limits {
    low: max(limits.low, mark.units.ceil_div(@step.units)),
    high: min(limits.high, mark.units / @step.units),
  }
}

// Here and below, `fixed` has a place for each student, which is none unless their mark is fixed.
pub spec fn Rules.limits_by_student(self, team_mark: Mark, fixed: [Mark?]) -> [Limits] {
  fixed.map(mark => @own_limits(team_mark, mark))
}

// True if the rules allow each of these marks, they average to the team's mark, those that are
// fixed are exactly as written, and no other turns a pass into a fail.
pub spec fn Rules.is_division(self, team_mark: Mark, fixed: [Mark?], marks: [Points]) -> Bool {
  marks.size == fixed.size
    and marks.sum(mark => mark.units) == team_mark.units * fixed.size
    and every student, mark in marks { @may_give(team_mark, fixed[student], mark) }
}

// True if the team's total is a whole number of steps, and is one that the limits can hold.
pub spec fn Rules.can_divide(self, team_mark: Mark, fixed: [Mark?]) -> Bool {
  team_mark.units * fixed.size % @step.units == 0
    and have_room(@limits_by_student(team_mark, fixed), @total_steps(team_mark, fixed.size))
}

pub fn Rules.budget(self, team_mark: Mark, fixed: [Mark?]) -> Budget {
  claim succeeds == @can_divide(team_mark, fixed)
  claim every marks: List<Points> {
    if @is_division(team_mark, fixed, marks) { succeeds }
  } by {
    if @is_division(team_mark, fixed, marks) {
      allowed_marks_fit_the_budget(self, team_mark, fixed, marks)
    }
  }

  proof own_limits_are_within_the_teams(self, team_mark, fixed)
  units = team_mark.units * fixed.size
  if units % @step.units != 0 { fail Indivisible.total_is_off_step }
  total = units / @step.units
  if not @limits(team_mark).can_hold(total, fixed.size) { fail Indivisible.limits_are_too_tight }
  limits = fixed.map(mark => @own_limits(team_mark, mark))
  if not allocation.can_reach(limits, total) { fail Indivisible.fixed_marks_do_not_fit }
  Budget { total, limits }
}

// The lowest and the highest total, in steps, that the marks which are fixed could have.
pub fn Rules.fixed_totals(self, team_mark: Mark, fixed: [Mark?]) -> Limits {
  limits = @limits(team_mark)
  rated = @rated_limits(team_mark)
  total = team_mark.units * fixed.size / @step.units
  others = fixed.count(mark => mark is none)
  Limits {
    low: max(total - others * rated.high, (fixed.size - others) * limits.low),
    high: min(total - others * rated.low, (fixed.size - others) * limits.high),
  }
}

pub fn Rules.in_points(self, steps: Int) -> Points { Points(@step) * steps }

pub spec fn Rules.total_steps(self, team_mark: Mark, team_size: Int) -> Int {
  team_mark.units * team_size / @step.units
}

// The mark that the method gives this student, in the units of Points.
pub spec fn Rules.mark_due(
  self,
  team_mark: Mark,
  team: [Form],
  fixed: [Mark?],
  student: Int,
) -> Int {
  opaque

  total = @total_steps(team_mark, team.size)
  limits = @limits_by_student(team_mark, fixed)
  (method.marks_due(team, total, limits).get(student) else 0) * @step.units
}

pub fn divide(rules: Rules, team_mark: Mark, team: [Form], fixed: [Mark?]) -> List<Points> {
  require team.size > 0, scores.is_square(team), fixed.size == team.size
  claim if succeeds { rules.is_division(team_mark, fixed, result) }
  claim if succeeds {
    every student, mark in result {
      mark.units == rules.mark_due(team_mark, team, fixed, student)
    }
  }

  // A team is only refused if there's no way to divide its mark.
  claim succeeds == rules.can_divide(team_mark, fixed)
  claim every marks: List<Points> {
    if rules.is_division(team_mark, fixed, marks) { succeeds }
  }

  // Fixed marks aside, nobody gets a lower mark than a teammate who was rated below them.
  claim if succeeds {
    every a in 0..team.size {
      every b in 0..team.size {
        if fixed[a] is none and fixed[b] is none and scores.is_higher(team, a, b) {
          result[a] >= result[b]
        }
      }
    }
  }

  budget = rules.budget(team_mark, fixed)
  steps = share_out(budget, team)
  divided = steps.map(count => Points.units(count * rules.step.units))

  // Without these steps, `is_division` takes a long search.
  prove divided.sum(mark => mark.units) == team_mark.units * fixed.size
  prove every student, mark in divided { rules.may_give(team_mark, fixed[student], mark) }

  divided
}

fn share_out(budget: Budget, team: [Form]) -> List<Int> {
  require team.size > 0, scores.is_square(team)
  require budget.limits.size == team.size, allocation.can_reach(budget.limits, budget.total)
  require budget.limits.all(own => own.low >= 0)
  claim result.size == team.size and result.sum() == budget.total
  claim every at, mark in result { budget.limits[at].low <= mark <= budget.limits[at].high }
  claim result == method.marks_due(team, budget.total, budget.limits)
  claim every a in 0..team.size {
    every b in 0..team.size {
      if budget.limits[a] == budget.limits[b] and scores.is_higher(team, a, b) {
        result[a] >= result[b]
      }
    }
  }

  wanted = targets.of(team, budget.total)
  steps = allocation.allocate(wanted, budget.total, budget.limits)
  proof allocated_marks_are_settled(team, budget.total, budget.limits, wanted, steps)
  proof method.settled_marks_are_due(team, budget.total, budget.limits, steps)
  steps
}

// Comparing whole steps and then ranks, as `allocate` does, is the same as comparing exact targets.
proof fn allocated_marks_are_settled(
  team: [Form],
  total: Int,
  limits: [Limits],
  wanted: [Target],
  steps: [Int],
) {
  require wanted.size == team.size, steps.size == team.size, steps.sum() == total
  require limits.size == team.size, every own in limits { own.low >= 0 }
  require every student, target in wanted {
    target.whole_steps == targets.whole_steps(team, total, student)
      and target.fraction_rank == targets.fraction_rank(team, total, student)
  }

  require every student, mark in steps { limits[student].low <= mark <= limits[student].high }
  require every taker in 0..team.size {
    every giver in 0..team.size {
      if steps[taker] < limits[taker].high and steps[giver] > limits[giver].low {
        not allocation.is_owed_a_step(wanted, steps, taker, giver)
      }
    }
  }

  claim method.is_settled(team, total, limits, steps)

  prove every taker in 0..team.size {
    every giver in 0..team.size {
      if steps[taker] < limits[taker].high and steps[giver] > limits[giver].low {
        not method.goes_first(team, total, taker, steps[taker], giver, steps[giver] - 1)
      }
    }
  } by {
    // The ranks stand in for the fractions, which decide between equal whole steps.
    targets.ranks_follow_fractions(team, total, taker, giver)
    method.shortfalls_compare_by_parts(team, total, taker, steps[taker], giver, steps[giver] - 1)
  }
}

// If a team's mark can be divided around some fixed marks, it can be divided with none. Those marks
// may be below the pass mark, but the team's own isn't.
pub proof fn no_mark_has_to_be_fixed(rules: Rules, team_mark: Mark, fixed: [Mark?], free: [Mark?]) {
  require rules.can_divide(team_mark, fixed), free.size == fixed.size
  require every mark in free { mark is none }
  claim rules.can_divide(team_mark, free)

  spec rated = rules.rated_limits(team_mark)
  spec by_student = rules.limits_by_student(team_mark, free)
  own_limits_are_within_the_teams(rules, team_mark, fixed)
  prove rated.low * fixed.size
    <= rules.total_steps(team_mark, fixed.size)
    <= rated.high * fixed.size
  sum_bounds(by_student, own => own.low, rated.low, rated.low)
  sum_bounds(by_student, own => own.high, rated.high, rated.high)
}

proof fn own_limits_are_within_the_teams(rules: Rules, team_mark: Mark, fixed: [Mark?]) {
  spec limits = rules.limits(team_mark)
  spec by_student = rules.limits_by_student(team_mark, fixed)
  spec total = rules.total_steps(team_mark, fixed.size)
  claim if have_room(by_student, total) {
    limits.low * fixed.size <= total <= limits.high * fixed.size
  }

  if have_room(by_student, total) {
    sum_bounds(by_student, own => own.low, limits.low, limits.high)
    sum_bounds(by_student, own => own.high, limits.low, limits.high)
  }
}

proof fn allowed_marks_fit_the_budget(
  rules: Rules,
  team_mark: Mark,
  fixed: [Mark?],
  marks: [Points],
) {
  require rules.is_division(team_mark, fixed, marks)
  claim rules.can_divide(team_mark, fixed)

  spec step = rules.step.units
  sum_scaled(marks, step, mark => mark.units / step, mark => mark.units)
  marks_within_limits_have_room(rules.limits_by_student(team_mark, fixed), marks, step)
}

proof fn marks_within_limits_have_room(limits: [Limits], marks: [Points], step: Int) {
  require step > 0, limits.size == marks.size
  require every at, mark in marks { limits[at].low <= mark.units / step <= limits[at].high }
  claim have_room(limits, marks.sum(mark => mark.units / step))

  if marks.size > 0 {
    marks_within_limits_have_room(limits[..limits.size - 1], marks[..marks.size - 1], step)
  }
}
