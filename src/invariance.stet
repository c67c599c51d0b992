// Proves that marks depend only on the proportions in which each student rated their teammates.
// Nothing here runs.
import big { Nat }
import ./forms { Form, counted, part, points, points_given, ratings_given, whole }
import ./marks { Mark, Rules }
import ./scores { denominator, numerator }
import ./targets { divisor, fraction_rank, leftover, whole_steps }

// Multiplying all of one student's ratings by `times / over` changes nobody's mark.
pub proof fn scale_changes_no_mark(
  rules: Rules,
  team_mark: Mark,
  team: [Form],
  scaled: [Form],
  rater: Size,
  times: Nat,
  over: Nat,
) {
  require differ_in_one_form(team, scaled, rater), times.value() > 0, over.value() > 0
  require every student in 0..team.size {
    is_scaled(team[rater][student], scaled[rater][student], times.value(), over.value())
  }

  claim if marks.divide(rules, team_mark, team) returns before
      and marks.divide(rules, team_mark, scaled) returns after {
    before == after
  }

  scaled_form_has_same_shares(team[rater], scaled[rater], rater, times.value(), over.value())
  same_shares_give_same_marks(rules, team_mark, team, scaled)
}

// Changing a self-rating, or leaving it blank, changes nobody's mark.
pub proof fn self_rating_changes_no_mark(
  rules: Rules,
  team_mark: Mark,
  team: [Form],
  changed: [Form],
  rater: Size,
) {
  require differ_in_one_form(team, changed, rater)
  require every student in 0..team.size {
    student == rater or team[rater][student] == changed[rater][student]
  }

  claim if marks.divide(rules, team_mark, team) returns before
      and marks.divide(rules, team_mark, changed) returns after {
    before == after
  }

  scaled_form_has_same_shares(team[rater], changed[rater], rater, 1, 1)
  same_shares_give_same_marks(rules, team_mark, team, changed)
}

pub spec fn differ_in_one_form(a: [Form], b: [Form], rater: Int) -> Bool {
  0 <= rater < a.size == b.size and every i in 0..a.size {
    a[i].size == a.size and b[i].size == a.size and (i == rater or a[i] == b[i])
  }
}

pub spec fn is_scaled(rating: Nat?, scaled: Nat?, times: Int, over: Int) -> Bool {
  (rating is none) == (scaled is none) and points(rating) * times == points(scaled) * over
}

spec fn has_same_shares(a: [Nat?], b: [Nat?], rater: Int) -> Bool {
  every student in 0..a.size {
    part(a, rater, student) * whole(b, rater) == part(b, rater, student) * whole(a, rater)
  }
}

spec fn all_have_same_shares(a: [Form], b: [Form]) -> Bool {
  a.size == b.size and every rater in 0..a.size {
    a[rater].size == a.size
      and b[rater].size == a.size
      and has_same_shares(a[rater], b[rater], rater)
  }
}

proof fn scaled_form_has_same_shares(a: [Nat?], b: [Nat?], rater: Int, times: Int, over: Int) {
  require 0 <= rater < a.size, a.size == b.size, times > 0, over > 0
  require every student in 0..a.size {
    student == rater or is_scaled(a[student], b[student], times, over)
  }

  claim has_same_shares(a, b, rater)

  scaled_totals(counted(a, rater), counted(b, rater), times, over)
  prove points_given(a, rater) * times == points_given(b, rater) * over
  prove ratings_given(a, rater) == ratings_given(b, rater)
  prove (points_given(a, rater) == 0) == (points_given(b, rater) == 0)
  if a.size > 1 and points_given(a, rater) > 0 {
    prove whole(a, rater) * times == whole(b, rater) * over
    prove every student in 0..a.size {
      part(a, rater, student) * whole(b, rater) == part(b, rater, student) * whole(a, rater)
    } by {
      prove part(a, rater, student) * times == part(b, rater, student) * over
      cross_multiply(
        part(a, rater, student),
        whole(a, rater),
        part(b, rater, student),
        whole(b, rater),
        times,
        over,
      )
    }
  }
}

proof fn scaled_totals(a: [Nat?], b: [Nat?], times: Int, over: Int) {
  require a.size == b.size, every i in 0..a.size { is_scaled(a[i], b[i], times, over) }
  claim a.sum(rating => points(rating)) * times == b.sum(rating => points(rating)) * over
  claim a.count(rating => rating is not none) == b.count(rating => rating is not none)

  if a.size > 0 { scaled_totals(a[..a.size - 1], b[..b.size - 1], times, over) }
}

proof fn cross_multiply(a: Int, b: Int, c: Int, d: Int, times: Int, over: Int) {
  require over > 0, a * times == c * over, b * times == d * over
  claim a * d == c * b
}

proof fn same_shares_give_same_score(a: [Form], b: [Form], raters: Int, student: Int) {
  require all_have_same_shares(a, b), 0 <= raters <= a.size, 0 <= student < a.size
  claim numerator(a, raters, student) * denominator(b, raters)
    == numerator(b, raters, student) * denominator(a, raters)

  if raters > 0 {
    last = raters - 1
    same_shares_give_same_score(a, b, last, student)

    // The earlier scores agree, and so do the last shares. Put both over the new denominators.
    big.multiply_both_sides(
      whole(a[last], last) * whole(b[last], last),
      numerator(a, last, student) * denominator(b, last),
      numerator(b, last, student) * denominator(a, last),
    )
    big.multiply_both_sides(
      denominator(a, last) * denominator(b, last),
      part(a[last], last, student) * whole(b[last], last),
      part(b[last], last, student) * whole(a[last], last),
    )
  }
}

proof fn equal_fractions_divide_alike(a: Int, b: Int, c: Int, d: Int) {
  require a >= 0, b > 0, c >= 0, d > 0, a * d == c * b
  claim a / b == c / d and (a % b) * d == (c % d) * b

  big.multiply_both_sides(d, a, a / b * b + a % b)
}

proof fn same_shares_give_same_division(a: [Form], b: [Form], total: Int, student: Int) {
  require all_have_same_shares(a, b), total >= 0, 0 <= student < a.size
  claim whole_steps(a, total, student) == whole_steps(b, total, student)
  claim leftover(a, total, student) * divisor(b) == leftover(b, total, student) * divisor(a)

  same_shares_give_same_score(a, b, a.size, student)
  big.multiply_both_sides(
    total * a.size,
    numerator(a, a.size, student) * denominator(b, a.size),
    numerator(b, a.size, student) * denominator(a, a.size),
  )
  equal_fractions_divide_alike(
    total * numerator(a, a.size, student),
    divisor(a),
    total * numerator(b, a.size, student),
    divisor(b),
  )
}

proof fn same_shares_give_same_rank(a: [Form], b: [Form], total: Int, student: Int) {
  require all_have_same_shares(a, b), total >= 0, 0 <= student < a.size
  claim fraction_rank(a, total, student) == fraction_rank(b, total, student)

  same_shares_give_same_division(a, b, total, student)
  prove every other in 0..a.size {
    (leftover(a, total, other) < leftover(a, total, student))
      == (leftover(b, total, other) < leftover(b, total, student))
  } by {
    same_shares_give_same_division(a, b, total, other)
  }
}

proof fn same_shares_give_same_marks(rules: Rules, team_mark: Mark, a: [Form], b: [Form]) {
  require all_have_same_shares(a, b), 0 < a.size <= Size.max_items()
  claim if marks.divide(rules, team_mark, a) returns before
      and marks.divide(rules, team_mark, b) returns after {
    before == after
  }

  spec total = team_mark.units * a.size / rules.step.units
  prove every student in 0..a.size {
    whole_steps(a, total, student) == whole_steps(b, total, student)
      and fraction_rank(a, total, student) == fraction_rank(b, total, student)
  } by {
    same_shares_give_same_division(a, b, total, student)
    same_shares_give_same_rank(a, b, total, student)
  }
}
