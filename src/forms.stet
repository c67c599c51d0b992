// Puts raters on a common scale: each one has a single point to share among their teammates.
//
// Students are known by their position in the team. Fractions are kept exact, since rounding them
// would break ties differently for different scales.
import big { Nat }

// A form has a rating for each member of the team, in order. A blank is none, so a missing form is
// all blanks.
pub type Form = List<Nat?>

// How one rater's point is shared out. A student gets `parts[student] / whole` of it.
pub data Shares { parts: List<Nat>, whole: Nat }

pub fn missing_form(team_size: Size) -> Form { List<Nat?>.filled(team_size, none) }

pub spec fn points(rating: Nat?) -> Int {
  claim result >= 0

  if rating is some(given) { given.value() } else { 0 }
}

// The form with the rater's self-rating blanked out.
pub spec fn without_self_rating(form: [Nat?], rater: Int) -> [Nat?] {
  if 0 <= rater < form.size { form.with_item_at(rater, none) } else { form }
}

pub spec fn points_given(form: [Nat?], rater: Int) -> Int {
  without_self_rating(form, rater).sum(rating => points(rating))
}

pub spec fn ratings_given(form: [Nat?], rater: Int) -> Int {
  without_self_rating(form, rater).count(rating => rating is not none)
}

// A student's share of a rater's point is `part / whole`. A blank counts as the average of the
// ratings that were given, and a form that gives no points counts as equal ratings.
pub spec fn part(form: [Nat?], rater: Int, student: Int) -> Int {
  claim result >= 0

  if form.size == 1 { return 1 }  // Someone who works alone keeps their point.
  if student == rater { return 0 }
  if points_given(form, rater) == 0 { return 1 }
  if form.get(student) is some(some(rating)) { return rating.value() * ratings_given(form, rater) }
  points_given(form, rater)
}

pub spec fn whole(form: [Nat?], rater: Int) -> Int {
  claim result > 0

  max(form.size - 1, 1) * max(points_given(form, rater), 1)
}

pub fn shares(form: [Nat?], rater: Size) -> Shares {
  require rater < form.size
  claim result.parts.size == form.size
  claim every student, given in result.parts { given.value() == part(form, rater, student) }
  claim result.whole.value() == whole(form, rater)

  if form.size == 1 { return Shares { parts: [nat(1)], whole: nat(1) } }

  var ratings = copy form
  ratings[rater] = none
  total = add_up(ratings)
  count = nat(ratings.count(rating => rating is not none))
  has_points = not total.is_zero()
  blank = if has_points { total } else { nat(1) }

  parts = List.filled_by(form.size, student => {
    if student == rater {
      Nat.zero()
    } else if form[student] is some(rating) and has_points {
      rating.mul(count)
    } else {
      blank
    }
  })

  Shares { parts, whole: nat(form.size - 1).mul(blank) }
}

// Every rater has the same weight, however high or low their numbers are.
pub proof fn shares_add_up_to_one(form: [Nat?], rater: Int) {
  require 0 <= rater < form.size
  claim range_list(0, form.size).sum(student => part(form, rater, student)) == whole(form, rater)

  if form.size > 1 { first_parts_add_up(form, rater, form.size) }
}

proof fn first_parts_add_up(form: [Nat?], rater: Int, end: Int) {
  require form.size > 1, 0 <= rater < form.size, 0 <= end <= form.size

  spec first = without_self_rating(form, rater)[..end]
  spec teammates = if rater < end { end - 1 } else { end }
  spec blanks = teammates - first.count(rating => rating is not none)
  claim range_list(0, end).sum(student => part(form, rater, student))
    == if points_given(form, rater) == 0 {
      teammates
    } else {
      first.sum(rating => points(rating)) * ratings_given(form, rater)
        + blanks * points_given(form, rater)
    }

  if end > 0 { first_parts_add_up(form, rater, end - 1) }
}

fn add_up(ratings: [Nat?]) -> Nat {
  claim result.value() == ratings.sum(rating => points(rating))

  var total = Nat.zero()
  for rating in ratings {
    if rating is some(given) { total = total.add(given) }
  }

  total
}

pub fn nat(number: Int) -> Nat {
  require number >= 0
  claim result.value() == number

  Nat.from_u64(u64(number))
}
