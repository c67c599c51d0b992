// Adds up the shares that each student got. That's their score, and a team's scores average 1.
import big { Nat }
import ./forms { Form, nat, part, whole }

// A student's score is `numerators[student] / denominator`.
pub data Scores { numerators: List<Nat>, denominator: Nat } where not denominator.is_zero()

pub type Rounded = Decimal(3)

// Each member has a form, with a place for each member.
pub fn is_square(team: [Form]) -> Bool { team.all(form => form.size == team.size) }

// Counting only the first `raters` forms, a student's score is `numerator / denominator`.
pub spec fn numerator(team: [Form], raters: Int, student: Int) -> Int {
  claim result >= 0

  if not 0 < raters <= team.size { return 0 }
  last = raters - 1
  numerator(team, last, student) * whole(team[last], last)
    + part(team[last], last, student) * denominator(team, last)
}

pub spec fn denominator(team: [Form], raters: Int) -> Int {
  claim result > 0

  if not 0 < raters <= team.size { return 1 }
  last = raters - 1
  denominator(team, last) * whole(team[last], last)
}

pub spec fn is_higher(team: [Form], a: Int, b: Int) -> Bool {
  numerator(team, team.size, a) > numerator(team, team.size, b)
}

pub fn of(team: [Form]) -> Scores {
  require is_square(team)
  claim result.numerators.size == team.size
  claim every student, sum in result.numerators {
    sum.value() == numerator(team, team.size, student)
  }

  claim result.denominator.value() == denominator(team, team.size)

  var sums = List.filled(team.size, Nat.zero()), common = nat(1)
  for rater, form in team {
    invariant sums.size == team.size and common.value() == denominator(team, rater)

    // Each sum is the student's score from the forms so far, over the common denominator.
    invariant every student, sum in sums { sum.value() == numerator(team, rater, student) }

    shares = forms.shares(form, rater)
    sums = List.filled_by(team.size, student => {
      sums[student].mul(shares.whole).add(shares.parts[student].mul(common))
    })

    common = common.mul(shares.whole)
  }

  Scores { numerators: sums, denominator: common }
}

pub fn Scores.are_equal(self, a: Size, b: Size) -> Bool { @numerators[a] == @numerators[b] }

// Returns the score to three places. This is for showing, and no mark is worked out from it.
pub fn Scores.rounded(self, student: Size) -> Rounded {
  thousandths = @numerators[student].to_integer()
      .mul_int(1000)
      .div_rounded(@denominator.to_integer(), :half_up)
    else panic("the denominator isn't zero")
  Rounded.units(thousandths.to_int() else panic("a score is at most the team's size"))
}
