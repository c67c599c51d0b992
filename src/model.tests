// A slow, plain model of the method, which calls none of the program's code. It works in points and
// exact fractions, solves for the shift directly, and then rounds by largest remainder.

// The denominator is positive, and the fraction is in its lowest terms.
pub data Fraction { top: Int, bottom: Int }

fn fraction(top: Int, bottom: Int = 1) -> Fraction {
  common = top.gcd(bottom)
  Fraction { top: top / common, bottom: bottom / common }
}

fn Fraction.plus(self, other: Fraction) -> Fraction {
  common = @bottom / @bottom.gcd(other.bottom) * other.bottom
  fraction(@top * (common / @bottom) + other.top * (common / other.bottom), common)
}

fn Fraction.minus(self, other: Fraction) -> Fraction { @plus(other.times(-1)) }
fn Fraction.times(self, factor: Int) -> Fraction { fraction(@top * factor, @bottom) }
fn Fraction.over(self, divisor: Int) -> Fraction { fraction(@top, @bottom * divisor) }
fn Fraction.is_below(self, other: Fraction) -> Bool { @minus(other).top < 0 }
fn Fraction.floor(self) -> Int { @top.floor_div(@bottom) }

fn add_up(fractions: [Fraction]) -> Fraction {
  var total = fraction(0)
  for each_one in fractions { total = total.plus(each_one) }
  total
}

fn share(form: [Int?], rater: Int, student: Int) -> Fraction {
  if student == rater { return fraction(0) }
  var given = List<Int>()
  for rated, rating in form {
    if rated != rater and rating is some(number) { given.push(number) }
  }

  if given.sum() == 0 { return fraction(1, form.size - 1) }
  average = fraction(given.sum(), given.size)
  rating = if form[student] is some(number) { fraction(number) } else { average }
  rating.times(average.bottom).over(average.top * (form.size - 1))
}

fn held(mark: Fraction, low: Int, high: Int) -> Fraction {
  if mark.is_below(fraction(low)) { return fraction(low) }
  if fraction(high).is_below(mark) { fraction(high) } else { mark }
}

// Tries every count of students at each limit, until the shift that it implies gives the total.
fn redistributed(targets: [Fraction], total: Int, low: Int, high: Int) -> List<Fraction> {
  var rising = copy targets
  rising.sort_with((a, b) => a.is_below(b))
  for at_low in 0..targets.size {
    for at_high in 0..targets.size - at_low {
      free = rising[at_low..targets.size - at_high]
      shift = fraction(total - at_low * low - at_high * high).minus(add_up(free)).over(free.size)
      marks = targets.map(target => held(target.plus(shift), low, high))
      if add_up(marks) == fraction(total) { return marks }
    }
  }

  panic("some shift gives the total")
}

// A course's settings, as whole numbers of whatever unit its marks are counted in.
pub data Policy { step: Int, up: Int, down: Int, out_of: Int, pass: Int? = none }

// The lowest and the highest mark that anyone in the team may get.
pub fn Policy.limits(self, team_mark: Int) -> (Int, Int) {
  var low = max(team_mark - @down, 0), high = min(team_mark + @up, @out_of)
  while low % @step != 0 { low += 1 }
  while high % @step != 0 { high -= 1 }
  (low, high)
}

pub fn Policy.rounded_pass(self) -> Int? {
  var pass = try @pass
  while pass % @step != 0 { pass += 1 }
  pass
}

// The pass mark as it's rounded, if `down` would let ratings pull this team's students past it.
pub fn Policy.pass_for(self, team_mark: Int) -> Int? {
  pass = try @rounded_pass()
  (low, _) = @limits(team_mark)
  if low < pass <= team_mark { pass } else { none }
}

pub fn scores_of(team: [List<Int?>]) -> List<Fraction> {
  if team.size == 1 { return [fraction(1)] }
  List.filled_by(team.size, student => {
    add_up(List.filled_by(team.size, rater => share(team[rater], rater, student)))
  })
}

// Returns none if the mark can't be divided, or not with these fixed marks. The students who aren't
// fixed share the rest of the total.
pub fn marks_with(team: [List<Int?>], fixed: [Int?], team_mark: Int, policy: Policy) -> List<Int>? {
  size = team.size
  step = policy.step
  (low, high) = policy.limits(team_mark)
  if team_mark * size % step != 0 or not low <= team_mark <= high { return none }

  written = fixed.filter_map(mark => mark)
  if written.any(mark => mark % step != 0 or not low <= mark <= high) { return none }

  others = List.filled_by(size, student => student).filter(student => fixed[student] is none)
  rest = team_mark * size - written.sum()
  least = policy.pass_for(team_mark) else low
  if not least * others.size <= rest <= high * others.size { return none }
  if others.is_empty() { return written }

  scores = scores_of(team)
  shares =
    shared_out(others.map(student => scores[student].times(team_mark)), rest, least, high, step)
  var marks = fixed.map(mark => mark else 0)
  for at, student in others { marks[student] = shares[at] }
  marks
}

pub fn marks_of(team: [List<Int?>], team_mark: Int, policy: Policy) -> List<Int>? {
  marks_with(team, List<Int?>.filled(team.size, none), team_mark, policy)
}

// Steps 3 and 4 in README.md.
fn shared_out(targets: [Fraction], total: Int, low: Int, high: Int, step: Int) -> List<Int> {
  size = targets.size
  exact = redistributed(targets, total, low, high)
  var marks = exact.map(mark => mark.over(step).floor() * step)
  remainders = List.filled_by(size, student => exact[student].minus(fraction(marks[student])))

  // Sorts are stable, so the order of the list breaks the last tie.
  var queue = List.filled_by(size, student => student)
  queue.sort_with((a, b) => targets[b].is_below(targets[a]))
  queue.sort_with((a, b) => remainders[b].is_below(remainders[a]))
  for student in queue[..(total - marks.sum()) / step] { marks[student] += step }
  marks
}
