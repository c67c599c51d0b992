// Draws whole courses, writes their files, and says by the model what each student should be told.
// Like the model, this calls none of the program's code.
import decimal
import random
import ./helpers { pick }
import ./model { Policy }

// Each rater's numbers are written multiplied by one of these, which the model knows nothing of.
pub table Scale | times: Int              | places: decimal.Places {
  plain         | 1                       | 0
  tenth         | 1                       | 1
  awkward       | 31_415_926_535          | 10
  tiny          | 7                       | 18
  huge          | 999_999_999_999_999_999 | 0
}

pub fn Scale.row(self, form: [Int?]) -> Text {
  words = form.map(rating => match rating {
    some(given) => decimal.text(i128(given) * @times, @places).without_trailing_zeros()
    none => "-"
  })

  words.join(" ")
}

// Marks are counted in ticks, each of which is `tick` ten-thousandths of a point.
pub data DrawnCourse {
  tick: Int,
  policy: Policy,
  is_top_mark_written: Bool = true,
  bands: List<DrawnBand>,
  teams: List<DrawnTeam>,
}

pub data DrawnBand { name: Text, lowest: Int }
pub data DrawnTeam { name: Text, mark: Int, students: List<DrawnStudent> }

pub data DrawnStudent {
  name: Text,
  form: List<Int?>,
  row: Text,
  is_set_aside: Bool = false,
  fixed: Int? = none,
  confirmed: Int? = none,
}

// A student's mark, the one that they'd get with no decisions, and the one that they'd get without
// each rater who decides their grade.
pub data Outcome { mark: Int, unmoderated: Int, swings: List<(Text, Int)> }

// The forms that count.
pub fn DrawnTeam.forms(self) -> List<List<Int?>> {
  @students.map(student => {
    if student.is_set_aside { List<Int?>.filled(@students.size, none) } else { student.form }
  })
}

pub fn DrawnTeam.fixed(self) -> List<Int?> { @students.map(student => student.fixed) }

pub fn DrawnCourse.shown(self, ticks: Int) -> Text {
  decimal.text(i128(ticks) * @tick, 4).without_trailing_zeros()
}

pub fn DrawnCourse.grade(self, mark: Int) -> Text? {
  @bands.sorted_by(band => -band.lowest).first_where(band => band.lowest <= mark)?.name
}

// This is none if the team's mark can't be divided.
pub fn DrawnCourse.outcomes(self, team: DrawnTeam) -> List<Outcome>? {
  marks = try model.marks_with(team.forms(), team.fixed(), team.mark, @policy)
  unmoderated = try model.marks_of(team.students.map(student => student.form), team.mark, @policy)
  var outcomes = List.filled_by(marks.size, at => {
    Outcome { mark: marks[at], unmoderated: unmoderated[at], swings: [] }
  })

  for rater, student in team.students {
    var forms = team.forms()
    forms[rater] = List<Int?>.filled(forms.size, none)
    others = model.marks_with(forms, team.fixed(), team.mark, @policy)
      else panic("ratings don't decide that")
    for at, other in others {
      is_same = if @bands.is_empty() {
        other == marks[at]
      } else {
        @grade(other) == @grade(marks[at])
      }

      if not is_same { outcomes[at].swings.push((student.name, other)) }
    }
  }

  outcomes
}

pub fn DrawnCourse.file(self) -> Text {
  var lines: List<Text> = [
    "step: {@shown(@policy.step)}",
    "max up: {@shown(@policy.up)}",
    "max down: {@shown(@policy.down)}",
  ]

  if @is_top_mark_written { lines.push("out of: {@shown(@policy.out_of)}") }
  if @policy.pass is some(mark) { lines.push("pass mark: {@shown(mark)}") }

  bands = @bands.map(band => "{band.name} {@shown(band.lowest)}")
  if not bands.is_empty() { lines.push("grades: {bands.join(", ")}") }
  for team in @teams {
    lines.push("team {team.name}: {@shown(team.mark)}")
    for student in team.students {
      lines.push("{student.name}: {student.row}")
      if student.is_set_aside { lines.push("moderate {student.name}: set aside, late") }
      if student.fixed is some(mark) {
        lines.push("moderate {student.name}: mark {@shown(mark)}, viva")
      }

      if student.confirmed is some(mark) {
        lines.push("moderate {student.name}: confirm {@shown(mark)}, logs")
      }
    }
  }

  lines.join("\n")
}

// The line that's blamed for the first team whose mark can't be divided, and part of the message.
pub fn DrawnCourse.refusal(self) -> (Int, Text)? {
  for team in @teams {
    if model.marks_of(team.forms(), team.mark, @policy) is none {
      return (@line_of("team {team.name}:"), "can't average")
    }

    if model.marks_with(team.forms(), team.fixed(), team.mark, @policy) is none {
      last = team.students.last_where(student => student.fixed is not none) else panic("one is")
      return (@line_of("moderate {last.name}: mark"), "must total")
    }
  }

  none
}

fn DrawnCourse.line_of(self, start: Str) -> Int {
  1 + (@file().lines().find_where(line => line.starts_with(start)) else panic("it was written"))
}

pub fn draw(edit rng: random.Rng) -> DrawnCourse {
  tick = pick(edit rng, [1, 100, 500, 1250, 2500, 10_000, 100_000])

  // The top mark is at most 1,000,000 points, and few enough ticks for the model's fractions.
  most = min(10_000_000_000 / tick, 100_000_000)
  out_of = pick(edit rng, [7, 20, 100, 203, 400, 10_000, most])
  policy = Policy {
    step: pick(edit rng, [1, 1, 2, 3, 4, 5, 10]),
    up: rng.below(1 + out_of / pick(edit rng, [1, 4, 20])),
    down: rng.below(1 + out_of / pick(edit rng, [1, 4, 20])),
    out_of,
    pass: if rng.below(2) == 0 { none } else { rng.below(1 + out_of) },
  }

  teams = List.filled_by(1 + rng.below(4), number => draw_team(edit rng, number, policy))
  DrawnCourse { tick, policy, bands: draw_bands(edit rng, policy, teams), teams }
}

fn draw_team(edit rng: random.Rng, number: Int, policy: Policy) -> DrawnTeam {
  size = pick(edit rng, [1, 2, 3, 3, 4, 4, 5, 6])

  // Most marks are on the step, and most of the others have a total that is.
  grain = match rng.below(12) {
    0 => 1
    1..=3 => policy.step / policy.step.gcd(size)
    else => policy.step
  }

  var mark = grain * rng.below(1 + policy.out_of / grain)

  // Many are so near the pass mark that ratings could take a student below it.
  if policy.pass is some(pass) and rng.below(2) == 0 {
    mark = min(pass + rng.below(policy.step + policy.down), policy.out_of) / grain * grain
  }

  students = List.filled_by(size, at => draw_student(edit rng, "s{number}.{at}", size))
  var team = DrawnTeam { name: "t{number}", mark, students }
  if policy.pass is some(pass) and mark < pass and rng.below(2) == 0 {
    fix_one_to_pass_the_rest(edit rng, edit team, pass, policy)
  } else if rng.below(2) == 0 {
    draw_decisions(edit rng, edit team, policy)
  }

  team
}

// Puts the team just below the pass mark, and fixes a mark about low enough for the others to pass.
fn fix_one_to_pass_the_rest(edit rng: random.Rng, edit team: DrawnTeam, pass: Int, policy: Policy) {
  size = team.students.size
  team.mark = (pass - 1) / policy.step * policy.step
  (low, _) = policy.limits(team.mark)
  given_up = (size - 1 + rng.below(3)) * policy.step
  team.students[rng.below(size)].fixed = max(team.mark - given_up, low)
}

fn draw_decisions(edit rng: random.Rng, edit team: DrawnTeam, policy: Policy) {
  for edit student in team.students { student.is_set_aside = rng.below(4) == 0 }

  usual = model.marks_of(team.forms(), team.mark, policy) else return
  (low, high) = policy.limits(team.mark)
  for at, mark in usual {
    if rng.below(4) > 0 { continue }
    near = (mark + (rng.below(5) - 2) * policy.step).clamp(low, high)
    team.students[at].fixed = pick(edit rng, [mark, near, near, near, low, high])
  }

  marks = model.marks_with(team.forms(), team.fixed(), team.mark, policy) else return
  for at, mark in marks {
    if team.students[at].fixed is none and rng.below(3) == 0 {
      team.students[at].confirmed = pick(edit rng, [mark, mark, mark, (mark - 1).abs()])
    }
  }
}

fn draw_student(edit rng: random.Rng, name: Str, team_size: Size) -> DrawnStudent {
  if rng.below(8) == 0 {
    return DrawnStudent { name, form: List<Int?>.filled(team_size, none), row: "missing" }
  }

  // Some give only zeros, and some give so few different ratings that ties are common.
  (least, most) = pick(edit rng, [(0, 0), (0, 4), (0, 4), (3, 4), (3, 4), (4, 4)])
  form = List<Int?>.filled_by(team_size, _ => {
    if rng.below(6) == 0 { none } else { least + rng.below(1 + most - least) }
  })

  DrawnStudent { name, form, row: pick(edit rng, Scale.all).row(form) }
}

// One boundary is at any pass mark. The others are near the teams' marks, where ratings can carry a
// student across one.
fn draw_bands(edit rng: random.Rng, policy: Policy, teams: [DrawnTeam]) -> List<DrawnBand> {
  if rng.below(4) == 0 { return [] }
  var boundaries: List<Int> = [0]
  if policy.pass is some(pass) { _ = boundaries.push_unique(pass) }
  for _ in 0..rng.below(7) {
    near = pick(edit rng, teams).mark + rng.below(4 * policy.step) - 2 * policy.step
    if 0 <= near <= policy.out_of { _ = boundaries.push_unique(near) }
  }

  boundaries.sort()
  if rng.below(2) == 0 { boundaries.reverse() }
  List.filled_by(boundaries.size, at => DrawnBand { name: "G{at}", lowest: boundaries[at] })
}
