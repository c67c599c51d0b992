// Makes courses of one team from values that Stet generates. Those lean toward the ends of their
// ranges, which `courses.draw` seldom reaches.
import random
import ./courses { DrawnBand, DrawnCourse, DrawnStudent, DrawnTeam, Scale }
import ./model { Policy }

// Few ratings, so that ties are common.
pub type Rating = Int where 0 <= it <= 4
pub type TeamSize = Int where 1 <= it <= 6
pub type Percent = Int where 0 <= it <= 100
pub type WholeStep = Int where 1 <= it <= 5

// This only says what to generate. Tests work with its `course`.
pub data Sample {
  size: TeamSize,
  ratings: [[Rating?; 6]; 6],
  mark: Percent,
  step: WholeStep,
  up: Percent,
  down: Percent,
  pass: Percent? = none,
}

// Its marks are in whole points, and are out of 100 by default.
pub fn Sample.course(self, scales: [Scale; 6] = [Scale.plain; 6]) -> DrawnCourse {
  students = List.filled_by(@size, rater => {
    form = @ratings[rater][..@size].map(rating => rating.map(given => Int(given)))
    DrawnStudent { name: "s{rater}", form, row: scales[rater].row(form) }
  })

  pass = @pass.map(mark => Int(mark))
  var boundaries: List<Int> = [0, 55, 70]
  if pass is some(mark) { _ = boundaries.push_unique(mark) }

  DrawnCourse {
    tick: 10_000,
    policy: Policy { step: @step, up: @up, down: @down, out_of: 100, pass },
    is_top_mark_written: false,
    bands: boundaries.sorted().map(lowest => DrawnBand { name: "G{lowest}", lowest }),
    teams: [DrawnTeam { name: "T", mark: @mark, students }],
  }
}

// At the ends of the ranges there's little to divide, so this stays away from them.
pub fn ordinary(edit rng: random.Rng) -> Sample {
  var ratings: [[Rating?; 6]; 6] = [[none; 6]; 6]
  for edit form in ratings {
    for edit rating in form { rating = Rating.of(rng.below(6)) }  // One in six is blank.
  }

  var sample = Sample {
    size: 3 + rng.below(4),
    ratings,
    mark: 30 + rng.below(70),
    step: 1 + rng.below(2),
    up: rng.below(30),
    down: rng.below(30),
  }

  if rng.below(2) == 0 { sample.pass = Percent.of(sample.mark + 2 - rng.below(20)) }
  sample
}
