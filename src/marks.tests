import random
import ./courses { DrawnCourse }
import ./forms { nat }
import ./helpers { forms_of }
import ./model
import ./samples { Sample }

const usual = Rules { step: 1, max_up: 10, max_down: 15, out_of: 100 }
const lopsided: List<Text> = ["- 1 0", "1 - 0", "9 1 -"]

fn divided(rules: Rules, team_mark: Mark, rows: [Text]) -> Text {
  divided_with(rules, team_mark, rows, List<Mark?>.filled(rows.size, none))
}

fn divided_with(rules: Rules, team_mark: Mark, rows: [Text], fixed: [Mark?]) -> Text {
  marks = divide(rules, team_mark, forms_of(rows.map(row => row[..])), fixed)
  marks.map(mark => mark.text().without_trailing_zeros()).join(" ")
}

test "a mark is the team's mark times the student's score" {
  expect divided(usual, 60, ["- 11 9", "1 - 1", "1 1 -"]) == "60 63 57"
}

test "equal ratings, or none, give everyone the team's mark" {
  expect divided(usual, 60, ["9 1 1", "5 0 5", "- - -"]) == "60 60 60"
}

test "a form that rates only one teammate counts as equal ratings" {
  expect divided(usual, 60, ["- - {each(0, 1, 9)}", "1 - 1", "1 1 -"]) == "60 60 60"
}

test "nobody moves further than the limits" { expect divided(usual, 60, lopsided) == "70 65 45" }

test "nobody goes off the marking scale" {
  expect divided(usual, 96, lopsided) == "100 100 88"
  expect divided(usual, 4, lopsided) == "8 4 0"
  expect divided(usual, 100, lopsided) == "100 100 100"
  expect divided(usual, 0, lopsided) == "0 0 0"
}

test "a limit that's between steps isn't passed by rounding" {
  expect divided(Rules { ..usual, step: 2.5, max_up: 7, max_down: 9 }, 60, lopsided)
    == "65 62.5 52.5"
}

test "a team's mark may be between steps if its total isn't" {
  expect divided(usual, 67.5, ["- 1", "1 -"]) == "68 67"
  expect divided(usual, 67.5, lopsided) fails :total_is_off_step
  expect divided(Rules { ..usual, max_up: 0.25 }, 67.5, ["- 1", "1 -"]) fails :limits_are_too_tight
}

test "the others share what a fixed mark leaves, from their usual targets" {
  rows: List<Text> = ["- 11 9", "1 - 1", "1 1 -"]
  expect divided_with(usual, 60, rows, [50, none, none]) == "50 68 62"
  expect divided_with(usual, 60, rows, [45, none, none]) == "45 70 65"
  expect divided_with(usual, 60, rows, [55, 55, 70]) == "55 55 70"
}

test "a fixed mark is never moved to make it fit" {
  rows: List<Text> = ["- 11 9", "1 - 1", "1 1 -"]
  expect divided_with(usual, 60, rows, [
    each(44, 60.5, 71),
    none,
    none,
  ]) fails :fixed_marks_do_not_fit
  expect divided_with(usual, 60, rows, [54, 55, none]) fails :fixed_marks_do_not_fit
}

const passing = Rules { ..usual, pass_mark: 50 }

test "ratings stop at the pass mark, and teammates give up the points that it saves" {
  expect divided(usual, 58, lopsided) == "68 63 43"
  expect divided(passing, 58, lopsided) == "68 56 50"
  expect divided(passing, 50, lopsided) == "50 50 50"
}

test "the pass mark is rounded up to the step" {
  expect divided(Rules { ..usual, step: 0.5, pass_mark: 49.2 }, 58, lopsided) == "68 56.5 49.5"
}

test "the pass mark changes nothing if the team is below it, or the lower limit isn't" {
  team_mark: Mark = each(0, 49, 65, 66, 100)
  expect divided(passing, team_mark, lopsided) == divided(usual, team_mark, lopsided)
  expect divided(Rules { ..usual, pass_mark: 49.2 }, 49.5, ["- 1", "1 -"]) == "50 49"
}

test "in a team below the pass mark, fixing a mark where it is changes nothing" {
  rules = Rules { ..passing, max_down: 10 }
  expect divided(rules, 48, lopsided) == "58 48 38"
  expect divided_with(rules, 48, lopsided, [none, none, 38]) == "58 48 38"
}

test "a fixed mark may be below the pass mark, but can't take a teammate below it" {
  expect divided_with(passing, 58, lopsided, [44, none, none]) == "44 68 62"
  expect divided_with(passing, 52, lopsided, [none, none, 56]) == "50 50 56"
  expect divided_with(passing, 52, lopsided, [none, none, 57]) fails :fixed_marks_do_not_fit
  expect divided_with(passing, 52, lopsided, [none, 44, 62]) == "50 44 62"
}

fn DrawnCourse.points(self, ticks: Int) -> Points { Points.units(ticks * @tick) }

// No file is read, so a fixed mark may be one that a file would be refused for.
fn expect_to_match_model(drawn: DrawnCourse) {
  team = drawn.teams[0]
  policy = drawn.policy
  expected = model.marks_with(team.forms(), team.fixed(), team.mark, policy)
  rules = Rules {
    step: drawn.points(policy.step),
    max_up: drawn.points(policy.up),
    max_down: drawn.points(policy.down),
    out_of: drawn.points(policy.out_of),
    pass_mark: policy.pass.map(mark => Mark(drawn.points(mark))),
  }

  found = divide(
    rules,
    drawn.points(team.mark),
    team.forms().map(form => form.map(rating => rating.map(given => nat(given)))),
    team.fixed().map(place => place.map(mark => Mark(drawn.points(mark)))),
  ) catch _ {
    expect expected == none
    return
  }

  expect expected?.map(mark => drawn.points(mark)) == found
}

test "marks match the model" (sample: Sample) { expect_to_match_model(sample.course()) }

test "marks match the model for teams with ordinary marks and limits" {
  var rng = random.new(1)
  for _ in 0..2000 { expect_to_match_model(samples.ordinary(edit rng).course()) }
}

test "marks match the model when some are fixed, whether or not those fit" (seed: u64) {
  var rng = random.new(seed)
  for _ in 0..20 {
    sample = samples.ordinary(edit rng)
    var drawn = sample.course()
    for edit student in drawn.teams[0].students {
      if rng.below(3) > 0 { continue }
      student.fixed = sample.mark - sample.down - 1 + rng.below(sample.down + sample.up + 3)
    }

    expect_to_match_model(drawn)
  }
}

test "the totals that are offered for fixed marks are the least and the most that work" {
  pass_marks: List<Mark?> = [none, 58.75, 59.5, 60, 60.5]
  rules = Rules {
    step: 0.5,
    max_up: each(0.5, 1.25),
    max_down: each(0.5, 2),
    out_of: 61,
    pass_mark: pass_marks[each(0..pass_marks.size)],
  }

  choices: List<Mark?> = [none, 58, 58.5, 59, 59.5, 60, 60.5, 61]
  var totals = Map<Int, List<Int>>()  // for each count of fixed marks
  var offered = Map<Int, Limits>()
  for a in choices {
    for b in choices {
      for c in choices {
        fixed: List<Mark?> = [a, b, c]
        _ = rules.budget(60, fixed) catch _ { continue }
        written = fixed.filter_map(mark => mark)
        totals.get_or_insert(written.size, []).push(written.sum(mark => mark.units / 5000))
        offered[written.size] = rules.fixed_totals(60, fixed)
      }
    }
  }

  expect totals.size == 4
  for count, worked in totals {
    expect (offered.get(count)?.low, offered.get(count)?.high) == (worked.min(), worked.max())
  }
}
