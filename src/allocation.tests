// Takes targets in tenths of a step.
fn allocated(tenths: [Int], total: Int, low: Int, high: Int) -> List<Int> {
  targets = tenths.map(target => Target { whole_steps: target / 10, fraction_rank: target % 10 })
  allocate(targets, total, targets.map(_ => Limits { low, high }))
}

test "spare steps go to the largest fractions" {
  expect allocated([613, 598, 589], 180, 0, 100) == [61, 60, 59]
}

test "a tie goes to the larger target, and then to the student who's listed first" {
  expect allocated([595, 605], 120, 0, 100) == [59, 61]
  expect allocated([590, 605, 605], 180, 0, 100) == [59, 61, 60]
}

test "points above the limit are shared equally by the others" {
  expect allocated([800, 550, 450], 180, 0, 70) == [70, 60, 50]
}

test "points that lift someone to the limit are taken equally from the others" {
  expect allocated([800, 700, 300], 180, 50, 100) == [70, 60, 50]
}

test "shared points can take another student to the limit" {
  expect allocated([1000, 680, 400, 320], 240, 0, 70) == [70, 70, 54, 46]
}

test "a student whose target is below the limit can be lifted off it" {
  expect allocated([1800, 0, 0], 180, 50, 70) == [70, 55, 55]
}

test "with no room to move, everyone gets the same" {
  expect allocated([1800, 0, 0], 180, 60, 60) == [60, 60, 60]
}
