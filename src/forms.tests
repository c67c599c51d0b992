fn shares_of(ratings: [Int?], rater: Size) -> Text {
  found = shares(ratings.map(rating => rating.map(given => nat(given))), rater)
  found.parts
    .map(given => {
      common = given.gcd(found.whole)
      top = given.div_rem(common) else panic("the whole isn't zero")
      bottom = found.whole.div_rem(common) else panic("the whole isn't zero")
      "{top.quotient}/{bottom.quotient}"
    })
    .join(" ")
}

test "a harsh rater and a generous one are on the same scale" {
  expect shares_of([none, 1, 3], 0) == "0/1 1/4 3/4"
  expect shares_of([none, 30, 90], 0) == "0/1 1/4 3/4"
}

test "a self-rating isn't counted" {
  expect shares_of([1, each(0, 1, 1000), 3], 1) == "1/4 0/1 3/4"
}

test "a blank counts as the average of the rater's other ratings, and a zero as nothing" {
  expect shares_of([9, 1, none, 3], 0) == "0/1 1/6 1/3 1/2"
  expect shares_of([9, 1, 0, 3], 0) == "0/1 1/4 0/1 3/4"
}

test "a form that gives no points counts as equal ratings" {
  expect shares_of([none, none, none], 0) == "0/1 1/2 1/2"
  expect shares_of([5, 0, 0], 0) == "0/1 1/2 1/2"
  expect shares_of([5, 0, none], 0) == "0/1 1/2 1/2"
}

test "someone who works alone keeps their point" { expect shares_of([0], 0) == "1/1" }
