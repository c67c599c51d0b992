import ./helpers { forms_of }

fn scores_of(rows: [Str]) -> Text {
  found = of(forms_of(rows))
  List.filled_by(rows.size, student => "{found.rounded(student)}").join(" ")
}

test "a score is the sum of the shares that a student got" {
  expect scores_of(["- 1 1", "3 - 1", "2 1 -"]) == "1.417 0.833 0.750"
}

test "a missing form counts as equal ratings" {
  expect scores_of(["- 3 1", "- - -", "- - -"]) == "1.000 1.250 0.750"
}

test "in a team of one or two, every score is 1" {
  expect scores_of(["7"]) == "1.000"
  expect scores_of(["9 1", "5 0"]) == "1.000 1.000"
}

test "scores that are equal as fractions are equal" {
  // The first student gets 1/3 + 1/6 + 2/3, and the second 1/3 + 1/2 + 1/3.
  found = of(forms_of(["- 1 1 1", "1 - 1 1", "1 3 - 2", "4 2 0 -"]))
  expect found.are_equal(0, 1) and not found.are_equal(0, 2)
}
