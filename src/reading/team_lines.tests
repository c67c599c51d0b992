// A team's heading and its students' lines, and what puts its size in doubt.
import server/scenarios { run_command }
import ../helpers { forms_of, mistake_in }
import ../main { refused, with_tool }
import ../snippets { limits, red_forms }

test "mistakes in a team's heading" {
  expect mistake_in("{limits}team: 60\nAnn: -") == "3: the team needs a name, as in 'team Red: 68'"
  expect mistake_in("{limits}team A: 60") == "3: team A has no students"
  expect mistake_in("{limits}team A: 101\nAnn: -") == "3: the mark is 101, but marks are out of 100"
  expect mistake_in("{limits}team A: 60\nAnn: -\nteam a: 50\nBob: -")
    == "5: 'team a' is already on line 3"
}

test "a mark that can't be divided is refused, and no team is printed" with scenarios {
  with_tool(() => {
    teams = "team A: 60\nAnn: -\nteam B: 67.5\nBob: missing\nCy: missing\n"
    expect run_command("-", input: "{limits}{teams}Di: missing") == refused(
      1,
      "line 5: 3 marks in steps of 1 can't average 67.5. Change the team's mark or the step",
    )
    expect run_command("-", input: "max up: 0\nmax down: 0\n{teams}") == refused(
      1,
      "line 5: 2 marks in steps of 1 can't average 67.5 within the limits. "
        + "Change the team's mark, the step or the limits",
    )
  })
}

test "'missing' may be in any case" {
  found = course.read("{limits}team A: 60\nAnn: {each("Missing", "MISSING")}\nBob: 1 -")
  expect found.teams[0].forms == forms_of(["- -", "1 -"])
}

test "mistakes in a student's line" {
  start = "{limits}team A: 60\nAnn: - 1\n"
  expect mistake_in("{start}Bob 1 -") == "5: expected a name and a colon, as in 'Ann: - 4 3'"
  expect mistake_in("{start}: 1 -") == "5: there's no name before the colon"
  expect mistake_in("{start}B\u{1b}ob: 1 -") == "5: this line has an invisible control character"
  expect mistake_in("{start}Bob: -1 -")
    == "5: '-1' isn't a rating. Write a number such as 4 or 2.5, or - for a blank"
  expect mistake_in("{start}Bob: 1")
    .starts_with("5: Bob has 1 rating for a team of 2 (lines 4 to 5).")
  expect mistake_in("{start}Bob:")
    .starts_with("5: Bob has 0 ratings for a team of 2 (lines 4 to 5).")
  expect mistake_in("{start}Bob: 1 -\nteam B: 50\nANN: -")
    == "7: 'ANN' is already on line 4. If these are two people, add their student numbers"
}

test "a heading that can't be read gets no line of the team above blamed" with scenarios {
  with_tool(() => {
    teams = "team A: 67.5\nAnn: - 1\nBob: 1 -\nteam B 60\nCy: - 1\nDi: 1 -\n"
    expect run_command("-", input: "{limits}{teams}")
      == refused(1, "line 6: expected a name and a colon, as in 'Ann: - 4 3'")
  })
}

test "a mistyped heading shows in the lines that were counted as the team" with scenarios {
  with_tool(() => {
    teams = "team Red: 67\n{red_forms}Team2: 60\nDi: - 1\nEd: 1 -\n"
    expect run_command("-", input: "{limits}{teams}") == refused(
      1,
      "line 4: Ann has 3 ratings for a team of 6 (lines 4 to 9). Write one for each member, "
        + "with - for a blank or a self-rating, or write 'missing'",
    )
    expect run_command("-", input: "{limits}team Red: 67\nAnn: - 1\n#12 Cy: 1 -\n") == refused(
      1,
      "line 4: Ann has 2 ratings for a team of 1 (line 4). Write one for each member, "
        + "with - for a blank or a self-rating, or write 'missing'",
    )
  })
}

test "a name from an earlier team puts this team's size in doubt" with scenarios {
  with_tool(() => {
    input = "{limits}team Red: 67\n{red_forms}team Blue: 60\nDi: - 1 1\nANN: 1 -\n"
    expect run_command("-", input: input) == refused(
      1,
      "line 9: 'ANN' is already on line 4. If these are two people, add their student numbers",
    )
  })
}
