import ./helpers { forms_of, mistake_in }
import ./numbers
import ./snippets { limits, low_rated_cy }

test "reads settings, teams and forms" {
  found = read("""
    # Spring project
    Step: 0.5
    out of: 20
    max up: 2
    max down: 3

    Team #1: 14.5
      Ann  Lee:  5 4 3
      Bob:       1 - 0.5
      Zoë:       missing
    team Solo: 20
      Di: -
    """)

  expect found.rules == Rules { step: 0.5, max_up: 2, max_down: 3, out_of: 20 }
  expect found.teams.map(team => team.name) == ["#1", "Solo"]
  expect found.teams[0].mark == 14.5
  expect found.teams[0].students == ["Ann Lee", "Bob", "Zoë"]
  expect found.teams[0].forms == forms_of(["5 4 3", "10 - 5", "- - -"])
}

test "a file with no team is refused for a mistake above its last line" {
  expect mistake_in("step: 0\n{limits}") == "1: the step can't be 0"
  expect mistake_in("step: 0\nteam A 60") == "1: the step can't be 0"
  expect mistake_in("{limits}team A 60") == "3: expected a name and a colon, as in 'Ann: - 4 3'"
  expect mistake_in("{limits}step: 0") == "3: the file has no line such as 'team Red: 68'"
}

test "a pass mark is read as the other settings are" {
  team = "team A: 60\nAnn: -"
  expect read("Pass  Mark: 49.2 # as agreed\n{limits}{team}").rules.pass_mark == 49.2
  expect mistake_in("pass mark: 50%\n{limits}{team}").starts_with("1: expected a number")
  expect mistake_in("pass mark: 50\n{limits}pass mark: 40\n{team}")
    == "4: 'pass mark' is already on line 1"
  expect mistake_in("{limits}{team}\npass mark: 50") == "5: settings go before the first team"
}

test "a pass mark can't be above the top mark as it's written, but may be once it's rounded" {
  team = "team Red: 12\n{low_rated_cy}"
  expect mistake_in("{limits}pass mark: 50\nout of: 20\n{team}")
    == "3: the pass mark is above the top mark, 20"
  expect mistake_in("{limits}pass mark: 100.0001\n{team}")
    == "3: the pass mark is above the top mark, 100"
  expect mistake_in("{limits}pass mark: 100\nstep: 3\n{team}") == "no mistake"
}

test "a pass mark isn't judged against a top mark that's misplaced or can't be read" {
  start = "pass mark: 120\n{limits}"
  expect mistake_in("{start}{each("out of: x", "outof: 200")}\nteam A: 60\nAnn: -")
    .starts_with("4: ")
  expect mistake_in("{start}team A: 60\nAnn: -\nout of: 200")
    == "6: settings go before the first team"
}

test "a pass mark has to be a grade's lowest mark as they're both written, whatever the step" {
  marks: List<Mark> = [0, 49.2, 49.5, 50, 70]
  (pass, start) = (marks[each(0..marks.size)], marks[each(1..=3)])
  var lines: List<Text> = ["pass mark: {pass}", "grades: A 70, P {numbers.show(start)}, F 0"]
  if each(false, true) { lines.reverse() }
  found = mistake_in("{lines.join("\n")}\nstep: {each("0.5", "1")}\n{limits}team A: 60\nAnn: -")
  if pass == 0 or pass == start or pass == 70 {
    expect found == "no mistake"
  } else {
    expect found.starts_with("2: the pass mark has to be where a grade starts")
  }
}

test "a fixed mark is judged by the limits, and the total that it leaves by the pass mark" {
  team = "{limits}pass mark: 50\nteam Red: 58\n{low_rated_cy}"
  expect mistake_in("{team}moderate Cy: mark 44, viva on 3 May") == "no mistake"
  expect mistake_in("{team}moderate Cy: mark 42, viva on 3 May")
    == "8: 42 is outside the team's limits, 43 to 68"
  expect mistake_in("{team}moderate Ann: mark 68, viva\nmoderate Bob: mark 60, viva")
    == "9: for the team to average 58, its fixed marks must total 106 to 124"
}
