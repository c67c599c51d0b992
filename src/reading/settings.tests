// The settings, and what isn't judged while one is misplaced. The grades have their own tests in
// grade_list.tests, and the pass mark in ../passing.tests.
import server/scenarios { run_command }
import ../course
import ../helpers { mistake_in }
import ../main { refused, with_tool }
import ../snippets { degree_classes, limits, red, red_forms }

test "marks are whole and out of 100 unless the file says otherwise" {
  expect course.read("{limits}team A: 60\nAnn: -").rules
    == Rules { step: 1, max_up: 10, max_down: 15, out_of: 100 }
}

test "mistakes in the settings" {
  team = "team A: 60\nAnn: -"
  expect mistake_in("") == "1: the file has no line such as 'team Red: 68'"
  expect mistake_in("max up: 5\n{team}")
    == "2: set both 'max up' and 'max down' before the first team"
  expect mistake_in("{limits}Max Up: 5\n{team}") == "3: 'Max Up' is already on line 1"
  expect mistake_in("step: 0\n{team}") == "1: the step can't be 0"
  expect mistake_in("max down: -5\n{team}")
    == "1: expected a number from 0 to 1000000 with at most 4 decimal places, not '-5'"
  expect mistake_in("cap: 5\n{team}")
    == "1: 'cap' isn't a team or a setting (step, max up, max down, out of, grades, pass mark)"
  expect mistake_in("{limits}{team}\nstep: 2") == "5: settings go before the first team"
}

test "grades with colons are a misplaced setting after the first team" with scenarios {
  with_tool(() => {
    expect run_command("-", input: "{limits}team A: 60\nAnn: - 1\nBob: 1 -\n{degree_classes}")
      == refused(1, "line 6: settings go before the first team")
  })
}

test "misplaced grades aren't taken for a student, even if they end like a form" {
  list = each("2:1 60, 2:2 0", "2:1 60, 2:2", "2:1 0", "A: 70, F: 0", "Fail: resit 0", "A 70, F 0")
  expect mistake_in("{limits}team A: 60\nAnn: - 1\ngrades: {list}")
    == "5: settings go before the first team"
}

test "a misplaced setting gets no correct mark or grade blamed" with scenarios {
  with_tool(() => {
    halves = "team Red: 67.5\n{red_forms}team Blue: 60\nDi: -\n"
    expect run_command("-", input: "{limits}{halves}step: 0.5\n")
      == refused(1, "line 9: settings go before the first team")

    high = "grades: A 140, F 0\nteam Red: 150\n{red_forms}team Blue: 120\n"
    expect run_command("-", input: "{limits}{high}Di: -\nout of: 200\n")
      == refused(1, "line 10: settings go before the first team")
    expect run_command("-", input: "{limits}{high}Di: x\nout of: 200\n")
      == refused(1, "line 9: 'x' isn't a rating. Write a number such as 4 or 2.5, or - for a blank")
  })
}

test "a misplaced setting with a control character gets no correct mark blamed" with scenarios {
  with_tool(() => {
    halves = "team Red: 67.5\n{red_forms}team Blue: 60\nDi: -\n"
    expect run_command("-", input: "{limits}{halves}step: 0.5\u{200e}\n")
      == refused(1, "line 9: this line has an invisible control character")
  })
}

test "no fixed mark is judged while a setting is misplaced" {
  first = each("60.5", "51", "52")
  two = "moderate Cy: mark {first}, viva\nmoderate Bob: mark 60, viva\n"
  expect mistake_in("{red}{two}team Blue: 60\nDi: -\nstep: 0.5")
    == "11: settings go before the first team"
}

test "the pass mark isn't judged by the grades while a setting is misplaced" with scenarios {
  with_tool(() => {
    input = "{limits}pass mark: 49\ngrades: P 50, F 0\nteam Red: 60\n{red_forms}step: 0.5\n"
    expect run_command("-", input: input) == refused(1, "line 9: settings go before the first team")
  })
}
