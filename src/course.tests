// Whole files. Each kind of line has its own tests in reading/, and mistakes.tests checks on
// generated files that the earliest mistake is the one reported.
import server/scenarios { run_command }
import ./helpers { forms_of, mistake_in }
import ./main { refused, with_tool }
import ./snippets { limits }

test "reads settings, teams and forms" {
  found = read("""
    # Spring project
    Step: 0.5
    out of: 20
    max up: 2
    max down: 3

    Team #1: 14.5
      Ann  Lee:  5 4 3
      Bob:       1 - 0.5
      Zoë:       missing
    team Solo: 20
      Di: -
    """)

  expect found.rules == Rules { step: 0.5, max_up: 2, max_down: 3, out_of: 20 }
  expect found.teams.map(team => team.name) == ["#1", "Solo"]
  expect found.teams[0].mark == 14.5
  expect found.teams[0].students == ["Ann Lee", "Bob", "Zoë"]
  expect found.teams[0].forms == forms_of(["5 4 3", "10 - 5", "- - -"])
}

test "a file with no team is refused for a mistake above its last line" {
  expect mistake_in("step: 0\n{limits}") == "1: the step can't be 0"
  expect mistake_in("step: 0\nteam A 60") == "1: the step can't be 0"
  expect mistake_in("{limits}team A 60") == "3: expected a name and a colon, as in 'Ann: - 4 3'"
  expect mistake_in("{limits}step: 0") == "3: the file has no line such as 'team Red: 68'"
}

test "the mistake on the earliest line is reported, whatever its kind" with scenarios {
  with_tool(() => {
    short = "team A: 60\nAnn: - 1\nBob: 1 - 1\nCy: 1 1 -\n"
    expect run_command("-", input: "{limits}{short}team B: 60\nDi -\n") == refused(
      1,
      "line 4: Ann has 2 ratings for a team of 3 (lines 4 to 6). Write one for each member, "
        + "with - for a blank or a self-rating, or write 'missing'",
    )

    indivisible = "team A: 67.5\nAnn: - 1 1\nBob: 1 - 1\nCy: 1 1 -\n"
    expect run_command("-", input: "{limits}{indivisible}team B: 60\nDi: x\n") == refused(
      1,
      "line 3: 3 marks in steps of 1 can't average 67.5. Change the team's mark or the step",
    )

    expect run_command("-", input: "{limits}team A: 60\nAnn: - x 1\nBob: 1 - 1\nAnn: 1 1 -\n")
      == refused(1, "line 4: 'x' isn't a rating. Write a number such as 4 or 2.5, or - for a blank")
    expect run_command("-", input: "grades: A 70, B 60\nstep: x\n{limits}team A: 60\nAnn: -\n")
      == refused(1, "line 1: the lowest grade has to start at 0")
  })
}
