import ./helpers { forms_of, mistake_in }
import ./snippets { limits }

test "reads settings, teams and forms" {
  found = read("""
    # Spring project
    Step: 0.5
    out of: 20
    max up: 2
    max down: 3

    Team #1: 14.5
      Ann  Lee:  5 4 3
      Bob:       1 - 0.5
      Zoë:       missing
    team Solo: 20
      Di: -
    """)

  expect found.rules == Rules { step: 0.5, max_up: 2, max_down: 3, out_of: 20 }
  expect found.teams.map(team => team.name) == ["#1", "Solo"]
  expect found.teams[0].mark == 14.5
  expect found.teams[0].students == ["Ann Lee", "Bob", "Zoë"]
  expect found.teams[0].forms == forms_of(["5 4 3", "10 - 5", "- - -"])
}

test "a file with no team is refused for a mistake above its last line" {
  expect mistake_in("step: 0\n{limits}") == "1: the step can't be 0"
  expect mistake_in("step: 0\nteam A 60") == "1: the step can't be 0"
  expect mistake_in("{limits}team A 60") == "3: expected a name and a colon, as in 'Ann: - 4 3'"
  expect mistake_in("{limits}step: 0") == "3: the file has no line such as 'team Red: 68'"
}
