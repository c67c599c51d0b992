// What a name may have in it, and when two names are the same.
import random
import server/scenarios { run_command }
import ../course
import ../helpers { mistake_in, respaced }
import ../main { printed, with_tool }
import ../snippets { limits }

// A gradebook may look a name up by its exact spelling.
test "a name keeps the kind of space that's inside it, and loses those around it" {
  gap = each("\u{a0}", "\u{3000}")
  name = "山田{gap}太郎"
  padded = " {gap}{name}{gap} "
  found = course.read("{limits}grades: A 70,{padded}0\nteam{padded}: 60\n{padded}: -")
  expect found.grades.bands[1].name == name
  expect found.teams[0].name == name and found.teams[0].students == [name]
}

test "a student's name may begin like a setting" {
  name = each("step: Ann", "max up:2", "grades: Ann", "Grades:17 Ann", "grades 2:1")
  found = course.read("{limits}team A: 60\n{name}: {each("- 1", "1 0", "missing")}\nBob: 1 -")
  expect found.teams[0].students == [name, "Bob"]
}

test "grades, teams and students keep their colons in the CSV" with scenarios {
  with_tool(() => {
    team = "team 3: Solar car: 60\nid:17 Ann: - 11 9\nBob: 1 - 1\nCy: missing\n"
    input = "Grades: Fail 0, 2:2 50, 2:1 60\n{limits}{team}"
    expect run_command("--csv -", input: input) == printed("""
      Team,Team mark,Student,Score,Mark,Grade,Hangs on,Notes
      3: Solar car,60,id:17 Ann,1.000,60,2:1,,
      3: Solar car,60,Bob,1.050,63,2:1,,
      3: Solar car,60,Cy,0.950,57,2:2,60 (2:1) without id:17 Ann's form,rated no teammates
      """)
  })
}

test "a repeated name is found whatever its case, in any alphabet" {
  (name, again) = each(("Zoë", "ZOË"), ("Σοφία", "ΣΟΦΊΑ"))
  expect mistake_in("{limits}team A: 60\n{name}: - 1\n{again}: 1 -")
    .starts_with("5: '{again}' is already on line 4")
  expect mistake_in("{limits}team {name}: 60\nAnn: -\nteam {again}: 60\nBob: -")
    == "5: 'team {again}' is already on line 3"
  expect mistake_in("grades: {name} 50, {again} 0\n{limits}team A: 60\nAnn: -")
    == "1: '{again} 0' repeats the name or the mark of another grade"
}

test "a no-break space hides neither a repeated student nor a team's heading" {
  expect mistake_in("{limits}team A: 60\nAnn Lee: -\nteam B: 70\nAnn\u{a0}Lee: -")
    .starts_with("6: 'Ann\u{a0}Lee' is already on line 4")
  expect mistake_in("{limits}team A: 60\nAnn: -\nteam\u{a0}B: 70\nBob: -") == "no mistake"
}

test "the kind of space between words hides no repeated name" (seed: u64) {
  var rng = random.new(seed)
  cases: List<(Text, Text)> = [
    ("{limits}team A: 60\nAnn Lee: - 1\nAnn Lee: 1 -", "is already on line 4"),
    ("{limits}team Deep Blue: 60\nAnn: -\nteam Deep Blue: 60\nBob: -", "is already on line 3"),
    ("{limits}max up: 5\nteam A: 60\nAnn: -", "is already on line 1"),
    ("{limits}grades: Low pass 40, Low pass 0\nteam A: 60\nAnn: -", "repeats the name"),
  ]

  for (text, complaint) in cases {
    expect mistake_in(respaced(text, edit rng)).contains(complaint)
  }
}
