// The pass mark: how it's read, the teams that it protects and those that are below it.
import server/scenarios { CommandResult, run_command }
import ./helpers { mistake_in }
import ./main { printed, refused, with_tool }
import ./numbers
import ./snippets { letter_grades, limits, low_rated_cy }

const passing = "{limits}pass mark: 50\n{letter_grades}"

test "a pass mark is read as the other settings are" {
  team = "team A: 60\nAnn: -"
  expect course.read("Pass  Mark: 49.2 # as agreed\n{limits}{team}").rules.pass_mark == 49.2
  expect mistake_in("pass mark: 50%\n{limits}{team}").starts_with("1: expected a number")
  expect mistake_in("pass mark: 50\n{limits}pass mark: 40\n{team}")
    == "4: 'pass mark' is already on line 1"
  expect mistake_in("{limits}{team}\npass mark: 50") == "5: settings go before the first team"
}

test "a pass mark can't be above the top mark as it's written, but may be once it's rounded" {
  team = "team Red: 12\n{low_rated_cy}"
  expect mistake_in("{limits}pass mark: 50\nout of: 20\n{team}")
    == "3: the pass mark is above the top mark, 20"
  expect mistake_in("{limits}pass mark: 100.0001\n{team}")
    == "3: the pass mark is above the top mark, 100"
  expect mistake_in("{limits}pass mark: 100\nstep: 3\n{team}") == "no mistake"
}

test "a pass mark isn't judged against a top mark that's misplaced or can't be read" {
  start = "pass mark: 120\n{limits}"
  expect mistake_in("{start}{each("out of: x", "outof: 200")}\nteam A: 60\nAnn: -")
    .starts_with("4: ")
  expect mistake_in("{start}team A: 60\nAnn: -\nout of: 200")
    == "6: settings go before the first team"
}

test "a pass mark has to be a grade's lowest mark as they're both written, whatever the step" {
  marks: List<Mark> = [0, 49.2, 49.5, 50, 70]
  (pass, start) = (marks[each(0..marks.size)], marks[each(1..=3)])
  var lines: List<Text> = ["pass mark: {pass}", "grades: A 70, P {numbers.show(start)}, F 0"]
  if each(false, true) { lines.reverse() }
  found = mistake_in("{lines.join("\n")}\nstep: {each("0.5", "1")}\n{limits}team A: 60\nAnn: -")
  if pass == 0 or pass == start or pass == 70 {
    expect found == "no mistake"
  } else {
    expect found.starts_with("2: the pass mark has to be where a grade starts")
  }
}

test "a pass mark inside a grade is refused, on whichever line comes second" with scenarios {
  with_tool(() => {
    (first, second) =
      each(("pass mark: 49.5", "grades: P 50, F 0"), ("grades: P 50, F 0", "pass mark: 49.5"))

    team = "team Red: 55\nAnn: - 6 4\nBob: 6 - 4\nCy: 6 4 -\n"
    expect run_command("-", input: "step: 0.5\n{first}\n{limits}{second}\n{team}")
      == refused(1, "line 5: the pass mark has to be where a grade starts, but none starts at 49.5")
  })
}

test "a team shows the pass mark, unless its lower limit already reaches it" with scenarios {
  with_tool(() => {
    blue = "team Blue: 65\nDi: - 3 1\nEd: 3 - 1\nFlo: 1 1 -\n"
    expect run_command("-", input: "{passing}team Red: 58\n{low_rated_cy}{blue}") == printed("""
      Team Red: 58 (limits 43 to 68, pass mark 50)
      Student  Score  Mark  Grade  Notes
      Ann      1.100    62  B
      Bob      1.100    62  B
      Cy       0.800    50  C      at the pass mark
      ! Ann has 62 (B), but would get 58 (C) without Bob's form
      ! Bob has 62 (B), but would get 58 (C) without Ann's form

      Team Blue: 65 (limits 50 to 75)
      Student  Score  Mark  Grade  Notes
      Di       1.250    73  A
      Ed       1.250    72  A      tied with Di, who's listed first
      Flo      0.500    50  C      at the lower limit
      ! Di has 73 (A), but would get 68 (B) without Ed's form
      ! Ed has 72 (A), but would get 68 (B) without Di's form

      Grades that hang on one person's form: 4 of 6
      """)
  })
}

test "lifting one student to the pass mark can bring another down to it" with scenarios {
  with_tool(() => {
    gold = "team Gold: 54\nAnn: - 5 3 2\nBob: 5 - 3 2\nCy: 4 4 - 2\nDi: 4 4 2 -\n"
    expect run_command("-", input: "{passing}{gold}") == printed("""
      Team Gold: 54 (limits 39 to 64, pass mark 50)
      Student  Score  Mark  Grade  Notes
      Ann      1.300    58  C
      Bob      1.300    58  C
      Cy       0.800    50  C      at the pass mark
      Di       0.600    50  C      at the pass mark
      ! Ann has 58 (C), but would get 63 (B) without Ann's form
      ! Bob has 58 (C), but would get 63 (B) without Bob's form

      Grades that hang on one person's form: 2 of 4
      """)
  })
}

test "the CSV notes who's at the pass mark, as it's rounded" with scenarios {
  with_tool(() => {
    team = "team Red: 55\nAnn: - 6 4\nBob: 6 - 4\nCy: missing\n"
    input = "Pass Mark: 49.2 # as agreed\nstep: 0.5\n{limits}{team}"
    expect run_command("--csv -", input: input) == printed("""
      Team,Team mark,Student,Score,Mark,Grade,Hangs on,Notes
      Red,55,Ann,1.100,58,,"60.5 without Ann's form, 55 without Bob's form",
      Red,55,Bob,1.100,57.5,,"55 without Ann's form, 60.5 without Bob's form","tied with Ann, who's listed first"
      "Red","55","Cy","0.800","49.5","","","at the pass mark; rated no teammates"
      """)
  })
}

test "a fixed mark is judged by the limits, and the total that it leaves by the pass mark" {
  team = "{limits}pass mark: 50\nteam Red: 58\n{low_rated_cy}"
  expect mistake_in("{team}moderate Cy: mark 44, viva on 3 May") == "no mistake"
  expect mistake_in("{team}moderate Cy: mark 42, viva on 3 May")
    == "8: 42 is outside the team's limits, 43 to 68"
  expect mistake_in("{team}moderate Ann: mark 68, viva\nmoderate Bob: mark 60, viva")
    == "9: for the team to average 58, its fixed marks must total 106 to 124"
}

test "a fixed mark can fail a student, who was at the pass mark" with scenarios {
  with_tool(() => {
    team = "team Red: 58\n{low_rated_cy}moderate Cy: mark 44, viva on 3 May\n"
    expect run_command("-", input: "{passing}{team}") == printed("""
      Team Red: 58 (limits 43 to 68, pass mark 50)
      Student  Score  Mark  Grade  Notes
      Ann      1.100    65  B      was 62 (B)
      Bob      1.100    65  B      was 62 (B)
      Cy       0.800    44  F      fixed (viva on 3 May); was 50 (C)

      Grades that hang on one person's form: 0 of 3
      """)
  })
}

test "a mark that's fixed at the pass mark or the lower limit has that note" with scenarios {
  with_tool(() => {
    decided = "moderate Bob: mark 50, viva\nmoderate Cy: mark 37, absent\n"
    team = "team Red: 52\nAnn: - 1 1 1\nBob: 1 - 1 1\nCy: 1 1 - 1\nDi: 1 1 1 -\n{decided}"
    expect run_command("-", input: "{passing}{team}") == printed("""
      Team Red: 52 (limits 37 to 62, pass mark 50)
      Student  Score  Mark  Grade  Notes
      Ann      1.000    61  B      was 52 (C)
      Bob      1.000    50  C      at the pass mark; fixed (viva); was 52 (C)
      Cy       1.000    37  F      at the lower limit; fixed (absent); was 52 (C)
      Di       1.000    60  B      tied with Ann, who's listed first; was 52 (C)

      Grades that hang on one person's form: 0 of 4
      """)
  })
}

test "a team that's below the pass mark keeps its marks, and its heading says so" with scenarios {
  with_tool(() => {
    team = "team Red: 49\n{low_rated_cy}{each("", "moderate Cy: mark 40, absent")}"
    without = run_command("-", input: "{limits}{letter_grades}{team}")
    stdout = without.stdout.replace("34 to 59)", "34 to 59, below the pass mark 50)")
    expect without.exit_code == 0 and stdout != without.stdout
    expect run_command("-", input: "{passing}{team}") == CommandResult { stdout }
  })
}

test "in a team below the pass mark, a student whom ratings fail has a note" with scenarios {
  with_tool(() => {
    teams = """
      team Red: 48
      Ann: - 5 5
      Bob: 5 - 5
      Cy: 6 4 -
      moderate Cy: mark 38, absent
      team Blue: 48
      Di: - 5 5
      Ed: 5 - 5
      Flo: 6 4 -
      """

    expect run_command("-", input: "{passing}{teams}\n") == printed("""
      Team Red: 48 (limits 33 to 58, below the pass mark 50)
      Student  Score  Mark  Grade  Notes
      Ann      1.100    58  C      at the upper limit; was 53 (C)
      Bob      0.900    48  F      was 43 (F); would pass with no ratings
      Cy       1.000    38  F      fixed (absent); was 48 (F)
      ! Bob has 48 (F), but would get 53 (C) without Cy's form

      Team Blue: 48 (limits 33 to 58, below the pass mark 50)
      Student  Score  Mark  Grade  Notes
      Di       1.100    53  C
      Ed       0.900    43  F
      Flo      1.000    48  F
      ! Di has 53 (C), but would get 48 (F) without Flo's form

      Grades that hang on one person's form: 2 of 6
      """)
  })
}

test "the CSV notes a student who would have passed by an odd step" with scenarios {
  with_tool(() => {
    team = "team Red: 49.5\nAnn: missing\nBob: 0 - 1 1\nCy: 0 1 - 1\nDi: 0 1 1 -\n"
    input = "{limits}pass mark: 49.5\ngrades: P 49.5, F 0\n{team}"
    notes = "at the lower limit; rated no teammates; would pass with no ratings"
    expect run_command("--csv -", input: input) == printed("""
      Team,Team mark,Student,Score,Mark,Grade,Hangs on,Notes
      "Red","49.5","Ann","0.000","35","F","","{notes}"
      Red,49.5,Bob,1.333,55,P,,
      Red,49.5,Cy,1.333,54,P,,"tied with Bob, who's listed first"
      Red,49.5,Di,1.333,54,P,,"tied with Bob, who's listed first"
      """)
  })
}
