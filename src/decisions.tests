// What decisions do to the marks, flags and notes. Reading them is tested in
// reading/decision_lines.tests.
import server/scenarios { run_command }
import ./main { printed, with_tool }
import ./snippets { letter_grades, limits, red_forms }

test "a form that's set aside counts as missing, and a confirmed flag shows =" with scenarios {
  with_tool(() => {
    owls = """
      team Owls: 64
      Eve: - 5 5 4
      Fay: 5 - 5 4
      Gus: 5 5 - 5
      Hal: 1 - 5 -
      moderate Hal: set aside, rated out of spite
      moderate Hal: confirm 58, read the logs
      moderate Eve: confirm 66, agreed
      """

    input = "{limits}{letter_grades}{owls}\nteam Red: 67\n{red_forms}"
    expect run_command("-", input: input) == printed("""
      Team Owls: 64 (limits 49 to 74)
      Student  Score  Mark  Grade  Notes
      Eve      1.024    66  B      confirmed (agreed); was 54 (C)
      Fay      1.024    65  B      tied with Eve, who's listed first; was 68 (B)
      Gus      1.048    67  B      was 74 (A)
      Hal      0.905    58  C      form set aside (rated out of spite); confirmed (read the logs); was 60 (B)
      = Hal has 58 (C), but would get 61 (B) without Eve's form, 61 (B) without Fay's form

      Team Red: 67 (limits 52 to 77)
      Student  Score  Mark  Grade  Notes
      Ann      1.056    71  A
      Bob      1.056    71  A
      Cy       0.889    59  C
      ! Ann has 71 (A), but would get 67 (B) without Bob's form
      ! Bob has 71 (A), but would get 67 (B) without Ann's form
      ! Cy has 59 (C), but would get 63 (B) without Ann's form, 63 (B) without Bob's form

      Grades that hang on one person's form: 4 of 7 (1 confirmed)
      """)
  })
}

test "a fixed mark moves the teammates', and a confirmation lapses" with scenarios {
  with_tool(() => {
    falcons = """
      team Falcons: 66
      Ann: 5 5 4 2
      Bob: 90 80 80 30
      Chloe: 4 3 - 2
      Dev: missing
      moderate Bob: mark 72, viva on 3 May
      moderate Chloe: confirm 67.5, read the logs
      """

    expect run_command("-", input: "step: 0.5\n{limits}{letter_grades}{falcons}") == printed("""
      Team Falcons: 66 (limits 51 to 76)
      Student  Score  Mark  Grade  Notes
      Ann      1.228  75.0  A      was 76 (A)
      Bob      1.121  72.0  A      fixed (viva on 3 May); was 69.5 (B)
      Chloe    1.097  66.0  B      confirmation of 67.5 lapsed; was 67.5 (B)
      Dev      0.554  51.0  C      at the lower limit; rated no teammates
      ! Chloe has 66 (B), but would get 70 (A) without Chloe's form

      Grades that hang on one person's form: 1 of 4
      """)
  })
}

test "a fixed mark is in no tie, and may be in a team of two or one" with scenarios {
  with_tool(() => {
    teams = """
      team Even: 60
      Ann: missing
      Bob: 1 - 1
      Cy: 1 1 -
      moderate Ann: mark 65, led the team
      team Pair: 55
      Di: - 1
      Ed: 1 -
      moderate Ed: mark 45, absent
      team Solo: 70
      Flo: -
      moderate Flo: mark 70, checked
      """

    expect run_command("-", input: "{limits}{letter_grades}{teams}") == printed("""
      Team Even: 60 (limits 45 to 70)
      Student  Score  Mark  Grade  Notes
      Ann      1.000    65  B      rated no teammates; fixed (led the team); was 60 (B)
      Bob      1.000    58  C      was 60 (B)
      Cy       1.000    57  C      tied with Bob, who's listed first; was 60 (B)

      Team Pair: 55 (limits 40 to 65)
      Student  Score  Mark  Grade  Notes
      Di       1.000    65  B      at the upper limit; was 55 (C)
      Ed       1.000    45  F      fixed (absent); was 55 (C)
      Ratings can't move marks in a team of two.

      Team Solo: 70 (limits 55 to 80)
      Student  Score  Mark  Grade  Notes
      Flo      1.000    70  A      fixed (checked)

      Grades that hang on one person's form: 0 of 6
      """)
  })
}

test "a confirmation covers a flag that appears later" with scenarios {
  with_tool(() => {
    team =
      "team Red: 60\nAnn: - 5 5\nBob: 9 - 1\nCy: 9 1 -\nmoderate Ann: confirm 70, read the logs\n"
    input = "{limits}{letter_grades}{team}"
    expect not run_command("-", input: input).stdout.contains("Ann has")
    expect run_command("-", input: "{input}moderate Cy: set aside, late").stdout
      .contains("\n= Ann has 70 (A)")
  })
}

test "the CSV has the decisions about a student whose name has a colon" with scenarios {
  with_tool(() => {
    team = """
      team Red: 67
      17: Ann Lee: - 5 4
      MODERATE 17:  ann lee: Mark 77, email of 3 May, 14:20: she led it  # keep
      Bob: 5 - 4
      Cy: 5 5 -
      moderate 17: Ann Lee: Set  Aside, late
      """

    decided = "form set aside (late); fixed (email of 3 May, 14:20: she led it)"
    expect run_command("--csv -", input: "{limits}{team}") == printed("""
      Team,Team mark,Student,Score,Mark,Grade,Hangs on,Notes
      "Red","67","17: Ann Lee","1.056","77","","","at the upper limit; {decided}; was 71"
      Red,67,Bob,1.000,64,,62 without Bob's form,was 71
      Red,67,Cy,0.944,60,,62 without Bob's form,was 59
      """)
  })
}
