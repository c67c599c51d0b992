// What's printed: first the report, and then the CSV.
import server/scenarios { run_command, write_file }
import ./main { printed, with_tool }
import ./snippets { limits }

test "prints each team's marks, with notes that explain them" with scenarios {
  with_tool(() => {
    write_file(
      "course.txt",
      limits + """
        team Red: 60
        Ann: - 1 0
        Bob: 1 - 0
        Cy:  9 1 -

        team Blue: 61
        Di:  - 5 5 4
        Ed:  missing
        Flo: 0 0 7 0
        Gus: 3 - 3 -

        team Pair: 70
        Hal: 5 1
        Ivy: 1 5

        team Solo: 50
        Jo: missing
        """,
    )

    expect run_command("course.txt") == printed("""
      Team Red: 60 (limits 45 to 70)
      Student  Score  Mark  Notes
      Ann      1.900    70  at the upper limit
      Bob      1.100    65
      Cy       0.000    45  at the lower limit
      ! Ann has 70, but would get 68 without Cy's form
      ! Bob has 65, but would get 58 without Ann's form, 67 without Cy's form
      ! Cy has 45, but would get 52 without Ann's form

      Team Blue: 61 (limits 46 to 71)
      Student  Score  Mark  Notes
      Di       1.000    61
      Ed       1.024    63  rated no teammates
      Flo      1.024    62  tied with Ed, who's listed first; gave only zeros, counted as equal
      Gus      0.952    58  left 1 teammate unrated
      ! Ed has 63, but would get 61 without Di's form
      ! Flo has 62, but would get 61 without Di's form
      ! Gus has 58, but would get 61 without Di's form

      Team Pair: 70 (limits 55 to 80)
      Student  Score  Mark  Notes
      Hal      1.000    70
      Ivy      1.000    70
      Ratings can't move marks in a team of two.

      Team Solo: 50 (limits 35 to 60)
      Student  Score  Mark  Notes
      Jo       1.000    50

      Grades that hang on one person's form: 6 of 10
      """)
  })
}

test "prints a file that has a byte-order mark, CR LF and every kind of form" with scenarios {
  with_tool(() => {
    team = "team Blue: 61\nDi: - 5 5 4\nEd: missing\nFlo: 0 0 7 0\nGus: 3 - - -\n"
    input = "\u{feff}{limits}{team}".replace("\n", "\r\n")
    expect run_command("-", input: input) == printed("""
      Team Blue: 61 (limits 46 to 71)
      Student  Score  Mark  Notes
      Di       1.000    61
      Ed       1.024    63  rated no teammates
      Flo      1.024    62  tied with Ed, who's listed first; gave only zeros, counted as equal
      Gus      0.952    58  left 2 teammates unrated
      ! Ed has 63, but would get 61 without Di's form
      ! Flo has 62, but would get 61 without Di's form
      ! Gus has 58, but would get 61 without Di's form

      Grades that hang on one person's form: 3 of 4
      """)
  })
}

test "with grades, only a change of grade is flagged" with scenarios {
  with_tool(() => {
    input = "{limits}grades: A 70, B 60, F 0\nteam Red: 60\nAnn: - 1 0\nBob: 1 - 0\nCy: 9 1 -"
    expect run_command("-", input: input) == printed("""
      Team Red: 60 (limits 45 to 70)
      Student  Score  Mark  Grade  Notes
      Ann      1.900    70  A      at the upper limit
      Bob      1.100    65  B
      Cy       0.000    45  F      at the lower limit
      ! Ann has 70 (A), but would get 68 (B) without Cy's form
      ! Bob has 65 (B), but would get 58 (F) without Ann's form

      Grades that hang on one person's form: 2 of 3
      """)
  })
}

test "a student's notes are in order, with every setting and decision in use" with scenarios {
  with_tool(() => {
    input = """
      step: 0.25
      max up: 3
      max down: 2.6
      out of: 20
      pass mark: 10
      grades: Fail 0, Pass 10, Merit 17
      team Top: 18
      Ann: - 2.5 1
      Bob: 4 - 1
      Cy: 1 9 -
      moderate Cy: set aside, late
      moderate Cy: confirm 16, read the logs
      team Low: 9.5
      Di: - 1 1
      Ed: 1 - 0
      Flo: 9 1 -
      moderate Flo: mark 7, absent
      moderate Ed: set aside, copied
      moderate Ed: confirm 9, viva
      """

    expect run_command("-", input: input) == printed("""
      Team Top: 18 (limits 15.5 to 20)
      Student  Score   Mark  Grade  Notes
      Ann      1.300  20.00  Merit  at the upper limit; was 18.5 (Merit)
      Bob      1.214  18.50  Merit  was 20 (Merit)
      Cy       0.486  15.50  Pass   at the lower limit; form set aside (late); confirmation of 16 lapsed

      Team Low: 9.5 (limits 7 to 12.5, below the pass mark 10)
      Student  Score   Mark  Grade  Notes
      Di       1.400  12.50  Pass   at the upper limit
      Ed       0.600   9.00  Fail   form set aside (copied); confirmed (viva); was 8.5 (Fail); would pass with no ratings
      Flo      1.000   7.00  Fail   at the lower limit; fixed (absent); was 7.5 (Fail)
      = Ed has 9 (Fail), but would get 10.75 (Pass) without Flo's form

      Grades that hang on one person's form: 1 of 6 (1 confirmed)
      """)
  })
}

test "--csv prints a row for each student, and no name can run as a formula" with scenarios {
  with_tool(() => {
    input = "{limits}grades: A 70, B 60, F 0\nteam Red: 60\nLee, Ann: - 1 0\nBob: 1 - 0\n=Cy: 9 1 -"
    expect run_command("--csv -", input: input) == printed("""
      Team,Team mark,Student,Score,Mark,Grade,Hangs on,Notes
      "Red","60","Lee, Ann","1.900","70","A","68 (B) without =Cy's form","at the upper limit"
      Red,60,Bob,1.100,65,B,"58 (F) without Lee, Ann's form",
      "Red","60","'=Cy","0.000","45","F","","at the lower limit"
      """)
  })
}

test "a row that has two notes is all in quotes" with scenarios {
  with_tool(() => {
    expect run_command("--csv -", input: "{limits}team Top: 100\nAnn: missing\nBob: 1 -")
      == printed("""
        Team,Team mark,Student,Score,Mark,Grade,Hangs on,Notes
        "Top","100","Ann","1.000","100","","","at the upper limit; rated no teammates"
        Top,100,Bob,1.000,100,,,at the upper limit
        """)
  })
}

test "a comma puts only its cell in quotes, and a semicolon or a formula its row" with scenarios {
  with_tool(() => {
    team = "team A: 60\nLee, Ann: - 1 1\nBob: 1 - 1\n=Cy: 1 1 -\nmoderate Bob: mark 62, viva\n"
    expect run_command("--csv -", input: "{limits}{team}") == printed("""
      Team,Team mark,Student,Score,Mark,Grade,Hangs on,Notes
      A,60,"Lee, Ann",1.000,59,,,was 60
      "A","60","Bob","1.000","62","","","fixed (viva); was 60"
      "A","60","'=Cy","1.000","59","","","was 60"
      """)
  })
}

test "with decisions, no name or reason can run as a formula" with scenarios {
  with_tool(() => {
    team = "team A: 60\n=Ann: - 1\nBob: 1 -\nmoderate Bob: mark 61, viva;=1+1"
    expect run_command("--csv -", input: "{limits}{team}") == printed("""
      Team,Team mark,Student,Score,Mark,Grade,Hangs on,Notes
      "A","60","'=Ann","1.000","59","","","was 60"
      "A","60","Bob","1.000","61","","","fixed (viva;'=1+1); was 60"
      """)
  })
}
