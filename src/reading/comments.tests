// Where a comment begins, and that it changes nothing.
import random
import server/scenarios { run_command }
import ../course { Course }
import ../helpers { any_space, mistake_in, pick }
import ../main { printed, with_tool }
import ../snippets { every_kind_of_line, limits, red_forms }
import ./lines { Mistake }

test "a # begins a comment only after a colon and then a space" {
  expect mistake_in("{limits}team 3: Car #2: 60\nAnn: -")
    == "3: expected a number from 0 to 1000000 with at most 4 decimal places, not 'Car'"
  expect mistake_in("{limits}team A: 60# was 62\nAnn: -").ends_with("not '60# was 62'")
  expect mistake_in("{limits}team A: 60\nAnn:# ill").starts_with("4: '#' isn't a rating")
  expect mistake_in("{limits}team A: 60\nAnn - # ill").starts_with("4: expected a name and a colon")
}

test "an old mark in a note isn't taken for the team's mark" with scenarios {
  with_tool(() => {
    input = "{limits}grades: A 70, B 60, C 50, F 0\nteam Red: 67  # was: 62\n{red_forms}"
    expect run_command("-", input: input) == printed("""
      Team Red: 67 (limits 52 to 77)
      Student  Score  Mark  Grade  Notes
      Ann      1.056    71  A
      Bob      1.056    71  A
      Cy       0.889    59  C
      ! Ann has 71 (A), but would get 67 (B) without Bob's form
      ! Bob has 71 (A), but would get 67 (B) without Ann's form
      ! Cy has 59 (C), but would get 63 (B) without Ann's form, 63 (B) without Bob's form

      Grades that hang on one person's form: 3 of 3
      """)
  })
}

test "settings, headings and forms may end in a comment, and names keep their #" with scenarios {
  with_tool(() => {
    input = """
      step: 0.5 # as last year
      max up: 10\t#was: 5
      max down: 15 #
      grades: Pass 50, Fail 0 # later: Merit 60, Top 70
      team Car #2: 60
      Ann #17: - 11 9 # was: 5 5 5
      Bob: 1 - 1
      Cy: missing # ill
      team 3: C# tools: 62.5 # agreed
      Di: -
      """

    expect run_command("--csv -", input: input) == printed("""
      Team,Team mark,Student,Score,Mark,Grade,Hangs on,Notes
      Car #2,60,Ann #17,1.000,60,Pass,,
      Car #2,60,Bob,1.050,63,Pass,,
      Car #2,60,Cy,0.950,57,Pass,,rated no teammates
      3: C# tools,62.5,Di,1.000,62.5,Pass,,
      """)
  })
}

test "a note in a heading needs its #, or its last number is the team's mark" with scenarios {
  with_tool(() => {
    (note, heading) = each(
      (" # presented 14:20", "Team Red: 67 (limits"),
      (", presented 14:20", "Team Red: 67, presented 14: 20 (limits"),
    )

    input = "{limits}team Red: 67{note}\n{red_forms}"
    expect run_command("-", input: input).stdout.starts_with(heading)
  })
}

// All that's printed comes from one of these.
type Reading = accepted(Course) | refused(Mistake)

fn reading_of(lines: [Text]) -> Reading {
  :accepted(course.read(lines.join("\n")) catch mistake { return :refused(mistake) })
}

// Each of these is a mistake in some places, or is nearly read as something else.
const odd_lines: List<Text> = [
  "step: 0.5",
  "step: x",
  "out of: 50",
  "grades: 2:1 60, 2:2 0",
  "grades: Pass: 0",
  "grades:#1 0",
  "team 3: C# tools: 62",
  "team Car #2: 67.5",
  "team Red:",
  "Ann #17: - 1",
  "moderate Ann Lee: set aside,",
  "moderate Di:",
  "Di:",
  ": 1 -",
  "D\u{1b}i: 1 -",
  "# step: 2",
]

// Comments are drawn from what has a meaning elsewhere in a line.
const comment_pieces: List<Text> = [" ", "\t", "#", ":", ": 5", ",", ";", " 1 -", "was", "missing"]

fn draw_comment(edit rng: random.Rng) -> Text {
  gap = if rng.below(4) == 0 { '\t' } else { any_space(edit rng) }
  var comment = "{gap}#"
  for _ in 0..rng.below(5) { comment.add(pick(edit rng, comment_pieces)) }
  comment
}

test "a comment on a line that has a colon changes nothing that's read or refused" (seed: u64) {
  var rng = random.new(seed)
  endings: List<Str> = ["", "", " ", "\u{a0}", "\u{feff}", "\r", "\u{c}"]
  for _ in 0..20 {
    var lines = copy every_kind_of_line
    for _ in 0..rng.below(3) { lines[rng.below(lines.size)] = pick(edit rng, odd_lines) }

    var commented = copy lines
    for at in 0..lines.size {
      ending = pick(edit rng, endings)
      lines[at].add(ending)
      commented[at].add(ending)
      if lines[at].has(':') and rng.below(2) == 0 { commented[at].add(draw_comment(edit rng)) }
    }

    expect (commented, reading_of(commented)) == (commented, reading_of(lines))
  }
}
