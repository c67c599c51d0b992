// Grades: their names, the commas between them and their order.
import random
import server/scenarios { run_command }
import ../course
import ../helpers { mistake_in, pick, respaced }
import ../main { printed, refused, with_tool }
import ../snippets { degree_classes, limits, low_rated_cy, red_forms }

test "reads grades from the lowest up, with spaces in their names" {
  found = course.read("{limits}grades: Fail 0, Upper second 59.5,First 70\nteam A: 60\nAnn: -")
  expect found.grades.bands.map(band => "{band.name}={numbers.show(band.lowest)}")
    == ["Fail=0", "Upper second=59.5", "First=70"]
}

test "mistakes in the grades" {
  rest = "\n{limits}team A: 10\nAnn: -"
  expect mistake_in("grades: {each("", "A", "70", "A 70,", "A 70, F none")}{rest}")
    .starts_with("1: expected each grade's name and lowest mark")
  expect mistake_in("grades: A 70, B 60{rest}") == "1: the lowest grade has to start at 0"
  expect mistake_in("grades: A 70, F 0\nout of: 20{rest}") == "1: grade A is above the top mark, 20"
  expect mistake_in("grades: A 70, B 70, F 0{rest}")
    == "1: 'B 70' repeats the name or the mark of another grade"
  expect mistake_in("grades: A 70, A 60, F 0{rest}")
    == "1: 'A 60' repeats the name or the mark of another grade"
}

test "grades aren't judged against a top mark that can't be read" {
  slip = each("out of: x", "Out of 200", "out off: 200", "\u{200e}out of: 200")
  rest = "\n{slip}\n{limits}team A: 150\nAnn: -"
  expect mistake_in("grades: A 150, F 0{rest}").starts_with("2: ")
  expect mistake_in("grades: A 150, B 60{rest}") == "1: the lowest grade has to start at 0"
}

test "a colon may be anywhere in a grade's name" {
  name = each("2:1", ":", "Fail:", ":F", "Fail: resit", "grades: F")
  found = course.read("{limits}{each("grades", "GRADES ")}: {name} 0\nteam A: 60\nAnn: -")
  expect found.grades.bands == [Band { name, lowest: 0 }]
}

test "a grade's name may have colons, and is shown as written" with scenarios {
  with_tool(() => {
    input = "{limits}{degree_classes}team Red: 67\nAnn: - 5 4\nBob: 5 - 4\nCy: 5 5 -\n"
    expect run_command("-", input: input) == printed("""
      Team Red: 67 (limits 52 to 77)
      Student  Score  Mark  Grade  Notes
      Ann      1.056    71  1st
      Bob      1.056    71  1st
      Cy       0.889    59  2:2
      ! Ann has 71 (1st), but would get 67 (2:1) without Bob's form
      ! Bob has 71 (1st), but would get 67 (2:1) without Ann's form
      ! Cy has 59 (2:2), but would get 63 (2:1) without Ann's form, 63 (2:1) without Bob's form

      Grades that hang on one person's form: 3 of 3
      """)
  })
}

test "a grade's name may begin or end with a number, or have one joined on" with scenarios {
  with_tool(() => {
    grades = "grades: Level 2 70, Upper 2nd class 60, Level-2 pass 50, 5 0\n"
    both = "63 (Upper 2nd class) without Ann's form, 63 (Upper 2nd class) without Bob's form"
    expect run_command("--csv -", input: "{limits}{grades}team Red: 67\n{red_forms}") == printed("""
      Team,Team mark,Student,Score,Mark,Grade,Hangs on,Notes
      Red,67,Ann,1.056,71,Level 2,67 (Upper 2nd class) without Bob's form,
      Red,67,Bob,1.056,71,Level 2,67 (Upper 2nd class) without Ann's form,
      Red,67,Cy,0.889,59,Level-2 pass,"{both}",
      """)
  })
}

test "a grade's name can't begin with #, wherever it's listed" {
  list = each(" F 0,#1 90", "#1 90, F 0", " F 0,# 90", " A 70,#B 60, F 0")
  expect mistake_in("{limits}grades:{list}\nteam Red: 67\n{red_forms}")
    == "3: a grade's name can't begin with #"
}

test "grades that have lost a comma are refused" with scenarios {
  with_tool(() => {
    list = each("A 70 B 60, C 50, F 0", "A 70; B 60; F 0", "A 70;B 60;F 0", "Level 2 pass 50, F 0")
    expect run_command("-", input: "{limits}grades: {list}\nteam Red: 67\n{red_forms}") == refused(
      1,
      "line 3: put a comma between grades, as in 'grades: A 70, B 60, F 0'. "
        + "If a number is inside a name, join it on, as in 'Level-2 pass'",
    )
  })
}

const grade_names: List<Text> = [
  "A", "5", "2:1", "Level 2", "2 Fair", "7 8", "Upper 2nd class", "C#",
]

// Each grade's name and mark as they're written. The marks are 0, 10, 20 and so on.
fn draw_grades(edit rng: random.Rng) -> List<Text> {
  var names = copy grade_names
  rng.shuffle(edit names)
  endings: List<Str> = ["", "", ".", ".0000"]
  items = List.filled_by(2 + rng.below(4), at => {
    respaced("{names[at]} {10 * at}{pick(edit rng, endings)}", edit rng)
  })

  if rng.below(2) == 0 { items } else { items.reversed() }
}

test "grades are accepted with all their commas, and refused without any one" (seed: u64) {
  var rng = random.new(seed)
  var items = draw_grades(edit rng)
  rest = "\n{limits}team A: 60\nAnn: -"
  expect course.read("grades: {items.join(",")}{rest}").grades.bands.size == items.size

  // A lost comma is what's reported, even if the grades are out of order too.
  rng.shuffle(edit items)

  // Each bit of `lost` says whether one comma is left out.
  slips: List<Str> = [" ", "\t", ";", "; ", " ; "]
  for lost in 1..1 << (items.size - 1) {
    var line = "grades: {items[0]}"
    for at, item in items[1..] {
      gap = if (lost >> at) & 1 == 1 { pick(edit rng, slips) } else { ", " }
      line.add("{respaced(gap, edit rng)}{item}")
    }

    expect (line, mistake_in("{line}{rest}").starts_with("1: put a comma between grades"))
      == (line, true)
  }
}

test "grades that are out of order are refused" with scenarios {
  with_tool(() => {
    complaint = "list the grades in order, from the highest to the lowest or the other way round"
    team = "team Red: 58\n{low_rated_cy}"
    expect run_command("-", input: "{limits}grades: A 70, B 6, C 50, F 0\n{team}")
      == refused(1, "line 3: {complaint}")

    solar = "team 3: Solar car: 60\nid:17 Ann: - 11 9\nBob: 1 - 1\nCy: missing\n"
    expect run_command("--csv -", input: "Grades: 2:2 50, Fail 0, 2:1 60\n{limits}{solar}")
      == refused(1, "line 1: {complaint}")
  })
}

test "grades are accepted only if the marks rank them as they're listed" {
  marks = [0, 6, 50, 70]
  listed = List.filled_by(each(1..=4), _ => marks[each(0..marks.size)])
  items = List.filled_by(listed.size, at => "G{at} {listed[at]}")
  found = mistake_in("grades: {items.join(", ")}\n{limits}team A: 60\nAnn: -")
  if Set.of(listed).size < listed.size {
    expect found.ends_with("repeats the name or the mark of another grade")
  } else if not listed.has(0) {
    expect found == "1: the lowest grade has to start at 0"
  } else if listed == listed.sorted() or listed == listed.sorted().reversed() {
    expect found == "no mistake"
  } else {
    expect found.starts_with("1: list the grades in order")
  }
}
