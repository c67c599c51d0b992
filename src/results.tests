// These tests go from a course file's text to the results, and compare them with the model.
import random
import ./courses { DrawnCourse, DrawnStudent, DrawnTeam, Scale }
import ./helpers { pick }
import ./model
import ./samples { Sample }

fn expect_course_to_match_model(drawn: DrawnCourse) {
  if drawn.refusal() is some((line, complaint)) {
    _ = course.read(drawn.file()) catch mistake {
      expect mistake.line == line and mistake.message.contains(complaint)
      return
    }

    panic("line {line} should have been refused")
  }

  found = of(course.read(drawn.file()))
  expect found.map(team => team.name) == drawn.teams.map(team => team.name)
  for at, team in drawn.teams {
    outcomes = drawn.outcomes(team) else panic("no team is refused")
    expect found[at].students.size == outcomes.size
    for student, outcome in outcomes {
      reported = found[at].students[student]
      expect reported.name == team.students[student].name
      expect reported.mark == Points.units(outcome.mark * drawn.tick)
      expect reported.grade == drawn.grade(outcome.mark)
      expect reported.swings == outcome.swings.map(((rater, mark)) => Swing {
        rater,
        mark: Points.units(mark * drawn.tick),
        grade: drawn.grade(mark),
      })
    }
  }
}

test "marks and flags match the model, whatever scale each rater uses" (
  sample: Sample,
  scales: [Scale; 6],
) {
  expect_course_to_match_model(sample.course(scales))
}

test "marks and flags match the model for teams with ordinary marks and limits" {
  var rng = random.new(2)
  for _ in 0..300 {
    var scales = [Scale.plain; 6]
    for edit scale in scales { scale = pick(edit rng, Scale.all) }
    expect_course_to_match_model(samples.ordinary(edit rng).course(scales))
  }
}

test "whole courses match the model, with any step, limits, top mark and grades" (seed: u64) {
  var rng = random.new(seed)
  for _ in 0..10 { expect_course_to_match_model(courses.draw(edit rng)) }
}

test "the ratings on a form that's set aside change no score, mark or flag" (seed: u64) {
  var rng = random.new(seed)
  for _ in 0..10 {
    drawn = courses.draw(edit rng)
    if drawn.refusal() is not none { continue }

    var changed = copy drawn
    for edit team in changed.teams {
      for edit student in team.students {
        if student.is_set_aside {
          student.row = student.form.map(_ => "{rng.below(9)}").join(" ")
        }
      }
    }

    expect without_notes(changed) == without_notes(drawn)
  }
}

// The note on what a mark was comes from every form, even one that's set aside.
fn without_notes(drawn: DrawnCourse) -> List<StudentResult> {
  of(course.read(drawn.file()))
    .flat_map(team => team.students.map(student => StudentResult { ..student, notes: [] }))
}

test "the finest step on the longest scale matches the model" {
  top = 10_000_000_000
  limit = each(1, top / 7, top)
  students: List<DrawnStudent> = [
    DrawnStudent { name: "Ann", form: [none, 1, 0], row: "- 1 0" },
    DrawnStudent { name: "Bob", form: [4, none, 3], row: "4 - 3" },
    DrawnStudent { name: "Cy", form: [9, 2, none], row: "9 2 -" },
  ]

  expect_course_to_match_model(DrawnCourse {
    tick: 1,
    policy: model.Policy { step: 1, up: limit, down: limit, out_of: top },
    bands: [],
    teams: [DrawnTeam { name: "T", mark: each(0, 1, top / 2, top - 1, top), students }],
  })
}

// Names are drawn from what has a meaning elsewhere in a course file.
table Piece | text: Str {
  colon     | ":"
  space     | " "
  digit     | "2"
  zero      | "0"
  dash      | "-"
  hash      | "#"
  letter    | "é"
  team      | "team"
  step      | "step"
  grades    | "grades"
  missing   | "missing"
}

// The number keeps the names in one file apart.
fn name_of(number: Int, pieces: [Piece]) -> Text {
  "{number}{pieces.map(piece => piece.text).join("")}".words().list().join(" ")
}

// After a line's first colon, a space and a # would begin a comment.
fn after_colon(text: Str) -> Text { text.replace(" #", "#") }

fn as_label(name: Str) -> Text {
  (before, some(after)) = name.cut(':') else return name
  "{before}:{after_colon(after)}"
}

// A mark between two words is refused, so it's joined on, as README.md advises.
fn as_grade_name(name: Str) -> Text {
  text = after_colon(name)
  words = text.words().list()
  var joined: Text = words[0]
  for at in 1..words.size {
    is_inner_mark = at < words.size - 1 and words[at].to_int() is some(0..=1_000_000)
    joined.add(if is_inner_mark { "-{words[at]}" } else { " {words[at]}" })
  }

  joined
}

fn named_file(grade_names: [Text], team_name: Str, students: [Text]) -> Text {
  """
    max up: 10
    max down: 15
    grades: {grade_names[0]} 70, {grade_names[1]} 60, {grade_names[2]} 0
    team {team_name}: 67
    {students[0]}: - 5 4
    {students[1]}: 5 - 4
    {students[2]}: 5 5 -
    """
}

test "grades, teams and students keep their names, which change no mark and no flag" (
  pieces: [List<Piece>; 7],
) {
  drawn = List.filled_by(7, at => name_of(at, pieces[at]))
  names = drawn[..3].map(name => as_grade_name(name)) + drawn[3..].map(name => as_label(name))
  [top, middle, bottom, team_name, ann, bob, cy] = names else panic("there are seven names")
  team = of(course.read(named_file(names[..3], team_name, names[4..])))[0]

  expect team.name == team_name
  expect team.students.map(student => student.name) == [ann, bob, cy]
  expect team.students.map(student => student.mark) == [71, 71, 59]
  expect team.students.map(student => student.grade) == [top, top, bottom]
  expect team.students[0].swings == [Swing { rater: bob, mark: 67, grade: middle }]
  expect team.students[1].swings == [Swing { rater: ann, mark: 67, grade: middle }]
  expect team.students[2].swings == [
    Swing { rater: ann, mark: 63, grade: middle },
    Swing { rater: bob, mark: 63, grade: middle },
  ]
}

const valid = """
  step: 0.5
  max up: 10
  max down: 15
  grades: A 70, F 0
  team Red: 60
  Ann: - 1.5 0
  Bob: missing
  Zoë: 9 1 -
  """

test "a damaged file is read or refused, and never crashes the program" (
  position: u8,
  new_byte: u8?,
) {
  var bytes = copy valid.bytes
  at = Int(position) % bytes.size
  if new_byte is some(byte) { bytes[at] = byte } else { bytes.truncate(at) }
  text = bytes.utf8_lossy()
  _ = of(course.read(text)) catch mistake {
    expect 1 <= mistake.line <= max(text.lines().size, 1)
    return
  }
}
