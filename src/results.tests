// These tests go from a course file's text to the results, and compare them with the model.
import decimal
import random
import ./model { Sample }

// Each rater's numbers are written multiplied by one of these, which the model knows nothing of.
table Scale | times: Int              | places: decimal.Places {
  plain     | 1                       | 0
  tenth     | 1                       | 1
  awkward   | 31_415_926_535          | 10
  tiny      | 7                       | 18
  huge      | 999_999_999_999_999_999 | 0
}

fn file_of(sample: Sample, scales: [Scale; 6]) -> Text {
  var text = "step: {sample.step}\nmax up: {sample.up}\nmax down: {sample.down}\n"
  text.add("grades: B 55, F 0, A 70\nteam T: {sample.mark}\n")
  for rater, form in sample.team() {
    scale = scales[rater]
    row = form.map(rating => match rating {
      some(given) => decimal.text(i128(given) * scale.times, scale.places).without_trailing_zeros()
      none => "-"
    })

    text.add("s{rater}: {row.join(" ")}\n")
  }

  text
}

table letter(mark: Int) -> Str {
  70..=100 => "A"
  55..=69  => "B"
  else     => "F"
}

fn expect_to_match_model(sample: Sample, scales: [Scale; 6]) {
  input = course.read(file_of(sample, scales))
  expected = sample.marks() else {
    expect of(input) fails Mistake { line: 5, .. }
    return
  }

  students = of(input)[0].students
  expect students.map(student => student.mark) == expected.map(mark => Points(mark))
  for student, mark in expected {
    var swings = List<Swing>()
    for rater in 0..sample.size {
      var without = sample
      without.ratings[rater] = [none; 6]
      otherwise =
        (without.marks() else panic("ratings don't decide whether there are marks"))[student]
      if letter(otherwise) == letter(mark) { continue }
      swings.push(Swing { rater: "s{rater}", mark: Points(otherwise), grade: letter(otherwise) })
    }

    expect students[student].grade == letter(mark)
    expect students[student].swings == swings
  }
}

test "marks and flags match the model, whatever scale each rater uses" (
  sample: Sample,
  scales: [Scale; 6],
) {
  expect_to_match_model(sample, scales)
}

test "marks and flags match the model for teams with ordinary marks and limits" {
  var rng = random.new(2)
  for _ in 0..300 {
    var scales = [Scale.plain; 6]
    for edit scale in scales { scale = Scale.all[rng.below(Scale.all.size)] }
    expect_to_match_model(model.ordinary_sample(edit rng), scales)
  }
}

const valid = """
  step: 0.5
  max up: 10
  max down: 15
  grades: A 70, F 0
  team Red: 60
  Ann: - 1.5 0
  Bob: missing
  Zoë: 9 1 -
  """

test "a damaged file is read or refused, and never crashes the program" (
  position: u8,
  new_byte: u8?,
) {
  var bytes = copy valid.bytes
  at = Int(position) % bytes.size
  if new_byte is some(byte) { bytes[at] = byte } else { bytes.truncate(at) }
  text = bytes.utf8_lossy()
  _ = of(course.read(text)) catch mistake {
    expect 1 <= mistake.line <= max(text.lines().size, 1)
    return
  }
}
