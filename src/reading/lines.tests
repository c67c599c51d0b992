// Line endings, byte-order marks, spaces and control characters.
import random
import ../course
import ../helpers { forms_of, mistake_in, respaced }
import ../snippets { every_kind_of_line, limits }

test "blank lines and comments count toward a mistake's line" {
  lines = ["", "# note", "max up: 1", " ", "max down: 1", "", "team A: 60", "", "Ann: x"]
  expect mistake_in(lines.join(each("\n", "\r\n"))).starts_with("9: 'x' isn't a rating")
}

test "accepts a byte-order mark, CR LF and tabs" {
  found =
    course.read("\u{feff}max up: 1\r\nmax down: 1\r\nteam A:\t60\r\nAnn:\t1\t2\r\nBob:\t3\t4\r\n")
  expect found.teams[0].forms == forms_of(["1 2", "3 4"])
}

test "files that each begin with a byte-order mark can be joined" {
  files: List<Str> = [limits, "team A: 60\nAnn: - 1\nBob: 1 -\n", "team B: 70\nCy: -\n"]
  expect mistake_in(files.map(file => "\u{feff}{file}").join("")) == "no mistake"
}

test "a byte-order mark at either end of any line changes nothing" {
  index = each(0..every_kind_of_line.size)
  var lines = copy every_kind_of_line
  lines[index].insert(each(0, every_kind_of_line[index].size), "\u{feff}")
  expect course.read(lines.join("\n")) == course.read(every_kind_of_line.join("\n"))
}

test "spaces of any kind may surround a name, a value or a comment" {
  gap = each(" ", "\t", "\u{a0}", "\u{3000}")
  found =
    course.read("{limits}{gap}\n{gap}# note\nteam A:{gap}60\n{gap}Ann{gap}:{gap}- 1{gap}\nBob: 1 -")
  expect found.teams[0].students == ["Ann", "Bob"]
  expect found.teams[0].forms == forms_of(["- 1", "1 -"])
}

test "the kind of space between words changes nothing that's read" (seed: u64) {
  var rng = random.new(seed)
  text = every_kind_of_line.join("\n")
  plain = course.read(text)
  found = course.read(respaced(text, edit rng))

  expect found.rules == plain.rules
  expect found.grades.bands.map(band => (unicode.words(band.name).join(" "), band.lowest))
    == plain.grades.bands.map(band => (band.name, band.lowest))
  expect found.teams.map(team => (unicode.words(team.name).join(" "), team.mark, team.forms))
    == plain.teams.map(team => (team.name, team.mark, team.forms))
  expect found.teams[0].moderation[0].set_aside_for.map(reason => with_plain_spaces(reason))
    == "sent at 14:20"
}

test "control characters and direction marks are refused on both sides of the colon" {
  char = each("\u{1b}", "\u{7f}", "\u{9b}", "\u{200e}", "\u{202e}")
  complaint = "this line has an invisible control character"
  expect mistake_in("{limits}team A: 60\nA{char}nn: -") == "4: {complaint}"
  expect mistake_in("grades: F{char}ail 0\n{limits}team A: 60\nAnn: -") == "1: {complaint}"
}

test "a line that ends in a lone CR doesn't swallow the lines after it" {
  complaint = "this line has an invisible control character"
  team = "team A: 60\nAnn: -"
  expect mistake_in("{limits}# half marks\rstep: 0.5\n{team}") == "3: {complaint}"
  expect mistake_in("{limits}{team}\n# Tuesday\rteam B: 70\rBob: -\r") == "5: {complaint}"
  expect mistake_in("{limits}{team}\rteam B: 70\rBob: -\r") == "4: {complaint}"
}

test "a control character inside any line gets that line refused" {
  // These are the controls other than tab and LF, then the separators and the direction marks.
  for (first, last) in [(0, 8), (0xb, 0x1f), (0x7f, 0x9f), (0x2028, 0x202e), (0x200e, 0x200f)] {
    for code in first..=last {
      expect_refusal_inside_each_line(Char.of(u32(code)) else panic("it's a character"))
    }
  }
}

fn expect_refusal_inside_each_line(control: Char) {
  for index, line in every_kind_of_line {
    for at in 1..line.size {
      expect_refusal_of(index, "{line[..at]}{control}{line[at..]}")
    }

    expect_refusal_of(index, "{line} {control}# note")
    expect_refusal_of(index, "{line} # note{control}step: 0.5")
  }
}

fn expect_refusal_of(index: Size, line: Str) {
  var lines = copy every_kind_of_line
  lines[index] = line
  expect (line, mistake_in(lines.join("\n")))
    == (line, "{index + 1}: this line has an invisible control character")
}
