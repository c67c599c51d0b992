// Pieces of course files that the tests of several subjects use.

pub const limits = "max up: 10\nmax down: 15\n"
pub const letter_grades = "grades: A 70, B 60, C 50, F 0\n"
pub const degree_classes = "grades: 1st 70, 2:1 60, 2:2 50, 3rd 40, Fail 0\n"

// The forms of a team of three.
pub const red_forms = "Ann: - 5 4\nBob: 5 - 4\nCy: 5 5 -\n"
pub const low_rated_cy = "Ann: - 6 4\nBob: 6 - 4\nCy: 5 5 -\n"

// Each of these is a whole file.
pub const pair = "{limits}team A: 60\nAnn: - 1\nBob: 1 -\n"
pub const red = "{limits}team Red: 67\n{red_forms}"

pub const every_kind_of_line: List<Text> = [
  "# a note",
  "max up: 10",
  "max down: 15",
  "pass mark: 60",
  "grades: Upper second 60, F 0",
  "team Red: 60",
  "Ann Lee: - 1",
  "moderate Ann Lee: set aside, sent at 14:20",
  "# a note",
  "grades: Bob: missing",
  "team Deep Blue: 70",
  "Cy: -",
]
