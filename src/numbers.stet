// Reads and shows the numbers in a course file.
import big { Nat }
import system
import ./forms { Form, nat }
import ./marks { Mark, Points, Step }

pub type NotARating { pub word: Text }

// The number `digits / 10^places`.
type Rating { digits: Nat, places: Size }

pub fn read_mark(text: Str) -> Mark? { Mark.of(try Points.read(text)) }

// Reads a row such as "4 - 2.5". Only proportions matter, so the ratings are all multiplied by the
// power of ten that makes them whole. None is ever rounded, however many digits it has.
pub fn read_form(row: Str) -> Form {
  var ratings = List<Rating?>(), places: Size = 0
  for word in row.words() {
    if word == "-" {
      ratings.push(none)
      continue
    }

    rating = read_rating(word) else fail NotARating { word }
    places = max(places, rating.places)
    ratings.push(rating)
  }

  ratings.map(rating => rating.map(given => given.digits.mul(nat(10).pow(places - given.places))))
}

fn read_rating(word: Str) -> Rating? {
  (whole, after_point) = word.cut('.')
  fraction = after_point else ""
  Rating {
    digits: try Nat.parse_decimal("{whole}{fraction}", system.no_limit),
    places: fraction.size,
  }
}

pub fn show(number: Points) -> Text { number.text().without_trailing_zeros() }

// Shows a mark with as many decimal places as the step has, so that a column of them lines up.
pub fn show_on_step(mark: Points, step: Step) -> Text {
  (_, fraction) = show(step).cut('.')
  places = (fraction else "").size
  (whole, digits) = mark.text().cut('.')
  if places == 0 { whole } else { "{whole}.{(digits else "").first_bytes(places)}" }
}

expect show_on_step(60, 0.25) == "60.00" and show_on_step(62.5, 2.5) == "62.5"
expect show_on_step(60, 10) == "60"
expect read_form("4 - 2.5 .25 0") == [nat(400), none, nat(250), nat(25), nat(0)]
expect read_form(each("-1", "+1", "1e3", "3,5", "1.2.3", ".", "x")) fails NotARating { .. }
expect read_mark("67.25") == 67.25
expect read_mark(each("", "-1", "1000001", "0.00001", "67%")) == none
expect show(60) == "60" and show(0) == "0" and show(62.5) == "62.5"
