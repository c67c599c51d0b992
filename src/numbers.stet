// Reads and shows the numbers in a course file.
import big { Nat }
import system
import ./allocation { Limits }
import ./forms { Form, nat, points }
import ./marks { Mark, Points, Rules, Step }

pub type NotARating { pub word: Text }

// The number `digits / 10^places`.
type Rating { digits: Nat, places: Size }

pub fn read_mark(text: Str) -> Mark? { Mark.of(try Points.read(text)) }

// A rating is written as these digits, with `places_in(word)` of them after the point.
pub spec fn digits_in(word: [u8]) -> [u8] {
  (whole, after_point) = word.cut('.')
  whole + (after_point else "")
}

pub spec fn places_in(word: [u8]) -> Int {
  claim result >= 0

  (word.cut('.').1 else "").size
}

// The rating that a word stands for is `written(word) / 10^places_in(word)`.
pub spec fn written(word: [u8]) -> Int { value_of_digits(digits_in(word), 10) }

pub spec fn is_rating(word: [u8]) -> Bool {
  digits_in(word).size > 0 and every byte in digits_in(word) { '0' <= byte <= '9' }
}

pub spec fn most_places(words: [List<u8>]) -> Int {
  claim result >= 0 and every word in words { places_in(word) <= result }

  last = words.last() else return 0
  max(most_places(words[..words.size - 1]), places_in(last))
}

// True if the form has a blank for each dash, and each other word's exact value times one power of
// ten.
pub spec fn is_read_from(form: [Nat?], words: [List<u8>]) -> Bool {
  form.size == words.size and every at, word in words {
    (form[at] is none) == (word == "-")
      and (word == "-"
        or points(form[at]) == written(word) * big.power(10, most_places(words) - places_in(word)))
  }
}

// Reads a row such as "4 - 2.5". Only proportions matter, so the ratings are all multiplied by the
// power of ten that makes them whole. None is ever rounded, however many digits it has.
pub fn read_form(row: Str) -> Form {
  spec words = row.word_list()
  claim succeeds == every word in words { word == "-" or is_rating(word) }
  claim if succeeds { is_read_from(result, words) }

  var ratings = List<Rating?>(), places: Size = 0
  for word in row.words() {
    invariant ratings.size <= words.size and words[ratings.size..] == _rest.remaining()
    invariant places == most_places(words[..ratings.size])
    invariant every at, rating in ratings {
      if rating is some(given) {
        words[at] != "-"
          and is_rating(words[at])
          and given.digits.value() == written(words[at])
          and given.places == places_in(words[at])
      } else {
        words[at] == "-"
      }
    }

    if word == "-" {
      ratings.push(none)
      continue
    }

    rating = read_rating(word) else fail NotARating { word }
    places = max(places, rating.places)
    ratings.push(rating)
  }

  ratings.map(rating => rating.map(given => given.digits.mul(nat(10).pow(places - given.places))))
}

fn read_rating(word: Str) -> Rating? {
  claim (result is not none) == is_rating(word)
  claim if result is some(rating) {
    rating.digits.value() == written(word) and rating.places == places_in(word)
  }

  (whole, after_point) = word.cut('.')
  fraction = after_point else ""
  Rating {
    digits: try Nat.parse_decimal("{whole}{fraction}", system.no_limit),
    places: fraction.size,
  }
}

pub fn show(number: Points) -> Text { number.text().without_trailing_zeros() }

pub fn show_range(rules: Rules, steps: Limits) -> Text {
  "{show(rules.in_points(steps.low))} to {show(rules.in_points(steps.high))}"
}

// Shows a mark with as many decimal places as the step has, so that a column of them lines up.
pub fn show_on_step(mark: Points, step: Step) -> Text {
  (_, fraction) = show(step).cut('.')
  places = (fraction else "").size
  (whole, digits) = mark.text().cut('.')
  if places == 0 { whole } else { "{whole}.{(digits else "").first_bytes(places)}" }
}

expect show_on_step(60, 0.25) == "60.00" and show_on_step(62.5, 2.5) == "62.5"
expect show_on_step(60, 10) == "60"
expect read_form("4 - 2.5 .25 0") == [nat(400), none, nat(250), nat(25), nat(0)]
expect read_form(each("-1", "+1", "1e3", "3,5", "1.2.3", ".", "x")) fails NotARating { .. }
expect read_mark("67.25") == 67.25
expect read_mark(each("", "-1", "1000001", "0.00001", "67%", "67,5")) == none
expect show(60) == "60" and show(0) == "0" and show(62.5) == "62.5"
