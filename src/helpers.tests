import random
import ./course
import ./forms { Form, nat }

// Builds a team's forms from rows such as "- 3 4", where a dash is a blank.
pub fn forms_of(rows: [Str]) -> List<Form> {
  rows.map(row => row.words().map(word => word.to_int().map(rating => nat(rating))))
}

pub fn pick<T: Copy>(edit rng: random.Rng, items: [T]) -> T { items[rng.below(items.size)] }

// Returns the line and the message that a file is refused with, as in "3: the step can't be 0".
pub fn mistake_in(text: Str) -> Text {
  _ = course.read(text) catch mistake { return "{mistake.line}: {mistake.message}" }
  "no mistake"
}

pub fn any_space(edit rng: random.Rng) -> Char {
  codes = List.filled_by(11, at => 0x2000 + at) + [0x20, 0xa0, 0x1680, 0x202f, 0x205f, 0x3000]
  Char.of(u32(pick(edit rng, codes))) else panic("it's a character")
}

// Replaces each space with one or two of any of Unicode's spaces.
pub fn respaced(text: Str, edit rng: random.Rng) -> Text {
  var changed = ""
  for char in text.chars {
    if char != ' ' {
      changed.push_char(char)
      continue
    }

    for _ in 0..=rng.below(2) { changed.push_char(any_space(edit rng)) }
  }

  changed
}
