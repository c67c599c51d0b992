import random
import ./course
import ./forms { Form, nat }

// Builds a team's forms from rows such as "- 3 4", where a dash is a blank.
pub fn forms_of(rows: [Str]) -> List<Form> {
  rows.map(row => row.words().map(word => word.to_int().map(rating => nat(rating))))
}

pub fn pick<T: Copy>(edit rng: random.Rng, items: [T]) -> T { items[rng.below(items.size)] }

// Returns the line and the message that a file is refused with, as in "3: the step can't be 0".
pub fn mistake_in(text: Str) -> Text {
  _ = course.read(text) catch mistake { return "{mistake.line}: {mistake.message}" }
  "no mistake"
}
