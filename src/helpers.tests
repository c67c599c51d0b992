import random
import ./forms { Form, nat }

// Builds a team's forms from rows such as "- 3 4", where a dash is a blank.
pub fn forms_of(rows: [Str]) -> List<Form> {
  rows.map(row => row.words().map(word => word.to_int().map(rating => nat(rating))))
}

pub fn pick<T: Copy>(edit rng: random.Rng, items: [T]) -> T { items[rng.below(items.size)] }
