// Reads the list in a setting such as `grades: A 70, B 60, F 0`.
import unicode
import ../grades { Band, Grades }
import ../marks { Mark }
import ../numbers
import ./lines { Entry }
import ./names { name_key }

// `out_of` is none if the top mark can't be read.
pub fn read(entry: Entry, out_of: Mark?, are_settings_in_doubt: Bool) -> Grades {
  claim if succeeds { result.have_different_names() }

  var bands = List<Band>()
  for item in entry.value.split(',') {
    Band { name, lowest } = read_band(item) else fail entry.mistake(
      "expected each grade's name and lowest mark, as in 'grades: A 70, B 60, F 0'"
    )

    if is_run_together(name) {
      fail entry.mistake(
        "put a comma between grades, as in 'grades: A 70, B 60, F 0'. "
          + "If a number is inside a name, join it on, as in 'Level-2 pass'"
      )
    }

    // With a space in place of the comma before it, this grade would be lost as a comment.
    if name.starts_with("#") { fail entry.mistake("a grade's name can't begin with #") }

    if not are_settings_in_doubt and out_of is some(top) and lowest > top {
      fail entry.mistake("grade {name} is above the top mark, {numbers.show(top)}")
    }

    if bands.any(band => band.lowest == lowest or name_key(band.name) == name_key(name)) {
      fail entry.mistake("'{item.trim()}' repeats the name or the mark of another grade")
    }

    bands.push(Band { name, lowest })
  }

  if not bands.any(band => band.lowest == 0) {
    fail entry.mistake("the lowest grade has to start at 0")
  }

  starts = bands.map(band => band.lowest)
  if not (starts.is_sorted() or starts.reversed().is_sorted()) {
    fail entry.mistake(
      "list the grades in order, from the highest to the lowest or the other way round"
    )
  }

  Grades { bands }
}

fn read_band(item: Str) -> Band? {
  (name, number) = unicode.split_suffix_where(unicode.trim(item), char => not char.is_space())
  if name.is_empty() { return none }
  Band { name: unicode.trim(name), lowest: try numbers.read_mark(number) }
}

// A lost comma leaves one grade's mark inside the next one's name, as in "A 70 B" or "A 70;B".
fn is_run_together(name: Str) -> Bool {
  if name.has(';') { return true }
  words = unicode.words(name)
  words.size > 2 and words[1..words.size - 1].any(word => numbers.read_mark(word) is not none)
}
