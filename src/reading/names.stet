// Compares the names in a course file, to find one that's repeated or referred to.
import unicode
import ./lines { Entry, with_plain_spaces }

pub fn name_key(name: Str) -> Text { unicode.name_key(with_plain_spaces(name)) }

// The line on which each name was first seen.
pub type Names { first_lines: Map<Text, Int> = Map() }

pub fn Names.new() -> Names { Names {} }

pub fn Names.line_of(self, name: Str) -> Int? { @first_lines.get(name_key(name)) }

pub fn Names.add(edit self, entry: Entry, advice: Str) {
  key = name_key(entry.label)
  if @first_lines.get(key) is some(earlier) {
    fail entry.mistake("'{entry.label}' is already on line {earlier}{advice}")
  }

  @first_lines[key] = entry.line
}
