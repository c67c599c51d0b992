// Reads the lines above the first team.
import ../grades { Grades }
import ../marks { Mark, Step }
import ../numbers
import ./grade_list
import ./lines { Entry, Setting }
import ./names { Names }

// What the lines before the first team say. The limits have no default, since they're the course's
// policy.
pub data Settings {
  step: Step = 1,
  out_of: Mark = 100,
  max_up: Mark? = none,
  max_down: Mark? = none,
  pass_mark: Mark? = none,
  grades: Grades = Grades {},
}

pub fn read(entries: [Entry], are_rules_in_doubt: Bool) -> Settings {
  claim if succeeds { result.grades.have_different_names() }
  claim if succeeds and not are_rules_in_doubt and result.pass_mark is some(pass) {
    result.grades.start_at(pass)
  }

  out_of = if are_rules_in_doubt { none } else { top_mark(entries) }
  var settings = Settings {}, seen = Names()
  for entry in entries {
    if entry.flaw is some(flaw) { fail entry.mistake(flaw.message) }
    if entry.is_decision {
      fail entry.mistake("a decision goes in its team, below its student")
    }

    setting = entry.setting() else {
      known = Setting.all.map(setting => setting.label).join(", ")
      fail entry.mistake("'{entry.label}' isn't a team or a setting ({known})")
    }

    seen.add(entry, "")
    match setting {
      :step =>
        settings.step = Step.of(entry.number()) else fail entry.mistake("the step can't be 0")
      :max_up => settings.max_up = entry.number()
      :max_down => settings.max_down = entry.number()
      :out_of => settings.out_of = entry.number()
      :grades => settings.grades = grade_list.read(entry, out_of)
      :pass_mark => settings.pass_mark = read_pass_mark(entry, out_of)
    }

    // This first fails on the second of the two settings' lines.
    pass = settings.pass_mark else continue
    if not are_rules_in_doubt and not settings.grades.start_at(pass) {
      fail entry.mistake(
        "the pass mark has to be where a grade starts, but none starts at {numbers.show(pass)}"
      )
    }
  }

  settings
}

// Looks ahead for the top mark, which may be set below the grades or the pass mark. It's none if it
// can't be read.
fn top_mark(entries: [Entry]) -> Mark? {
  if entries.first_where(entry => entry.setting() == :out_of) is some(entry) {
    return numbers.read_mark(entry.value)
  }

  if entries.any(entry => looks_like_top_mark(entry)) { none } else { Settings {}.out_of }
}

// True for a slip such as `out of 200` or `outof: 200`.
fn looks_like_top_mark(entry: Entry) -> Bool {
  letters = "{entry.label}{entry.value}".bytes.filter(byte => byte.is_letter())
  letters.lower_ascii().starts_with("outof")
}

fn read_pass_mark(entry: Entry, out_of: Mark?) -> Mark {
  mark = entry.number()
  if out_of is some(top) and mark > top {
    fail entry.mistake("the pass mark is above the top mark, {numbers.show(top)}")
  }

  mark
}
