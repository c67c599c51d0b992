// Reads the lines above the first team.
import ../grades { Grades }
import ../marks { Mark, Step }
import ../numbers
import ./grade_list
import ./lines { Entry, Line, Setting }
import ./names { Names }

// What the lines before the first team say. The limits have no default, since they're the course's
// policy.
pub data Settings {
  step: Step = 1,
  out_of: Mark = 100,
  max_up: Mark? = none,
  max_down: Mark? = none,
  pass_mark: Mark? = none,
  grades: Grades = Grades {},
}

pub fn read(above_teams: [Line], are_rules_in_doubt: Bool) -> Settings {
  claim if succeeds { result.grades.have_different_names() }
  claim if succeeds and not are_rules_in_doubt and result.pass_mark is some(pass) {
    result.grades.start_at(pass)
  }

  out_of = if are_rules_in_doubt { none } else { top_mark(above_teams) }
  var settings = Settings {}, seen = Names()
  for line in above_teams {
    (setting, entry) = as_setting(line)
    seen.add(entry, "")
    match setting {
      :step =>
        settings.step = Step.of(entry.number()) else fail entry.mistake("the step can't be 0")
      :max_up => settings.max_up = entry.number()
      :max_down => settings.max_down = entry.number()
      :out_of => settings.out_of = entry.number()
      :grades => settings.grades = grade_list.read(entry, out_of)
      :pass_mark => settings.pass_mark = read_pass_mark(entry, out_of)
    }

    // This first fails on the second of the two settings' lines.
    pass = settings.pass_mark else continue
    if not are_rules_in_doubt and not settings.grades.start_at(pass) {
      fail entry.mistake(
        "the pass mark has to be where a grade starts, but none starts at {numbers.show(pass)}"
      )
    }
  }

  settings
}

fn as_setting(line: Line) -> (Setting, Entry) {
  match line {
    :setting(setting, entry) => (setting, entry)
    :named(entry) => {
      known = Setting.all.map(setting => setting.label).join(", ")
      fail line.mistake("'{entry.label}' isn't a team or a setting ({known})")
    }
    :decision(_, _) => fail line.mistake("a decision goes in its team, below its student")
    :unreadable(_, _, flaw) => fail line.mistake(flaw.message)
  }
}

// Looks ahead for the top mark, which may be set below the grades or the pass mark. It's none if it
// can't be read.
fn top_mark(above_teams: [Line]) -> Mark? {
  for line in above_teams {
    if line is :setting(:out_of, entry) { return numbers.read_mark(entry.value) }
  }

  if above_teams.any(line => looks_like_top_mark(line)) { none } else { Settings {}.out_of }
}

// True for a slip such as `out of 200` or `outof: 200`.
fn looks_like_top_mark(line: Line) -> Bool {
  written: Text = match line {
    :setting(_, entry) | :named(entry) => entry.label + entry.value
    :decision(_, text) | :unreadable(_, text, _) => text
  }

  written.bytes.filter(byte => byte.is_letter()).lower_ascii().starts_with("outof")
}

fn read_pass_mark(entry: Entry, out_of: Mark?) -> Mark {
  mark = entry.number()
  if out_of is some(top) and mark > top {
    fail entry.mistake("the pass mark is above the top mark, {numbers.show(top)}")
  }

  mark
}
