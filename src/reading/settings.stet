// Reads the lines above the first team.
import ../grades { Grades }
import ../marks { Mark, Rules, Step }
import ../numbers
import ./grade_list
import ./lines { Entry, Line, Mistake, Setting }
import ./names { Names }

// The settings are in doubt while there may be another below the first heading. The file is then
// sure to be refused, but that setting may be the very one that a mark needs. So no mark is judged
// by these.
pub data Settings { rules: Rules, grades: Grades, are_in_doubt: Bool }

// What the lines so far have set. The limits have no default, since they're the course's policy.
type Draft {
  step: Step = 1,
  out_of: Mark = 100,
  max_up: Mark? = none,
  max_down: Mark? = none,
  pass_mark: Mark? = none,
  grades: Grades = Grades {},
}

pub fn read(above_teams: [Line], first_heading: Entry, are_in_doubt: Bool) -> Settings {
  claim if succeeds {
    result.are_in_doubt == are_in_doubt and result.grades.have_different_names()
  }

  claim if succeeds and not are_in_doubt and result.rules.pass_mark is some(pass) {
    result.grades.start_at(pass)
  }

  Draft { step, out_of, max_up: some(max_up), max_down: some(max_down), pass_mark, grades } =
    read_draft(above_teams, are_in_doubt)
      else fail first_heading.mistake("set both 'max up' and 'max down' before the first team")
  Settings { rules: Rules { step, max_up, max_down, out_of, pass_mark }, grades, are_in_doubt }
}

// The lack of a team is a mistake on the last line, unless that line can't be read.
pub fn mistake_without_teams(whole_file: [Line], last_line: Int) -> Mistake {
  _ = read_draft(whole_file, are_in_doubt: false) catch mistake {
    if mistake.line < last_line or whole_file.last() is some(:unreadable(_, _, _)) {
      return mistake
    }
  }

  Mistake { line: last_line, message: "the file has no line such as 'team Red: 68'" }
}

fn read_draft(above_teams: [Line], are_in_doubt: Bool) -> Draft {
  claim if succeeds { result.grades.have_different_names() }
  claim if succeeds and not are_in_doubt and result.pass_mark is some(pass) {
    result.grades.start_at(pass)
  }

  out_of = top_mark(above_teams)
  var draft = Draft {}, seen = Names()
  for line in above_teams {
    (setting, entry) = as_setting(line)
    seen.add(entry, "")
    match setting {
      :step => draft.step = Step.of(entry.number()) else fail entry.mistake("the step can't be 0")
      :max_up => draft.max_up = entry.number()
      :max_down => draft.max_down = entry.number()
      :out_of => draft.out_of = entry.number()
      :grades => draft.grades = grade_list.read(entry, out_of, are_in_doubt)
      :pass_mark => draft.pass_mark = read_pass_mark(entry, out_of, are_in_doubt)
    }

    // This first fails on the second of the two settings' lines.
    pass = draft.pass_mark else continue
    if not are_in_doubt and not draft.grades.start_at(pass) {
      fail entry.mistake(
        "the pass mark has to be where a grade starts, but none starts at {numbers.show(pass)}"
      )
    }
  }

  draft
}

fn as_setting(line: Line) -> (Setting, Entry) {
  match line {
    :setting(setting, entry) => (setting, entry)
    :named(entry) => {
      known = Setting.all.map(setting => setting.label).join(", ")
      fail line.mistake("'{entry.label}' isn't a team or a setting ({known})")
    }
    :decision(_, _) => fail line.mistake("a decision goes in its team, below its student")
    :unreadable(_, _, flaw) => fail line.mistake(flaw.message)
  }
}

// Looks ahead for the top mark, which may be set below the grades or the pass mark. It's none if it
// can't be read.
fn top_mark(above_teams: [Line]) -> Mark? {
  for line in above_teams {
    if line is :setting(:out_of, entry) { return numbers.read_mark(entry.value) }
  }

  if above_teams.any(line => looks_like_top_mark(line)) { none } else { Draft {}.out_of }
}

// True for a slip such as `out of 200` or `outof: 200`.
fn looks_like_top_mark(line: Line) -> Bool {
  written: Text = match line {
    :setting(_, entry) | :named(entry) => entry.label + entry.value
    :decision(_, text) | :unreadable(_, text, _) => text
  }

  written.bytes.filter(byte => byte.is_letter()).lower_ascii().starts_with("outof")
}

fn read_pass_mark(entry: Entry, out_of: Mark?, are_in_doubt: Bool) -> Mark {
  mark = entry.number()
  if not are_in_doubt and out_of is some(top) and mark > top {
    fail entry.mistake("the pass mark is above the top mark, {numbers.show(top)}")
  }

  mark
}
