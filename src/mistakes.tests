// Draws course files with any number of mistakes, and expects the earliest to be reported. The
// model knows what it wrote on each line, so it lists every mistake without reading the file.
import random
import ./course
import ./courses
import ./helpers { mistake_in, pick }
import ./model { Policy }
import ./reading/lines { Mistake }
import ./results

// `sets` is the setting that the line names, and `complaint` is part of the message that it earns.
table SettingLine | text: Str                 | sets: Str   | complaint: Str {
  comment         | "# note"                  | ""          | ""
  whole_step      | "step: 1"                 | "step"      | ""
  half_step       | "step: 0.5"               | "step"      | ""
  zero_step       | "step: 0"                 | "step"      | "the step can't be 0"
  bad_step        | "step: x"                 | "step"      | "expected a number"
  colonless_step  | "step 1"                  | ""          | "expected a name and a colon"
  up              | "max up: 10"              | "max up"    | ""
  down            | "max down: 15"            | "max down"  | ""
  bad_down        | "max down: -15"           | "max down"  | "expected a number"
  low_top         | "out of: 100"             | "out of"    | ""
  high_top        | "out of: 200"             | "out of"    | ""
  bad_top         | "out of: x"               | "out of"    | "expected a number"
  colonless_top   | "out of 200"              | ""          | "expected a name and a colon"
  misspelled_top  | "outof: 200"              | ""          | "isn't a team or a setting"
  grades          | "grades: 2:1 60, F 0"     | "grades"    | ""
  high_grades     | "grades: A 150, F 0"      | "grades"    | ""
  pass_grades     | "grades: P 58, F 0"       | "grades"    | ""
  floorless       | "grades: A 70, B 60"      | "grades"    | "the lowest grade has to start at 0"
  jumbled         | "grades: B 6, F 0, A 9"   | "grades"    | "list the grades in order"
  high_jumbled    | "grades: A 150, F 0, B 6" | "grades"    | "list the grades in order"
  pass            | "pass mark: 58"           | "pass mark" | ""
  high_pass       | "pass mark: 145"          | "pass mark" | ""
  bad_pass        | "pass mark: x"            | "pass mark" | "expected a number"
  decision        | "moderate S: mark 1"      | ""          | "a decision goes in its team"
  unknown         | "cap: 5"                  | ""          | "isn't a team or a setting"
}

// Everything that's a twin has the same name, so all but the first are repeats.
type Heading = sound | twin | half_mark | high_mark | bad_mark | nameless

// These are drawn most often, since they're mistakes only in some files.
const common_headings: List<Heading> = [:sound, :twin, :half_mark]

type Member =
  | sound
  | twin
  | no_form
  | short
  | bad_rating
  | after_gap  // a sound form below a blank line and a comment
  | mistyped_heading
  | misplaced_grades
  | misplaced_step
  | misplaced_top
  | misplaced_pass
  | colonless
  | nameless
  | control

fn Member.is_setting(self) -> Bool {
  self is :misplaced_grades | :misplaced_step | :misplaced_top | :misplaced_pass
}

// These are about the student above them. `fixes` is a mark in half points.
table DecisionLine | text: Str              | fixes: Int? | complaint: Str {
  set_aside        | ": set aside, late"    | none        | ""
  confirm          | ": confirm 0.25, logs" | none        | ""
  usual_mark       | ": mark 60, viva"      | 120         | ""
  low_mark         | ": mark 53, viva"      | 106         | ""
  half_mark        | ": mark 60.5, viva"    | 121         | ""
  far_mark         | ": mark 5, viva"       | 10          | ""
  stranger         | "x: set aside, late"   | none        | unknown_name
  colonless        | " mark 60, viva"       | none        | unknown_name
  bad_action       | ": raise 5, viva"      | none        | "expected 'mark', 'set aside' or 'confirm'"
  bad_mark         | ": mark x, viva"       | none        | "expected a mark"
  no_reason        | ": mark 60"            | none        | "give a reason"
  confirm_and_more | ": confirm 1, mark 60" | none        | second_action
  low_and_more     | ": mark 53, set aside" | 106         | second_action
}

// These are drawn most often, since they're mistakes only in some teams.
const common_decisions: List<DecisionLine> = [
  :set_aside,
  :confirm,
  :usual_mark,
  :low_mark,
  :half_mark,
]

// A line of a team, and the decisions that follow it.
type Paragraph { member: Member, decisions: List<DecisionLine> = [] }

type Draft {
  lines: List<Text> = [],
  mistakes: List<Mistake> = [],  // Of two on one line, the one that's noted first is reported.
  settings: List<SettingLine> = [],
  fixed: List<Int?> = [],  // for each line of the latest team, apart from decisions
  last_fixed_line: Int = 0,
  has_twin_team: Bool = false,
  has_twin_student: Bool = false,
  may_have_misplaced_setting: Bool = false,
}

fn Draft.note(edit self, line: Int, message: Str) { @mistakes.push(Mistake { line, message }) }

const too_high_setting = "is above the top mark"
const pass_inside_grade = "the pass mark has to be where a grade starts"
const too_high_mark = "but marks are out of 100"
const indivisible_mark = "can't average 67.5"
const off_step = "isn't a multiple of the step"
const outside_limits = "is outside the team's limits"
const wrong_total = "must total"
const unknown_name = "expected the name of a student"
const second_action = "put each action on its own line"

fn Draft.earliest_mistake(self) -> Mistake? {
  excused: List<Str> = if @may_have_misplaced_setting {
    [
      too_high_setting,
      pass_inside_grade,
      too_high_mark,
      indivisible_mark,
      off_step,
      outside_limits,
      wrong_total,
    ]
  } else {
    []
  }

  @mistakes
    .filter(mistake => not excused.has(mistake.message))
    .sorted_by(mistake => mistake.line)
    .first()
}

fn Draft.setting(self, name: Str) -> SettingLine? {
  @settings.first_where(line => line.sets == name)
}

// This is none if the top mark can't be read.
fn Draft.top_mark(self) -> Int? {
  match @setting("out of") {
    some(:high_top) => 200
    some(:bad_top) => none
    none if @settings.has(:colonless_top) or @settings.has(:misspelled_top) => none
    else => 100
  }
}

fn Draft.write_settings(edit self, settings: [SettingLine]) {
  @settings = copy settings
  for at, setting in settings {
    @lines.push(setting.text)
    if setting.sets != "" and settings[..at].any(above => above.sets == setting.sets) {
      @note(at + 1, "is already on line")
    }

    if setting is :high_grades | :high_jumbled | :high_pass and @top_mark() == 100 {
      @note(at + 1, too_high_setting)
    }

    if setting.complaint != "" { @note(at + 1, setting.complaint) }
  }

  // If either of these lines has another mistake, that's reported ahead of this one.
  grades_at = settings.find_where(line => line.sets == "grades") else return
  pass_at = settings.find_where(line => line.sets == "pass mark") else return
  if not (settings[grades_at] is :pass_grades and settings[pass_at] is :pass) {
    @note(max(grades_at, pass_at) + 1, pass_inside_grade)
  }
}

fn Draft.write_team(edit self, heading: Heading, paragraphs: [Paragraph]) {
  members = paragraphs.map(paragraph => paragraph.member)
  line = @lines.size + 1
  mistakes_above = @mistakes.size
  if @setting("max up") is none or @setting("max down") is none { @note(line, "set both") }
  if heading is :twin and replace(edit @has_twin_team, true) { @note(line, "is already on line") }
  if heading is :nameless { @note(line, "the team needs a name") }
  if members.is_empty() { @note(line, "has no students") }
  if heading is :bad_mark { @note(line, "expected a number") }
  if heading is :high_mark and @top_mark() == 100 { @note(line, too_high_mark) }
  @lines.push(match heading {
    :sound => "team T{line}: 60"
    :twin => "team Twin: 60"
    :half_mark => "team T{line}: 67.5"
    :high_mark => "team T{line}: 150"
    :bad_mark => "team T{line}: x"
    :nameless => "team: 60"
  })

  // These are in half points.
  mark = match heading {
    :half_mark => 135
    :high_mark => 300
    else => 120
  }

  step = if @setting("step") == :half_step { 1 } else { 2 }
  pass: Int? = match @setting("pass mark") {
    some(:pass) => 116
    some(:high_pass) => 290
    else => none
  }

  policy = Policy { step, up: 20, down: 30, out_of: 2 * (@top_mark() else 100), pass }
  @write_members(paragraphs, policy, mark)
  is_off_step = heading is :half_mark and members.size % 2 == 1 and @setting("step") != :half_step
  if is_off_step and @mistakes.size == mistakes_above { @note(line, indivisible_mark) }

  if is_off_step or @fixed.all(fixed => fixed is none) { return }

  // Any other mistake in the team excuses the total, apart from a second action on the same line.
  others = @mistakes[mistakes_above..]
  if others.any(other => other.message != second_action) { return }
  if others.first() is some(first) and first.line != @last_fixed_line { return }
  no_forms = members.map(_ => List<Int?>.filled(members.size, none))
  if model.marks_with(no_forms, @fixed, mark, policy) is none {
    @mistakes.insert(mistakes_above, Mistake { line: @last_fixed_line, message: wrong_total })
  }
}

fn Draft.write_decisions(
  edit self,
  name: Str,
  decisions: [DecisionLine],
  policy: Policy,
  team_mark: Int,
) {
  (low, high) = policy.limits(team_mark)
  for at, decision in decisions {
    @lines.push("moderate {name}{decision.text}")
    line = @lines.size
    if decision.complaint != "" and decision.complaint != second_action {
      @note(line, decision.complaint)
    }

    if decisions[..at].any(above => (above is :set_aside) == (decision is :set_aside)) {
      @note(line, "is already")
    }

    if decision.fixes is some(mark) {
      if mark % policy.step != 0 { @note(line, off_step) }
      if not low <= mark <= high { @note(line, outside_limits) }
      @last_fixed_line = line
    }

    if decision.complaint == second_action { @note(line, second_action) }
  }

  @fixed.push(decisions.filter_map(decision => decision.fixes).first())
}

fn Draft.write_members(edit self, paragraphs: [Paragraph], policy: Policy, team_mark: Int) {
  members = paragraphs.map(paragraph => paragraph.member)
  @fixed = []
  twins = members.count(member => member is :twin)
  repeats = if @has_twin_student { twins } else { max(twins - 1, 0) }
  strays = repeats
    + members.count(member => member.is_setting() or member is :colonless | :nameless | :control)
  if members.any(member => member.is_setting() or member is :control) {
    @may_have_misplaced_setting = true
  }

  // A correct form has no rating for a stray line, so counting that line would get it blamed.
  size = members.size - strays
  form = " 1".repeat(size)
  var counted = List<Int>(), miscounts = List<(Int, Text)>()
  for Paragraph { member, decisions } in paragraphs {
    if member is :after_gap { @lines += ["", "#12 Cy: -"] }
    line = @lines.size + 1
    counted.push(line)
    if member is :short {
      miscounts.push((line, "S{line} has {(size - 1).with_noun("rating", "ratings")}"))
    }

    if member is :mistyped_heading and size > 1 {
      miscounts.push((line, "Team{line} has 1 rating"))
    }

    is_repeat = member is :twin and replace(edit @has_twin_student, true)
    (text, complaint): (Text, Str) = match member {
      :sound | :after_gap => ("S{line}:{form}", "")
      :twin => ("Twin:{form}", if is_repeat { "is already on line" } else { "" })
      :no_form => ("S{line}: missing", "")
      :short => ("S{line}:{form[2..]}", "")
      :mistyped_heading => ("Team{line}: 60", "")
      :bad_rating => ("S{line}: x{form}", "'x' isn't a rating")
      :misplaced_grades => ("grades: 2:1 60, 2:2 0", "settings go before the first team")
      :misplaced_step => ("step: 0.5", "settings go before the first team")
      :misplaced_top => ("out of: x", "settings go before the first team")
      :misplaced_pass => ("pass mark: 50", "settings go before the first team")
      :colonless => ("team T{line} 60", "expected a name and a colon")
      :nameless => (":{form}", "there's no name before the colon")
      :control => ("S\u{1b}{line}:{form}", "an invisible control character")
    }

    @lines.push(text)
    if complaint != "" { @note(line, complaint) }
    @write_decisions(text.cut(':').0.replace("\u{1b}", ""), decisions, policy, team_mark)
  }

  if strays > 0 { return }
  for (line, problem) in miscounts {
    span = if size == 1 { "line {line}" } else { "lines {counted[0]} to {counted[size - 1]}" }
    @note(line, "{problem} for a team of {size} ({span}). Write one for each member")
  }
}

fn draw_decisions(edit rng: random.Rng) -> List<DecisionLine> {
  var decisions = List<DecisionLine>()
  while rng.below(5) == 0 {
    choices: [DecisionLine] = if rng.below(3) == 0 { DecisionLine.all } else { common_decisions }
    decisions.push(pick(edit rng, choices))
  }

  decisions
}

// Most lines are sound, so that the earliest mistake is often far down.
fn draw(edit rng: random.Rng) -> Draft {
  var settings: List<SettingLine> = [:up, :down]
  if rng.below(20) == 0 { settings.remove(rng.below(2)) }
  if rng.below(3) == 0 {
    settings.push(pick(edit rng, [SettingLine.half_step, :high_grades, :pass, :high_pass]))
  }

  if rng.below(8) == 0 {
    settings += [:pass, pick(edit rng, [SettingLine.grades, :pass_grades])]
  }

  while rng.below(5) < 2 { settings.push(pick(edit rng, SettingLine.all)) }
  rng.shuffle(edit settings)

  var draft = Draft {}
  draft.write_settings(settings)
  for _ in 0..1 + rng.below(3) {
    choices: [Heading] = if rng.below(3) == 0 { Heading.all } else { common_headings }
    heading = pick(edit rng, choices)
    var paragraphs = List<Paragraph>()
    for _ in 0..(if rng.below(20) == 0 { 0 } else { 1 + rng.below(4) }) {
      member = if rng.below(3) == 0 { pick(edit rng, Member.all) } else { :sound }
      paragraphs.push(Paragraph { member, decisions: draw_decisions(edit rng) })
    }

    draft.write_team(heading, paragraphs)
  }

  draft
}

fn expect_earliest_mistake(draft: Draft) {
  text = draft.lines.join("\n")
  earliest = draft.earliest_mistake()
  _ = results.of(course.read(text)) catch found {
    expect (text, earliest?.line) == (text, found.line)
    expect earliest is some(expected) and found.message.contains(expected.message)
    return
  }

  expect (text, earliest) == (text, none)
}

test "a file is refused for its earliest mistake, and only if it has one" (seed: u64) {
  var rng = random.new(seed)
  for _ in 0..50 { expect_earliest_mistake(draw(edit rng)) }
}

test "the earliest mistake is reported among any two decisions, and any line between them" {
  heading = each(Heading.sound, :half_mark)
  for first in DecisionLine.all {
    for between in Member.all {
      for second in DecisionLine.all {
        var draft = Draft {}
        draft.write_settings([:up, :down])
        draft.write_team(heading, [
          Paragraph { member: :sound, decisions: [first] },
          Paragraph { member: between },
          Paragraph { member: :sound, decisions: [second] },
        ])
        expect_earliest_mistake(draft)
      }
    }
  }
}

test "the earliest mistake is reported among any three settings" {
  for first in SettingLine.all {
    for second in SettingLine.all {
      for third in SettingLine.all {
        var draft = Draft {}
        draft.write_settings([first, second, third, :up, :down])
        draft.write_team(:high_mark, [Paragraph { member: :sound }])
        expect_earliest_mistake(draft)
      }
    }
  }
}

// This doesn't use the model above. It starts from courses whose marks need their settings.
fn expect_only_moved_setting_to_be_blamed(edit rng: random.Rng, is_hidden: Bool) {
  complaint = if is_hidden {
    "this line has an invisible control character"
  } else {
    "settings go before the first team"
  }

  file = courses.draw(edit rng).file()
  lines = file.lines()
  heading = lines.find_where(line => line.starts_with("team ")) else panic("a course has a team")
  for from in 0..heading {
    for to in heading..lines.size {
      var moved = copy lines
      setting = moved.remove(from)
      moved.insert(to, if is_hidden { hidden(edit rng, setting) } else { setting })
      expected = if lines[from].starts_with("max ") {
        "{heading}: set both 'max up' and 'max down' before the first team"
      } else {
        "{to + 1}: {complaint}"
      }

      expect (moved, mistake_in(moved.join("\n"))) == (moved, expected)
    }
  }
}

// A line that has a control character, and that an editor may show as having this setting.
fn hidden(edit rng: random.Rng, setting: Str) -> Text {
  if rng.below(2) == 0 {
    before: List<Str> = ["# note", "Di: - # ill", "moderate Di: set aside, late", "team X: 0"]
    return "{pick(edit rng, before)}\r{setting}"
  }

  at = pick(edit rng, [0, rng.below(setting.size), setting.size])
  "{setting[..at]}{pick(edit rng, ['\u{200e}', '\u{202e}', '\u{1b}'])}{setting[at..]}"
}

test "wherever a setting is moved among the teams, only its place is blamed" (seed: u64) {
  var rng = random.new(seed)
  expect_only_moved_setting_to_be_blamed(edit rng, is_hidden: false)
}

test "however a control character hides a moved setting, only that line is blamed" (seed: u64) {
  var rng = random.new(seed)
  expect_only_moved_setting_to_be_blamed(edit rng, is_hidden: true)
}
