// How a decision is read, and when it's refused. What it does is tested in ../decisions.tests.
import random
import server/scenarios { run_command }
import ../course
import ../helpers { mistake_in, pick, respaced }
import ../main { printed, refused, with_tool }
import ../snippets { letter_grades, limits, pair, red, red_forms }

fn moderation_in(text: Str) -> List<Moderation> { course.read(text).teams[0].moderation }

test "only a whole first word makes a line a decision" {
  name = each("Moderated", "moderate-2", "Ann moderate")
  expect course.read("{limits}team A: 60\n{name}: -").teams[0].students == [name]
}

test "a decision is matched whatever its case, and isn't counted as a student" {
  decision = each("moderate zoë lee: set aside", "MODERATE\tZOË  LEE :Set\u{a0} Aside ")
  expect moderation_in("{limits}team A: 60\nZoë Lee: - 1\n{decision}, late\nBob: 1 -")
    == [Moderation { set_aside_for: "late" }, Moderation {}]
}

test "a decision has to name a student who's above it in its team" {
  complaint = "expected the name of a student above this line in the team, and a colon"
  line = each("moderate Cy: set aside, x", "moderate: set aside, x", "moderate Bob", "moderate")
  expect mistake_in("{pair}{line}").starts_with("6: {complaint}")

  decision = "moderate Bob: set aside, late"
  expect mistake_in("{limits}team A: 60\nAnn: - 1\n{decision}\nBob: 1 -")
    .starts_with("5: {complaint}")
  expect mistake_in("{pair}team B: 60\nCy: -\n{decision}").starts_with("8: {complaint}")
  expect mistake_in("{decision}\n{pair}") == "1: a decision goes in its team, below its student"
  expect mistake_in("{limits}team A: 60\n{decision}") == "3: team A has no students"
}

test "a decision's name ends at the first colon that completes one above it in the team" {
  decision = "moderate 17: Ann: set aside, late"
  late = Moderation { set_aside_for: "late" }
  expect moderation_in("{limits}team A: 60\n17: Ann: - 1\n{decision}\n17: 1 -")[0] == late
  expect course.read(
    "{limits}team A: 60\n17: -\nteam B: 60\n17: Ann: -\n{decision}"
  ).teams[1].moderation == [late]
  expect mistake_in("{limits}team A: 60\n17: Ann: - 1\n17: 1 -\n{decision}")
    .ends_with("not 'Ann: set aside'")
}

test "a decision needs a known action and a reason" {
  expect mistake_in("{pair}moderate Bob: {each("", "ignore, x", "set aside x", "set aside,x")}")
    .starts_with("6: expected '")
  expect mistake_in("{pair}moderate Bob: set aside{each("", ",", ",\u{a0}", ", # late")}")
    .starts_with("6: give a reason after a comma and a space")
}

test "a mark in a decision has to be readable" {
  mark = each("", "x", "-1", "67,5", "60 61", "60,logs", "0.00001", "1000001")
  expect mistake_in("{pair}moderate Bob: {each("mark", "confirm")} {mark}, logs")
    == "6: expected a mark such as 67.5, then a comma and a space, not '{mark}'"
}

test "a reason may have commas and colons, and ends at a comment" {
  expect moderation_in("{pair}moderate Bob: set aside,  see Ann: 1,2,\tand C# # or not")[1]
    == Moderation { set_aside_for: "see Ann: 1,2, and C#" }
}

test "a form is set aside only once, and still has to be valid" {
  decision = "moderate Bob: set aside, late\n"
  expect mistake_in("{pair}{decision}{decision}") == "7: Bob's form is already set aside on line 6"
  expect mistake_in("{limits}team A: 60\nAnn: - 1\nBob: 1\n{decision}")
    .starts_with("5: Bob has 1 rating for a team of 2 (lines 4 to 5).")
}

test "any mark can be confirmed, but only one for each student" {
  decision = "moderate Bob: CONFIRM 100.25, logs\n"
  expect moderation_in("{pair}{decision}moderate Bob: set aside, late")[1]
    == Moderation { set_aside_for: "late", verdict: :confirmed(100.25, "logs") }
  expect mistake_in("{pair}{decision}{decision}") == "7: Bob's mark is already decided on line 6"
}

test "a student has one line that's a mark or a confirmation" {
  lines = List.filled_by(2, _ => "moderate Cy: {each("mark", "confirm")} 60, viva\n")
  expect mistake_in("{red}{lines.join("")}") == "8: Cy's mark is already decided on line 7"
}

test "a fixed mark has to be on the step and within the team's limits" {
  expect mistake_in("{red}moderate Cy: mark {each(52, 77)}, viva") == "no mistake"
  expect mistake_in("{red}moderate Cy: mark 60.5, viva")
    == "7: 60.5 isn't a multiple of the step, 1"
  mark = each(51, 78)
  expect mistake_in("{red}moderate Cy: mark {mark}, absent\nmoderate Di: set aside, late")
    == "7: {mark} is outside the team's limits, 52 to 77"
}

test "fixed marks that leave too much or too little are refused on the last of them" {
  complaint = "for the team to average 67, its fixed marks must total"
  two = "{red}moderate Cy: mark 52, absent\nmoderate Bob: mark 60, viva\n"
  expect mistake_in("{two}moderate Ann: confirm 77, agreed") == "8: {complaint} 124 to 149"
  expect mistake_in("{two}moderate Ann: mark 77, agreed") == "9: {complaint} 201 to 201"

  // Bob could make up the rest from 45, but Ann can't have more than 70.
  expect mistake_in("{pair}moderate Ann: mark 49, absent").ends_with("must total 50 to 70")
}

test "the total of the fixed marks is judged last" {
  two = "moderate Cy: mark 53, absent\nmoderate Bob: mark 60, viva\n"
  expect mistake_in("{red}{two}moderate Ann: confirm 77").starts_with("9: give a reason")
  expect mistake_in("{red.replace("67", "67.5")}{two}").starts_with("3: 3 marks in steps of 1")
}

test "a fixed mark that can't stand is refused, and nothing is printed" with scenarios {
  with_tool(() => {
    low = "moderate Cy: mark 52, absent\nmoderate Bob: mark 60, viva\n"
    expect run_command("-", input: "{red}{low}moderate Ann: confirm 77, agreed\n")
      == refused(1, "line 8: for the team to average 67, its fixed marks must total 124 to 149")
    expect run_command(
      "-",
      input: "{red}moderate Cy: mark 60.5, viva\nteam Blue: 60\nDi: -\nstep: 0.5\n",
    ) == refused(1, "line 10: settings go before the first team")
  })
}

test "a second action isn't taken for a reason" with scenarios {
  with_tool(() => {
    (decision, second) = each(
      ("set aside, mark 55, absent", "mark 55"),
      ("mark 55, absent, Set Aside # both", "Set Aside"),
    )

    input = "{limits}{letter_grades}team Red: 60\n{red_forms}moderate Cy: {decision}\n"
    expect run_command("-", input: input) == refused(
      1,
      "line 8: put each action on its own line. Here, '{second}' would only be part of the reason",
    )
  })
}

test "a reason may mention an action" with scenarios {
  with_tool(() => {
    team = """
      team 3: Solar car: 60
      id:17 Ann: - 11 9
      Bob: 1 - 1
      Cy: 9 1 -
      moderate Cy: set aside, late, mark 55 was agreed
      moderate Cy: mark 55, form set aside
      """

    input = "Grades: Fail 0, 2:2 50, 2:1 60\n{limits}pass mark: 50.0\n{team}\n"
    decided = "form set aside (late, mark 55 was agreed); fixed (form set aside)"
    expect run_command("--csv -", input: input) == printed("""
      Team,Team mark,Student,Score,Mark,Grade,Hangs on,Notes
      3: Solar car,60,id:17 Ann,1.000,61,2:1,,was 70 (2:1)
      3: Solar car,60,Bob,1.050,64,2:1,,was 50 (2:2)
      "3: Solar car","60","Cy","0.950","55","2:2","","{decided}; was 60 (2:1)"
      """)
  })
}

const actions: List<Text> = ["set aside", "Set Aside", "mark 60", "MARK 60.0", "confirm 0.25"]

const remarks: List<Text> = [
  "late", "mark 55 was agreed", "form set aside", "mark", "confirm by email", "55", "set aside: no",
]

test "a decision is accepted only if the one action that's written is carried out" (seed: u64) {
  var rng = random.new(seed)
  commas: List<Str> = [",", ", ", " , ", ",\t", ",, "]
  for _ in 0..20 {
    parts = List.filled_by(1 + rng.below(4), _ => {
      choices = if rng.below(4) == 0 { actions } else { remarks }
      pick(edit rng, choices)
    })

    var line = "moderate Cy: {pick(edit rng, actions)}, {parts[0]}"
    for part in parts[1..] { line.add("{pick(edit rng, commas)}{part}") }
    line = respaced(line, edit rng)
    expected = if parts.any(part => actions.has(part)) {
      "7: put each action on its own line"
    } else {
      "no mistake"
    }

    expect (line, mistake_in("{red}{line}").cut('.').0) == (line, expected)
  }
}

test "a line with a second action is refused for any other mistake that it has" {
  (lines, complaint) = each(
    ("moderate Cy: mark 60.5", "7: 60.5 isn't a multiple of the step"),
    ("moderate Cy: mark 51", "7: 51 is outside the team's limits"),
    ("moderate Cy: mark 60, viva\nmoderate Cy: confirm 60", "8: Cy's mark is already decided"),
    ("moderate Cy: mark 52, viva\nmoderate Bob: mark 60", "8: for the team to average 67"),
  )

  expect mistake_in("{red}{lines}, set aside, late").starts_with(complaint)
}

test "a second action goes ahead of all but a mistake on its own line" with scenarios {
  with_tool(() => {
    two_marks = "moderate Cy: mark 52, absent\nmoderate Bob: mark 60, set aside, late\n"
    expect run_command("-", input: "{limits}team Red: 67\n{red_forms}{two_marks}")
      == refused(1, "line 8: for the team to average 67, its fixed marks must total 124 to 149")

    indivisible = "team Red: 67.5\n{red_forms}moderate Cy: set aside, mark 55, absent\n"
    expect run_command("-", input: "{limits}{indivisible}") == refused(
      1,
      "line 7: put each action on its own line. Here, 'mark 55' would only be part of the reason",
    )

    above = "team Red: 67\nAnn: - 5 4\nmoderate Ann: set aside, confirm 71, agreed\n"
    expect run_command("-", input: "{limits}{above}Bob: 5 - x\nCy: 5 5 -\n") == refused(
      1,
      "line 5: put each action on its own line. Here, 'confirm 71' would only be part of the reason",
    )
  })
}
