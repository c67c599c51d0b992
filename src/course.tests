import random
import ./helpers { forms_of, mistake_in, pick, respaced }
import ./numbers
import ./snippets { limits, low_rated_cy, pair, red }

test "reads settings, teams and forms" {
  found = read("""
    # Spring project
    Step: 0.5
    out of: 20
    max up: 2
    max down: 3

    Team #1: 14.5
      Ann  Lee:  5 4 3
      Bob:       1 - 0.5
      Zoë:       missing
    team Solo: 20
      Di: -
    """)

  expect found.rules == Rules { step: 0.5, max_up: 2, max_down: 3, out_of: 20 }
  expect found.teams.map(team => team.name) == ["#1", "Solo"]
  expect found.teams[0].mark == 14.5
  expect found.teams[0].students == ["Ann Lee", "Bob", "Zoë"]
  expect found.teams[0].forms == forms_of(["5 4 3", "10 - 5", "- - -"])
}

test "a file with no team is refused for a mistake above its last line" {
  expect mistake_in("step: 0\n{limits}") == "1: the step can't be 0"
  expect mistake_in("step: 0\nteam A 60") == "1: the step can't be 0"
  expect mistake_in("{limits}team A 60") == "3: expected a name and a colon, as in 'Ann: - 4 3'"
  expect mistake_in("{limits}step: 0") == "3: the file has no line such as 'team Red: 68'"
}

fn moderation_in(text: Str) -> List<Moderation> { read(text).teams[0].moderation }

test "a decision is matched whatever its case, and isn't counted as a student" {
  decision = each("moderate zoë lee: set aside", "MODERATE\tZOË  LEE :Set\u{a0} Aside ")
  expect moderation_in("{limits}team A: 60\nZoë Lee: - 1\n{decision}, late\nBob: 1 -")
    == [Moderation { set_aside_for: "late" }, Moderation {}]
}

test "a reason may have commas and colons, and ends at a comment" {
  expect moderation_in("{pair}moderate Bob: set aside,  see Ann: 1,2,\tand C# # or not")[1]
    == Moderation { set_aside_for: "see Ann: 1,2, and C#" }
}

test "a decision's name ends at the first colon that completes one above it in the team" {
  decision = "moderate 17: Ann: set aside, late"
  late = Moderation { set_aside_for: "late" }
  expect moderation_in("{limits}team A: 60\n17: Ann: - 1\n{decision}\n17: 1 -")[0] == late
  expect read("{limits}team A: 60\n17: -\nteam B: 60\n17: Ann: -\n{decision}").teams[1].moderation
    == [late]
  expect mistake_in("{limits}team A: 60\n17: Ann: - 1\n17: 1 -\n{decision}")
    .ends_with("not 'Ann: set aside'")
}

test "only a whole first word makes a line a decision" {
  name = each("Moderated", "moderate-2", "Ann moderate")
  expect read("{limits}team A: 60\n{name}: -").teams[0].students == [name]
}

test "a decision has to name a student who's above it in its team" {
  complaint = "expected the name of a student above this line in the team, and a colon"
  line = each("moderate Cy: set aside, x", "moderate: set aside, x", "moderate Bob", "moderate")
  expect mistake_in("{pair}{line}").starts_with("6: {complaint}")

  decision = "moderate Bob: set aside, late"
  expect mistake_in("{limits}team A: 60\nAnn: - 1\n{decision}\nBob: 1 -")
    .starts_with("5: {complaint}")
  expect mistake_in("{pair}team B: 60\nCy: -\n{decision}").starts_with("8: {complaint}")
  expect mistake_in("{decision}\n{pair}") == "1: a decision goes in its team, below its student"
  expect mistake_in("{limits}team A: 60\n{decision}") == "3: team A has no students"
}

test "a decision needs a known action and a reason" {
  expect mistake_in("{pair}moderate Bob: {each("", "ignore, x", "set aside x", "set aside,x")}")
    .starts_with("6: expected '")
  expect mistake_in("{pair}moderate Bob: set aside{each("", ",", ",\u{a0}", ", # late")}")
    .starts_with("6: give a reason after a comma and a space")
}

test "a form is set aside only once, and still has to be valid" {
  decision = "moderate Bob: set aside, late\n"
  expect mistake_in("{pair}{decision}{decision}") == "7: Bob's form is already set aside on line 6"
  expect mistake_in("{limits}team A: 60\nAnn: - 1\nBob: 1\n{decision}")
    .starts_with("5: Bob has 1 rating for a team of 2 (lines 4 to 5).")
}

test "a mark in a decision has to be readable" {
  mark = each("", "x", "-1", "67,5", "60 61", "60,logs", "0.00001", "1000001")
  expect mistake_in("{pair}moderate Bob: {each("mark", "confirm")} {mark}, logs")
    == "6: expected a mark such as 67.5, then a comma and a space, not '{mark}'"
}

test "any mark can be confirmed, but only one for each student" {
  decision = "moderate Bob: CONFIRM 100.25, logs\n"
  expect moderation_in("{pair}{decision}moderate Bob: set aside, late")[1]
    == Moderation { set_aside_for: "late", verdict: :confirmed(100.25, "logs") }
  expect mistake_in("{pair}{decision}{decision}") == "7: Bob's mark is already decided on line 6"
}

test "a fixed mark has to be on the step and within the team's limits" {
  expect mistake_in("{red}moderate Cy: mark {each(52, 77)}, viva") == "no mistake"
  expect mistake_in("{red}moderate Cy: mark 60.5, viva")
    == "7: 60.5 isn't a multiple of the step, 1"
  mark = each(51, 78)
  expect mistake_in("{red}moderate Cy: mark {mark}, absent\nmoderate Di: set aside, late")
    == "7: {mark} is outside the team's limits, 52 to 77"
}

const actions: List<Text> = ["set aside", "Set Aside", "mark 60", "MARK 60.0", "confirm 0.25"]

const remarks: List<Text> = [
  "late", "mark 55 was agreed", "form set aside", "mark", "confirm by email", "55", "set aside: no",
]

test "a decision is accepted only if the one action that's written is carried out" (seed: u64) {
  var rng = random.new(seed)
  commas: List<Str> = [",", ", ", " , ", ",\t", ",, "]
  for _ in 0..20 {
    parts = List.filled_by(1 + rng.below(4), _ => {
      choices = if rng.below(4) == 0 { actions } else { remarks }
      pick(edit rng, choices)
    })

    var line = "moderate Cy: {pick(edit rng, actions)}, {parts[0]}"
    for part in parts[1..] { line.add("{pick(edit rng, commas)}{part}") }
    line = respaced(line, edit rng)
    expected = if parts.any(part => actions.has(part)) {
      "7: put each action on its own line"
    } else {
      "no mistake"
    }

    expect (line, mistake_in("{red}{line}").cut('.').0) == (line, expected)
  }
}

test "a line with a second action is refused for any other mistake that it has" {
  (lines, complaint) = each(
    ("moderate Cy: mark 60.5", "7: 60.5 isn't a multiple of the step"),
    ("moderate Cy: mark 51", "7: 51 is outside the team's limits"),
    ("moderate Cy: mark 60, viva\nmoderate Cy: confirm 60", "8: Cy's mark is already decided"),
    ("moderate Cy: mark 52, viva\nmoderate Bob: mark 60", "8: for the team to average 67"),
  )

  expect mistake_in("{red}{lines}, set aside, late").starts_with(complaint)
}

test "a student has one line that's a mark or a confirmation" {
  lines = List.filled_by(2, _ => "moderate Cy: {each("mark", "confirm")} 60, viva\n")
  expect mistake_in("{red}{lines.join("")}") == "8: Cy's mark is already decided on line 7"
}

test "fixed marks that leave too much or too little are refused on the last of them" {
  complaint = "for the team to average 67, its fixed marks must total"
  two = "{red}moderate Cy: mark 52, absent\nmoderate Bob: mark 60, viva\n"
  expect mistake_in("{two}moderate Ann: confirm 77, agreed") == "8: {complaint} 124 to 149"
  expect mistake_in("{two}moderate Ann: mark 77, agreed") == "9: {complaint} 201 to 201"

  // Bob could make up the rest from 45, but Ann can't have more than 70.
  expect mistake_in("{pair}moderate Ann: mark 49, absent").ends_with("must total 50 to 70")
}

test "the total of the fixed marks is judged last" {
  two = "moderate Cy: mark 53, absent\nmoderate Bob: mark 60, viva\n"
  expect mistake_in("{red}{two}moderate Ann: confirm 77").starts_with("9: give a reason")
  expect mistake_in("{red.replace("67", "67.5")}{two}").starts_with("3: 3 marks in steps of 1")
}

test "a pass mark is read as the other settings are" {
  team = "team A: 60\nAnn: -"
  expect read("Pass  Mark: 49.2 # as agreed\n{limits}{team}").rules.pass_mark == 49.2
  expect mistake_in("pass mark: 50%\n{limits}{team}").starts_with("1: expected a number")
  expect mistake_in("pass mark: 50\n{limits}pass mark: 40\n{team}")
    == "4: 'pass mark' is already on line 1"
  expect mistake_in("{limits}{team}\npass mark: 50") == "5: settings go before the first team"
}

test "a pass mark can't be above the top mark as it's written, but may be once it's rounded" {
  team = "team Red: 12\n{low_rated_cy}"
  expect mistake_in("{limits}pass mark: 50\nout of: 20\n{team}")
    == "3: the pass mark is above the top mark, 20"
  expect mistake_in("{limits}pass mark: 100.0001\n{team}")
    == "3: the pass mark is above the top mark, 100"
  expect mistake_in("{limits}pass mark: 100\nstep: 3\n{team}") == "no mistake"
}

test "a pass mark isn't judged against a top mark that's misplaced or can't be read" {
  start = "pass mark: 120\n{limits}"
  expect mistake_in("{start}{each("out of: x", "outof: 200")}\nteam A: 60\nAnn: -")
    .starts_with("4: ")
  expect mistake_in("{start}team A: 60\nAnn: -\nout of: 200")
    == "6: settings go before the first team"
}

test "a pass mark has to be a grade's lowest mark as they're both written, whatever the step" {
  marks: List<Mark> = [0, 49.2, 49.5, 50, 70]
  (pass, start) = (marks[each(0..marks.size)], marks[each(1..=3)])
  var lines: List<Text> = ["pass mark: {pass}", "grades: A 70, P {numbers.show(start)}, F 0"]
  if each(false, true) { lines.reverse() }
  found = mistake_in("{lines.join("\n")}\nstep: {each("0.5", "1")}\n{limits}team A: 60\nAnn: -")
  if pass == 0 or pass == start or pass == 70 {
    expect found == "no mistake"
  } else {
    expect found.starts_with("2: the pass mark has to be where a grade starts")
  }
}

test "a fixed mark is judged by the limits, and the total that it leaves by the pass mark" {
  team = "{limits}pass mark: 50\nteam Red: 58\n{low_rated_cy}"
  expect mistake_in("{team}moderate Cy: mark 44, viva on 3 May") == "no mistake"
  expect mistake_in("{team}moderate Cy: mark 42, viva on 3 May")
    == "8: 42 is outside the team's limits, 43 to 68"
  expect mistake_in("{team}moderate Ann: mark 68, viva\nmoderate Bob: mark 60, viva")
    == "9: for the team to average 58, its fixed marks must total 106 to 124"
}
