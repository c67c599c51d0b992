// Runs the real main on a simulated machine, for these tests and those of each subject.
import csv
import random
import server/scenarios { CommandResult, run_command, write_file }
import ./courses { DrawnCourse }
import ./printouts
import ./snippets { limits }

pub fn with_tool(scene: fn()) { scenarios.run(main, autostart: false, scene) }

pub fn printed(report: Str) -> CommandResult { CommandResult { stdout: "{report}\n" } }

pub fn refused(exit_code: u8, message: Str) -> CommandResult {
  CommandResult { exit_code, stderr: "peermarks: {message}\n" }
}

test "each kind of failure has its exit code" with scenarios {
  with_tool(() => {
    write_file("latin1.txt", [u8(0xe9), u8('\n')])
    expect run_command("latin1.txt") == refused(1, "the file isn't UTF-8 text. Save it as UTF-8")
    expect run_command("-", input: "{limits}team A: 60")
      == refused(1, "line 3: team A has no students")
    expect run_command("absent") == refused(2, "\"absent\": no such file or folder")
    expect run_command("").exit_code == 2
    expect run_command("--help").stdout.contains("usage")
  })
}

fn expect_printouts_to_match_model(drawn: DrawnCourse) {
  as_text = run_command("-", input: drawn.file())
  as_csv = run_command("--csv -", input: drawn.file())
  if drawn.refusal() is some((line, _)) {
    expect as_text.exit_code == 1 and as_text.stdout == ""
    expect as_text.stderr.starts_with("peermarks: line {line}: ") and as_csv == as_text
    return
  }

  expect as_text == CommandResult { stdout: printouts.report(drawn) }
  expect as_csv.exit_code == 0 and as_csv.stderr == ""
  expect csv.rows(as_csv.stdout, ',') == printouts.spreadsheet(drawn)
}

test "the report and the CSV of a drawn course are the model's" (seed: u64) with scenarios {
  with_tool(() => {
    var rng = random.new(seed)
    for _ in 0..5 { expect_printouts_to_match_model(courses.draw(edit rng)) }
  })
}
