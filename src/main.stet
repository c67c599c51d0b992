// peermarks [--csv] FILE
//
// Exits with 1 for a mistake in the file, with 2 for a wrong command line or a file that can't be
// read, and with 3 if output was lost.
import cli
import io
import system
import ./course
import ./report
import ./results

// Divides each team's mark among its members, according to how they rated each other.
data Options {
  file: cli.FileOrDash,  // the course file, or - for standard input
  csv: Bool,             // print a row for each student, for a spreadsheet
}

Options is cli.Cli { file as "FILE" }

fn complain(exit_code: u8, message: Str) -> u8 {
  io.report(exit_code, "peermarks: {system.unquoted_line(message)}")
}

fn main() -> u8 {
  // Only the proved results of the course that was read are laid out.
  claim before results.of(input) {
    any course.read(_) returned read { identical(input, read) }
  }

  claim before report.text(teams) {
    any results.of(_) returned found { identical(teams, found) }
  }

  claim before report.spreadsheet(teams) {
    any results.of(_) returned found { identical(teams, found) }
  }

  options = cli.read<Options>("peermarks") catch e { return cli.report(e) }
  bytes = io.reader_or_stdin(options.file.path()).read_all() catch e { return complain(2, "{e}") }
  text = bytes.utf8() else return complain(1, "the file isn't UTF-8 text. Save it as UTF-8")

  // The whole file is judged before anything is printed, so a mistake never leaves half a report.
  input = course.read(text) catch mistake {
    return complain(1, "line {mistake.line}: {mistake.message}")
  }

  teams = results.of(input)
  output = if options.csv { report.spreadsheet(teams) } else { report.text(teams) }
  io.with_stdout(add => add(output)) catch e { return complain(3, "the output is incomplete: {e}") }

  0
}
