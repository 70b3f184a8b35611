// medals [--brief] [--if NAME:RESULT]... [FILE]
//
// Reads a regatta's results and rules, and prints who needs what in the last race.
import cli
import io
import system
import ./report
import ./results_file
import ./what_if

// Counts the last-race finishes that give each sailor a medal, and says what guarantees one.
data Options {
  file: cli.FileOrDash?,  // the results and the event's rules, or standard input

  // suppose a boat's result in the finale: a place (3), a code (OCS, DNF=21, RDG=2.5) or a place
  // with other points (3/SCP=5). Give it once for each such boat
  given: List<cli.AnyText>,

  // print a report for the press: no counts, shares in whole percents, and "Any medal" in place of
  // "No medal"
  brief: Bool,
}

Options is cli.Cli { file as "FILE", given as "--if NAME:RESULT" }

table Failure  | exit_code: u8 {
  mistake      | 1
  bad_argument | 2
  output_lost  | 3
  too_large    | 4
}

type Stopped { failure: Failure, message: Text }

fn run(options: Options) {
  input = io.reader_or_stdin(options.file?.path()).read_all() catch e {
    fail Stopped { failure: :bad_argument, message: "{e}" }
  }

  text = input.utf8()
    else fail Stopped { failure: :mistake, message: "the results aren't UTF-8 text" }
  sailed = results_file.parse(text) catch e {
    line = e.line_number.map(number => "line {number}: ") else ""
    fail Stopped { failure: :mistake, message: line + e.message }
  }

  regatta = what_if.suppose(sailed, options.given.map(argument => argument.text())) catch e {
    fail Stopped { failure: :bad_argument, message: "--if {e.argument}: {e.message}" }
  }

  style: report.Style = if options.brief { :brief } else { :full }
  output = report.overview(regatta, style) catch e {
    fail Stopped { failure: :too_large, message: "too large to count: {e.message()}" }
  }

  io.with_stdout(printer => printer(output)) catch e {
    fail Stopped { failure: :output_lost, message: "the output is incomplete: {e.text()}" }
  }
}

fn main() -> u8 {
  options = cli.read<Options>("medals") catch e { return cli.report(e) }
  run(options) catch e {
    return io.report(e.failure.exit_code, "medals: {system.unquoted_line(e.message)}")
  }

  0
}
