// judgevar FILE
//
// Splits the variation in a meet's scores among routines, judges and noise.
import cli
import csv
import io
import system
import ./scores { Meet }
import ./separation

// Splits the variation in competition scores among routines, judges and noise, by restricted
// maximum likelihood.
data Options {
  file: cli.FileOrDash,  // a CSV file with the columns judge, routine and score, or - for stdin
}

Options is cli.Cli { file as "FILE" }

table Exit    | code: u8 {
  refused     | 1
  bad_input   | 2
  output_lost | 4
}

type Failure { exit: Exit, message: Text }

fn bad_input(message: Str) -> Failure { Failure { exit: :bad_input, message } }

fn read_meet(file: cli.FileOrDash) -> Meet {
  bytes = io.reader_or_stdin(file.path()).read_all() catch e { fail bad_input("{e}") }
  text = bytes.utf8() else fail bad_input("the file isn't UTF-8 text")
  scores.parse(text) catch e {
    match e {
      scores.BadLine(bad) => fail bad_input("line {bad.line}: {bad.problem.message}")
      csv.ParseError(bad) => fail bad_input("line {bad.line}: {bad.kind.message()}")
    }
  }
}

fn run(options: Options) {
  meet = read_meet(options.file)
  if separation.refusal(meet.assignments()) is some(reason) {
    fail Failure { exit: :refused, message: "can't separate the effects: {reason.explanation()}" }
  }

  output =
    "Scores: {meet.scores.size}   Routines: {meet.routine_count}   Judges: {meet.judge_count}\n"
  io.with_stdout(add => add(output)) catch e {
    fail Failure { exit: :output_lost, message: "the report is incomplete: {e}" }
  }
}

fn main() -> u8 {
  options = cli.read<Options>("judgevar") catch e { return cli.report(e) }
  run(options) catch failure {
    return io.report(failure.exit.code, "judgevar: {system.unquoted_line(failure.message)}")
  }

  0
}
