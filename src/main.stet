// judgevar [--event COLUMN] [--summary] [--max-iterations N] FILE
//
// Splits the variation in a meet's scores among routines, judges and noise.
import cli
import csv
import io
import system
import unicode
import ./estimate { Estimate }
import ./formula
import ./report
import ./scores { Meet }
import ./search
import ./separation

type Iterations = Int where it >= 1

type EventHeading = Text
  where not unicode.name_key(it).is_empty(), "can't be blank",
    unicode.name_key(it) is not "judge" | "routine" | "score",
    "must be a column other than judge, routine and score"

// Splits the variation in competition scores among routines, judges and noise, by restricted
// maximum likelihood.
data Options {
  file: cli.FileOrDash,  // a CSV file with the columns judge, routine and score, or - for stdin
  event: EventHeading?,  // give each event that's named in this column its own mean
  summary: Bool,  // print the split as a single line, in place of the report
  max_iterations: Iterations = 200,  // give up after this many steps from any starting point
}

Options is cli.Cli {
  file as "FILE", event as "--event COLUMN", max_iterations as "--max-iterations N"
}

table Exit      | code: u8 {
  refused       | 1
  bad_input     | 2
  not_converged | 3
  output_lost   | 4
}

type Failure { exit: Exit, message: Text }

fn bad_input(message: Str) -> Failure { Failure { exit: :bad_input, message } }

fn read_meet(file: cli.FileOrDash, event_heading: Str?) -> Meet {
  // All that was read is parsed, and all that was parsed is returned.
  claim before scores.parse(text, _) {
    any io.Reader.read_all returned bytes { text.bytes == bytes }
  }

  claim if succeeds {
    any scores.parse returned meet { identical(result, meet) }
  }

  bytes = io.reader_or_stdin(file.path()).read_all() catch e { fail bad_input("{e}") }
  scores.parse(scores.decode(bytes), event_heading) catch e {
    match e {
      scores.BadLine(bad) => fail bad_input("line {bad.line}: {bad.problem.message}")
      scores.BadEventColumn(bad) => {
        count = if bad.is_repeated { "more than one" } else { "no" }
        fail bad_input(
          "line {bad.line}: --event names \"{bad.heading}\", but the header has {count} such column"
        )
      }
      csv.ParseError(bad) => fail bad_input("line {bad.line}: {bad.kind.message()}")
    }
  }
}

fn refused(reason: Str) -> Failure {
  Failure { exit: :refused, message: "can't separate the effects: {reason}" }
}

fn not_converged(reason: search.NotConverged, max_iterations: Iterations) -> Failure {
  why = match reason {
    :out_of_iterations => "it reached the limit of --max-iterations {max_iterations}"
    :stalled => "it stopped improving before it reached a peak"
  }

  Failure { exit: :not_converged, message: "no estimates, as the fit didn't converge: {why}" }
}

fn fit(meet: Meet, max_iterations: Iterations) -> Estimate {
  estimate.estimate(meet, max_iterations) catch e {
    match e {
      separation.Refusal(reason) => fail refused(reason.explanation())
      formula.AmbiguousScores(_) => fail refused(
        (if meet.event_count() > 1 { "apart from the event means, " } else { "" })
          + "the scores differ only between groups that "
          + "share no judge and no routine, so either could be the cause. Have some judges score "
          + "routines in more than one group."
      )
      search.NotConverged(reason) => fail not_converged(reason, max_iterations)
    }
  }
}

fn run(options: Options) {
  // Nothing is printed unless the fit succeeded, and no descent was left unconverged on the way.
  claim before io.with_stdout(_) { estimate.estimate returned _ and search.all_converged() }
  claim never uses Stdout except [io.with_stdout]

  // What's printed is the report on the meet that was read, and on that meet's estimate.
  claim before estimate.estimate(meet, _) {
    any scores.parse returned parsed { identical(meet, parsed) }
  }

  claim before scores.parse(_, heading) { heading == options.event }
  claim before report.text(meet, found) { estimate.estimate(meet) returned found }
  claim if succeeds and not options.summary {
    any report.text returned page { io.printed() == page.bytes }
  }

  // With --summary, it's the line on those same two.
  claim before report.summary(meet, found) { estimate.estimate(meet) returned found }
  claim if succeeds and options.summary {
    any report.summary returned line { io.printed() == line.bytes }
  }

  meet = read_meet(options.file, options.event)
  fitted = fit(meet, options.max_iterations)
  output = if options.summary { report.summary(meet, fitted) } else { report.text(meet, fitted) }
  io.with_stdout(add => add(output)) catch e {
    fail Failure { exit: :output_lost, message: "the report is incomplete: {e}" }
  }
}

fn main() -> u8 {
  // Only `run` prints, apart from the help. The exit codes are those in README.md.
  claim never uses Stdout except [run, cli.read, cli.report]
  claim if run returned _ { result == 0 }
  claim if read_meet failed _ { result == 2 }
  claim if search.best_split failed _ { result == 3 }
  claim if estimate.estimate failed _ and search.best_split never called { result == 1 }
  claim if io.with_stdout failed _ { result == 4 }

  options = cli.read<Options>("judgevar") catch e { return cli.report(e) }
  run(options) catch failure {
    return io.report(failure.exit.code, "judgevar: {system.unquoted_line(failure.message)}")
  }

  0
}
