// These tests run the real main on a simulated machine. Those here are about how a run starts and
// ends. The files in command/ each take one other subject, and share the helpers here.
import system { FakeDisk, FakeEnv, FakeLog, FakeStdin, FakeStdout }
import server/scenarios { CommandResult, run_command, start_command, write_file }

pub const header = "judge,routine,score\n"
pub const event_header = "judge,routine,score,event\n"

pub const full_panel = """
  judge,routine,score
  Ann,vault,9
  Bo,vault,8
  Ann,beam,7
  Bo,beam,4
  Ann,floor,5
  Bo,floor,3
  """

pub const full_panel_report = """
  Scores: 6   Routines: 3   Judges: 2

  Source    Variance  Std. dev.   Share
  Routines         5     2.2361   68.2%
  Judges      1.8333      1.354   25.0%
  Noise          0.5    0.70711    6.8%
  Total       7.3333      2.708  100.0%

  Mean score: 6.00 (standard error 1.63)
  The fit converged. Restricted log-likelihood: -10.5447

  """

pub const two_events = """
  judge,routine,score,event
  Alvarez,Mia,9.3,vault
  Brandt,Mia,9.1,vault
  Chen,Mia,9.4,vault
  Alvarez,Noor,8.7,vault
  Brandt,Noor,8.6,vault
  Chen,Noor,8.7,vault
  Alvarez,Ines,9.1,vault
  Brandt,Ines,8.8,vault
  Chen,Ines,9.2,vault
  Dube,Mia,8.0,beam
  Eze,Mia,7.9,beam
  Fox,Mia,7.8,beam
  Dube,Noor,7.1,beam
  Eze,Noor,7.3,beam
  Fox,Noor,7.0,beam
  Dube,Ines,7.7,beam
  Eze,Ines,7.7,beam
  Fox,Ines,7.6,beam
  """

pub fn with_tool(scene: fn()) {
  scenarios.run(main, autostart: false, files: [("meet.csv", full_panel)], scene)
}

pub fn failure(exit_code: u8, message: Str) -> CommandResult {
  CommandResult { exit_code, stderr: "judgevar: {message}\n" }
}

pub fn summary_line(counts: Str, split: Str) -> CommandResult {
  CommandResult { stdout: "Of the variation in {counts}, {split}.\n" }
}

test "a meet is read from a file or from standard input" with scenarios {
  expected = CommandResult { stdout: full_panel_report }
  with_tool(() => {
    expect run_command("meet.csv") == expected
    expect run_command("-", input: full_panel) == expected
  })
}

test "a fit that hasn't converged prints no estimates" with scenarios {
  with_tool(() => {
    expect run_command("meet.csv --max-iterations 1") == failure(
      3,
      "no estimates, as the fit didn't converge: it reached the limit of --max-iterations 1",
    )
    expect run_command("meet.csv --max-iterations 0").exit_code == 2
  })
}

test "a fit that stalled counts as not converged, with a reason of its own" {
  expect not_converged(:stalled, 200) == Failure {
    exit: :not_converged,
    message: "no estimates, as the fit didn't converge: it stopped improving before it reached a peak",
  }
}

test "a reader that goes away ends the tool with 141" with scenarios {
  with_tool(() => {
    process = start_command("meet.csv")
    process.close_output()
    expect process.wait_for_exit(1m) == 141
  })
}

test "a report that can't be written exits with 4"
    with Env = FakeEnv { arguments: ["-"] },
      Stdin = FakeStdin.new(full_panel),
      Stdout, Console = FakeStdout { lost: true },
      Log = FakeLog.new(),
      Fs, Disk, FileInfo, FileControl = FakeDisk.new() {
  expect main() == 4
  expect Log.lines.size == 1 and Log.lines[0].starts_with("judgevar: the report is incomplete: ")
}
