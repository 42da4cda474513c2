// These tests run the real main on a simulated machine.
import system { FakeDisk, FakeEnv, FakeLog, FakeStdin, FakeStdout }
import server/scenarios { CommandResult, run_command, start_command, write_file }

const header = "judge,routine,score\n"

const full_panel = """
  judge,routine,score
  Ann,vault,9
  Bo,vault,8
  Ann,beam,7
  Bo,beam,4
  Ann,floor,5
  Bo,floor,3
  """

const full_panel_report = """
  Scores: 6   Routines: 3   Judges: 2

  Source    Variance  Std. dev.   Share
  Routines         5     2.2361   68.2%
  Judges      1.8333      1.354   25.0%
  Noise          0.5    0.70711    6.8%
  Total       7.3333      2.708  100.0%

  Mean score: 6.00 (standard error 1.63)
  The fit converged. Restricted log-likelihood: -10.5447

  """

fn with_tool(scene: fn()) {
  scenarios.run(main, autostart: false, files: [("meet.csv", full_panel)], scene)
}

fn failure(exit_code: u8, message: Str) -> CommandResult {
  CommandResult { exit_code, stderr: "judgevar: {message}\n" }
}

test "a meet is read from a file or from standard input" with scenarios {
  expected = CommandResult { stdout: full_panel_report }
  with_tool(() => {
    expect run_command("meet.csv") == expected
    expect run_command("-", input: full_panel) == expected
  })
}

test "judges who each score one routine of their own are refused, with the reason" with scenarios {
  with_tool(() => {
    expect run_command("-", input: "{header}Ann,vault,9\nBo,beam,7\nCy,floor,8\n") == failure(
      1,
      "can't separate the effects: each judge scores just one routine that nobody else scores, "
        + "so a low score could equally mean a weak routine or a harsh judge. "
        + "Have judges score several routines, and share some with other judges.",
    )
  })
}

test "the other refusals say what's missing, and what would help" with scenarios {
  (rows, reason) = each(
    ("", "the file has no scores."),
    (
      "A,1,9\nA,2,7\nA,2,8\n",
      "there's only one judge, so nobody's severity can be compared with another's. Add scores from other judges.",
    ),
    (
      "A,1,9\nB,1,7\nB,1,8\n",
      "there's only one routine, so nothing shows how much routines differ. Add scores for other routines.",
    ),
    (
      "A,1,9\nA,2,7\nB,3,8\n",
      "each routine has just one score, so differences between routines can't be told from noise. Have some routines scored by more than one judge.",
    ),
    (
      "A,1,9\nB,1,7\nC,2,8\n",
      "each judge gives just one score, so a judge's severity can't be told from noise. Have some judges score more than one routine.",
    ),
  )
  with_tool(() => {
    expect run_command("-", input: "{header}{rows}")
      == failure(1, "can't separate the effects: {reason}")
  })
}

test "a variance at zero is called a boundary estimate" with scenarios {
  input = "{header}Ann,1,9\nBo,1,8\nAnn,2,6\nBo,2,7\nAnn,3,3\nBo,3,3\n"
  expected = """
    Scores: 6   Routines: 3   Judges: 2

    Source    Variance  Std. dev.   Share
    Routines    7.5833     2.7538   95.8%
    Judges           0          0    0.0%  boundary estimate
    Noise      0.33333    0.57735    4.2%
    Total       7.9167     2.8137  100.0%

    Mean score: 6.00 (standard error 1.61)
    The fit converged. Restricted log-likelihood: -9.0835

    The judge variance is a boundary estimate: the best fit puts it at zero, the
    lowest value allowed. That doesn't show that the true variance is zero.

    """
  with_tool(() => {
    expect run_command("-", input: input) == CommandResult { stdout: expected }
  })
}

test "a fit that hasn't converged prints no estimates" with scenarios {
  with_tool(() => {
    expect run_command("meet.csv --max-iterations 1") == failure(
      3,
      "no estimates, as the fit didn't converge: it reached the limit of --max-iterations 1",
    )
    expect run_command("meet.csv --max-iterations 0").exit_code == 2
  })
}

test "scores that differ only between separate groups are refused" with scenarios {
  with_tool(() => {
    ended = run_command("-", input: "{header}A,1,9\nB,1,9\nA,2,9\nC,3,7\n")
    expect ended.exit_code == 1 and ended.stdout == ""
    expect ended.stderr.contains("the scores differ only between groups")
  })
}

test "input that can't be read exits with 2" with scenarios {
  with_tool(() => {
    expect run_command("x") == failure(2, "\"x\": no such file or folder")
    expect run_command("-", input: "{header}Ann,vault,high")
      == failure(2, "line 2: the score isn't a number")
    expect run_command("-", input: "{header}Ann,\"vault,9")
      == failure(2, "line 2: a quote isn't closed")
    write_file("latin.csv", [u8(0xe9)])
    expect run_command("latin.csv") == failure(2, "line 1: the file isn't UTF-8 text")
    expect run_command("").exit_code == 2
  })
}

test "a ditto mark that a spreadsheet saved isn't taken for a judge" with scenarios {
  with_tool(() => {
    input = "{header}Ann,1,9\n\"\"\"\",2,7\nBo,1,8\n\"\"\"\",2,4\n"
    expect run_command("-", input: input)
      == failure(2, "line 3: a ditto mark stands for a name. Write the name out")
  })
}

test "a reader that goes away ends the tool with 141" with scenarios {
  with_tool(() => {
    process = start_command("meet.csv")
    process.close_output()
    expect process.wait_for_exit(1m) == 141
  })
}

test "a report that can't be written exits with 4"
    with Env = FakeEnv { arguments: ["-"] },
      Stdin = FakeStdin.new(full_panel),
      Stdout, Console = FakeStdout { lost: true },
      Log = FakeLog.new(),
      Fs, Disk, FileInfo, FileControl = FakeDisk.new() {
  expect main() == 4
  expect Log.lines.size == 1 and Log.lines[0].starts_with("judgevar: the report is incomplete: ")
}

test "a fit that stalled has its own reason, and the same exit code" {
  expect not_converged(:stalled, 200) == Failure {
    exit: :not_converged,
    message: "no estimates, as the fit didn't converge: it stopped improving before it reached a peak",
  }
}
