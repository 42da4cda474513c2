// These tests run the real main on a simulated machine.
import server/scenarios { CommandResult, run_command, start_command, write_file }

const header = "judge,routine,score\n"

const full_panel = """
  judge,routine,score
  Ann,vault,9
  Bo,vault,8
  Ann,beam,7
  Bo,beam,4
  Ann,floor,5
  Bo,floor,3
  """

fn with_tool(scene: fn()) {
  scenarios.run(main, autostart: false, files: [("meet.csv", full_panel)], scene)
}

fn failure(exit_code: u8, message: Str) -> CommandResult {
  CommandResult { exit_code, stderr: "judgevar: {message}\n" }
}

test "a meet is read from a file or from standard input" with scenarios {
  expected = CommandResult { stdout: "Scores: 6   Routines: 3   Judges: 2\n" }
  with_tool(() => {
    expect run_command("meet.csv") == expected
    expect run_command("-", input: full_panel) == expected
  })
}

test "judges who each score one routine of their own are refused, with the reason" with scenarios {
  with_tool(() => {
    expect run_command("-", input: "{header}Ann,vault,9\nBo,beam,7\nCy,floor,8\n") == failure(
      1,
      "can't separate the effects: each judge scores just one routine that nobody else scores, "
        + "so a low score could equally mean a weak routine or a harsh judge. "
        + "Have judges score several routines, and share some with other judges.",
    )
  })
}

test "input that can't be read exits with 2" with scenarios {
  with_tool(() => {
    expect run_command("x") == failure(2, "\"x\": no such file or folder")
    expect run_command("-", input: "{header}Ann,vault,high")
      == failure(2, "line 2: the score isn't a number")
    expect run_command("-", input: "{header}Ann,\"vault,9")
      == failure(2, "line 2: a quote isn't closed")
    write_file("latin.csv", [u8(0xe9)])
    expect run_command("latin.csv") == failure(2, "the file isn't UTF-8 text")
    expect run_command("").exit_code == 2
  })
}

test "a reader that goes away ends the tool with 141" with scenarios {
  with_tool(() => {
    process = start_command("meet.csv")
    process.close_output()
    expect process.wait_for_exit(1m) == 141
  })
}
