// The command with --summary.
import server/scenarios { CommandResult, run_command, write_file }
import ../main { header, summary_line, two_events, with_tool }

const uneven_panels = """
  judge,routine,score
  Alvarez,Mia beam,8.6
  Brandt,Mia beam,8.3
  Chen,Mia beam,8.8
  Alvarez,Noor beam,7.9
  Brandt,Noor beam,7.4
  Dube,Noor beam,7.7
  Chen,Noor beam,8.0
  Brandt,Ines floor,8.9
  Dube,Ines floor,9.0
  Alvarez,Yuki floor,8.1
  Chen,Yuki floor,8.5
  Dube,Yuki floor,8.3
  Chen,Sara vault,9.3
  """

test "--summary prints one line in place of the report" with scenarios {
  with_tool(() => {
    write_file("meet.csv", uneven_panels)
    expect run_command("--summary meet.csv")
      == summary_line("13 scores", "85% comes from routines, 11% from judges and 4% from noise")
  })
}

test "the summary counts the events" with scenarios {
  one_event = "judge,routine,score,apparatus\nA,1,8.0,bars\nB,1,8.3,bars\nA,2,7.5,bars\n"
    + "B,2,7.6,bars\nC,3,8.6,bars\nD,3,8.3,bars\nC,4,7.9,bars\nD,4,7.7,bars\nA,1,8.1,bars\n"
  with_tool(() => {
    write_file("meet.csv", two_events)
    expect run_command("--event event --summary meet.csv") == summary_line(
      "18 scores within 2 events",
      "87% comes from routines, 8% from judges and 5% from noise",
    )
    expect run_command("--summary --event apparatus -", input: one_event) == summary_line(
      "9 scores within 1 event",
      "86% comes from routines, 12% from judges and 2% from noise",
    )
  })
}

test "the summary's percents add to 100 where rounding each one wouldn't" with scenarios {
  (marks, split) = each(
    (
      "8.1 7.9 8.0 9.0 8.5 8.7 8.5 8.1 8.5",
      "75% comes from routines, 18% from judges and 7% from noise",
    ),
    (
      "8.2 8.9 8.6 7.6 8.4 8.1 7.7 8.4 8.5",
      "30% comes from routines, 63% from judges and 7% from noise",
    ),
    (
      "8.6 9.4 8.6 9.4 9.9 9.4 8.6 9.4 8.9",
      "48% comes from routines, 47% from judges and 5% from noise",
    ),
  )
  (judges, routines) = (["Alvarez", "Brandt", "Chen"], ["Mia", "Noor", "Ines"])
  var input = copy header
  for at, mark in marks.words().list() { input.add("{judges[at % 3]},{routines[at / 3]},{mark}\n") }

  with_tool(() => {
    expect run_command("--summary -", input: input) == summary_line("9 scores", split)
  })
}

test "the summary of equal scores says that there's no variation" with scenarios {
  input = "{header}A,Mia,9.1\nB,Mia,9.1\nA,Noor,9.1\nB,Noor,9.1\n"
  expected = "There is no variation in 4 scores, so there are no shares. "
    + "The routine variance is a boundary estimate of zero. "
    + "The judge variance is a boundary estimate of zero. "
    + "The noise variance is a boundary estimate of zero. "
    + "The fit is exact, and is the limit as the noise goes to zero.\n"
  with_tool(() => {
    expect run_command("--summary -", input: input) == CommandResult { stdout: expected }
  })
}

test "the summary warns of a heading and a note that could hide rows" with scenarios {
  input = """
    judge,routine,score,"note,
    if any"
    A,Mia,8.1,
    B,Mia,7.8,
    A,Noor,9.0,"fell,
    twice"
    B,Noor,8.5,
    A,Ines,8.5,
    B,Ines,8.3,

    """
  expected = summary_line(
    "6 scores",
    "71% comes from routines, 24% from judges and 5% from noise. Warning: a quoted cell that runs "
      + "over several lines is read as one cell, so if a quote is stray, the scores after it "
      + "weren't counted. Line 1 has such a cell. Line 5 has such a cell",
  )
  with_tool(() => { expect run_command("--summary -", input: input) == expected })
}

test "a run that fails is the same with --summary" with scenarios {
  (arguments, input, exit_code, reason) = each(
    ("-", "{header}Alvarez,Mia,8.6\nBrandt,Noor,7.9\nChen,Ines,9.0\n", 1, "separate"),
    ("-", "{header}A,1,9\nB,1,9\nA,2,9\nC,3,7\n", 1, "only between groups"),
    ("-", "{header}Ann,vault,high", 2, "line 2"),
    ("--event day meet.csv", "", 2, "no such column"),
    ("missing.csv", "", 2, "no such file"),
    ("--max-iterations 0 meet.csv", "", 2, "--max-iterations"),
    ("--max-iterations 1 meet.csv", "", 3, "converge"),
  )
  with_tool(() => {
    write_file("meet.csv", uneven_panels)
    ended = run_command("--summary {arguments}", input: input)
    expect Int(ended.exit_code) == exit_code and ended.stdout == ""
    expect ended.stderr.contains(reason)
    expect ended == run_command(arguments, input: input)
  })
}
