// How the command takes the cells of a file, and what it says of one that's wrong.
import server/scenarios { CommandResult, run_command, write_file }
import ../main { event_header, failure, header, summary_line, two_events, with_tool }

test "a spreadsheet's export is read, and a repeated score's line is named" with scenarios {
  input = """
    \u{feff}Score;Judge;Routine;note
    13,466;Alvarez;Mia;
    13,1;Brandt;Mia;
    13,6;Chen;Mia;
    ;;;
    12,3;Alvarez;Noor;
    12,133;Brandt;Noor;
    13,8;Brandt;Ines;
    14,366;Chen;Ines;
    12,5; ALVAREZ ;noor;inquiry
    12,9;Chen;Yuki;

    """
  expected = """
    Scores: 9   Routines: 4   Judges: 3

    Source     Variance  Std. dev.   Share
    Routines    0.59587    0.77193   89.1%
    Judges     0.064532    0.25403    9.6%
    Noise     0.0083481   0.091368    1.2%
    Total       0.66875    0.81777  100.0%

    Mean score: 13.136 (standard error 0.414)
    The fit converged. Restricted log-likelihood: -3.6047

    Line 10 is the first on which a judge scores the same routine again. Every such
    row was counted as a separate score.

    """
  with_tool(() => {
    expect run_command("-", input: input.replace("\n", "\r\n"))
      == CommandResult { stdout: expected }
  })
}

test "input that can't be read exits with 2" with scenarios {
  with_tool(() => {
    expect run_command("x") == failure(2, "\"x\": no such file or folder")
    expect run_command("-", input: "{header}Ann,vault,high")
      == failure(2, "line 2: the score isn't a number")
    expect run_command("-", input: "{header}Ann,\"vault,9")
      == failure(2, "line 2: a quote isn't closed")
    write_file("latin.csv", [u8(0xe9)])
    expect run_command("latin.csv") == failure(2, "line 1: the file isn't UTF-8 text")
    expect run_command("").exit_code == 2
  })
}

test "a blank event, or a column that can't hold events, exits with 2" with scenarios {
  with_tool(() => {
    expect run_command("--event event -", input: two_events.replace("9.4,vault", "9.4,"))
      == failure(2, "line 4: the event is blank")
    expect run_command("--event Day meet.csv")
      == failure(2, "line 1: --event names \"Day\", but the header has no such column")
    expect run_command("--event day -", input: "judge,routine,score,day,Day\n")
      == failure(2, "line 1: --event names \"day\", but the header has more than one such column")
    for (heading, reason) in [
      ("", "blank"),
      (" ", "blank"),
      ("judge", "other than"),
      (" Routine", "other than"),
      ("SCORE", "other than"),
    ] {
      ended = run_command("--event '{heading}' meet.csv")
      expect ended.exit_code == 2 and ended.stdout == "" and ended.stderr.contains(reason)
    }
  })
}

fn ditto_mark_on(line: Int) -> CommandResult {
  failure(2, "line {line}: a ditto mark stands for a name. Write the name out")
}

test "a ditto mark that a spreadsheet saved isn't taken for a judge" with scenarios {
  with_tool(() => {
    input = "{header}Ann,1,9\n\"\"\"\",2,7\nBo,1,8\n\"\"\"\",2,4\n"
    expect run_command("-", input: input) == ditto_mark_on(3)
  })
}

test "a ditto mark isn't taken for a routine, however it's written" with scenarios {
  mark = each("’’", "‘’", "\u{ff02}", "»", "´´", "-//-")
  input = "{header}A,Mia,8.1\nB,{mark},7.9\nC,{mark},8.0\nA,Noor,9.0\nB,{mark},8.5\nC,{mark},8.7\n"
  with_tool(() => {
    expect run_command("--summary -", input: input) == ditto_mark_on(3)
  })
}

test "a ditto mark isn't taken for an event, though a note may be one" with scenarios {
  input = """
    judge,routine,score,event,note
    A,Mia,8.1,beam,fell
    B,Mia,7.9,beam,’’
    C,Mia,8.0,beam,?
    A,Noor,9.0, -//- ,
    B,Noor,8.5,beam,
    C,Noor,8.7,beam,
    """
  with_tool(() => {
    expect run_command("--event event -", input: input) == ditto_mark_on(5)
  })
}

test "one letter or numeral of any script makes a name" with scenarios {
  input = """
    judge,routine,score,event
    O’Neil,#7,8.1,’’
    Do,#7,7.9,’’
    李,#7,8.0,’’
    O’Neil,“Mia”,9.0,’’
    Do,“Mia”,8.5,’’
    李,“Mia”,8.7,’’
    O’Neil,Ⅲ,8.5,’’
    Do,Ⅲ,8.1,’’
    李,Ⅲ,8.5,’’
    """
  with_tool(() => {
    expect run_command("--summary -", input: input)
      == summary_line("9 scores", "75% comes from routines, 18% from judges and 7% from noise")
  })
}

test "a row with a ditto mark, blank names and a bad score is refused for the mark" with scenarios {
  input = "{event_header}A,Mia,8.1,beam\n,?,high,\n"
  with_tool(() => {
    expect run_command("--event event -", input: input) == ditto_mark_on(3)
  })
}

test "a stray quote in the header can't swallow the first score" with scenarios {
  input = """
    judge,routine,score,"note
    A,Mia,8.1,fell"
    B,Mia,7.8,
    A,Noor,9.0,
    B,Noor,8.5,

    """
  with_tool(() => {
    expect run_command("-", input: input)
      == failure(2, "line 1: a quote here joins several rows into one. Write out any ditto marks")
  })
}
