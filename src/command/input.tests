// How the command takes the cells of a file, and what it says of one that's wrong.
import server/scenarios { CommandResult, run_command, write_file }
import ../main { failure, header, summary_line, two_events, with_tool }

test "input that can't be read exits with 2" with scenarios {
  with_tool(() => {
    expect run_command("x") == failure(2, "\"x\": no such file or folder")
    expect run_command("-", input: "{header}Ann,vault,high")
      == failure(2, "line 2: the score isn't a number")
    expect run_command("-", input: "{header}Ann,\"vault,9")
      == failure(2, "line 2: a quote isn't closed")
    write_file("latin.csv", [u8(0xe9)])
    expect run_command("latin.csv") == failure(2, "line 1: the file isn't UTF-8 text")
    expect run_command("").exit_code == 2
  })
}

test "a blank event, or a column that can't hold events, exits with 2" with scenarios {
  with_tool(() => {
    expect run_command("--event event -", input: two_events.replace("9.4,vault", "9.4,"))
      == failure(2, "line 4: the event is blank")
    expect run_command("--event Day meet.csv")
      == failure(2, "line 1: --event names \"Day\", but the header has no such column")
    expect run_command("--event day -", input: "judge,routine,score,day,Day\n")
      == failure(2, "line 1: --event names \"day\", but the header has more than one such column")
    for (heading, reason) in [
      ("", "blank"),
      (" ", "blank"),
      ("judge", "other than"),
      (" Routine", "other than"),
      ("SCORE", "other than"),
    ] {
      ended = run_command("--event '{heading}' meet.csv")
      expect ended.exit_code == 2 and ended.stdout == "" and ended.stderr.contains(reason)
    }
  })
}

fn ditto_mark_on(line: Int) -> CommandResult {
  failure(2, "line {line}: a ditto mark stands for a name. Write the name out")
}

test "a ditto mark that a spreadsheet saved isn't taken for a judge" with scenarios {
  with_tool(() => {
    input = "{header}Ann,1,9\n\"\"\"\",2,7\nBo,1,8\n\"\"\"\",2,4\n"
    expect run_command("-", input: input) == ditto_mark_on(3)
  })
}

test "a ditto mark isn't taken for a routine, however it's written" with scenarios {
  mark = each("’’", "‘’", "\u{ff02}", "»", "´´", "-//-")
  input = "{header}A,Mia,8.1\nB,{mark},7.9\nC,{mark},8.0\nA,Noor,9.0\nB,{mark},8.5\nC,{mark},8.7\n"
  with_tool(() => {
    expect run_command("--summary -", input: input) == ditto_mark_on(3)
  })
}

test "a ditto mark isn't taken for an event, though a note may be one" with scenarios {
  input = """
    judge,routine,score,event,note
    A,Mia,8.1,beam,fell
    B,Mia,7.9,beam,’’
    C,Mia,8.0,beam,?
    A,Noor,9.0, -//- ,
    B,Noor,8.5,beam,
    C,Noor,8.7,beam,
    """
  with_tool(() => {
    expect run_command("--event event -", input: input) == ditto_mark_on(5)
  })
}

test "one letter or numeral of any script makes a name" with scenarios {
  input = """
    judge,routine,score,event
    O’Neil,#7,8.1,’’
    Do,#7,7.9,’’
    李,#7,8.0,’’
    O’Neil,“Mia”,9.0,’’
    Do,“Mia”,8.5,’’
    李,“Mia”,8.7,’’
    O’Neil,Ⅲ,8.5,’’
    Do,Ⅲ,8.1,’’
    李,Ⅲ,8.5,’’
    """
  with_tool(() => {
    expect run_command("--summary -", input: input)
      == summary_line("9 scores", "75% comes from routines, 18% from judges and 7% from noise")
  })
}
