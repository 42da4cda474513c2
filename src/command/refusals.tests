// What the command says of a meet whose effects can't be separated.
import server/scenarios { run_command }
import ../main { event_header, failure, header, with_tool }

test "judges who each score one routine of their own are refused, with the reason" with scenarios {
  with_tool(() => {
    expect run_command("-", input: "{header}Ann,vault,9\nBo,beam,7\nCy,floor,8\n") == failure(
      1,
      "can't separate the effects: each judge scores just one routine that nobody else scores, "
        + "so a low score could equally mean a weak routine or a harsh judge. "
        + "Have judges score several routines, and share some with other judges.",
    )
  })
}

test "a meet with too few judges, routines or scores is told what would help" with scenarios {
  (rows, reason) = each(
    ("", "the file has no scores."),
    (
      "A,1,9\nA,2,7\nA,2,8\n",
      "there's only one judge, so nobody's severity can be compared with another's. Add scores from other judges.",
    ),
    (
      "A,1,9\nB,1,7\nB,1,8\n",
      "there's only one routine, so nothing shows how much routines differ. Add scores for other routines.",
    ),
    (
      "A,1,9\nA,2,7\nB,3,8\n",
      "each routine has just one score, so differences between routines can't be told from noise. Have some routines scored by more than one judge.",
    ),
    (
      "A,1,9\nB,1,7\nC,2,8\n",
      "each judge gives just one score, so a judge's severity can't be told from noise. Have some judges score more than one routine.",
    ),
  )
  with_tool(() => {
    expect run_command("-", input: "{header}{rows}")
      == failure(1, "can't separate the effects: {reason}")
  })
}

test "a meet with one routine in each event is refused, with the reason" with scenarios {
  input = "{event_header}A,Mia,8.6,beam\nB,Mia,8.1,beam\nA,Noor,9.2,floor\nB,Noor,8.9,floor\n"
    + "A,Ines,9.4,vault\nB,Ines,9.0,vault\n"
  with_tool(() => {
    expect run_command("--event event -", input: input) == failure(
      1,
      "can't separate the effects: each event has just one routine, so differences between "
        + "routines can't be told from the event means. Add scores for other routines in the same "
        + "events.",
    )
    expect run_command("--event event -", input: event_header)
      == failure(1, "can't separate the effects: the file has no scores.")
  })
}

test "scores that differ only between separate groups are refused" with scenarios {
  with_tool(() => {
    ended = run_command("-", input: "{header}A,1,9\nB,1,9\nA,2,9\nC,3,7\n")
    expect ended.exit_code == 1 and ended.stdout == ""
    expect ended.stderr.contains("the scores differ only between groups")
  })
}

test "scores that differ only between events and groups are refused" with scenarios {
  input = event_header + each(
    "A,1,9,beam\nB,1,9,beam\nA,2,9,beam\nC,3,7,beam\nA,1,5,floor\n",
    "A,Mia,9.0,beam\nB,Mia,9.0,beam\nA,Noor,9.0,beam\nC,Ines,7.5,beam\nA,Mia,8.2,floor\n",
  )
  with_tool(() => {
    ended = run_command("--event event -", input: input)
    expect ended.exit_code == 1 and ended.stdout == ""
    expect ended.stderr.contains(
      "apart from the event means, the scores differ only between groups"
    )
  })
}
