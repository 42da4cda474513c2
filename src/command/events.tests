// The command with --event.
import server/scenarios { CommandResult, run_command }
import ../main { full_panel, full_panel_report, two_events, with_tool }

test "each event gets its own mean" with scenarios {
  expected = """
    Scores: 18   Routines: 6   Judges: 6   Events: 2

    Source     Variance  Std. dev.   Share
    Routines    0.12083    0.34761   87.2%
    Judges     0.011389    0.10672    8.2%
    Noise     0.0063889   0.079931    4.6%
    Total       0.13861    0.37231  100.0%

    Mean score for vault: 8.989 (standard error 0.212)
    Mean score for beam: 7.567 (standard error 0.212)
    The fit converged. Restricted log-likelihood: 3.7172

    """
  with_tool(() => {
    expect run_command("--event event -", input: two_events) == CommandResult { stdout: expected }
  })
}

test "without --event, a column of events changes nothing" with scenarios {
  expected = """
    Scores: 18   Routines: 3   Judges: 6

    Source     Variance  Std. dev.   Share
    Routines    0.11933    0.34545   16.1%
    Judges        0.615    0.78422   82.9%
    Noise     0.0078889   0.088819    1.1%
    Total       0.74222    0.86152  100.0%

    Mean score: 8.278 (standard error 0.378)
    The fit converged. Restricted log-likelihood: -2.5744

    """
  with_tool(() => {
    expect run_command("-", input: two_events) == CommandResult { stdout: expected }
  })
}

test "a single event has the same numbers as no events" with scenarios {
  input = full_panel
      .replace("\n", ",\" All\r\naround \"\n")
      .replace("score,\" All\r\naround \"", "score,event")
    + ",\"ALL\r\nAROUND\""
  expected = full_panel_report
    .replace("Judges: 2", "Judges: 2   Events: 1")
    .replace("score:", "score for All around:")
  with_tool(() => {
    expect run_command("--event event -", input: input) == CommandResult { stdout: expected }
  })
}

test "events are matched like names, and one may have a single score" with scenarios {
  input = """
    Apparatus,judge,routine,score
     Beam ,Alvarez,Mia,8.6
    Beam,Brandt,Mia,8.3
    Floor,Brandt,Ines,8.9
    beam,Chen,Mia,8.8
    Beam,Alvarez,Noor,7.9
    FLOOR,Dube,Ines,9.0
    Beam,Brandt,Noor,7.4
    Beam,Dube,Noor,7.7
    BEAM,Chen,Noor,8.0
    Floor,Alvarez,Mia,8.1
    floor ,Chen,Mia,8.5
    Floor,Dube,Mia,8.3
    Vault,Chen,Sara,9.3
    """
  expected = """
    Scores: 13   Routines: 5   Judges: 4   Events: 3

    Source    Variance  Std. dev.   Share
    Routines   0.34167    0.58453   86.5%
    Judges    0.040082    0.20021   10.1%
    Noise     0.013462    0.11602    3.4%
    Total      0.39522    0.62866  100.0%

    Mean score for Beam: 8.155 (standard error 0.428)
    Mean score for Floor: 8.647 (standard error 0.429)
    Mean score for Vault: 9.072 (standard error 0.607)
    The fit converged. Restricted log-likelihood: -2.0109

    """
  with_tool(() => {
    expect run_command("--event apparatus -", input: input) == CommandResult { stdout: expected }
  })
}

test "judges in several events separate what no event does alone" with scenarios {
  input = """
    judge,routine,score,event
    A,1,8.6,beam
    B,1,8.1,beam
    A,1,9.2,floor
    B,1,8.84,floor
    A,1,9.4,vault
    A,2,8.7,vault
    """
  expected = """
    Scores: 6   Routines: 4   Judges: 2   Events: 3

    Source    Variance  Std. dev.   Share
    Routines    0.2401       0.49   71.7%
    Judges        0.09        0.3   26.9%
    Noise       0.0049       0.07    1.5%
    Total        0.335    0.57879  100.0%

    Mean score for beam: 8.350 (standard error 0.536)
    Mean score for floor: 9.020 (standard error 0.536)
    Mean score for vault: 8.841 (standard error 0.411)
    The fit converged. Restricted log-likelihood: -1.0901

    """
  with_tool(() => {
    expect run_command("--event event -", input: input) == CommandResult { stdout: expected }
  })
}

test "groups within an event are pointed out" with scenarios {
  input = """
    judge,routine,score,event
    A,1,8.0,bars
    B,1,8.2,bars
    A,2,7.5,bars
    B,2,7.4,bars
    C,3,8.6,bars
    D,3,8.4,bars
    C,4,7.7,bars
    D,4,7.8,bars
    A,1,9.1,floor
    B,1,9.0,floor
    A,2,8.5,floor
    B,2,8.8,floor
    """
  expected = """
    Scores: 12   Routines: 6   Judges: 4   Events: 2

    Source    Variance  Std. dev.   Share
    Routines   0.16542    0.40671   90.8%
    Judges           0          0    0.0%  boundary estimate
    Noise     0.016667     0.1291    9.2%
    Total      0.18208    0.42671  100.0%

    Mean score for bars: 7.950 (standard error 0.208)
    Mean score for floor: 8.850 (standard error 0.295)
    The fit converged. Restricted log-likelihood: -1.5252

    The judge variance is a boundary estimate: the best fit puts it at zero, the
    lowest value allowed. That doesn't show that the true variance is zero.

    The judges form 2 groups with no routine in common. The fit assumes that groups
    in the same event have the same mean.

    """
  with_tool(() => {
    expect run_command("--event event -", input: input) == CommandResult { stdout: expected }
  })
}
