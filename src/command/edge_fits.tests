// What the command shows of boundary estimates, ties and exact fits.
import server/scenarios { CommandResult, run_command }
import ../main { event_header, header, summary_line, with_tool }

test "a variance at zero is called a boundary estimate" with scenarios {
  input = "{header}Ann,1,9\nBo,1,8\nAnn,2,6\nBo,2,7\nAnn,3,3\nBo,3,3\n"
  expected = """
    Scores: 6   Routines: 3   Judges: 2

    Source    Variance  Std. dev.   Share
    Routines    7.5833     2.7538   95.8%
    Judges           0          0    0.0%  boundary estimate
    Noise      0.33333    0.57735    4.2%
    Total       7.9167     2.8137  100.0%

    Mean score: 6.00 (standard error 1.61)
    The fit converged. Restricted log-likelihood: -9.0835

    The judge variance is a boundary estimate: the best fit puts it at zero, the
    lowest value allowed. That doesn't show that the true variance is zero.

    """
  with_tool(() => {
    expect run_command("-", input: input) == CommandResult { stdout: expected }
  })
}

test "where a range of splits ties, the warning names its far end" with scenarios {
  input = "{header}A,Mia,8.7\nB,Mia,8.2\nC,Mia,9.2\nA,Noor,7.7\n"
  expected = """
    Scores: 4   Routines: 2   Judges: 3

    Source    Variance  Std. dev.   Share
    Routines   0.33333    0.57735   57.1%
    Judges           0          0    0.0%  boundary estimate
    Noise         0.25        0.5   42.9%
    Total      0.58333    0.76376  100.0%

    Mean score: 8.283 (standard error 0.493)
    The fit converged. Restricted log-likelihood: -3.4198

    The judge variance is a boundary estimate: the best fit puts it at zero, the
    lowest value allowed. That doesn't show that the true variance is zero.

    Warning: a different split fits these scores just as well, with variances of 0.5
    for routines, 0.25 for judges and 0 for noise. It takes more scores to choose
    between them.

    """
  with_tool(() => {
    expect run_command("-", input: input) == CommandResult { stdout: expected }
  })
}

test "events and judges alone can give an exact fit, in separate groups too" with scenarios {
  input = """
    judge,routine,score,event
    A,Mia,8.6,beam
    B,Mia,8.2,beam
    A,Noor,8.6,beam
    B,Mia,9.0,floor
    C,Mia,9.5,floor
    D,Mia,9.1,vault
    E,Noor,9.4,vault
    """
  expected = """
    Scores: 7   Routines: 5   Judges: 5   Events: 3

    Source    Variance  Std. dev.   Share
    Routines         0          0    0.0%  boundary estimate
    Judges    0.061667    0.24833  100.0%
    Noise            0          0    0.0%  boundary estimate
    Total     0.061667    0.24833  100.0%

    Mean score for beam: 8.500 (standard error 0.143)
    Mean score for floor: 9.300 (standard error 0.143)
    Mean score for vault: 9.250 (standard error 0.176)
    The fit is exact, so the restricted likelihood has no upper limit.

    The routine variance is a boundary estimate: the best fit puts it at zero, the
    lowest value allowed. That doesn't show that the true variance is zero.

    The noise variance is a boundary estimate: the best fit puts it at zero, the
    lowest value allowed. That doesn't show that the true variance is zero.

    Routines and judges account for these scores with nothing left over, which is
    rare in real judging. Check that no scores were copied or worked out from
    others. The estimates are the limit of the fit as the noise goes to zero.

    The judges form 3 groups with no routine in common. The fit assumes that groups
    in the same event have the same mean.

    """
  with_tool(() => {
    expect run_command("--event event -", input: input) == CommandResult { stdout: expected }
  })
}

test "routines alone can give an exact fit, with a mean for each event" with scenarios {
  input = """
    judge,routine,score,event
    A,Mia,8.6,beam
    B,Mia,8.6,beam
    C,Mia,8.6,beam
    A,Noor,7.9,beam
    B,Ines,8.1,beam
    A,Mia,9.3,floor
    C,Noor,8.8,floor
    B,Noor,8.8,floor
    """
  expected = """
    Scores: 8   Routines: 5   Judges: 3   Events: 2

    Source    Variance  Std. dev.   Share
    Routines   0.12833    0.35824  100.0%
    Judges           0          0    0.0%  boundary estimate
    Noise            0          0    0.0%  boundary estimate
    Total      0.12833    0.35824  100.0%

    Mean score for beam: 8.200 (standard error 0.207)
    Mean score for floor: 9.050 (standard error 0.253)
    The fit is exact, so the restricted likelihood has no upper limit.

    The judge variance is a boundary estimate: the best fit puts it at zero, the
    lowest value allowed. That doesn't show that the true variance is zero.

    The noise variance is a boundary estimate: the best fit puts it at zero, the
    lowest value allowed. That doesn't show that the true variance is zero.

    Routines and judges account for these scores with nothing left over, which is
    rare in real judging. Check that no scores were copied or worked out from
    others. The estimates are the limit of the fit as the noise goes to zero.

    """
  with_tool(() => {
    expect run_command("--event event -", input: input) == CommandResult { stdout: expected }
  })
}

test "scores that differ only between events have three boundary estimates" with scenarios {
  input = """
    judge,routine,score,event
    A,1,8,beam
    B,1,8,beam
    A,2,8,beam
    B,2,8,beam
    A,1,8.5,floor
    B,1,8.5,floor
    A,2,8.5,floor
    B,2,8.5,floor
    """
  expected = """
    Scores: 8   Routines: 4   Judges: 2   Events: 2

    Source    Variance  Std. dev.  Share
    Routines         0          0      -  boundary estimate
    Judges           0          0      -  boundary estimate
    Noise            0          0      -  boundary estimate
    Total            0          0      -

    Mean score for beam: 8
    Mean score for floor: 8.5
    The fit is exact, so the restricted likelihood has no upper limit.

    The routine variance is a boundary estimate: the best fit puts it at zero, the
    lowest value allowed. That doesn't show that the true variance is zero.

    The judge variance is a boundary estimate: the best fit puts it at zero, the
    lowest value allowed. That doesn't show that the true variance is zero.

    The noise variance is a boundary estimate: the best fit puts it at zero, the
    lowest value allowed. That doesn't show that the true variance is zero.

    Routines and judges account for these scores with nothing left over, which is
    rare in real judging. Check that no scores were copied or worked out from
    others. The estimates are the limit of the fit as the noise goes to zero.

    """
  with_tool(() => {
    expect run_command("--event event -", input: input) == CommandResult { stdout: expected }
  })
}

// Each of 30 events has one routine and two judges, one of whom goes on to the next event. The last
// two marks are for a second routine in the first event, by judges X and Y.
fn chain_file(marks: Str) -> Text {
  points = marks.words().list()
  var file = copy event_header
  for at, mark in points[..60] { file.add("{(at + 1) / 2},1,{mark},{at / 2}\n") }
  "{file}X,2,{points[60]},0\nY,2,{points[61]},0\n"
}

const chain_marks = """
  6.7 1.7 2.8 6.8 5.5 3.3 8.0 2.6 7.8 2.1 7.1 6.3 8.8 3.7 0.9 6.4 0.1 9.6 2.2 3.0 0.9 9.2 4.0 3.5
  0.7 0.2 2.8 9.4 5.4 9.8 9.3 7.8 0.1 8.7 3.4 3.8 8.5 2.9 5.9 4.7 8.2 9.0 6.0 7.1 0.9 7.5 7.1 5.6
  3.8 0.3 2.5 6.5 8.7 4.7 8.4 4.9 1.7 1.5 6.8 6.5 5.2 4.0
  """

const other_chain_marks = """
  3.7 9.9 0.3 9.1 10.0 0.4 0.0 8.6 5.4 8.0 2.0 2.7 6.7 2.5 5.4 6.9 3.1 4.5 1.1 3.7 5.0 0.9 9.6 0.9
  8.1 9.1 9.4 1.9 4.8 0.8 2.1 6.5 8.3 2.2 5.9 4.4 2.3 7.0 7.8 0.9 9.5 1.7 3.2 6.6 6.5 4.7 4.6 3.6
  0.5 5.5 2.4 9.3 6.7 7.7 8.5 1.1 6.7 6.0 7.5 1.9 8.0 0.5
  """

test "a chain of events with a repeated score is an exact fit" with scenarios {
  (input, variance) = each(
    (chain_file(chain_marks) + "Y,2,4.0,0\n", "159.58"),
    (chain_file(other_chain_marks) + "Y,2,0.5,0\n", "141.43"),
  )
  expected = summary_line(
    "63 scores within 30 events",
    "0% comes from routines, 100% from judges and 0% from noise. The routine variance is a "
      + "boundary estimate of zero. The noise variance is a boundary estimate of zero. The fit is "
      + "exact, and is the limit as the noise goes to zero",
  )
  with_tool(() => {
    expect run_command("--summary --event event -", input: input) == expected
    expect run_command("--event event -", input: input).stdout.contains("Judges      {variance} ")
  })
}

test "a chain of events with no repeated score is all noise" with scenarios {
  means = """
    4.40 4.80 4.40 5.30 4.95 6.70 6.25 3.65 4.85 2.60 5.05 3.75 0.45 6.10 7.60 8.55 4.40 3.60 5.70
    5.30 8.60 6.55 4.20 6.35 2.05 4.50 6.70 6.65 1.60 6.65
    """
  var mean_lines = List<Text>()
  for event, mean in means.words().list() {
    error = if event == 0 { "1.53" } else { "2.17" }
    mean_lines.push("Mean score for {event}: {mean} (standard error {error})")
  }

  expected = """
    Scores: 62   Routines: 31   Judges: 33   Events: 30

    Source    Variance  Std. dev.   Share
    Routines         0          0    0.0%  boundary estimate
    Judges           0          0    0.0%  boundary estimate
    Noise       9.4189      3.069  100.0%
    Total       9.4189      3.069  100.0%

    {mean_lines.join("\n")}
    The fit converged. Restricted log-likelihood: -92.0333

    The routine variance is a boundary estimate: the best fit puts it at zero, the
    lowest value allowed. That doesn't show that the true variance is zero.

    The judge variance is a boundary estimate: the best fit puts it at zero, the
    lowest value allowed. That doesn't show that the true variance is zero.

    The judges form 2 groups with no routine in common. The fit assumes that groups
    in the same event have the same mean.

    """
  with_tool(() => {
    expect run_command("--event event -", input: chain_file(chain_marks))
      == CommandResult { stdout: expected }
  })
}
