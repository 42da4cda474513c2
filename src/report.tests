import ./meets { meet_of }

// The report, with its notes unwrapped.
fn report_of(words: Str) -> Text {
  meet = meet_of(words)
  text(meet, estimate.estimate(meet, 200)).words().list().join(" ")
}

test "a tiny variance isn't shown as 0, or called a boundary estimate" {
  page = report_of("A1=9 B1=7 A2=3.001 B2=3")
  expect page.contains("Judges 0.001 0.031623 <0.1% Noise")
  expect not page.contains("boundary")
}

test "equal scores have three boundary estimates, and no shares" {
  page = report_of("A1=9.1 B1=9.1 A2=9.1 B2=9.1")
  expect page.count("0 0 - boundary estimate") == 3
  expect page.contains("Mean score: 9.1 The fit is exact")
}

test "an exact fit is explained" {
  page = report_of("A1=9 B1=8 A2=7 B2=6")
  expect page.contains("Noise 0 0 0.0% boundary estimate")
  expect page.contains("The noise variance is a boundary estimate")
  expect page.contains("with nothing left over")
}

test "a tie, separate groups and a repeated score are each pointed out" {
  expect report_of("A4=0 C3=0 E0=1 D0=2 A3=1 E2=2").contains("Warning: a different split")
  expect report_of("A1=9 B1=8 A2=7 B2=4 C3=5 D3=3").contains("The judges form 2 groups")
  expect report_of("A1=9 B1=8 A2=7 B1=6 B2=4").contains("Line 5 is the first on which")
}
