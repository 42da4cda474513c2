import csv
import ./meets { Entry, Row, full_panel_as, meet_from, meet_of, season_from }

// Puts a page on one line, with single spaces, so that it doesn't matter where a note wraps.
fn unwrapped(page: Str) -> Text { page.words().list().join(" ") }

fn report_on(meet: Meet) -> Text { unwrapped(text(meet, estimate.estimate(meet, 200))) }

fn report_of(words: Str) -> Text { report_on(meet_of(words)) }

test "a tiny variance isn't shown as 0, or called a boundary estimate" {
  page = report_of("A1=9 B1=7 A2=3.001 B2=3")
  expect page.contains("Judges 0.001 0.031623 <0.1% Noise")
  expect not page.contains("boundary")
}

test "equal scores have three boundary estimates, and no shares" {
  page = report_of("A1=9.1 B1=9.1 A2=9.1 B2=9.1")
  expect page.count("0 0 - boundary estimate") == 3
  expect page.contains("Mean score: 9.1 The fit is exact")
}

test "scores that are all written as -0 have a mean of 0" {
  expect report_of("A1=-0 B1=-0 A2=-0").contains("Mean score: 0 The fit is exact")
}

test "a tiny standard error isn't shown as 0" {
  page = report_of("A1=1.09e-100 B1=1.08e-100 A2=1.07e-100 B2=1.04e-100 A3=1.05e-100 B3=1.03e-100")
  expect page.contains("Mean score: 1.0600e-100 (standard error 1.63e-102)")
}

test "an exact fit is explained" {
  page = report_of("A1=9 B1=8 A2=7 B2=6")
  expect page.contains("Noise 0 0 0.0% boundary estimate")
  expect page.contains("The noise variance is a boundary estimate")
  expect page.contains("with nothing left over")
}

test "a tie, separate groups and a repeated score are each pointed out" {
  expect report_of("A4=0 C3=0 E0=1 D0=2 A3=1 E2=2").contains("Warning: a different split")
  expect report_of("A1=9 B1=8 A2=7 B2=4 C3=5 D3=3").contains("The judges form 2 groups")
  expect report_of("A1=9 B1=8 A2=7 B1=6 B2=4").contains("Line 5 is the first on which")
}

// Reads the rows after a small, complete panel, which ends on line 5.
fn report_after_panel(rows: Str) -> Text {
  report_on(scores.parse("judge,routine,score,note\nA,1,9,\nB,1,8,\nA,2,7,\nB,2,4,\n{rows}"))
}

test "a note that isn't closed can't take the next score unnoticed" {
  expect report_after_panel("A,3,5,\"fell, twice\nB,3,3,\"\n").contains("Line 6 ")
}

test "each row that could hide others is named, even the header" {
  meet = scores.parse(
    "judge,routine,score,\"a,\nb\"\nA,1,9,\"a\nb\"\nB,1,8,\nA,2,7,\"fell,\ntwice\"\nB,2,4,\n"
  )
  expect meet.doubtful_lines == [1, 6]
  expect report_on(meet).ends_with(
    "the scores after it weren't counted. Line 1 has such a cell. Line 6 has such a cell."
  )
}

// Every way to put one stray quote in a row that's regular, short, or has a comma too many.
fn rows_with_a_quote(judge: Str) -> List<Text> {
  var found = List<Text>()
  for row in ["{judge},3,5,x", "{judge},3,5", "{judge},3,5,x,y", "{judge},Li,J,5,x"] {
    for at, cell in row.split(',').list() {
      for stray in ["\"", "\"{cell}", "{cell}\""] {
        var cells: List<Text> = row.split(',').map(each => copy each)
        cells[at] = stray
        found.push(cells.join(","))
      }
    }
  }

  found
}

test "whatever quotes stray into two rows, both are counted or a line is named" {
  between = each("", "C,3,4\n", "C,3,4,\n")
  for first in rows_with_a_quote("A") {
    for second in rows_with_a_quote("B") {
      page = report_after_panel("{first}\n{between}{second}\n") catch e {
        expect e is scores.BadLine(_) | csv.ParseError(_)
        continue
      }

      expect page.contains("Scores: {6 + between.count("\n")} ") or page.contains("Line 6 ")
    }
  }
}

test "separate groups are counted, in an exact fit too" {
  expect report_of("A1=9 B1=9 A2=8 C3=5 D4=3").contains("The judges form 3 groups")
}

test "with events, groups are pointed out only if an event has several" {
  expect not report_of("A1=9 B1=8 A2=7 B2=4 | C1=5 D1=3").contains("groups")
  expect report_of("A1=9 B1=8 A2=7 C3=4 | D1=5 E1=3").ends_with(
    "The judges form 3 groups with no routine in common. "
      + "The fit assumes that groups in the same event have the same mean."
  )
}

test "a routine's name in two events isn't a repeat" {
  expect not report_of("A1=9 B1=8 A2=7 B2=4 | A1=5 B1=3").contains("again")
  expect report_of("A1=9 B1=8 A2=7 B2=4 | A1=5 A1=3").contains("Line 7 is the first on which")
}

test "an event's name stays on its line, and can't control the terminal" {
  expect on_one_line("a\r\nb\n\nc\rd\te\u{1b}[0mf\u{85}g\u{2028}h\u{202e}é")
    == "a b  c d e [0mf g h é"
}

test "only a share that would round to 0 is shown as a limit" {
  expect [0.0, 0.049, 0.051, 100.0].map(variance => share(variance, 100.0))
    == ["0.0%", "<0.1%", "0.1%", "100.0%"]
}

test "the tie warning gives the other split" {
  page = report_of("B1=1 A1=1 A2=0 C0=2 B2=1")
  expect page.contains("Routines 0.065724 0.25637 11.4% Judges 0.27815 0.5274 48.1%")
  expect page.contains("0.27815 for routines, 0.065724 for judges and 0.23419 for noise")
}

test "a tie over which small variance is at zero is warned of" {
  // Swapping judges with routines gives the same meet, so neither can be the one that's at zero.
  page = report_of("A1=3 A1=17 A2=14 F4=27 F4=13 G4=16")
  expect page.count("variance is a boundary estimate") == 1
  expect page.contains("Warning: a different split")
}

// Reads the page as an official would, and compares it with the estimate.
test "every mix of zeros is shown, marked and explained, at any scale" {
  (marks, zeros) = each(
    ("9 8 7 4 5 3", [false, false, false]),
    ("9 3 8 4 10 2", [true, false, false]),
    ("9 8 6 7 3 3", [false, true, false]),
    ("9 8 7 6 4 3", [false, false, true]),
    ("1 2 2 1 1 1", [true, true, false]),
    ("9 8 9 8 9 8", [true, false, true]),
    ("9 9 8 8 5 5", [false, true, true]),
    ("9 9 9 9 9 9", [true, true, true]),
  )
  exponent = each(-99, -20, -4, 0, 7, 98)
  cells = ["A1", "B1", "A2", "B2", "A3", "B3"]
  points = marks.words().list()
  meet = meet_of(List.filled_by(6, at => "{cells[at]}={points[at]}e{exponent}").join(" "))
  found = estimate.estimate(meet, 200)
  page = text(meet, found)
  expect_summary_agrees(meet, found)

  for at, (name, noun) in [("Routines", "routine"), ("Judges", "judge"), ("Noise", "noise")] {
    variance = found.variances[at]
    line = page.lines()[3 + at]
    words = line.words().list()
    expect (variance == 0.0) == zeros[at] and words[0] == name
    expect reads_as(words[1], variance) and reads_as(words[2], variance.sqrt())
    expect line.ends_with("  boundary estimate") == zeros[at]
    expect page.count("The {noun} variance is a boundary estimate") == Int(zeros[at])
  }
}

test "the mean reads back to the third digit of its standard error, at any scale" {
  (origin, exponent) = (each(0, -6, 1000, 1_000_000_000), each(-100, -99, -98, -20, 0, 7, 90))
  meet = full_panel_as(mark => "{origin + mark}e{exponent}")
  mean = estimate.estimate(meet, 200).means[0]
  words = mean_text(mean).trim_suffix(")").words().list()
  for (word, value) in [(words[0], mean.value), (words[3], mean.error)] {
    expect word.to_float() is some(shown) and shown.is_near(value, 0.005 * mean.error)
  }
}

// A 0 has to match exactly.
fn reads_as(word: Str, value: F64) -> Bool {
  word.to_float() is some(shown) and shown.is_near(value, 5.1e-5 * value)
}

fn summary_of(words: Str) -> Text {
  meet = meet_of(words)
  summary(meet, estimate.estimate(meet, 200))
}

test "the summary names a boundary estimate, but not a share that only rounds to 0" {
  expect summary_of("A1=9 B1=8 A2=6 B2=7 A3=3 B3=3")
    == "Of the variation in 6 scores, 96% comes from routines, 0% from judges and 4% from noise. "
      + "The judge variance is a boundary estimate of zero.\n"
  expect summary_of("A1=9 B1=7 A2=3.001 B2=3")
    == "Of the variation in 4 scores, 92% comes from routines, 0% from judges and 8% from noise.\n"
}

test "the summary of equal scores gives no percents" {
  ending = ", so there are no shares. The routine variance is a boundary estimate of zero. "
    + "The judge variance is a boundary estimate of zero. "
    + "The noise variance is a boundary estimate of zero. "
    + "The fit is exact, and is the limit as the noise goes to zero.\n"
  expect summary_of("A1=9.1 B1=9.1 A2=9.1 B2=9.1") == "There is no variation in 4 scores{ending}"
  expect summary_of("A1=8 B1=8 A2=8 B2=8 | A1=9 B1=9")
    == "There is no variation in 6 scores within 2 events{ending}"
}

test "the summary warns of a tie, and of each row that could hide others" {
  expect summary_of("B1=1 A1=1 A2=0 C0=2 B2=1")
    == "Of the variation in 5 scores, 11% comes from routines, 48% from judges and 41% from noise. "
      + "Warning: a different split fits these scores just as well.\n"

  meet = scores.parse(
    "judge,routine,score,note\nA,1,9,\"a,\nb\"\nB,1,8,\nA,2,7,\"fell,\ntwice\"\nB,2,4,\n"
  )
  found = estimate.estimate(meet, 200)
  expect summary(meet, found).ends_with("Line 2 has such a cell. Line 5 has such a cell.\n")
  expect_summary_agrees(meet, found)
}

test "the summary leaves out the notes on groups and repeated scores" {
  words = "A1=9 B1=8 A2=7 B2=4 A1=8 C3=5 D3=3" + each("", " | A1=6 B1=4")
  expect report_of(words).contains("groups") and report_of(words).contains("again")
  expect summary_of(words).ends_with("% from noise.\n")
}

test "the summary of a meet agrees with its report" (rows: List<Row>) {
  meet = meet_from(rows)
  found = estimate.estimate(meet, 200) catch _ { return }
  expect_summary_agrees(meet, found)
}

test "the summary of a season agrees with its report" (entries: List<Entry>) {
  meet = season_from(entries)
  found = estimate.estimate(meet, 200) catch _ { return }
  expect_summary_agrees(meet, found)
}

// Reads the line and the page side by side, as an official would.
fn expect_summary_agrees(meet: Meet, found: Estimate) {
  (line, page) = (summary(meet, found), text(meet, found))
  expect line.count("\n") == 1 and line.ends_with(".\n")
  expect line.contains(" in {page.words().list()[1]} scores")

  given = line.words().filter_map(word => (try word.strip_suffix("%")).to_int())
  shares = page.lines()[3..6]
    .filter_map(row => row.words().list()[3].trim_prefix("<").trim_suffix("%").to_float())
  expect given.size == shares.size and (given.is_empty() or given.sum() == 100)
  for at, percent in given { expect F64(percent).is_near(shares[at], 1.0) }

  for phrase in [
    "routine variance is a boundary estimate",
    "judge variance is a boundary estimate",
    "noise variance is a boundary estimate",
    "The fit is exact",
    "Warning: a different split",
    "Warning: a quoted cell",
  ] {
    expect line.contains(phrase) == unwrapped(page).contains(phrase)
  }
}
