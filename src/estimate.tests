import math
import random
import ./formula { AmbiguousScores }
import ./meets {
  Entry, Row, full_panel, full_panel_as, full_panel_split, meet_from, meet_of, season_from,
}
import ./textbook

fn estimate_of(words: Str) -> Estimate { estimate(meet_of(words), 200) }

type Outcome = fitted(Estimate) | inseparable | ambiguous

// A generated meet may be refused. If its search doesn't converge, the test fails.
fn outcome_of(meet: Meet) -> Outcome {
  if separation.refusal(meet.assignments()) is not none { return :inseparable }
  found = estimate(meet, 200) catch AmbiguousScores(_) { return :ambiguous }
  :fitted(found)
}

// Returns none if one meet is refused, and then expects the other to be refused in the same way.
fn estimates_of_both(one: Meet, other: Meet) -> (Estimate, Estimate)? {
  outcome = outcome_of(one)
  if outcome is :fitted(found) { return (found, estimate(other, 200)) }
  expect outcome_of(other) == outcome
  none
}

// A 0 has to match exactly.
fn Estimate.is_close_to(self, expected: [F64; 3]) -> Bool {
  [0, 1, 2].all(source => @variances[source].is_near(expected[source], 1e-6 * expected[source]))
}

test "a full panel gives the analysis of variance's estimates" {
  found = estimate_of(full_panel)
  expect found.is_close_to(full_panel_split)
  expect found.means[0].value.is_near(6.0, 1e-9)
  expect found.means[0].error.is_near((5.0 / 3.0 + 5.5 / 6.0 + 0.5 / 6.0).sqrt(), 1e-6)
}

test "the scores' unit and origin don't matter" {
  (unit, origin) = each((1e-90, 0.0), (1e90, 0.0), (1.0, 1e12), (-0.1, 10.0))
  found = estimate(full_panel_as(mark => "{origin + unit * F64(mark)}"), 200)
  expect found.is_close_to([5.0 * unit * unit, 5.5 / 3.0 * unit * unit, 0.5 * unit * unit])
}

test "a variance at 0 passes its sum of squares to the noise" {
  expect estimate_of("A1=9 B1=8 A2=6 B2=7 A3=3 B3=3").is_close_to([91.0 / 12.0, 0.0, 1.0 / 3.0])
  expect estimate_of("A1=9 A2=8 B1=6 B2=7 C1=3 C2=3").is_close_to([0.0, 91.0 / 12.0, 1.0 / 3.0])
  expect estimate_of("A1=1 B1=2 A2=2 B2=1").is_close_to([0.0, 0.0, 1.0 / 3.0])
}

test "a variance is 0 when its mean square just equals the noise's, and not when it's just above" {
  expect estimate_of("A1=9 B1=7 A2=3 B2=3").is_close_to([12.0, 0.0, 1.0])
  expect estimate_of("A1=9 B1=7 A2=3.001 B2=3").variances[1].is_near(0.001, 1e-6)
}

test "the noise can be 0 at a finite likelihood, if no score is left over to show it" {
  found = estimate_of("A2=-30.9 D5=-0.7 C5=3.4 C6=1.9")
  expect found.variances[2] == 0.0 and found.log_likelihood is not none
}

test "scores without noise give the sample variances of the effects" {
  found = estimate_of("A1=9.1 B1=9.3 A2=8.1 B2=8.3 A3=7.1 B3=7.3")
  expect found.is_close_to([1.0, 0.02, 0.0]) and found.log_likelihood is none
}

test "scores that one source decides leave the others at 0" {
  expect estimate_of("A1=9 B1=9 C1=9 A2=8 B3=7").is_close_to([1.0, 0.0, 0.0])
  expect estimate_of("A1=9 A2=9 A3=9 B1=8 C2=7").is_close_to([0.0, 1.0, 0.0])
  expect estimate_of("A1=9.1 B1=9.1 A2=9.1 B2=9.1").is_close_to([0.0, 0.0, 0.0])
  expect estimate_of("A1=0 B1=0 A2=0").is_close_to([0.0, 0.0, 0.0])
}

test "exact repeats in a nested panel leave both routines and judges to be estimated" {
  // Two judges of one routine differ by 1, so their variance is 1 / 2. Their mean is 1.5 from the
  // other routine's score, so twice the routine variance is 1.5² - 1.5 / 2.
  expect estimate_of("A0=1 A0=1 B0=2 C1=0").is_close_to([0.75, 0.5, 0.0])
  expect estimate_of("A0=1 A0=1 A1=2 B2=0").is_close_to([0.5, 0.75, 0.0])
  expect estimate_of("A0=1 A0=1 B0=3 C1=2").is_close_to([0.0, 1.0, 0.0])
  expect estimate_of("A0=1 A0=1 A1=3 B2=2").is_close_to([1.0, 0.0, 0.0])
}

test "an exact fit is the limit of fits with less and less noise" {
  exact = estimate_of("A1=9 B1=8 C1=6 A2=7 B2=6 B3=2 D4=5 E4=7")
  expect estimate_of("A1=9 B1=8.00000001 C1=6 A2=7 B2=6 B3=2 D4=5 E4=7").variances[0]
    .is_near(exact.variances[0], 1e-5)
}

test "scores that differ only between separate groups are refused" {
  expect estimate_of("A1=9 B1=9 A2=9 C3=7 D3=7") fails AmbiguousScores {}
}

fn expect_same_mean(found: Estimate, expected: textbook.Textbook, fraction: F64) {
  expect found.means.size == expected.means.size
  for event, mean in found.means {
    error = expected.mean_variances[event].sqrt()
    expect mean.value.is_near(expected.means[event], fraction * error)
    expect mean.error.is_near(error, fraction * error)
  }
}

// Checks the answer with the textbook's formula alone: no split near it or far from it does better.
fn expect_highest_likelihood(meet: Meet, found: Estimate) {
  log_likelihood = found.log_likelihood else return
  [routine, judge, noise] = found.variances
  best = textbook.evaluate(meet, routine, judge, noise) else panic("the best fit isn't singular")
  expect best.deviance.is_near(-2.0 * log_likelihood, 1e-7)
  expect_same_mean(found, best, 1e-7)
  if found.rival is some(rival) {
    tied = textbook.evaluate(meet, rival[0], rival[1], rival[2]) else panic("nor is its rival")
    expect tied.deviance.is_near(best.deviance, 1e-7)
    expect [0, 1, 2].any(at => not rival[at].is_near(found.variances[at], 1e-3 * rival[at]))
  }

  total = routine + judge + noise
  choices = found.variances.map(variance => [
    0.0,
    variance * 0.999,
    variance,
    variance * 1.001,
    total * 0.001,
    total * 0.1,
    total,
    routine,
    judge,
    noise,
  ])
  for a in choices[0] {
    for b in choices[1] {
      for c in choices[2] {
        other = textbook.evaluate(meet, a, b, c) else continue
        expect other.deviance >= best.deviance - 1e-8
      }
    }
  }
}

test "no other variances have a higher likelihood" (first: [Row; 4], rest: List<Row>) {
  meet = meet_from(first[..] + rest.first_items(8))
  :fitted(found) = outcome_of(meet) else return
  expect_highest_likelihood(meet, found)
}

test "no other variances have a higher likelihood in a meet with events" (
  first: [Entry; 6],
  rest: List<Entry>,
) {
  meet = season_from(first[..] + rest.first_items(10))
  :fitted(found) = outcome_of(meet) else return
  expect_highest_likelihood(meet, found)
}

test "no other variances have a higher likelihood in a meet with uneven panels" {
  var rng = random.new(each(1, 2, 3)), text = "judge,routine,score\n"
  severities = List.filled_by(7, _ => 0.2 * rng.normal())
  for routine in 0..12 {
    quality = 13.0 + 0.8 * rng.normal()
    for judge in rng.sample([0, 1, 2, 3, 4, 5, 6], rng.between(1, 6)) {
      points = quality - severities[judge] + 0.15 * rng.normal()
      text.add("{judge},{routine},{points.to_fixed(2)}\n")
    }
  }

  meet = scores.parse(text)
  found = estimate(meet, 200)
  expect found.log_likelihood is not none
  expect_highest_likelihood(meet, found)
}

test "a rival is a different split with the same likelihood" {
  meet = meet_of(
    each("A4=0 C3=0 E0=1 D0=2 A3=1 E2=2", "B1=1 A1=1 A2=0 C0=2 B2=1", "A3=1 B5=1 A2=3 A5=2")
  )
  found = estimate(meet, 200)
  expect found.rival is not none and found.log_likelihood is not none
  expect_highest_likelihood(meet, found)
}

test "if one source decides every score, each routine or judge counts once toward the mean" {
  found = estimate_of(each("A1=9 B1=9 C1=9 A2=8 B3=4", "A1=9 A2=9 A3=9 B1=8 C2=4"))
  expect found.means[0].value == 7.0
  expect found.means[0].error.is_near((7.0 / 3.0).sqrt(), 1e-12)
}

type Level = Int where 0 <= it <= 5

test "an exact fit is the textbook's best as the noise vanishes" (
  first: [Row; 4],
  rest: List<Row>,
  qualities: [Level; 4],
  leniencies: [Level; 4],
) {
  (routine_weight, judge_weight) = each((1, 1), (1, 0), (0, 1))
  meet = meet_from((first[..] + rest.first_items(8)).map(row => Row {
    ..row,
    points: routine_weight * qualities[row.routine] + judge_weight * leniencies[row.judge],
  }))

  expect_limit_of_textbook(meet)
}

test "an exact fit with events is the textbook's best as the noise vanishes" (
  first: [Entry; 6],
  rest: List<Entry>,
  qualities: [Level; 12],
  leniencies: [Level; 4],
) {
  (routine_weight, judge_weight) = each((1, 1), (1, 0), (0, 1))
  meet = season_from((first[..] + rest.first_items(10)).map(entry => Entry {
    ..entry,
    points: 4 * entry.event
      + routine_weight * qualities[4 * entry.event + entry.routine]
      + judge_weight * leniencies[entry.judge],
  }))

  expect_limit_of_textbook(meet)
}

// The textbook's formula needs some noise, so it's given a trace of it.
fn expect_limit_of_textbook(meet: Meet) {
  :fitted(found) = outcome_of(meet) else return
  [routine, judge, noise] = found.variances
  if found.log_likelihood is not none or routine + judge == 0.0 { return }

  expect noise == 0.0
  trace_of_noise = 1e-8 * (routine + judge)
  best = textbook.evaluate(meet, routine, judge, trace_of_noise) else panic("there's noise")
  expect_same_mean(found, best, 1e-4)
  for a in [routine * 0.01, routine * 0.98, routine, routine * 1.02, routine + judge] {
    for b in [judge * 0.01, judge * 0.98, judge, judge * 1.02, routine + judge] {
      other = textbook.evaluate(meet, a, b, trace_of_noise) else panic("there's noise")
      expect other.deviance >= best.deviance - 1e-5
    }
  }
}

test "a lower limit on the steps gives the same answer, or none" {
  meet = meet_of(
    each(
      "A1=9 B1=8 A2=6 B2=7 A3=3 B3=3",
      "A1=9.1 B1=9.3 A2=8.1 B2=8.3 A3=7.1 B3=7.3",
      "C4=-0.5 F1=20.2 A2=0.2 D4=0.1 E0=0.4 D5=-1.9",
    )
  )
  answer = estimate(meet, 200)
  var answered = 0
  for limit in 1..=30 {
    found = estimate(meet, limit) catch search.NotConverged(_) { continue }
    expect found == answer
    answered += 1
  }

  expect 0 < answered < 30
}

test "the higher peak is found where only a few starts lead to it" {
  (words, lower_peak) = each(
    ("D2=-94 A1=292 D1=286 C2=-91 B2=-95 E0=-198 D0=-194 C1=290 D0=-194", [65288.0, 0.0, 6.3333]),
    (
      "D4=-0.01 D3=0.52 C3=-2.14 C3=-1.69 C3=-1.55 D4=-0.51 E1=9.14 B4=-1.20",
      [0.2315, 25.812, 0.10501],
    ),
    ("B0=58.37 B0=59.21 C4=57.62 E2=84.06 B3=59.29 C0=61.36", [0.0, 203.19, 2.5084]),
  )
  meet = meet_of(words)
  found = estimate(meet, 200)
  lower =
    textbook.evaluate(meet, lower_peak[0], lower_peak[1], lower_peak[2]) else panic("there's noise")
  expect found.log_likelihood is some(value) and value > -lower.deviance / 2.0 + 0.2
  expect_highest_likelihood(meet, found)
}

test "the higher peak is found where the grid shows only the lower" {
  (words, higher_peak) = each(
    // Repeats agree so well that both peaks are off the grid.
    (
      "A0=23 B0=0 C0=10.6 D1=110.5 C2=0 E3=8.5 E4=23.1 E3=8.3 C0=10.5 F0=26.1 D1=110.4",
      [1748.7, 150.98, 0.01],
    ),
    // Both peaks are in one hollow, whose other grid points are too steep to be starts.
    (
      "E1=-0.7 A4=6.5 D3=1.8 E3=0.6 A4=6.6 E0=-2.5 E3=0.7 E0=-2.5 D3=1.4 D3=1.8 E1=-0.8 E1=-0.7 "
        + "A4=6.4 E1=-0.7 E1=-0.6 G9=-0.7 J5=6.5 I8=1.8 I9=0.6 J5=6.6 F9=-2.5 I9=0.7 F9=-2.5 "
        + "I8=1.4 I8=1.6 G9=-0.9 G9=-0.9 J5=6.4 G9=-0.7 G9=-0.6",
      [2.3207, 8.7627, 0.016433],
    ),
  )
  found = estimate_of(words)
  for source, variance in higher_peak {
    expect found.variances[source].is_near(variance, 1e-4 * variance)
  }

  expect_highest_likelihood(meet_of(words), found)
}

test "scores fit exactly if they miss by their last bit, but not by their fourteenth digit" {
  expect estimate_of("A1=9 B1=9.000000000000002 A2=7 B2=7").is_close_to([2.0, 0.0, 0.0])
  expect estimate_of("A1=9 B1=9.000000000000002 A2=9 B2=9").is_close_to([0.0, 0.0, 0.0])
  expect estimate_of("A1=9 B1=8 A2=7 B2=6.0000000000002").variances[2] > 0.0
}

test "scores that differ only between events have three zeros, and aren't refused" {
  found = estimate_of("A1=8.1 B1=8.1 A2=8.1 C3=8.1 | A1=9.3 B1=9.3 | D1=7")
  expect found.is_close_to([0.0, 0.0, 0.0]) and found.log_likelihood is none
  expect found.means == [8.1, 9.3, 7.0].map(value => Mean { value, error: 0.0 })
}

test "scores that differ only between events and separate groups are refused" {
  expect estimate_of("A1=9 B1=9 A2=9 C3=7 D3=7 | A1=5.1 C2=3.1") fails AmbiguousScores {}
}

test "if events and judges decide every score, judges are compared only where events link them" {
  // A, B and C are at 0, -1 and -5, and D and E at 0 and 2.
  found = estimate_of("A1=9 B1=8 A2=9 | B1=6.1 C1=2.1 | D1=3 E2=5")
  expect found.is_close_to([0.0, 16.0 / 3.0, 0.0]) and found.log_likelihood is none
  for event, (value, variance) in [(7.0, 16.0 / 9.0), (5.1, 16.0 / 9.0), (4.0, 16.0 / 6.0)] {
    expect found.means[event].value.is_near(value, 1e-12)
    expect found.means[event].error.is_near(variance.sqrt(), 1e-12)
  }
}

test "judges can get all the variance at a finite likelihood, if no score is left to say otherwise" {
  meet = meet_of("A1=9.1 B1=5.3 C2=7.7 | A1=8.2 D2=6.9")
  found = estimate(meet, 200)
  expect found.variances[0] == 0.0 and found.variances[2] == 0.0
  expect found.log_likelihood is not none
  expect_highest_likelihood(meet, found)
}

test "an event is split only if its own scores are in several groups" {
  expect not estimate_of("A1=9 B1=8 A2=7 B2=4 | C1=5 D1=3").has_split_event
  expect not estimate_of("A1=9 B1=8 A2=7 C3=4 | B1=5 C1=3").has_split_event
  expect estimate_of("A1=9 B1=8 A2=7 C3=4 | B1=5 D1=3").has_split_event
}

test "adding to one event's scores moves its mean, and nothing else" (
  first: [Entry; 6],
  rest: List<Entry>,
) {
  meet = season_from(first[..] + rest.first_items(10))
  (moved_event, amount) = (each(0, meet.event_count() - 1), each(0.1, -1e6))
  var moved = copy meet
  for edit score in moved.scores {
    if score.assignment.event == moved_event { score.points += amount }
  }

  (before, after) = estimates_of_both(meet, moved) else return
  expect after.is_close_to([before.variances[0], before.variances[1], before.variances[2]])
  expect (after.rival is none) == (before.rival is none)
  expect (after.log_likelihood else 1e9).is_near(before.log_likelihood else 1e9, 1e-9)
  for event, mean in before.means {
    expected = mean.value + if event == moved_event { amount } else { 0.0 }
    expect after.means[event].value.is_near(expected, 1e-9 + 1e-6 * mean.error)
    expect after.means[event].error.is_near(mean.error, 1e-6 * mean.error)
  }
}

// The largest gap between the shares of two splits.
fn gap_between(one: [F64], other: [F64]) -> F64 {
  gaps = [0, 1, 2].map(at => (one[at] / math.sum(one) - other[at] / math.sum(other)).abs())
  gaps.max_by(gap => gap) else panic("there are three gaps")
}

// In each event, a panel scores one routine, and a judge who gave it the panel's mean scores a
// second. That fixes the sum of the judge variance and the noise, and the variance of the last
// score given the others. Two equations leave a range of splits, which ends where a variance
// reaches 0.
test "a rival is the furthest end of a range of ties" {
  set_time_limit(120s)
  var rng = random.new(1)
  for _ in 0..150 {
    (panel, event_count) = ([3, 3, 5, 11][rng.below(4)], [1, 1, 2, 12][rng.below(4)])
    is_mirrored = rng.below(2) == 0  // Judges and routines change places.
    marks = List.filled_by(panel, judge => F64(judge - panel / 2))
    sum = math.dot(marks, marks) / F64(panel - 1)
    last = sum.sqrt() * 10.0.pow([1.0, 4.0][rng.below(2)] * rng.float() - 0.5)

    var rows = List<Text>()
    for event in 0..event_count {
      var seats = List.filled_by(panel, judge => (judge, 0, marks[judge]))
      seats.push((panel / 2, 1, last))
      for (one, other, points) in seats {
        (judge, routine) = if is_mirrored { (other, one) } else { (one, other) }
        rows.push("{event}.{judge},{routine},{points},{event}\n")
      }
    }

    rng.shuffle(edit rows)
    found = estimate(scores.parse("judge,routine,score,event\n{rows.join("")}", "event"), 200)

    // Along the range, twice the routine variance is last² - 2 noise + bend × noise².
    bend = F64(panel - 1) / F64(panel) / sum
    without_judges = (last * last - 2.0 * sum + bend * sum * sum) / 2.0
    var ends = [[last * last / 2.0, sum, 0.0], [without_judges, 0.0, sum]]
    if without_judges < 0.0 {
      noise = (1.0 - (1.0 - bend * last * last).sqrt()) / bend
      ends[1] = [0.0, sum - noise, noise]
    }

    for edit end in ends {
      if is_mirrored { end.swap(0, 1) }
    }

    rival = found.rival else panic("a range of splits ties")
    other = Estimate { ..found, variances: rival }
    expect ends.any(end => other.is_close_to(end))
    shown = found.variances.map(variance => F64(variance))
    gap = gap_between(shown, rival.map(variance => F64(variance)))
    expect ends.all(end => gap_between(shown, end) <= gap * (1.0 + 1e-4))
  }
}

test "reordering the rows changes no variance, unless splits tie" (
  first: [Entry; 6],
  rest: List<Entry>,
  seed: u8,
) {
  var entries = first[..] + rest.first_items(10), rng = random.new(seed)
  meet = season_from(entries)
  rng.shuffle(edit entries)
  (before, after) = estimates_of_both(meet, season_from(entries)) else return
  expect (after.rival is none) == (before.rival is none)
  expect (after.log_likelihood else 1e9).is_near(before.log_likelihood else 1e9, 1e-9)
  if before.rival is not none { return }
  expect after.is_close_to([before.variances[0], before.variances[1], before.variances[2]])
}
