import ./meets { Entry, Row, Weight, meet_from, meet_of, season_from, split_from }
import ./scores { Meet }
import ./textbook

fn expect_textbook_likelihood(meet: Meet, weights: [Weight; 3]) {
  fit = AdditiveFit(meet)
  is_flat = meet.scores.all(one => {
    meet.scores.all(
      other => one.assignment.event != other.assignment.event or one.points == other.points
    )
  })

  // The likelihood is infinite.
  if is_flat or is_noiseless(fit) { return }

  split = split_from(weights)
  found = evaluate(fit, split)
  scale = found.factor * fit.unit * fit.unit
  expected =
    textbook.evaluate(meet, split[0] * scale, split[1] * scale, split[2] * scale) else return
  deviance = found.deviance + 2.0 * F64(meet.scores.size - meet.event_count()) * fit.unit.ln()
  expect deviance.is_near(expected.deviance, 1e-7)
  fitted = means(fit, split)
  expect fitted.size == meet.event_count()
  for event, mean in fitted {
    expect mean.value.is_near(expected.means[event], 1e-7)
    expect (mean.error * mean.error / expected.mean_variances[event]).is_near(1.0, 1e-7)
  }
}

test "the likelihood and the mean match the textbook's" (
  first: [Row; 3],
  rest: List<Row>,
  weights: [Weight; 3],
) {
  expect_textbook_likelihood(meet_from(first[..] + rest.first_items(20)), weights)
}

test "with events, the likelihood and the means match the textbook's" (
  first: [Entry; 6],
  rest: List<Entry>,
  weights: [Weight; 3],
) {
  expect_textbook_likelihood(season_from(first[..] + rest.first_items(20)), weights)
}

test "the likelihood keeps its digits as any one variance approaches zero" {
  more_events = each("", " | A1=2 F1=7 G1=3 H2=5 I2=1 J2=6 K3=4 L3=9 M3=8 | N1=3 F2=1")
  fit = AdditiveFit(meet_of("A1=9 B1=8 A2=7 C2=4 D3=5 E3=3 D4=1{more_events}"))
  source = each(0..3)
  var split = [1.0, 0.5, 0.25]
  split[source] = 0.0
  at_zero = evaluate(fit, split).deviance
  split[source] = each(1e-15, 1e-25, 1e-40)
  expect evaluate(fit, split).deviance.is_near(at_zero, 1e-12)
}

test "if events and judges match any scores, the likelihood keeps its digits near judges alone" {
  fit = AdditiveFit(
    meet_of("A1=9.1 B1=8.3 C2=7.7 D2=3.1 | A1=4.9 E2=5.3 F2=6.1 | E1=0.7 G2=1.9 H3=2.3")
  )
  at_zero = evaluate(fit, [0.0, 1.0, 0.0]).deviance
  expect at_zero < 100.0
  near_zero = evaluate(fit, [each(0.0, 1e-15, 1e-40), 1.0, each(0.0, 1e-15, 1e-40)]).deviance
  expect near_zero.is_near(at_zero, 1e-12)
}
