import ./meets { Row, meet_from, meet_of }
import ./textbook

table Weight | value: F64 {
  zero       | 0.0
  small      | 0.003
  one        | 1.0
  large      | 70.0
}

test "the likelihood and the mean match the textbook's" (
  first: [Row; 3],
  rest: List<Row>,
  weights: [Weight; 3],
) {
  meet = meet_from(first[..] + rest.first_items(20))
  fit = AdditiveFit(meet)
  is_flat = meet.scores.all(score => score.points == meet.scores[0].points)

  // The likelihood is infinite.
  if is_flat or is_noiseless(fit) { return }

  split = [weights[0].value, weights[1].value, weights[2].value]
  found = evaluate(fit, split)
  scale = found.factor * fit.unit * fit.unit
  expected =
    textbook.evaluate(meet, split[0] * scale, split[1] * scale, split[2] * scale) else return
  deviance = found.deviance + 2.0 * F64(meet.scores.size - 1) * fit.unit.ln()
  expect deviance.is_near(expected.deviance, 1e-7)
  expect (fit.center + fit.unit * found.mean).is_near(expected.mean, 1e-7)
  expect (found.mean_variance * fit.unit * fit.unit / expected.mean_variance).is_near(1.0, 1e-7)
}

test "the likelihood keeps its digits as any one variance approaches zero" {
  fit = AdditiveFit(meet_of("A1=9 B1=8 A2=7 C2=4 D3=5 E3=3 D4=1"))
  source = each(0..3)
  var split = [1.0, 0.5, 0.25]
  split[source] = 0.0
  at_zero = evaluate(fit, split).deviance
  split[source] = each(1e-15, 1e-25, 1e-40)
  expect evaluate(fit, split).deviance.is_near(at_zero, 1e-12)
}

test "a total keeps terms that are each too small to change it" {
  var total = Total<F64> { sum: 1.0 }
  for _ in 0..1000 { total.add(1e-17) }
  expect total.sum.is_near(1.0 + 1e-14, 3e-16)
}
