import ./meets { Row, Weight, full_panel, full_panel_split, meet_from, meet_of, split_from }
import ./textbook
import ./estimate
import ./search

// Both judges have the same mean.
const even_judges = "A1=9 B1=8 A2=6 B2=7 A3=3 B3=3"

fn any_start() -> Split { [each(0.0, 1e-9, 1.0, 1e9), each(0.0, 1e-9, 1.0, 1e9), 1.0] }

test "a full panel reaches the analysis of variance's estimates from any start" {
  found = descend(AdditiveFit(meet_of(full_panel)), any_start(), 200)
  expect found.outcome == :converged
  for source in 0..2 {
    expect (found.end.split[source] / found.end.split[2]).is_near(
      full_panel_split[source] / full_panel_split[2],
      1e-6,
    )
  }
}

test "a variance that belongs on the boundary ends at exactly 0" {
  found = descend(AdditiveFit(meet_of(even_judges)), any_start(), 200)
  expect found.outcome == :converged and found.end.split[1] == 0.0
}

test "a descent that's cut short says so" {
  found = descend(AdditiveFit(meet_of(full_panel)), [1.0, 1.0, 1.0], 2)
  expect found.outcome == :out_of_iterations
}

test "the convergence test rejects a near miss, a false boundary, a plateau and NaN" {
  fit = AdditiveFit(meet_of(full_panel))
  expect is_converged(fit, point_at(fit, full_panel_split))
  expect not is_converged(fit, point_at(fit, [5.0001, 5.5 / 3.0, 0.5]))
  expect not is_converged(fit, point_at(fit, [5.0, F64.nan(), 0.5]))

  // This would be the best split if the judges had no effect.
  expect newton_step(fit, [49.0 / 12.0, 0.0, 7.0 / 3.0]).is_at_minimum(fit)
  expect not is_converged(fit, point_at(fit, [49.0 / 12.0, each(0.0, 1e-12, 1e-30), 7.0 / 3.0]))
}

test "a descent that starts exactly on a saddle gets off it" {
  words = each("C3=3 B3=2 C1=2 D0=5 A4=2", "B4=9.3 D4=9.3 C0=9.2 B0=9.3 B2=9.2 A3=9")
  fit = AdditiveFit(meet_of(words))
  found = descend(fit, [1.0, 1.0, 0.0], 200)
  expect found.outcome == :converged
  expect found.end.deviance < point_at(fit, [1.0, 1.0, 0.0]).deviance - 1e-4
}

test "a descent that starts where there's no slope and no curvature still converges" {
  words = each(
    "D1=12 C4=13 B4=13 A0=10 D0=11 E3=12 B2=13",
    "A1=5 C0=4 E3=2 C0=4 A4=4 F1=6",
    "B0=2 A1=4 B1=3 A1=4 C2=4 D4=6",
  )
  found = descend(AdditiveFit(meet_of(words)), [1.0, 1.0, 0.0], 200)
  expect found.outcome == :converged
  expect (found.end.split[0] / found.end.split[1]).is_near(1.0, 1e-2)
}

test "the convergence test rejects a 0 in place of a tiny variance, or of the noise" {
  tiny_judges = AdditiveFit(meet_of("A1=9 B1=7 A2=3.001 B2=3"))
  no_judges = [11.9935, 0.0, 1.0000005]
  expect revived(tiny_judges, point_at(tiny_judges, no_judges)) is not none

  // This would be the best split if there were no noise.
  noisy = AdditiveFit(meet_of("A1=0 B1=2 A2=2"))
  expect newton_step(noisy, [1.0, 1.0, 0.0]).is_at_minimum(noisy)
  expect not is_converged(noisy, point_at(noisy, [1.0, 1.0, 0.0]))
}

// The claims about convergence all rest on `is_converged`, so the textbook's formula judges it
// here.
test "a descent that converges has no better split beside it" (
  first: [Row; 4],
  rest: List<Row>,
  weights: [Weight; 3],
) {
  meet = meet_from(first[..] + rest.first_items(6))
  fit = AdditiveFit(meet)
  start = split_from(weights)
  if textbook.evaluate(meet, start[0], start[1], start[2]) is none { return }

  // The search is only given meets that have a best fit.
  usual = estimate.estimate(meet, 200) catch e {
    expect e is not search.NotConverged(_)
    return
  }

  if usual.log_likelihood is none { return }

  found = descend(fit, start, 200)
  if found.outcome is not :converged { return }
  scale = likelihood.evaluate(fit, found.end.split).factor * fit.unit * fit.unit
  end = found.end.split.map(variance => variance * scale)
  at_end = textbook.evaluate(meet, end[0], end[1], end[2]) else panic("a peak isn't singular")
  for source in 0..3 {
    for moved in [
      end[source] * 0.999,
      end[source] * 1.001,
      end[source] + 1e-4 * (end[0] + end[1] + end[2]),
    ] {
      var near = copy end
      near[source] = moved
      other =
        textbook.evaluate(meet, near[0], near[1], near[2]) else panic("nor is a split beside it")
      expect other.deviance >= at_end.deviance - 1e-8
    }
  }
}
