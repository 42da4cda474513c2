import ./meets { meet_of }

// The mean squares are 10.5 for routines, 6 for judges and 0.5 for noise, so the variances are
// (10.5 - 0.5) / 2, (6 - 0.5) / 3 and 0.5.
const full_panel = "A1=9 B1=8 A2=7 B2=4 A3=5 B3=3"
const full_panel_split = [5.0, 5.5 / 3.0, 0.5]

// Both judges have the same mean.
const even_judges = "A1=9 B1=8 A2=6 B2=7 A3=3 B3=3"

fn any_start() -> Split { [each(0.0, 1e-9, 1.0, 1e9), each(0.0, 1e-9, 1.0, 1e9), 1.0] }

test "a full panel reaches the analysis of variance's estimates from any start" {
  found = descend(AdditiveFit(meet_of(full_panel)), any_start(), 200)
  expect found.outcome == :converged
  for source in 0..2 {
    expect (found.end.split[source] / found.end.split[2]).is_near(
      full_panel_split[source] / full_panel_split[2],
      1e-6,
    )
  }
}

test "a variance that belongs on the boundary ends at exactly 0" {
  found = descend(AdditiveFit(meet_of(even_judges)), any_start(), 200)
  expect found.outcome == :converged and found.end.split[1] == 0.0
}

test "a descent that's cut short says so" {
  found = descend(AdditiveFit(meet_of(full_panel)), [1.0, 1.0, 1.0], 2)
  expect found.outcome == :out_of_iterations
}

test "the convergence test rejects a near miss, a false boundary, a plateau and NaN" {
  fit = AdditiveFit(meet_of(full_panel))
  expect is_converged(fit, point_at(fit, full_panel_split))
  expect not is_converged(fit, point_at(fit, [5.0001, 5.5 / 3.0, 0.5]))
  expect not is_converged(fit, point_at(fit, [5.0, F64.nan(), 0.5]))

  // This would be the best split if the judges had no effect.
  expect newton_step(fit, [49.0 / 12.0, 0.0, 7.0 / 3.0]).is_at_minimum(fit)
  expect not is_converged(fit, point_at(fit, [49.0 / 12.0, each(0.0, 1e-12, 1e-30), 7.0 / 3.0]))
}

test "a descent that starts exactly on a saddle gets off it" {
  words = each("C3=3 B3=2 C1=2 D0=5 A4=2", "B4=9.3 D4=9.3 C0=9.2 B0=9.3 B2=9.2 A3=9")
  fit = AdditiveFit(meet_of(words))
  found = descend(fit, [1.0, 1.0, 0.0], 200)
  expect found.outcome == :converged
  expect found.end.deviance < point_at(fit, [1.0, 1.0, 0.0]).deviance - 1e-4
}

test "a descent that starts where there's no slope and no curvature still converges" {
  words = each(
    "D1=12 C4=13 B4=13 A0=10 D0=11 E3=12 B2=13",
    "A1=5 C0=4 E3=2 C0=4 A4=4 F1=6",
    "B0=2 A1=4 B1=3 A1=4 C2=4 D4=6",
  )
  found = descend(AdditiveFit(meet_of(words)), [1.0, 1.0, 0.0], 200)
  expect found.outcome == :converged
  expect (found.end.split[0] / found.end.split[1]).is_near(1.0, 1e-2)
}
