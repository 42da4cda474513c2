import random
import ./meets { full_panel, full_panel_split, meet_of }

test "the search fails if it's cut short" {
  fit = AdditiveFit(meet_of(full_panel))
  expect best_split(fit, 1) fails :out_of_iterations
  expect best_split(fit, 200).rival is none
}

test "a ratio far off the grid is found" {
  // The mean squares are 8 for routines, 1.5 for judges and 2e-18 for noise, near enough.
  fit = AdditiveFit(
    meet_of("A1=9.000000001 B1=7.999999999 A2=6.999999999 B2=6.000000001 A3=5 B3=4")
  )
  split = best_split(fit, 200).best.split
  expect (split[0] / split[1]).is_near(8.0, 1e-6)
  expect (split[0] / split[2] / 2e18).is_near(1.0, 1e-5)
}

test "the higher of two peaks is found" {
  fit = AdditiveFit(meet_of("C4=-0.5 F1=20.2 A2=0.2 D4=0.1 E0=0.4 D5=-1.9"))
  lower_peak = descent.descend(fit, [0.0, 40.0, 1.0], 200)
  found = best_split(fit, 200)
  expect lower_peak.outcome == :converged
  expect found.best.deviance < lower_peak.end.deviance - 2.0 and found.rival is none
}

test "two peaks of the same height are both reported" {
  // Swapping judges with routines, and turning the scale over, gives the same meet.
  found = best_split(AdditiveFit(meet_of("A4=0 C3=0 E0=1 D0=2 A3=1 E2=2")), 200)
  rival = found.rival else panic("there's a rival")
  expect (found.best.split[0] == 0.0) != (rival.split[0] == 0.0)
}

test "a narrow valley, where judges and noise are nearly confounded, is followed to its end" {
  meet = meet_of(
    "C3=4.8663710213666285 B0=4.644041373130276 C4=4.90887043365784 "
      + "A0=4.643571906116085 D0=4.644145218151504"
  )
  expect best_split(AdditiveFit(meet), 50).best.split.has(0.0)
}

test "judges who agree to eight digits don't stall the search" {
  meet = meet_of(
    "B1=5.07805998443812 C1=5.0780599823415535 B0=5.028836066471943 "
      + "B1=5.0780599944931675 C1=5.078059947740797 C0=5.028836067138715"
  )
  split = best_split(AdditiveFit(meet), 200).best.split
  expect split[0] > 1e12 * (split[1] + split[2])
}

test "routines that agree to eight digits don't stall the search" {
  meet = meet_of(
    "B1=5.07805998443812 B2=5.0780599823415535 A1=5.028836066471943 "
      + "B1=5.0780599944931675 B2=5.078059947740797 A2=5.028836067138715"
  )
  split = best_split(AdditiveFit(meet), 200).best.split
  expect split[1] > 1e12 * (split[0] + split[2])
}

test "a start whose variances are mere rounding doesn't wander" {
  // Every routine and every judge has the same mean, apart from the last bit.
  found = best_split(AdditiveFit(meet_of("A0=9.2 B1=9.1 B1=9.3 A2=9.2")), 200)
  expect found.best.split[0] == 0.0 and found.best.split[1] == 0.0
}

test "two peaks in one hollow of the grid are both found" {
  fit = AdditiveFit(meet_of("A0=3 C0=1 C1=1 A0=2 A2=4 D2=4 B1=0"))
  expect best_split(fit, 200).best.deviance < descent.point_at(fit, [52.0, 3.2, 12.3]).deviance
  expect best_split(AdditiveFit(meet_of("B1=1 A1=1 A2=0 C0=2 B2=1")), 200).rival is not none
}

// Several judges share a routine, and one judge scores several. A lone score that's far from the
// rest can be blamed on its routine or on its judge, so there are often two peaks.
test "blaming any one source first never leads to a higher peak than the search finds" {
  set_time_limit(120s)
  var rng = random.new(1)
  for _ in 0..1500 {
    var words = "A0=0 A0={0.1.pow(1.0 + 3.0 * rng.float())} Z9={4.0 + 4.0 * rng.float()}"
    for judge in ["B", "C", "D", "E"][..rng.between(1, 4)] { words.add(" {judge}0={rng.normal()}") }
    for routine in 1..=rng.between(2, 5) { words.add(" F{routine}={rng.normal()}") }

    fit = AdditiveFit(meet_of(words))
    best = best_split(fit, 200).best
    for start in [[1.0, 0.05, 1e-6], [0.05, 1.0, 1e-6], [0.05, 0.05, 1.0]] {
      expect descent.descend(fit, start, 200).end.deviance >= best.deviance - 1e-8
    }
  }
}

test "if the scores have no noise, no start has any" {
  fit = AdditiveFit(meet_of("A1=9 B1=8 A2=7 B2=6"))
  tried = starts(fit) + starts_beside(fit, [2.0, 0.5, 0.0]) + starts_on_boundary(fit)
  expect not tried.is_empty() and tried.all(split => split[2] == 0.0)
}

test "a flat ridge of best fits is reported as a tie" {
  expect best_split(AdditiveFit(meet_of("A3=1 B5=1 A2=3 A5=2")), 200).rival is not none

  // This ridge is short, so no share changes much along it.
  expect best_split(AdditiveFit(meet_of("D2=35 A0=50 D0=37 D3=39")), 200).rival is not none
}

test "one descent that stalls fails the search, though the others converge" {
  fit = AdditiveFit(meet_of(full_panel))
  var splits: List<Split> = [[1.0, 1.0, 1.0], [5.0, 2.0, 0.5]]
  expect descend_from_each(fit, splits, 200).size == 2

  // No step can improve on a deviance that's NaN.
  splits.insert(each(0..=2), [1.0, F64.nan(), 1.0])
  expect descend_from_each(fit, splits, 200) fails :stalled
}

test "one descent that runs out of steps fails the search, though the others converge" {
  fit = AdditiveFit(meet_of(full_panel))
  var splits: List<Split> = [full_panel_split]
  expect descend_from_each(fit, splits, 1).size == 1
  splits.insert(each(0, 1), [1.0, 1.0, 1.0])
  expect descend_from_each(fit, splits, 1) fails :out_of_iterations
}

test "the lowest end is chosen, a tie goes to a boundary, and only a tie is a rival" {
  fit = AdditiveFit(meet_of("A1=9 B1=8 A2=7 B2=4"))
  inside = Point { split: [1.0, 1.0, 1.0], deviance: 5.0 }
  rescaled = Point { split: [2.0, 2.0, 2.001], deviance: 5.0 }
  tied = Point { split: [1.0, 0.0, 1.0], deviance: 5.0 + 1e-12 }
  worse = Point { split: [0.0, 0.0, 1.0], deviance: 5.0 + 1e-8 }
  expect best_of(fit, [worse, inside, worse]) == Found { best: inside, rival: none }
  expect best_of(fit, [inside, rescaled]).rival is none
  expect best_of(fit, [worse, inside, tied]) == Found { best: tied, rival: inside }
  expect best_of(fit, [tied, worse, inside]) == Found { best: tied, rival: inside }
}

test "of several rivals, the furthest on the boundary is named" {
  fit = AdditiveFit(meet_of("A1=9 B1=8 A2=7 B2=4"))
  [shown, near, far, inside] = [
    [1.0, 0.0, 1.0],
    [5.0, 1.0, 0.0],
    [0.0, 3.0, 1.0],
    [1.0, 50.0, 1.0],
  ].map(split => Point { split, deviance: 5.0 }) else panic("there are four splits")
  expect best_of(fit, [shown, inside, near, far]) == Found { best: shown, rival: far }
  expect best_of(fit, [shown, inside, near]).rival == near
}

test "a preferred end stays the best, unless another is lower" {
  fit = AdditiveFit(meet_of("A1=9 B1=8 A2=7 B2=4"))
  inside = Point { split: [1.0, 1.0, 1.0], deviance: 5.0 }
  tied = Point { split: [1.0, 0.0, 1.0], deviance: 5.0 }
  lower = Point { ..tied, deviance: 4.0 }
  expect best_of(fit, [tied, inside], preferred: inside) == Found { best: inside, rival: tied }
  expect best_of(fit, [lower, inside], preferred: inside) == Found { best: lower, rival: none }
}

const sizes = [0.0, 1e-9, 0.003, 1.0, 70.0]

test "two ends that tie are rivals unless one is just the other rescaled" {
  fit = AdditiveFit(meet_of("A1=9 B1=8 A2=7 B2=4"))
  var splits = List<Split>()
  for routine in sizes {
    for judge in sizes {
      for noise in sizes {
        if routine + judge + noise > 0.0 { splits.push([routine, judge, noise]) }
      }
    }
  }

  for one in splits {
    for other in splits {
      is_rescaled = [(0, 1), (0, 2), (1, 2)].all(((i, k)) => one[i] * other[k] == one[k] * other[i])
      ends = [Point { split: one, deviance: 5.0 }, Point { split: other, deviance: 5.0 }]
      expect (best_of(fit, ends).rival is none) == is_rescaled
    }
  }
}
