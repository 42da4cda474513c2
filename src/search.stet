// Looks for the best split of all. In a small or lopsided meet the likelihood can have several
// peaks, so this scans a grid of splits, and descends from the bottom of each hollow in it. Then
// it does the same along lines through the best peak, to find any that the grid couldn't show, and
// after a tie, along the boundary.
import math
import ./additive { AdditiveFit }
import ./descent { Point }
import ./likelihood { Split }
import ./samples

// The grid's ratios run from 1e-4 to 1e4, in half decades. A descent can go beyond them.
const grid_ratios: List<F64> = List.filled_by(17, i => 10.0.pow(F64(i - 8) / 2.0))

// A line's ratios run from 1e-2 to 1e2, in quarter decades.
const line_ratios: List<F64> = grid_ratios.map(ratio => ratio.sqrt())

// Where the deviance is nearly flat, two peaks can share a hollow. So every split that's this close
// to the grid's best is a start too. In a meet of ordinary size, few are.
const near_best = 0.25

// Two ends are the same peak if each share of the total variance agrees to this fraction of itself.
// So a 0 only matches a 0.
const same_peak = 1e-2

pub type NotConverged = out_of_iterations | stalled

// `rival` is a different split that fits just as well.
pub data Found { best: Point, rival: Point? }

// Has every descent so far converged?
pub spec fn all_converged() -> Bool {
  every descent.descend returned reached { reached.outcome is :converged }
}

pub fn best_split(fit: AdditiveFit, max_iterations: Int) -> Found {
  claim succeeds == all_converged()
  claim if succeeds { descent.is_converged(fit, result.best) }
  claim if succeeds and result.rival is some(rival) { descent.is_converged(fit, rival) }

  var ends = descend_from_each(fit, starts(fit), max_iterations)
  peak = best_of(fit, ends).best.split
  ends += descend_from_each(fit, starts_beside(fit, peak), max_iterations)
  found = best_of(fit, ends)
  if found.rival is none { return found }

  ends += descend_from_each(fit, starts_on_boundary(fit), max_iterations)
  best_of(fit, ends, preferred: found.best)
}

// Fails unless every descent converges, since one that didn't might have led to a better fit.
fn descend_from_each(fit: AdditiveFit, splits: [Split], max_iterations: Int) -> List<Point> {
  claim succeeds == all_converged()
  claim if succeeds { result.size == splits.size }
  claim if succeeds {
    every end in result { descent.is_converged(fit, end) }
  }

  var ends = List<Point>()
  for start in splits {
    reached = descent.descend(fit, start, max_iterations)
    match reached.outcome {
      :converged => ends.push(reached.end)
      :out_of_iterations => fail NotConverged.out_of_iterations
      :stalled => fail NotConverged.stalled
    }
  }

  ends
}

// Of the ends that tie for the lowest deviance, the best is the preferred one, or else the one with
// the most zeros. The rival is the furthest from it of those with a zero, or else of the rest.
fn best_of(fit: AdditiveFit, ends: [Point], preferred: Point? = none) -> Found {
  claim any end in ends { identical(end, result.best) }
  claim if result.rival is some(rival) {
    any end in ends { identical(end, rival) }
  }

  lowest = ends.min_by(end => end.deviance) else panic("a grid has a lowest point")
  tied = ends.filter(end => end.deviance <= lowest.deviance + descent.tolerance(fit))
  best = tied.max_by(end => (preferred == end, end.split.count(variance => variance == 0.0)))
    else panic("the lowest end ties with itself")
  rivals = tied.filter(end => not is_same_peak(end.split, best.split))
  Found {
    best,
    rival: rivals.max_by(end => (end.split.has(0.0), largest_gap(end.split, best.split))),
  }
}

fn is_same_peak(one: Split, other: Split) -> Bool {
  [0, 1, 2].all(source => {
    (share, other_share) = (shares(one)[source], shares(other)[source])
    share.is_near(other_share, same_peak * max(share, other_share))
  })
}

fn largest_gap(one: Split, other: Split) -> F64 {
  (a, b) = (shares(one), shares(other))
  max((a[0] - b[0]).abs(), max((a[1] - b[1]).abs(), (a[2] - b[2]).abs()))
}

fn shares(split: Split) -> Split {
  total = math.sum(split)
  [split[0] / total, split[1] / total, split[2] / total]
}

fn starts(fit: AdditiveFit) -> List<Split> {
  ratios = [0.0] + grid_ratios
  var found = promising(fit, ratios.map(routine => ratios.map(judge => [routine, judge, 1.0])))
  if fit.residual_squares == 0.0 {
    found += promising(fit, [grid_ratios.map(routine => [routine, 1.0, 0.0])])
  } else {
    found.push(least_squares_split(fit))
  }

  found
}

// The scores may fix the sum of two variances well, and yet leave a choice of which is the larger.
// Those peaks lie along a valley that can be too narrow for the grid, or beyond its edge. So this
// scans the ways to share out each such sum, with the third variance as it is at a known peak.
fn starts_beside(fit: AdditiveFit, peak: Split) -> List<Split> {
  var found = List<Split>()
  for (one, other) in [(0, 1), (0, 2), (1, 2)] {
    sum = peak[one] + peak[other]
    if sum == 0.0 { continue }

    var line = line_ratios.map(ratio => {
      var split = peak
      split[one] = sum * ratio / (ratio + 1.0)
      split[other] = sum / (ratio + 1.0)
      split
    })

    // The peak is the bottom of its own hollow, which needs no second descent.
    line.push(peak)
    line.sort_by(split => split[one])
    found += promising(fit, [line]).filter(split => split != peak)
  }

  found
}

// A range of splits that tie runs on until a variance reaches 0. The grid can miss that spot, since
// a split inside may beat those next to it. So this scans the splits with no routine variance by
// themselves, and those with no judge variance. `starts` has done so for those with no noise.
fn starts_on_boundary(fit: AdditiveFit) -> List<Split> {
  promising(fit, [grid_ratios.map(judge => [0.0, judge, 1.0])])
    + promising(fit, [grid_ratios.map(routine => [routine, 0.0, 1.0])])
}

// Returns the splits that no neighbor in the grid beats, and those that are nearly its best. A grid
// isn't scanned at all if it has a split that the fit doesn't allow.
fn promising(fit: AdditiveFit, grid: [List<Split>]) -> List<Split> {
  if not grid.all(row => row.all(split => likelihood.allows(fit, split))) { return [] }

  deviances = grid.map(row => row.map(split => descent.point_at(fit, split).deviance))
  lowest = deviances.flat_map(row => row).min_by(each => each) else panic("a grid isn't empty")
  var found = List<Split>()
  for i, row in deviances {
    for k, deviance in row {
      is_beaten = deviances[max(i - 1, 0)..min(i + 2, deviances.size)].any(
        near => near[max(k - 1, 0)..min(k + 2, near.size)].any(other => other < deviance)
      )
      if not is_beaten or deviance <= lowest + near_best { found.push(grid[i][k]) }
    }
  }

  found
}

// If there's very little noise, the best split is near this one, and may be far off the grid.
fn least_squares_split(fit: AdditiveFit) -> Split {
  [
    samples.variance(fit.numbering.routines_in(fit.levels)),
    samples.variance(fit.numbering.judges_in(fit.levels)),
    fit.residual_squares / F64(fit.residual_freedom),
  ]
}
