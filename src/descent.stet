// Goes downhill from one split to a local minimum of the deviance, which may be on the boundary.
//
// Newton's method runs on the logs of the variances, so none can become negative. A variance that's
// fading away is set to exactly 0, and one at 0 is brought back if that improves the fit.
import extra/dual { Dual }
import ./additive { AdditiveFit }
import ./likelihood { Split }

const max_log_step = 2.0
const crest_log_step = 0.1
const max_halvings = 40

// Each step takes a third or more from the log of a variance that's heading for 0. It's set to 0
// once the rest of the way would gain less than `fading_gain`.
const fading_step = -0.25
const fading_gain = 1e-4

pub data Point { split: Split, deviance: F64 }

pub type Outcome = converged | out_of_iterations | stalled

pub data Descent { end: Point, outcome: Outcome }

pub fn point_at(fit: AdditiveFit, split: Split) -> Point {
  Point { split, deviance: likelihood.evaluate(fit, split).deviance }
}

// Deviances that are closer than this count as equal. Their rounding grows with the scores' number.
pub fn tolerance(fit: AdditiveFit) -> F64 { 1e-12 * F64(fit.score_count + 100) }

// The test that every answer has to pass.
pub fn is_converged(fit: AdditiveFit, point: Point) -> Bool {
  newton_step(fit, point.split).is_at_minimum(fit) and revived(fit, point) is none
}

pub fn descend(fit: AdditiveFit, start: Split, max_iterations: Int) -> Descent {
  claim if result.outcome is :converged { is_converged(fit, result.end) }

  var point = point_at(fit, start)
  for _ in 0..max_iterations {
    step = newton_step(fit, point.split)
    if faded(fit, point, step) is some(on_boundary) {
      point = on_boundary
    } else if step.is_at_minimum(fit) {
      point = revived(fit, point) else return Descent { end: point, outcome: :converged }
    } else {
      point = line_search(fit, point, step) else return Descent { end: point, outcome: :stalled }
    }
  }

  Descent { end: point, outcome: :out_of_iterations }
}

// `logs` is what to add to each variance's log, and `slope` is how fast the deviance falls that
// way.
data Step { logs: [F64; 3], slope: F64, is_convex: Bool }

// Near a minimum, the slope is twice the square of the distance to it in standard errors. So this
// is far stricter than a comparison of deviances could be.
fn Step.is_at_minimum(self, fit: AdditiveFit) -> Bool {
  @is_convex and @slope <= 1e-5 * tolerance(fit)
}

fn newton_step(fit: AdditiveFit, split: Split) -> Step {
  // Only the ratios matter, so the largest variance stays as it is.
  fixed = split.find_max_by(variance => variance) else panic("a split has three variances")
  free = [(fixed + 1) % 3, (fixed + 2) % 3]
  var (gradient, hessian) = derivatives(fit, split, free)
  for at, source in free {
    if split[source] == 0.0 { hessian[at][at] = 1.0 }  // It has no slope, so it stays at 0.
  }

  // Solves by elimination, starting with the larger curvature.
  (a, b) = if hessian[0][0].abs() >= hessian[1][1].abs() { (0, 1) } else { (1, 0) }
  coupling = if hessian[a][a] == 0.0 { 0.0 } else { hessian[a][b] / hessian[a][a] }
  remaining_curvature = hessian[b][b] - coupling * hessian[a][b]
  var logs = [0.0; 3]
  logs[free[b]] = downhill(gradient[b] - coupling * gradient[a], remaining_curvature)
  logs[free[a]] = downhill(gradient[a], hessian[a][a]) - coupling * logs[free[b]]

  Step {
    logs,
    slope: -(gradient[0] * logs[free[0]] + gradient[1] * logs[free[1]]),
    is_convex: hessian[a][a] > 0.0 and remaining_curvature > 0.0,
  }
}

// The gradient and Hessian of the deviance, with respect to the logs of the two free variances.
fn derivatives(fit: AdditiveFit, split: Split, free: [Int; 2]) -> ([F64; 2], [[F64; 2]; 2]) {
  logs = Dual.variables(Dual.variables([0.0, 0.0]))
  one: Dual<Dual<F64, 2>, 2> = 1.0
  var varied = [one * split[0], one * split[1], one * split[2]]
  for at, source in free { varied[source] = logs[at].exp() * split[source] }

  deviance = likelihood.evaluate(fit, varied).deviance
  (deviance.v.d, [deviance.d[0].d, deviance.d[1].d])
}

// Newton's step along one axis, but never uphill or too far, even where the curvature isn't
// positive.
fn downhill(slope: F64, curvature: F64) -> F64 {
  length = if slope == 0.0 { 0.0 } else { min(slope.abs() / curvature.abs(), max_log_step) }

  // In a symmetric meet, a start can be exactly on a crest, or on a spot with no curvature at all,
  // where there's no slope to follow.
  is_on_crest = curvature <= 0.0 and length < 1e-9
  (if is_on_crest { crest_log_step } else { length }).copysign(-slope)
}

fn line_search(fit: AdditiveFit, from: Point, step: Step) -> Point? {
  var length = 1.0
  for _ in 0..max_halvings {
    // If the scores fix the sum of two variances much better than either one, the deviance has a
    // narrow valley, which is straight in the variances but curved in their logs. So try both
    // paths.
    var curved = from.split, straight = from.split
    for source in 0..3 {
      change = length * step.logs[source]
      curved[source] *= change.exp()
      straight[source] *= max(1.0 + change, (-max_log_step).exp())
    }

    (on_curve, on_line) = (point_at(fit, curved), point_at(fit, straight))
    point = if on_line.deviance < on_curve.deviance { on_line } else { on_curve }

    // The last steps gain less than the deviance's rounding, so they need a little slack.
    if point.deviance <= from.deviance - 1e-4 * length * step.slope + tolerance(fit) / 4.0 {
      return point
    }

    length /= 2.0
  }

  none
}

// Sets a variance to 0 if it's fading away, or is already too small to matter. There its slope is
// mere rounding, and Newton's method would wander.
fn faded(fit: AdditiveFit, from: Point, step: Step) -> Point? {
  for source, variance in from.split {
    if variance == 0.0 or from.split.all(other => other <= variance) { continue }
    var split = from.split
    split[source] = 0.0
    point = point_at(fit, split)
    slack = tolerance(fit) / 4.0
    max_gain = if step.logs[source] <= fading_step { fading_gain } else { slack }
    if -slack <= from.deviance - point.deviance <= max_gain { return point }
  }

  none
}

// Tries a variance that's 0 at every order of magnitude that could matter, and returns the best
// such point if it's an improvement.
fn revived(fit: AdditiveFit, from: Point) -> Point? {
  positive = from.split.filter(variance => variance > 0.0)
  largest = positive.max_by(variance => variance) else panic("some variance is positive")
  smallest = positive.min_by(variance => variance) else panic("some variance is positive")
  var best = from
  for source in 0..3 {
    if from.split[source] > 0.0 { continue }
    var split = from.split
    split[source] = largest
    if not likelihood.allows(fit, split) { continue }

    while split[source] > 1e-7 * smallest / F64(fit.score_count) {
      point = point_at(fit, split)
      if point.deviance < best.deviance { best = point }
      split[source] /= 4.0
    }
  }

  if best.deviance < from.deviance - tolerance(fit) { best } else { none }
}
