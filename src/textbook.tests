// The restricted likelihood as a textbook writes it, with the full covariance matrix V. It shares
// nothing with the program's own arithmetic.
import math
import ./scores { Meet }

pub data Textbook { deviance: F64, means: List<F64>, mean_variances: List<F64> }

// The deviance is (n - p) ln 2π + ln |V| + ln |X' V⁻¹ X| + r' V⁻¹ r, where X has a column of zeros
// and ones for each of the p events, and r is each score less its event's fitted mean.
// Returns none if V is singular.
pub fn evaluate(meet: Meet, routine: F64, judge: F64, noise: F64) -> Textbook? {
  // With judges alone, V can be singular though the differences within events aren't. Adding a
  // multiple of X X' mends that, and changes nothing but the means' variances, which gain as much.
  added = if routine + noise == 0.0 { judge } else { 0.0 }
  n = meet.scores.size
  var lower = List.filled(n, List.filled(n, 0.0)), log_determinant = 0.0
  p = meet.event_count()
  var columns = List.filled_by(
    p,
    event => meet.scores.map(score => if score.assignment.event == event { 1.0 } else { 0.0 }),
  )
  var points: List<F64> = meet.scores.map(score => F64(score.points))
  for i, a in meet.assignments() {
    for k in 0..=i {
      b = meet.scores[k].assignment
      var entry = (if a.routine == b.routine { routine } else { 0.0 })
        + (if a.judge == b.judge { judge } else { 0.0 })
        + (if a.event == b.event { added } else { 0.0 })
        + (if i == k { noise } else { 0.0 })
      entry -= math.dot(lower[i][..k], lower[k][..k])
      if i == k and entry <= 1e-12 * (routine + judge + noise) { return none }
      lower[i][k] = if i == k { entry.sqrt() } else { entry / lower[k][k] }
    }

    log_determinant += 2.0 * lower[i][i].ln()
    for edit ones in columns {
      ones[i] = (ones[i] - math.dot(lower[i][..i], ones[..i])) / lower[i][i]
    }

    points[i] = (points[i] - math.dot(lower[i][..i], points[..i])) / lower[i][i]
  }

  // Gauss-Jordan elimination turns X' V⁻¹ X into its inverse.
  var inverse = columns.map(one => columns.map(other => math.dot(one, other)))
  for i in 0..p {
    pivot = replace(edit inverse[i][i], 1.0)
    log_determinant += pivot.ln()
    for edit entry in inverse[i] { entry /= pivot }
    for k in 0..p {
      if k == i { continue }
      multiple = replace(edit inverse[k][i], 0.0)
      for at in 0..p { inverse[k][at] -= multiple * inverse[i][at] }
    }
  }

  means = inverse.map(row => math.dot(row, columns.map(ones => math.dot(ones, points))))
  for event, ones in columns {
    for i in 0..n { points[i] -= means[event] * ones[i] }
  }

  deviance = F64(n - p) * math.tau.ln() + log_determinant + math.dot(points, points)
  Textbook {
    deviance,
    means,
    mean_variances: List.filled_by(p, event => inverse[event][event] - added),
  }
}
