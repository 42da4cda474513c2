// The restricted likelihood as a textbook writes it, with the full covariance matrix V. It shares
// nothing with the program's own arithmetic.
import math
import ./scores { Meet }

pub data Textbook { deviance: F64, mean: F64, mean_variance: F64 }

// The deviance is (n - 1) ln 2π + ln |V| + ln (1' V⁻¹ 1) + (y - mean)' V⁻¹ (y - mean).
// Returns none if V is singular.
pub fn evaluate(meet: Meet, routine: F64, judge: F64, noise: F64) -> Textbook? {
  n = meet.scores.size
  var lower = List.filled(n, List.filled(n, 0.0)), log_determinant = 0.0
  var ones = List.filled(n, 1.0), points: List<F64> = meet.scores.map(score => F64(score.points))
  for i, a in meet.assignments() {
    for k in 0..=i {
      b = meet.scores[k].assignment
      var entry = (if a.routine == b.routine { routine } else { 0.0 })
        + (if a.judge == b.judge { judge } else { 0.0 })
        + (if i == k { noise } else { 0.0 })
      entry -= math.dot(lower[i][..k], lower[k][..k])
      if i == k and entry <= 1e-12 * (routine + judge + noise) { return none }
      lower[i][k] = if i == k { entry.sqrt() } else { entry / lower[k][k] }
    }

    log_determinant += 2.0 * lower[i][i].ln()
    ones[i] = (ones[i] - math.dot(lower[i][..i], ones[..i])) / lower[i][i]
    points[i] = (points[i] - math.dot(lower[i][..i], points[..i])) / lower[i][i]
  }

  information = math.dot(ones, ones)
  mean = math.dot(ones, points) / information
  squares = math.sum_of_pairs(points, ones, (y, one) => (y - mean * one).powi(2))
  deviance = F64(n - 1) * math.tau.ln() + log_determinant + information.ln() + squares
  Textbook { deviance, mean, mean_variance: 1.0 / information }
}
