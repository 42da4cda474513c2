// The restricted likelihood of a split of the variance, without any matrix of scores by scores.
//
// The model is a network of resistors, each with a variance as its resistance. Every score joins
// its routine to its judge, every routine is tied to the overall mean, and every judge is tied to
// zero. Nothing joins the mean to zero, since it's unknown, and that makes the likelihood a
// restricted one. Its log determinant is the sum of the logs of the resistances and of the pivots,
// and its quadratic form is the power that the network uses.
import math
import ./additive { AdditiveFit }

pub type Source = routine | judge | noise

// The three variances in the order of `Source`, up to a common factor.
pub type Split = [F64; 3]

// Stands in for a variance of zero, which would be an infinite conductance. The scores have only 16
// digits, so no result can tell the difference.
const almost_zero = 1e-60

// A tie that's weaker than this changes nothing, and dividing by it could overflow.
const negligible_conductance = 1e-200

// `deviance` is -2 times the restricted log-likelihood when the split is multiplied by `factor`,
// which is the best common factor for it. All of these are in the additive fit's standard units.
pub data Evaluation<T> { deviance: T, factor: T, mean: T, mean_variance: T }

// If the scores leave no residual though they could have, the likelihood grows without limit as the
// noise goes to 0. Then the noise is 0, and the only question is how to split the rest.
pub fn is_noiseless(fit: AdditiveFit) -> Bool {
  fit.residual_squares == 0.0 and fit.residual_freedom() > 0
}

// The number of independent differences between scores that the likelihood covers. The infinite
// part of a noiseless fit is left out, since it doesn't depend on the other two variances.
pub fn contrast_count(fit: AdditiveFit) -> Int {
  fit.score_count - 1 - if is_noiseless(fit) { fit.residual_freedom() } else { 0 }
}

// T is F64, or a dual number to get derivatives too.
pub fn evaluate<T: Smooth>(fit: AdditiveFit, split: [T; 3]) -> Evaluation<T> {
  [routine, judge, noise] = split
  (routine_leak, judge_leak, conductance) =
    (1.0 / (routine + almost_zero), 1.0 / (judge + almost_zero), 1.0 / (noise + almost_zero))
  leaks = List.filled_by(fit.levels.size, node => if node < fit.routine_count {
    routine_leak
  } else {
    judge_leak
  })

  network = fit.network
  elimination = network.eliminate(conductance, leaks)

  absent = Tie<T> { conductance: 0.0, offset: 0.0 }
  var to_mean = List.filled(leaks.size, absent), to_zero = List.filled(leaks.size, absent)
  for node, level in fit.levels {
    tie = Tie<T> { conductance: leaks[node], offset: absent.offset + level }
    if node < fit.routine_count { to_mean[node] = tie } else { to_zero[node] = tie }
  }

  var mean_to_zero = copy absent, power = Total<T> {}, log_determinant = Total<T> {}
  for from in network.order {
    (mean_tie, zero_tie, total) = (to_mean[from], to_zero[from], elimination.totals[from])
    for link in network.nodes[from].first_link..network.nodes[from].end_link {
      (to, share) = (network.links[link].to, elimination.shares[link])
      power.add(to_mean[to].join(mean_tie.conductance * share, mean_tie.offset))
      power.add(to_zero[to].join(zero_tie.conductance * share, zero_tie.offset))
    }

    in_series = mean_tie.conductance * (zero_tie.conductance / total)
    power.add(mean_to_zero.join(in_series, mean_tie.offset - zero_tie.offset))
    log_determinant.add((total / leaks[from]).ln())
  }

  contrasts = F64(contrast_count(fit))
  power.add(conductance * fit.residual_squares)
  log_determinant.add(mean_to_zero.conductance.ln())
  log_determinant.add(-conductance.ln() * (contrasts + 1.0))
  factor = power.sum / contrasts
  Evaluation {
    deviance: log_determinant.sum + ((factor * math.tau).ln() + 1.0) * contrasts,
    factor,
    mean: mean_to_zero.offset,
    mean_variance: factor / mean_to_zero.conductance,
  }
}

// A resistor in series with a battery, whose voltage is the offset.
data Tie<T> { conductance: T, offset: T }

// Puts another tie in parallel with this one, and returns the power that their disagreement uses.
fn Tie.join<T: Smooth>(edit self, conductance: T, offset: T) -> T {
  if conductance.real() < negligible_conductance { return 0.0 }

  gap = offset - @offset
  share = conductance / (@conductance + conductance)
  power = @conductance * share * gap * gap
  @conductance += conductance
  @offset += share * gap
  power
}

// Kahan's compensated sum. A plain sum of a million terms would drown the fit's tolerance.
data Total<T: Smooth> { sum: T = 0.0, excess: T = 0.0 }

fn Total.add<T: Smooth>(edit self, term: T) {
  corrected = term - @excess
  sum = @sum + corrected
  @excess = (sum - @sum) - corrected
  @sum = sum
}
