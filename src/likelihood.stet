// The restricted likelihood of a split of the variance, without any matrix of scores by scores.
//
// The model is a network of resistors, each with a variance as its resistance. Every score joins
// its routine to its judge, every routine is joined to its event's mean, and every judge is joined
// to zero. Nothing joins a mean to zero, since it's unknown, and that makes the likelihood a
// restricted one. Its log determinant is the sum of the logs of the resistances and of the pivots,
// and its quadratic form is the power that the network uses.
import math
import ./additive { AdditiveFit }
import ./reduction { Reduction, conductances_of, reduce }

pub type Source = routine | judge | noise

// The three variances in the order of `Source`, up to a common factor.
pub type Split = [F64; 3]

// `deviance` is -2 times the restricted log-likelihood when the split is multiplied by `factor`,
// which is the best common factor for it. Both are in the additive fit's standard units.
pub data Evaluation<T> { deviance: T, factor: T }

// An event's fitted mean and its standard error, in the units of the scores.
pub data Mean { value: F64, error: F64 }

// If the scores leave no residual though they could have, the likelihood grows without limit as the
// noise goes to 0. Then the only question is how to split the rest.
pub fn is_noiseless(fit: AdditiveFit) -> Bool {
  fit.residual_squares == 0.0 and fit.residual_freedom > 0
}

// May the search try this split? A noiseless fit keeps its noise at 0.
pub fn allows(fit: AdditiveFit, split: Split) -> Bool {
  split[Int(Source.noise)] == 0.0 or not is_noiseless(fit)
}

// The number of independent differences between scores that the likelihood covers. The infinite
// part of a noiseless fit is left out, since it doesn't depend on the other two variances.
pub fn contrast_count(fit: AdditiveFit) -> Int {
  fit.score_count - fit.event_count() - if is_noiseless(fit) { fit.residual_freedom } else { 0 }
}

// T is F64, or a dual number to get derivatives too.
pub fn evaluate<T: Smooth>(fit: AdditiveFit, split: [T; 3]) -> Evaluation<T> {
  conductances = conductances_of(split)
  var Reduction { power, log_determinant, .. } = reduce(fit, conductances, needs_means: false)

  contrasts = F64(contrast_count(fit))
  power.add(conductances.score * fit.residual_squares)
  log_determinant.add(-conductances.score.ln() * (contrasts + F64(fit.event_count())))
  factor = power.sum / contrasts
  Evaluation {
    deviance: log_determinant.sum + ((factor * math.tau).ln() + 1.0) * contrasts,
    factor,
  }
}

// Returns each event's mean, when the split is multiplied by its best factor.
pub fn means(fit: AdditiveFit, split: Split) -> List<Mean> {
  branches = reduce(fit, conductances_of(split), needs_means: true).means
  factor = evaluate(fit, split).factor
  List.filled_by(branches.size, event => Mean {
    value: fit.baselines.by_event[event] + (fit.center + fit.unit * branches[event].voltage),
    error: fit.unit * (factor / branches[event].conductance).sqrt(),
  })
}
