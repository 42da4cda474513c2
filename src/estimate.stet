// Estimates the three variances of a meet, in the units of its scores, or says why it can't.
import ./additive { AdditiveFit }
import ./descent { Point }
import ./formula
import ./likelihood { Mean }
import ./scores { Meet }
import ./search
import ./separation

pub type Variance = F64 where 0.0 <= it <= F64.max_value()

// In the order of `Source`.
pub type Variances = [Variance; 3]

// Only this module can make one.
pub type Estimate {
  pub readonly variances: Variances,
  pub readonly means: List<Mean>,      // for each event
  pub readonly log_likelihood: F64?,   // none if the scores fit exactly, so that it has no limit
  pub readonly rival: Variances?,      // a different split that fits just as well
  pub readonly group_count: Size,      // groups of judges that share no routine with each other
  pub readonly has_split_event: Bool,  // some event has scores in more than one group
}

pub fn estimate(meet: Meet, max_iterations: Int) -> Estimate {
  claim (fails separation.Refusal) == (separation.refusal(meet.assignments()) is not none)
  claim if fails separation.Refusal(reason) { separation.is_true_of(reason, meet.assignments()) }
  claim before search.best_split(fit, _) { AdditiveFit.new(meet) returned fit }

  // Unless a formula gave the answer, it's the split that the search found, with any rival.
  claim if succeeds {
    (any from_formula returned some(exact) { identical(result, exact) })
      or (any search.best_split(fit, _) returned found {
        identical(result.variances, variances_at(fit, found.best))
          and identical(result.rival, found.rival.map(other => variances_at(fit, other)))
      })
  }

  if separation.refusal(meet.assignments()) is some(reason) { fail reason }

  fit = AdditiveFit(meet)
  if from_formula(meet, fit) is some(exact) { return exact }

  found = search.best_split(fit, max_iterations)
  from_search(fit, found.best, found.rival)
}

// Returns none if no formula applies.
fn from_formula(meet: Meet, fit: AdditiveFit) -> Estimate? {
  solution = try formula.solve(meet, fit)
  Estimate {
    variances: [solution.routine_variance, solution.judge_variance, 0.0],
    means: solution.means,
    log_likelihood: none,
    rival: none,
    group_count: fit.network.group_count(),
    has_split_event: has_split_event(fit),
  }
}

fn from_search(fit: AdditiveFit, best: Point, rival: Point?) -> Estimate {
  proved require descent.is_converged(fit, best)
  proved require if rival is some(other) { descent.is_converged(fit, other) }
  claim identical(result.variances, variances_at(fit, best))
  claim identical(result.rival, rival.map(other => variances_at(fit, other)))

  at_best = likelihood.evaluate(fit, best.split)
  deviance = at_best.deviance + 2.0 * F64(likelihood.contrast_count(fit)) * fit.unit.ln()
  Estimate {
    variances: variances_at(fit, best),
    means: likelihood.means(fit, best.split),
    log_likelihood: if likelihood.is_noiseless(fit) { none } else { -deviance / 2.0 },
    rival: rival.map(other => variances_at(fit, other)),
    group_count: fit.network.group_count(),
    has_split_event: has_split_event(fit),
  }
}

fn has_split_event(fit: AdditiveFit) -> Bool {
  groups = fit.network.groups()
  parts = List.filled_by(
    fit.numbering.routine_count,
    routine => (fit.routine_events[routine], groups[routine]),
  )
  Set.of(parts).size > fit.event_count()
}

fn variances_at(fit: AdditiveFit, point: Point) -> Variances {
  factor = likelihood.evaluate(fit, point.split).factor * fit.unit * fit.unit
  [point.split[0] * factor, point.split[1] * factor, point.split[2] * factor]
}
