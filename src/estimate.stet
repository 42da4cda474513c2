// Estimates the three variances of a meet, in the units of its scores, or says why it can't.
import math
import ./additive { AdditiveFit }
import ./descent { Point }
import ./likelihood { Mean, Source }
import ./scores { Assignment, Meet }
import ./search
import ./separation

pub type Variance = F64 where 0.0 <= it <= F64.max_value()

// In the order of `Source`.
pub type Variances = [Variance; 3]

// Only this module can make one.
pub type Estimate {
  pub readonly variances: Variances,
  pub readonly means: List<Mean>,      // for each event
  pub readonly log_likelihood: F64?,   // none if the scores fit exactly, so that it has no limit
  pub readonly rival: Variances?,      // a different split that fits just as well
  pub readonly group_count: Size,      // groups of judges that share no routine with each other
  pub readonly has_split_event: Bool,  // some event has scores in more than one group
}

// Apart from event means, the scores differ only between groups that share no judge and no routine.
pub type AmbiguousScores {}

pub fn estimate(meet: Meet, max_iterations: Int) -> Estimate {
  claim (fails separation.Refusal) == (separation.refusal(meet.assignments()) is not none)
  claim if fails separation.Refusal(reason) { separation.is_true_of(reason, meet.assignments()) }
  claim before search.best_split(fit, _) { AdditiveFit.new(meet) returned fit }

  // Unless a formula gave the answer, it's the split that the search found, with any rival.
  claim if succeeds {
    (any sole_source returned some(exact) { identical(result, exact) })
      or (any search.best_split(fit, _) returned found {
        identical(result.variances, variances_at(fit, found.best))
          and identical(result.rival, found.rival.map(other => variances_at(fit, other)))
      })
  }

  if separation.refusal(meet.assignments()) is some(reason) { fail reason }

  fit = AdditiveFit(meet)
  if sole_source(meet, fit) is some(exact) { return exact }

  found = search.best_split(fit, max_iterations)
  from_search(fit, found.best, found.rival)
}

fn from_search(fit: AdditiveFit, best: Point, rival: Point?) -> Estimate {
  proved require descent.is_converged(fit, best)
  proved require if rival is some(other) { descent.is_converged(fit, other) }
  claim identical(result.variances, variances_at(fit, best))
  claim identical(result.rival, rival.map(other => variances_at(fit, other)))

  at_best = likelihood.evaluate(fit, best.split)
  deviance = at_best.deviance + 2.0 * F64(likelihood.contrast_count(fit)) * fit.unit.ln()
  Estimate {
    variances: variances_at(fit, best),
    means: likelihood.means(fit, best.split),
    log_likelihood: if likelihood.is_noiseless(fit) { none } else { -deviance / 2.0 },
    rival: rival.map(other => variances_at(fit, other)),
    group_count: fit.network.group_count(),
    has_split_event: has_split_event(fit),
  }
}

fn has_split_event(fit: AdditiveFit) -> Bool {
  groups = fit.network.groups()
  parts = List.filled_by(
    fit.numbering.routine_count,
    routine => (fit.routine_events[routine], groups[routine]),
  )
  Set.of(parts).size > fit.event_count()
}

fn variances_at(fit: AdditiveFit, point: Point) -> Variances {
  factor = likelihood.evaluate(fit, point.split).factor * fit.unit * fit.unit
  [point.split[0] * factor, point.split[1] * factor, point.split[2] * factor]
}

// If the routine alone decides every score, or the event and the judge do, the likelihood grows
// without limit as the other two variances go to 0. There's nothing to search for: what remains is
// a simple random sample, with one value for each routine or judge.
//
// That takes some evidence against the other source. If no judge scores two routines, judges can
// match any scores that have no noise, however much the routines differ, and so the search has to
// decide. The same goes if no routine has two judges, or if event means make up for what's shared.
fn sole_source(meet: Meet, fit: AdditiveFit) -> Estimate? {
  rounding = fit.rounding * fit.unit
  points = meet.scores.map(score => F64(score.points))
  by_routine = common_points(meet, points, rounding, assignment => assignment.routine)
  by_judge = common_points(meet, fit.baselines.remainders, rounding, assignment => assignment.judge)
  groups = fit.network.group_count()
  match (by_routine, by_judge) {
    (some(sample), none) if meet.judge_count > groups => from_sample(fit, :routine, sample)
    (none, some(sample)) if fit.routine_freedom > 0 => from_sample(fit, :judge, sample)
    (none, _) | (_, none) => none
    (some(_), some(_)) => {
      // If each event's scores are all the same, it has one value, and all three variances are 0.
      sample = common_points(meet, points, rounding, assignment => assignment.event)
        else fail AmbiguousScores {}
      from_sample(fit, :noise, sample)
    }
  }
}

// One value of a sample, and the event that it was first seen in.
data Draw { event: Size, points: F64 }

// Returns the points that all the scores with each key have in common, or none if some differ.
fn common_points(
  meet: Meet,
  points: [F64],
  rounding: F64,
  key: fn(Assignment) -> Size,
) -> List<Draw>? {
  var common = Map<Size, Draw>()
  for at, score in meet.scores {
    draw = Draw { event: score.assignment.event, points: points[at] }
    first = common.get_or_insert(key(score.assignment), draw)
    if not first.points.is_near(draw.points, rounding) { return none }
  }

  common.values()
}

// The sample falls into pools, each with its own mean. Routines are pooled by event. Judges are
// pooled by circuit, and their values are the remainders, which leave out the events' baselines.
fn from_sample(fit: AdditiveFit, source: Source, sample: [Draw]) -> Estimate {
  pool_of = List.filled_by(fit.event_count(), event => if source is :judge {
    fit.baselines.circuits[event]
  } else {
    Size(event)
  })

  var pools = Map<Size, List<F64>>()
  for draw in sample {
    pools.get_or_insert(pool_of[draw.event], []).push(draw.points)
  }

  var centers = Map<Size, Mean>()
  variance = if sample.size == pools.size { 0.0 } else { search.pooled_variance(pools.values()) }
  for pool, values in pools {
    size = F64(values.size)
    centers[pool] = Mean { value: math.exact_sum(values) / size, error: (variance / size).sqrt() }
  }

  var variances: Variances = [0.0; 3]
  variances[Int(source)] = variance
  Estimate {
    variances,
    means: List.filled_by(pool_of.size, event => {
      var mean = centers.get(pool_of[event]) else panic("every event has a score")
      if source is :judge { mean.value += fit.baselines.by_event[event] }
      mean
    }),
    log_likelihood: none,
    rival: none,
    group_count: fit.network.group_count(),
    has_split_event: has_split_event(fit),
  }
}
