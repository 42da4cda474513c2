// Solves the exact fits that need no search.
//
// If the routine alone decides every score, or the event and the judge do, the likelihood grows
// without limit as the other two variances go to 0. What remains is a simple random sample, with
// one value for each routine or judge.
import ./additive { AdditiveFit }
import ./likelihood { Mean }
import ./samples
import ./scores { Assignment, Meet }

// In the units of the scores, with a mean for each event. The noise is always 0.
pub data Solution { routine_variance: F64 = 0.0, judge_variance: F64 = 0.0, means: List<Mean> }

// Apart from event means, the scores differ only between groups that share no judge and no routine.
pub type AmbiguousScores {}

// Returns none if the search has to decide.
//
// To credit one source takes some evidence against the other. If no judge scores two routines,
// judges can match any scores that have no noise, however much the routines differ. The same goes
// if no routine has two judges, or if event means make up for what's shared.
pub fn solve(meet: Meet, fit: AdditiveFit) -> Solution? {
  rounding = fit.rounding * fit.unit
  points = meet.scores.map(score => F64(score.points))
  by_routine = common_points(meet, points, rounding, assignment => assignment.routine)
  by_judge = common_points(meet, fit.baselines.remainders, rounding, assignment => assignment.judge)
  match (by_routine, by_judge) {
    (some(sample), none) if meet.judge_count > fit.network.group_count() =>
      routines_alone(fit, sample)
    (none, some(sample)) if fit.routine_freedom > 0 => judges_alone(fit, sample)
    (none, _) | (_, none) => none
    (some(_), some(_)) => {
      by_event = common_points(meet, points, rounding, assignment => assignment.event)
        else fail AmbiguousScores {}
      events_alone(by_event)
    }
  }
}

// One value of a sample, and the event that it was first seen in.
data Draw { event: Size, points: F64 }

// Returns the points that all the scores with each key have in common, or none if some differ.
fn common_points(
  meet: Meet,
  points: [F64],
  rounding: F64,
  key: fn(Assignment) -> Size,
) -> List<Draw>? {
  var common = Map<Size, Draw>()
  for at, score in meet.scores {
    draw = Draw { event: score.assignment.event, points: points[at] }
    first = common.get_or_insert(key(score.assignment), draw)
    if not first.points.is_near(draw.points, rounding) { return none }
  }

  common.values()
}

// Routines are compared within each event.
fn routines_alone(fit: AdditiveFit, sample: [Draw]) -> Solution {
  (variance, means) = pooled(sample, List.filled_by(fit.event_count(), event => Size(event)))
  Solution { routine_variance: variance, means }
}

// Judges are compared within each circuit. Their values are remainders, so each event's mean gets
// its baseline back.
fn judges_alone(fit: AdditiveFit, sample: [Draw]) -> Solution {
  var (variance, means) = pooled(sample, fit.baselines.circuits)
  for event, baseline in fit.baselines.by_event { means[event].value += baseline }
  Solution { judge_variance: variance, means }
}

// Each event's scores are all the same, so all three variances are 0.
fn events_alone(sample: [Draw]) -> Solution {
  // Adding 0 keeps scores of -0 from getting a mean of "-0".
  Solution { means: sample.map(draw => Mean { value: draw.points + 0.0, error: 0.0 }) }
}

// `pool_of` puts each event in a pool, which has its own mean. Returns the variance that the pools
// share, and for each event, its pool's mean.
fn pooled(sample: [Draw], pool_of: [Size]) -> (F64, List<Mean>) {
  var pools = Map<Size, List<F64>>()
  for draw in sample {
    pools.get_or_insert(pool_of[draw.event], []).push(draw.points)
  }

  variance = samples.pooled_variance(pools.values())
  var means = Map<Size, Mean>()
  for pool, values in pools {
    means[pool] = Mean { value: samples.mean(values), error: (variance / F64(values.size)).sqrt() }
  }

  (variance, pool_of.map(pool => means.get(pool) else panic("every event has a score")))
}
