// Fits each score as its routine's level minus its judge's harshness, by least squares.
//
// What's left over is pure noise, and is independent of the levels. So the likelihood needs only
// the levels and the leftover's sum of squares, and never has to look at the scores again.
import math
import ./baselines { Baselines }
import ./network { Network, residuals }
import ./nodes { Numbering, Role }
import ./scores { Meet }

// Everything is in standard units, in which a score is `(remainder - center) / unit`. The network
// has a node for each routine and each judge, and a resistor for each score.
pub type AdditiveFit {
  pub readonly baselines: Baselines,
  pub readonly center: F64,
  pub readonly unit: F64,
  pub readonly score_count: Size,
  pub readonly numbering: Numbering,
  pub readonly routine_events: List<Size>,
  // how many more levels routines add to those of events and judges
  pub readonly routine_freedom: Int,
  pub readonly network: Network,
  // if there are several, each has a hub joined to its routines
  pub readonly with_events: Network?,
  pub readonly levels: List<F64>,
  pub readonly rounding: F64,          // scores that differ by no more than this count as equal
  pub readonly residual_squares: F64,  // exactly 0 if all that's left over is rounding
}

pub fn AdditiveFit.new(meet: Meet) -> AdditiveFit {
  require not meet.scores.is_empty()

  baselines = Baselines(meet)
  var low = F64.infinity(), high = -F64.infinity()
  for remainder in baselines.remainders {
    (low, high) = (min(low, remainder), max(high, remainder))
  }

  center = (low + high) / 2.0
  unit = 1.0.ldexp((high - low).frexp().1)  // Dividing by a power of two is exact.

  numbering = Numbering(meet.routine_count, meet.judge_count)
  ends: List<(Size, Size)> =
    meet.scores.map(score => (score.assignment.routine, numbering.of_judge(score.assignment.judge)))
  network = Network(numbering.count_without_events, ends)
  values = baselines.remainders.map(remainder => (remainder - center) / unit)
  routine_freedom = meet.routine_count
    - network.group_count()
    - meet.event_count()
    + Set.of(baselines.circuits).size
  fitted = network.least_squares(ends, values)
  levels = anchored(fitted, network.groups(), numbering, routine_freedom)

  // A decimal such as 9.1 isn't exactly a float, so scores that add up on paper miss by this much.
  var largest = max(baselines.largest, max(low.abs(), high.abs())) / unit
  for level in fitted { largest = max(largest, level.abs()) }
  rounding = 4.0 * F64.epsilon() * largest

  // Anchoring can move a level by all the rounding along a chain of events, which isn't noise.
  leftover = residuals(values, ends, fitted)
  is_exact = leftover.all(residual => residual.abs() <= rounding)

  var routine_events = List.filled(meet.routine_count, Size(0))
  for score in meet.scores {
    routine_events[score.assignment.routine] = score.assignment.event
  }

  with_events = if meet.event_count() == 1 {
    none
  } else {
    spokes = List.filled_by(
      meet.routine_count,
      routine => (Size(routine), numbering.of_event(routine_events[routine])),
    )
    Network(numbering.count_without_events + meet.event_count(), ends + spokes, meet.event_count())
  }

  AdditiveFit {
    baselines,
    center,
    unit,
    score_count: values.size,
    numbering,
    routine_events,
    routine_freedom,
    network,
    with_events,
    levels,
    rounding,
    residual_squares: if is_exact { 0.0 } else { math.exact_dot(leftover, leftover) },
  }
}

// Adding a constant to all of a group's levels changes no fitted score. If the judges' levels are
// nearly equal, or the routines' are, this moves those next to 0, where floats are finest, so that
// the likelihood's arithmetic doesn't round their differences away.
fn anchored(
  levels: [F64],
  groups: [Size],
  numbering: Numbering,
  routine_freedom: Int,
) -> List<F64> {
  var by_routine = relative_to(levels, groups, numbering, :routine)

  // If routines add nothing, a group's differ only by rounding. That has to go, since the best fit
  // may have neither routine variance nor noise to explain it.
  if routine_freedom == 0 {
    for routine in 0..numbering.routine_count { by_routine[routine] = 0.0 }
  }

  by_judge = relative_to(levels, groups, numbering, :judge)
  routine_spread = math.sum_of(numbering.routines_in(by_routine), level => level * level)
  judge_spread = math.sum_of(numbering.judges_in(by_judge), level => level * level)
  if routine_spread < judge_spread { by_routine } else { by_judge }
}

// Shifts each group so that one of its nodes with that role is at 0.
fn relative_to(levels: [F64], groups: [Size], numbering: Numbering, role: Role) -> List<F64> {
  var anchors = List.filled(levels.size, 0.0)
  for node, level in levels {
    if numbering.role(node) == role { anchors[groups[node]] = level }
  }

  List.filled_by(levels.size, node => levels[node] - anchors[groups[node]])
}

pub fn AdditiveFit.event_count(self) -> Size { @baselines.levels.size }

// The degrees of freedom of the leftover: how many more scores there are than the levels can match.
pub fn AdditiveFit.residual_freedom(self) -> Int {
  @score_count - @levels.size + @network.group_count()
}
