// Fits each score as its routine's level minus its judge's harshness, by least squares.
//
// What's left over is pure noise, and is independent of the levels. So the likelihood needs only
// the levels and the leftover's sum of squares, and never has to look at the scores again.
import math
import ./baselines { Baselines }
import ./network { Network, residuals }
import ./nodes { Numbering, Role }
import ./scores { Meet }

// Apart from the baselines, everything is in standard units, in which a score is
// `(remainder - center) / unit`.
pub type AdditiveFit {
  pub readonly baselines: Baselines,
  pub readonly center: F64,
  pub readonly unit: F64,
  pub readonly score_count: Size,
  pub readonly routine_events: List<Size>,
  pub readonly numbering: Numbering,
  // a node for each routine and each judge, and a resistor for each score
  pub readonly network: Network,
  // the same with a node for each event too, if there are several
  pub readonly with_events: Network?,
  pub readonly levels: List<F64>,      // for each node of `network`
  pub readonly routine_freedom: Int,   // how many levels routines add to what events and judges fit
  pub readonly residual_freedom: Int,  // how many more scores there are than the levels can match
  pub readonly rounding: F64,          // scores that differ by no more than this count as equal
  pub readonly residual_squares: F64,  // exactly 0 if all that's left over is rounding
}

pub fn AdditiveFit.new(meet: Meet) -> AdditiveFit {
  require not meet.scores.is_empty()

  baselines = Baselines(meet)
  Standardized { center, unit, values, largest } = standardized(baselines)

  numbering = Numbering(meet.routine_count, meet.judge_count)
  ends: List<(Size, Size)> =
    meet.scores.map(score => (score.assignment.routine, numbering.of_judge(score.assignment.judge)))
  network = Network(numbering.count_without_events, ends)
  fitted = network.least_squares(ends, values)

  // The leftover is measured before the levels are anchored. That can move a level by all the
  // rounding along a chain of events, which isn't noise.
  rounding = rounding_of(largest, fitted)
  residual_squares = squares_unless_rounding(residuals(values, ends, fitted), rounding)
  routine_freedom = routine_freedom_of(meet, baselines, network)
  levels = anchored(fitted, network.groups(), numbering, routine_freedom)

  routine_events = routine_events_of(meet)
  with_events = network_with_events(numbering, ends, routine_events, meet.event_count())
  AdditiveFit {
    baselines,
    center,
    unit,
    score_count: values.size,
    routine_events,
    numbering,
    residual_freedom: values.size - levels.size + network.group_count(),
    network,
    with_events,
    levels,
    routine_freedom,
    rounding,
    residual_squares,
  }
}

pub fn AdditiveFit.event_count(self) -> Size { @baselines.by_event.size }

// `values` has each score in standard units, and `largest` is the size, in those units, of the
// largest number that was rounded on the way to them.
data Standardized { center: F64, unit: F64, values: List<F64>, largest: F64 }

fn standardized(baselines: Baselines) -> Standardized {
  var low = F64.infinity(), high = -F64.infinity()
  for remainder in baselines.remainders {
    (low, high) = (min(low, remainder), max(high, remainder))
  }

  center = (low + high) / 2.0
  unit = 1.0.ldexp((high - low).frexp().1)  // Dividing by a power of two is exact.
  Standardized {
    center,
    unit,
    values: baselines.remainders.map(remainder => (remainder - center) / unit),
    largest: max(baselines.largest, max(low.abs(), high.abs())) / unit,
  }
}

// A decimal such as 9.1 isn't exactly a float, so scores that add up on paper miss by this much.
fn rounding_of(largest_score: F64, levels: [F64]) -> F64 {
  var largest = largest_score
  for level in levels { largest = max(largest, level.abs()) }
  4.0 * F64.epsilon() * largest
}

// Returns the leftover's sum of squares, or exactly 0 if it's all rounding.
fn squares_unless_rounding(leftover: [F64], rounding: F64) -> F64 {
  is_exact = leftover.all(residual => residual.abs() <= rounding)
  if is_exact { 0.0 } else { math.exact_dot(leftover, leftover) }
}

// Beside the judges, routines fit one level each, less one for each group. Events would fit one
// each, less one for each circuit.
fn routine_freedom_of(meet: Meet, baselines: Baselines, network: Network) -> Int {
  event_freedom = meet.event_count() - Set.of(baselines.circuits).size
  meet.routine_count - network.group_count() - event_freedom
}

fn routine_events_of(meet: Meet) -> List<Size> {
  var events = List.filled(meet.routine_count, Size(0))
  for score in meet.scores { events[score.assignment.routine] = score.assignment.event }
  events
}

// Each event is a hub, with a spoke to each of its routines. A single event doesn't need one.
fn network_with_events(
  numbering: Numbering,
  ends: [(Size, Size)],
  routine_events: [Size],
  event_count: Size,
) -> Network? {
  if event_count == 1 { return none }
  spokes = List.filled_by(
    routine_events.size,
    routine => (Size(routine), numbering.of_event(routine_events[routine])),
  )
  Network(numbering.count_without_events + event_count, ends + spokes, event_count)
}

// Adding a constant to all of a group's levels changes no fitted score. If the judges' levels are
// nearly equal, or the routines' are, this moves those next to 0, where floats are finest, so that
// the likelihood's arithmetic doesn't round their differences away.
fn anchored(
  levels: [F64],
  groups: [Size],
  numbering: Numbering,
  routine_freedom: Int,
) -> List<F64> {
  var by_routine = relative_to(levels, groups, numbering, :routine)

  // If routines add nothing, a group's differ only by rounding. That has to go, since the best fit
  // may have neither routine variance nor noise to explain it.
  if routine_freedom == 0 {
    for routine in 0..numbering.routine_count { by_routine[routine] = 0.0 }
  }

  by_judge = relative_to(levels, groups, numbering, :judge)
  routine_spread = math.sum_of(numbering.routines_in(by_routine), level => level * level)
  judge_spread = math.sum_of(numbering.judges_in(by_judge), level => level * level)
  if routine_spread < judge_spread { by_routine } else { by_judge }
}

// Shifts each group so that one of its nodes with that role is at 0.
fn relative_to(levels: [F64], groups: [Size], numbering: Numbering, role: Role) -> List<F64> {
  var anchors = List.filled(levels.size, 0.0)
  for node, level in levels {
    if numbering.role(node) == role { anchors[groups[node]] = level }
  }

  List.filled_by(levels.size, node => levels[node] - anchors[groups[node]])
}
