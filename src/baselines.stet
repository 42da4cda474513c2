// Takes a baseline, which is roughly the event's mean, out of each event's scores before anything
// else is fitted. Everything here is in the points that the scores are given in.
//
// The likelihood allows for any event means, so this changes no estimate. But it keeps the gaps
// between events from costing digits. It also allows for who judged each event, so if events and
// judges alone decide the scores, what remains depends only on the judge.
import ./network { Network }
import ./scores { Meet }

pub type Baselines {
  pub readonly by_event: List<F64>,
  pub readonly circuits: List<Size>,  // for each event, a name shared by all that judges link it to
  pub readonly remainders: List<F64>,  // each score, less its event's baseline
  pub readonly largest: F64,  // the largest size of a score that may have left rounding there
}

pub fn Baselines.new(meet: Meet) -> Baselines {
  event_count = meet.event_count()
  if event_count == 1 {
    remainders = meet.scores.map(score => F64(score.points))
    return Baselines { by_event: [0.0], circuits: [0], remainders, largest: 0.0 }
  }

  var firsts = List<F64>(), gaps = List<F64>(), largest = 0.0
  for score in meet.scores {
    if score.assignment.event == firsts.size { firsts.push(score.points) }
    first = firsts[score.assignment.event]
    gaps.push(score.points - first)
    if score.points != first { largest = max(largest, max(score.points.abs(), first.abs())) }
  }

  ends: List<(Size, Size)> =
    meet.scores.map(score => (score.assignment.event, Size(event_count + score.assignment.judge)))
  network = Network(event_count + meet.judge_count, ends)
  shifts = network.least_squares(ends, gaps)
  Baselines {
    by_event: List.filled_by(event_count, event => firsts[event] + shifts[event]),
    circuits: copy network.groups()[..event_count],
    remainders: List.filled_by(gaps.size, at => gaps[at] - shifts[ends[at].0]),
    largest,
  }
}
