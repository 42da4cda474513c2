// Decides whether the assignments can tell the three variances apart, whatever the scores are.
//
// With the means unknown, all that can be learned comes from differences between scores in the same
// event. Half the variance of a difference is the noise, plus the routine variance if the routines
// differ, plus the judge variance if the judges differ. So there are four kinds of pairs of scores,
// each kind gives one equation, and any three of those determine the three variances. Differences
// in two events move together only through a judge who is in both, and that gives a fifth equation,
// for the judge variance alone. The test is exact, and needs no floating point.
import ./scores { Assignment }

pub type Refusal =
  | no_scores
  | one_judge
  | one_routine
  | judges_tied_to_routines
  | one_score_per_routine
  | one_score_per_judge
  | one_judge_per_event
  | one_routine_per_event
  | one_judge_or_routine_per_event
  | tied_within_events
  | one_score_per_judge_per_event

pub table Refusal.explanation(self) -> Str {
  :no_scores                      => "the file has no scores."
  :one_judge                      => "there's only one judge, so nobody's severity can be compared with another's. Add scores from other judges."
  :one_routine                    => "there's only one routine, so nothing shows how much routines differ. Add scores for other routines."
  :judges_tied_to_routines        => "each judge scores just one routine that nobody else scores, so a low score could equally mean a weak routine or a harsh judge. Have judges score several routines, and share some with other judges."
  :one_score_per_routine          => "each routine has just one score, so differences between routines can't be told from noise. Have some routines scored by more than one judge."
  :one_score_per_judge            => "each judge gives just one score, so a judge's severity can't be told from noise. Have some judges score more than one routine."
  :one_judge_per_event            => "each event has just one judge, so a judge's severity can't be told from the event's mean. Have more than one judge score the same event."
  :one_routine_per_event          => "each event has just one routine, so differences between routines can't be told from the event means. Add scores for other routines in the same events."
  :one_judge_or_routine_per_event => "each event has just one judge or just one routine, and no judge works in two events that have several judges, so what's left after the event means can't be split three ways. Have two judges both score two routines in the same event."
  :tied_within_events             => "within an event each judge scores just one routine that nobody else scores, and no judge works in two events that have several judges, so a low score could equally mean a weak routine or a harsh judge. Have judges score several routines in the same event, and share some with other judges."
  :one_score_per_judge_per_event  => "each judge gives at most one score in each event, and no judge works in two events that have several judges, so after the event means a judge's severity can't be told from noise. Have some judges score more than one routine in the same event."
}

spec fn has_pair(assignments: [Assignment], same_judge: Bool, same_routine: Bool) -> Bool {
  any k in 0..assignments.size {
    any i in 0..k {
      assignments[i].event == assignments[k].event
        and (assignments[i].judge == assignments[k].judge) == same_judge
        and (assignments[i].routine == assignments[k].routine) == same_routine
    }
  }
}

spec fn kinds_of_pairs(assignments: [Assignment]) -> Int {
  (if has_pair(assignments, true, true) { 1 } else { 0 })
    + (if has_pair(assignments, true, false) { 1 } else { 0 })
    + (if has_pair(assignments, false, true) { 1 } else { 0 })
    + (if has_pair(assignments, false, false) { 1 } else { 0 })
}

spec fn has_several_judges(assignments: [Assignment], event: Size) -> Bool {
  any a in assignments {
    any b in assignments { a.event == event and b.event == event and a.judge != b.judge }
  }
}

spec fn has_several_routines(assignments: [Assignment], event: Size) -> Bool {
  any a in assignments {
    any b in assignments {
      a.event == event and b.event == event and a.routine != b.routine
    }
  }
}

// Does a judge work in two events? One that has no other judge doesn't count, since its mean hides
// that judge's severity.
spec fn has_bridge(assignments: [Assignment]) -> Bool {
  any a in assignments {
    any b in assignments {
      a.judge == b.judge
        and a.event != b.event
        and has_several_judges(assignments, a.event)
        and has_several_judges(assignments, b.event)
    }
  }
}

// Once a bridge gives the judge variance, it takes one pair with the same routine and one without.
spec fn is_separable(assignments: [Assignment]) -> Bool {
  kinds_of_pairs(assignments) >= 3
    or (has_bridge(assignments)
      and (has_pair(assignments, true, true) or has_pair(assignments, false, true))
      and (has_pair(assignments, true, false) or has_pair(assignments, false, false)))
}

// What each reason's explanation says about the assignments.
pub spec fn is_true_of(reason: Refusal, assignments: [Assignment]) -> Bool {
  (assignments.is_empty() == (reason is :no_scores)) and every k in 0..assignments.size {
    every i in 0..k {
      event = assignments[k].event
      same_event = assignments[i].event == event
      same_judge = assignments[i].judge == assignments[k].judge
      same_routine = same_event and assignments[i].routine == assignments[k].routine
      match reason {
        :no_scores => false
        :one_judge => same_judge
        :one_routine => same_routine
        :judges_tied_to_routines => same_judge == same_routine
        :one_score_per_routine => not same_routine
        :one_score_per_judge => not same_judge
        :one_judge_per_event => same_judge or not same_event
        :one_routine_per_event => same_routine or not same_event
        :one_judge_or_routine_per_event => not has_bridge(assignments)
          and not (has_several_judges(assignments, event)
            and has_several_routines(assignments, event))
        :tied_within_events =>
          not has_bridge(assignments) and (same_event and same_judge) == same_routine
        :one_score_per_judge_per_event =>
          not has_bridge(assignments) and not (same_event and same_judge)
      }
    }
  }
}

// Returns why the assignments can't separate the variances, or none if they can.
pub fn refusal(assignments: [Assignment]) -> Refusal? {
  claim (result is none) == is_separable(assignments)
  claim if result is some(reason) { is_true_of(reason, assignments) }

  first = assignments.first() else return :no_scores
  if assignments.all(other => other.judge == first.judge) { return :one_judge }
  if assignments.all(other => other.event == first.event and other.routine == first.routine) {
    return :one_routine
  }

  with_judges = varied(assignments, each => each.event, each => each.judge)
  with_routines = varied(assignments, each => each.event, each => each.routine)
  if with_routines.is_empty() { return :one_routine_per_event }
  if with_judges.is_empty() { return :one_judge_per_event }

  shares_routine = has_shared_routine(assignments)
  shares_judge = has_shared_judge(assignments)
  repeats = first_repeat(assignments) is not none
  prove has_pair(assignments, true, false) or has_pair(assignments, false, false)
  prove has_pair(assignments, false, true) or has_pair(assignments, false, false)
  if (shares_routine or repeats) and has_bridging_judge(assignments) { return none }

  if not shares_routine and not shares_judge {
    if not has_moving_judge(assignments) { return :judges_tied_to_routines }
    if repeats { return :tied_within_events }
  }

  // A repeated score shows the noise by itself.
  if repeats { return none }
  if not shares_routine { return :one_score_per_routine }
  if not shares_judge {
    return if has_moving_judge(assignments) {
      :one_score_per_judge_per_event
    } else {
      :one_score_per_judge
    }
  }

  if with_judges.has_any(with_routines) { none } else { :one_judge_or_routine_per_event }
}

// Is some routine scored by two different judges?
fn has_shared_routine(assignments: [Assignment]) -> Bool {
  claim result == has_pair(assignments, false, true)

  not varied(assignments, each => (each.event, each.routine), each => each.judge).is_empty()
}

// Does some judge score two different routines in the same event?
fn has_shared_judge(assignments: [Assignment]) -> Bool {
  claim result == has_pair(assignments, true, false)

  not varied(assignments, each => (each.event, each.judge), each => each.routine).is_empty()
}

fn has_bridging_judge(assignments: [Assignment]) -> Bool {
  claim result == has_bridge(assignments)

  with_judges = varied(assignments, each => each.event, each => each.judge)

  has_moving_judge(assignments.filter(each => with_judges.has(each.event)))
}

// Does some judge work in two different events?
fn has_moving_judge(assignments: [Assignment]) -> Bool {
  claim result == any a in assignments {
    any b in assignments { a.judge == b.judge and a.event != b.event }
  }

  not varied(assignments, each => each.judge, each => each.event).is_empty()
}

// Returns the keys that come with more than one value.
fn varied<K: Key + Copy>(
  assignments: [Assignment],
  key: fn(Assignment) -> K,
  value: fn(Assignment) -> Size,
) -> Set<K> {
  claim every a in assignments {
    every b in assignments {
      if key(a) == key(b) and value(a) != value(b) { result.has(key(a)) }
    }
  }

  claim every each in result {
    any a in assignments {
      any b in assignments { key(a) == each and key(b) == each and value(a) != value(b) }
    }
  }

  var values = Map<K, Size>(), found = Set<K>()
  for at, assignment in assignments {
    invariant every i in 0..at {
      values.get(key(assignments[i])) is some(seen)
        and (seen == value(assignments[i]) or found.has(key(assignments[i])))
    }

    invariant every each, seen in values {
      any a in assignments { key(a) == each and value(a) == seen }
    }

    first = values.get_or_insert(key(assignment), value(assignment))
    if first != value(assignment) { found.add(key(assignment)) }
  }

  found
}

// Returns the position of the first score whose judge has already scored its routine.
pub fn first_repeat(assignments: [Assignment]) -> Size? {
  claim (result is not none) == has_pair(assignments, true, true)
  claim if result is some(at) {
    at < assignments.size and assignments[..at].has(assignments[at])
  }

  claim if result is some(at) { not has_pair(assignments[..at], true, true) }

  var seen = Set<Assignment>()
  for at, assignment in assignments {
    invariant every earlier in seen {
      any i in 0..at { assignments[i] == earlier }
    }

    if seen.has(assignment) { return at }
    seen.add(assignment)
  }

  none
}

spec data Split { routine: Int, judge: Int, noise: Int }

// The covariance of the scores at two positions.
spec fn covariance(assignments: [Assignment], split: Split, i: Int, k: Int) -> Int {
  a = assignments.get(i) else return 0
  b = assignments.get(k) else return 0
  (if i == k { split.noise } else { 0 })
    + (if a.event == b.event and a.routine == b.routine { split.routine } else { 0 })
    + (if a.judge == b.judge { split.judge } else { 0 })
}

// The covariance of score i less score k with score l less score m.
spec fn of_differences(
  assignments: [Assignment],
  split: Split,
  i: Int,
  k: Int,
  l: Int,
  m: Int,
) -> Int {
  covariance(assignments, split, i, l)
    - covariance(assignments, split, i, m)
    - covariance(assignments, split, k, l)
    + covariance(assignments, split, k, m)
}

spec fn in_one_event(assignments: [Assignment], i: Int, k: Int) -> Bool {
  assignments.get(i) is some(a) and assignments.get(k) is some(b) and a.event == b.event
}

// No scores, however many times the meet was held, could favor one of these splits over the other.
spec fn look_alike(assignments: [Assignment], one: Split, other: Split) -> Bool {
  every i: Int, k: Int, l: Int, m: Int {
    if in_one_event(assignments, i, k) and in_one_event(assignments, l, m) {
      of_differences(assignments, one, i, k, l, m) == of_differences(assignments, other, i, k, l, m)
    }
  }
}

// The harm that a refusal prevents is a split that's arbitrary, because another looks just like it.
pub proof fn accepted_splits_are_distinct(assignments: [Assignment], one: Split, other: Split) {
  claim if refusal(assignments) is none and look_alike(assignments, one, other) { one == other }

  pairs_look_alike(assignments, one, other)
  bridge_shows_judges(assignments, one, other)
}

// Half the variance of the difference between two scores in one event.
spec fn disagreement(split: Split, a: Assignment, b: Assignment) -> Int {
  split.noise
    + (if a.routine == b.routine { 0 } else { split.routine })
    + (if a.judge == b.judge { 0 } else { split.judge })
}

proof fn pairs_look_alike(assignments: [Assignment], one: Split, other: Split) {
  claim if look_alike(assignments, one, other) {
    every k in 0..assignments.size {
      every i in 0..k {
        if assignments[i].event == assignments[k].event {
          disagreement(one, assignments[i], assignments[k])
            == disagreement(other, assignments[i], assignments[k])
        }
      }
    }
  }
}

proof fn bridge_shows_judges(assignments: [Assignment], one: Split, other: Split) {
  claim if look_alike(assignments, one, other) and has_bridge(assignments) {
    one.judge == other.judge
  }
}

// And nobody is refused needlessly: two of these five different splits really do look alike.
pub proof fn refused_splits_look_alike(assignments: [Assignment]) {
  spec routines = Split { routine: 1, judge: 0, noise: 0 }
  spec judges = Split { routine: 0, judge: 1, noise: 0 }
  spec noise = Split { routine: 0, judge: 0, noise: 1 }
  spec both = Split { routine: 1, judge: 1, noise: 0 }
  spec nothing = Split { routine: 0, judge: 0, noise: 0 }
  claim if refusal(assignments) is not none {
    look_alike(assignments, routines, judges)
      or look_alike(assignments, routines, noise)
      or look_alike(assignments, judges, noise)
      or look_alike(assignments, both, noise)
      or look_alike(assignments, routines, nothing)
      or look_alike(assignments, judges, nothing)
  }
}
