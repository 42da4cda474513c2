// Decides whether the assignments can tell the three variances apart, whatever the scores are.
//
// With the mean unknown, all that can be learned comes from differences between scores. Half the
// variance of a difference is the noise, plus the routine variance if the routines differ, plus the
// judge variance if the judges differ. So there are four kinds of pairs of scores, each kind gives
// one equation, and any three of those determine the three variances. The test is exact, and needs
// no floating point.
import ./scores { Assignment }

pub type Refusal =
  | no_scores
  | one_judge
  | one_routine
  | judges_tied_to_routines
  | one_score_per_routine
  | one_score_per_judge

pub table Refusal.explanation(self) -> Str {
  :no_scores               => "the file has no scores."
  :one_judge               => "there's only one judge, so nobody's severity can be compared with another's. Add scores from other judges."
  :one_routine             => "there's only one routine, so nothing shows how much routines differ. Add scores for other routines."
  :judges_tied_to_routines => "each judge scores just one routine that nobody else scores, so a low score could equally mean a weak routine or a harsh judge. Have judges score several routines, and share some with other judges."
  :one_score_per_routine   => "each routine has just one score, so differences between routines can't be told from noise. Have some routines scored by more than one judge."
  :one_score_per_judge     => "each judge gives just one score, so a judge's severity can't be told from noise. Have some judges score more than one routine."
}

spec fn has_pair(assignments: [Assignment], same_judge: Bool, same_routine: Bool) -> Bool {
  any k in 0..assignments.size {
    any i in 0..k {
      (assignments[i].judge == assignments[k].judge) == same_judge
        and (assignments[i].routine == assignments[k].routine) == same_routine
    }
  }
}

spec fn kinds_of_pairs(assignments: [Assignment]) -> Int {
  (if has_pair(assignments, true, true) { 1 } else { 0 })
    + (if has_pair(assignments, true, false) { 1 } else { 0 })
    + (if has_pair(assignments, false, true) { 1 } else { 0 })
    + (if has_pair(assignments, false, false) { 1 } else { 0 })
}

// What each reason's explanation says about the assignments.
pub spec fn is_true_of(reason: Refusal, assignments: [Assignment]) -> Bool {
  (assignments.is_empty() == (reason is :no_scores)) and every k in 0..assignments.size {
    every i in 0..k {
      same_judge = assignments[i].judge == assignments[k].judge
      same_routine = assignments[i].routine == assignments[k].routine
      match reason {
        :no_scores => false
        :one_judge => same_judge
        :one_routine => same_routine
        :judges_tied_to_routines => same_judge == same_routine
        :one_score_per_routine => not same_routine
        :one_score_per_judge => not same_judge
      }
    }
  }
}

// Returns why the assignments can't separate the variances, or none if they can.
pub fn refusal(assignments: [Assignment]) -> Refusal? {
  claim (result is none) == (kinds_of_pairs(assignments) >= 3)
  claim if result is some(reason) { is_true_of(reason, assignments) }

  first = assignments.first() else return :no_scores
  if assignments.all(other => other.judge == first.judge) { return :one_judge }
  if assignments.all(other => other.routine == first.routine) { return :one_routine }

  shares_routine = has_shared_routine(assignments)
  shares_judge = has_shared_judge(assignments)
  if not shares_routine and not shares_judge { return :judges_tied_to_routines }

  // A repeated score shows the noise by itself.
  if first_repeat(assignments) is not none { return none }
  if not shares_routine { return :one_score_per_routine }
  if not shares_judge { return :one_score_per_judge }
  none
}

// Is some routine scored by two different judges?
fn has_shared_routine(assignments: [Assignment]) -> Bool {
  claim result == has_pair(assignments, false, true)

  var judge_of = Map<Size, Size>()
  for at, assignment in assignments {
    invariant every i in 0..at { judge_of.get(assignments[i].routine) == assignments[i].judge }
    invariant every routine, _ in judge_of {
      any i in 0..at { assignments[i].routine == routine }
    }

    if judge_of.get(assignment.routine) is some(judge) and judge != assignment.judge { return true }
    judge_of[assignment.routine] = assignment.judge
  }

  false
}

// Does some judge score two different routines?
fn has_shared_judge(assignments: [Assignment]) -> Bool {
  claim result == has_pair(assignments, true, false)

  var routine_of = Map<Size, Size>()
  for at, assignment in assignments {
    invariant every i in 0..at {
      routine_of.get(assignments[i].judge) == assignments[i].routine
    }

    invariant every judge, _ in routine_of {
      any i in 0..at { assignments[i].judge == judge }
    }

    if routine_of.get(assignment.judge) is some(routine) and routine != assignment.routine {
      return true
    }

    routine_of[assignment.judge] = assignment.routine
  }

  false
}

// Returns the position of the first score whose judge has already scored its routine.
pub fn first_repeat(assignments: [Assignment]) -> Size? {
  claim (result is not none) == has_pair(assignments, true, true)
  claim if result is some(at) {
    at < assignments.size and assignments[..at].has(assignments[at])
  }

  claim if result is some(at) { not has_pair(assignments[..at], true, true) }

  var seen = Set<Assignment>()
  for at, assignment in assignments {
    invariant every earlier in seen {
      any i in 0..at { assignments[i] == earlier }
    }

    if seen.has(assignment) { return at }
    seen.add(assignment)
  }

  none
}

spec data Split { routine: Int, judge: Int, noise: Int }

// Half the variance of the difference between two scores.
spec fn disagreement(split: Split, a: Assignment, b: Assignment) -> Int {
  split.noise
    + (if a.routine == b.routine { 0 } else { split.routine })
    + (if a.judge == b.judge { 0 } else { split.judge })
}

// No scores, however many times the meet was held, could favor one of these splits over the other.
spec fn look_alike(assignments: [Assignment], one: Split, other: Split) -> Bool {
  every k in 0..assignments.size {
    every i in 0..k {
      disagreement(one, assignments[i], assignments[k])
        == disagreement(other, assignments[i], assignments[k])
    }
  }
}

// The harm that a refusal prevents is a split that's arbitrary, because another looks just like it.
pub proof fn accepted_splits_are_distinct(assignments: [Assignment], one: Split, other: Split) {
  claim if refusal(assignments) is none and look_alike(assignments, one, other) { one == other }
}

// And nobody is refused needlessly: two of these four different splits really do look alike.
pub proof fn refused_splits_look_alike(assignments: [Assignment]) {
  spec routines = Split { routine: 1, judge: 0, noise: 0 }
  spec judges = Split { routine: 0, judge: 1, noise: 0 }
  spec noise = Split { routine: 0, judge: 0, noise: 1 }
  spec nothing = Split { routine: 0, judge: 0, noise: 0 }
  claim if refusal(assignments) is not none {
    look_alike(assignments, routines, judges)
      or look_alike(assignments, routines, noise)
      or look_alike(assignments, judges, noise)
      or look_alike(assignments, routines, nothing)
      or look_alike(assignments, judges, nothing)
  }
}
