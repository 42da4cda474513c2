// Each word is a judge's letter and a routine's digit. A bar starts another event.
fn panel(words: Str) -> List<Assignment> {
  var found = List<Assignment>()
  for event, part in words.split('|').list() {
    found += part.words().map(word => Assignment { judge: word[0], routine: word[1], event })
  }

  found
}

test "each kind of inseparable panel gets its own reason" {
  expect refusal(panel("")) == :no_scores
  expect refusal(panel(each("A1", "A1 A2 A2"))) == :one_judge
  expect refusal(panel("A1 B1 C1 C1")) == :one_routine
  expect refusal(panel(each("A1 B2 C3", "A1 A1 B2 B2"))) == :judges_tied_to_routines
  expect refusal(panel("A1 A2 B3 B4")) == :one_score_per_routine
  expect refusal(panel("A1 B1 C2 D2")) == :one_score_per_judge
}

test "panels that are sparse, nested or disconnected can still be separable" {
  expect refusal(panel("A1 B1 A2")) is none
  expect refusal(panel("A1 B1 C2 C3")) is none
  expect refusal(panel("A1 A1 A2 B3")) is none
  expect refusal(panel("A1 B1 A2 B2 C3 D3 C4 D4")) is none
}

test "each way for the event means to hide a source gets its own reason" {
  expect refusal(panel("A1 A2 A2 | B3 B4 | A5")) == :one_judge_per_event
  expect refusal(panel("A1 B1 | A2 B2 B2")) == :one_routine_per_event
  expect refusal(panel("A1 B1 | A2 A3")) == :one_judge_or_routine_per_event
  expect refusal(panel("A1 A1 B2 | A3")) == :tied_within_events
  expect refusal(panel("A1 B1 C2 | A3")) == :one_score_per_judge_per_event
}

test "a lone score is fine, and judges can separate what no event does alone" {
  expect refusal(panel("A1 B1 A2 | C3")) is none
  expect refusal(panel("A1 B1 | A2 B2 | A3 A4")) is none
  expect refusal(panel("A1 B1 | A2 C3")) is none
  expect refusal(panel("A1 B1 | C2 D3 | E4 E5")) is none
}

test "the first repeated score is found" {
  expect first_repeat(panel("A1 B1 A2 B1 A1")) == 3
  expect first_repeat(panel("A1 B1 A2")) is none
}

// Reads an explanation as an official would, and says whether it's true of the assignments.
fn is_fair_to_say(explanation: Str, assignments: [Assignment]) -> Bool {
  judges = Set.of(assignments.map(each => each.judge)).size
  routines = Set.of(assignments.map(each => (each.event, each.routine))).size
  events = Set.of(assignments.map(each => each.event)).size
  seats = Set.of(assignments.map(each => (each.event, each.judge))).size
  pairs = Set.of(assignments).size
  match explanation.cut(',').0 {
    "the file has no scores." => assignments.is_empty()
    "there's only one judge" => judges == 1
    "there's only one routine" => routines == 1
    "each judge scores just one routine that nobody else scores" =>
      judges == pairs and routines == pairs
    "each routine has just one score" => routines == assignments.size
    "each judge gives just one score" => judges == assignments.size
    "each event has just one judge" => seats == events
    "each event has just one routine" => routines == events
    "each event has just one judge or just one routine" => assignments.all(a => {
      assignments.all(b => a.event != b.event or a.judge == b.judge or a.routine == b.routine)
    })
    "within an event each judge scores just one routine that nobody else scores" =>
      seats == pairs and routines == pairs
    "each judge gives at most one score in each event" => seats == assignments.size
    else => false
  }
}

// Calls `check` with every way to add up to `room` scores, by 3 judges to 2 routines in each of 3
// events. Only the cells from `start` on are used, since the order doesn't matter.
fn each_small_meet(so_far: [Assignment], start: Size, room: Size, check: fn([Assignment])) {
  check(so_far)
  if room == 0 { return }
  for cell in start..18 {
    next = Assignment { judge: cell % 3, routine: cell / 3, event: cell / 6 }
    each_small_meet(so_far + [next], cell, room - 1, check)
  }
}

test "the words of every refusal of up to four scores are true" {
  var reasons = Set<Refusal>()
  for size in 0..=4 {
    for choice in 0..9.pow(size) {
      cells = List.filled_by(size, at => choice / 9.pow(at) % 9)
      assignments = cells.map(cell => Assignment { judge: cell / 3, routine: cell % 3 })
      reason = refusal(assignments) else continue
      expect is_fair_to_say(reason.explanation(), assignments)
      expect not reason.explanation().contains("event")
      reasons.add(reason)
    }
  }

  expect reasons.size == 6
}

// The textbook's test: the three sources' covariance matrices of the differences within events have
// to be linearly independent, so that their Gram determinant isn't 0.
fn has_full_rank(assignments: [Assignment]) -> Bool {
  firsts = assignments.map(a => assignments.find_where(b => a.event == b.event) else panic("a is"))
  var gram = [[0; 3]; 3]
  for i, k in firsts {
    for l, m in firsts {
      var entry = [0; 3]
      for (one, other, sign) in [(i, l, 1), (i, m, -1), (k, l, -1), (k, m, 1)] {
        entry[0] += sign * Int(assignments[one].routine == assignments[other].routine)
        entry[1] += sign * Int(assignments[one].judge == assignments[other].judge)
        entry[2] += sign * Int(one == other)
      }

      for at in 0..9 { gram[at / 3][at % 3] += entry[at / 3] * entry[at % 3] }
    }
  }

  [a, b, c] = gram
  [0, 1, 2].sum(
    at => a[at] * (b[(at + 1) % 3] * c[(at + 2) % 3] - b[(at + 2) % 3] * c[(at + 1) % 3])
  ) != 0
}

test "up to five scores in events are refused exactly when the textbook says, in true words" {
  var reasons = Set<Refusal>()
  each_small_meet([], 0, 5, assignments => {
    expect (refusal(assignments) is none) == has_full_rank(assignments)
    reason = refusal(assignments) else return
    expect is_fair_to_say(reason.explanation(), assignments)
    if has_full_rank(assignments.map(each => Assignment { ..each, event: 0 })) {
      expect reason.explanation().contains("event")
    }

    reasons.add(reason)
  })

  expect reasons.size == Refusal.all.size
}
