// Each word is a judge's letter and a routine's digit.
fn panel(words: Str) -> List<Assignment> {
  words.words().map(word => Assignment { judge: word[0], routine: word[1] })
}

test "each kind of inseparable panel gets its own reason" {
  expect refusal(panel("")) == :no_scores
  expect refusal(panel(each("A1", "A1 A2 A2"))) == :one_judge
  expect refusal(panel("A1 B1 C1 C1")) == :one_routine
  expect refusal(panel(each("A1 B2 C3", "A1 A1 B2 B2"))) == :judges_tied_to_routines
  expect refusal(panel("A1 A2 B3 B4")) == :one_score_per_routine
  expect refusal(panel("A1 B1 C2 D2")) == :one_score_per_judge
}

test "panels that are sparse, nested or disconnected can still be separable" {
  expect refusal(panel("A1 B1 A2")) is none
  expect refusal(panel("A1 B1 C2 C3")) is none
  expect refusal(panel("A1 A1 A2 B3")) is none
  expect refusal(panel("A1 B1 A2 B2 C3 D3 C4 D4")) is none
}

test "the first repeated score is found" {
  expect first_repeat(panel("A1 B1 A2 B1 A1")) == 3
  expect first_repeat(panel("A1 B1 A2")) is none
}

// Reads an explanation as an official would, and says whether it's true of the assignments.
fn is_fair_to_say(explanation: Str, assignments: [Assignment]) -> Bool {
  judges = Set.of(assignments.map(each => each.judge)).size
  routines = Set.of(assignments.map(each => each.routine)).size
  pairs = Set.of(assignments).size
  match explanation.cut(',').0 {
    "the file has no scores." => assignments.is_empty()
    "there's only one judge" => judges == 1
    "there's only one routine" => routines == 1
    "each judge scores just one routine that nobody else scores" =>
      judges == pairs and routines == pairs
    "each routine has just one score" => routines == assignments.size
    "each judge gives just one score" => judges == assignments.size
    else => false
  }
}

test "the words of every refusal of up to four scores are true" {
  var reasons = Set<Refusal>()
  for size in 0..=4 {
    for choice in 0..9.pow(size) {
      cells = List.filled_by(size, at => choice / 9.pow(at) % 9)
      assignments = cells.map(cell => Assignment { judge: cell / 3, routine: cell % 3 })
      reason = refusal(assignments) else continue
      expect is_fair_to_say(reason.explanation(), assignments)
      reasons.add(reason)
    }
  }

  expect reasons.size == Refusal.all.size
}
