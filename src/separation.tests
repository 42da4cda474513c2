// Each word is a judge's letter and a routine's digit.
fn panel(words: Str) -> List<Assignment> {
  words.words().map(word => Assignment { judge: word[0], routine: word[1] })
}

test "each kind of inseparable panel gets its own reason" {
  expect refusal(panel("")) == :no_scores
  expect refusal(panel(each("A1", "A1 A2 A2"))) == :one_judge
  expect refusal(panel("A1 B1 C1 C1")) == :one_routine
  expect refusal(panel(each("A1 B2 C3", "A1 A1 B2 B2"))) == :judges_tied_to_routines
  expect refusal(panel("A1 A2 B3 B4")) == :one_score_per_routine
  expect refusal(panel("A1 B1 C2 D2")) == :one_score_per_judge
}

test "panels that are sparse, nested or disconnected can still be separable" {
  expect refusal(panel("A1 B1 A2")) is none
  expect refusal(panel("A1 B1 C2 C3")) is none
  expect refusal(panel("A1 A1 A2 B3")) is none
  expect refusal(panel("A1 B1 A2 B2 C3 D3 C4 D4")) is none
}

test "the first repeated score is found" {
  expect first_repeat(panel("A1 B1 A2 B1 A1")) == 3
  expect first_repeat(panel("A1 B1 A2")) is none
}
