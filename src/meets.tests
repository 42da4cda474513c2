// Meets for the tests of several modules.
import ./scores { Meet }

// Each word is a judge's letter, a routine's digit, `=` and the score, as in "A1=9.5 B1=8".
pub fn meet_of(words: Str) -> Meet {
  var text = "judge,routine,score\n"
  for word in words.words() { text.add("{word[0..1]},{word[1..2]},{word[3..]}\n") }
  scores.parse(text) catch _ { panic("a test's meet is well formed") }
}

type Few = Int where 0 <= it <= 3
type Mark = Int where 0 <= it <= 20

pub data Row { judge: Few, routine: Few, points: Mark }

// Generated rows draw on so few judges and routines that they overlap in every way.
pub fn meet_from(rows: [Row]) -> Meet {
  meet_of(rows.map(row => "{row.judge}{row.routine}={row.points}").join(" "))
}
