// Meets for the tests of several modules.
import ./scores { Meet }

// Each word is a judge's letter, a routine's digit, `=` and the score, as in "A1=9.5 B1=8".
// A bar starts another event, as in "A1=9.5 B1=8 | A1=7".
pub fn meet_of(words: Str) -> Meet {
  var text = "judge,routine,score,event\n"
  for event, part in words.split('|').list() {
    for word in part.words() { text.add("{word[0..1]},{word[1..2]},{word[3..]},e{event}\n") }
  }

  scores.parse(text, if words.has('|') { "event" } else { none }) catch _ {
    panic("a test's meet is well formed")
  }
}

type Few = Int where 0 <= it <= 3
type Mark = Int where 0 <= it <= 20

pub data Row { judge: Few, routine: Few, points: Mark }

// Generated rows draw on so few judges and routines that they overlap in every way.
pub fn meet_from(rows: [Row]) -> Meet {
  meet_of(rows.map(row => "{row.judge}{row.routine}={row.points}").join(" "))
}

type Event = Int where 0 <= it <= 2

pub data Entry { event: Event, judge: Few, routine: Few, points: Mark }

// The same, with the rows of a few events mixed together.
pub fn season_from(entries: [Entry]) -> Meet {
  rows = entries.map(entry => "{entry.judge},{entry.routine},{entry.points},{entry.event}\n")
  scores.parse("judge,routine,score,event\n{rows.join("")}", "event") catch _ {
    panic("a test's meet is well formed")
  }
}
