// Meets and splits for the tests of several modules.
import random
import ./scores { Meet }

// Each word is a judge's letter, a routine's digit, `=` and the score, as in "A1=9.5 B1=8".
// A bar starts another event, as in "A1=9.5 B1=8 | A1=7".
pub fn meet_of(words: Str) -> Meet {
  var text = "judge,routine,score,event\n"
  for event, part in words.split('|').list() {
    for word in part.words() { text.add("{word[0..1]},{word[1..2]},{word[3..]},e{event}\n") }
  }

  scores.parse(text, if words.has('|') { "event" } else { none }) catch _ {
    panic("a test's meet is well formed")
  }
}

// The mean squares are 10.5 for routines, 6 for judges and 0.5 for noise, so the variances are
// (10.5 - 0.5) / 2, (6 - 0.5) / 3 and 0.5.
pub const full_panel = "A1=9 B1=8 A2=7 B2=4 A3=5 B3=3"
pub const full_panel_split = [5.0, 5.5 / 3.0, 0.5]

// The full panel, with each mark written as `written` says.
pub fn full_panel_as(written: fn(Int) -> Text) -> Meet {
  words = full_panel.words().map(word => {
    mark = word[3..].to_int() else panic("the full panel's marks are whole")
    "{word[..3]}{written(mark)}"
  })

  meet_of(words.join(" "))
}

// The sizes that a generated split's variances can have.
pub table Weight | value: F64 {
  zero           | 0.0
  small          | 0.003
  one            | 1.0
  large          | 70.0
}

pub fn split_from(weights: [Weight; 3]) -> [F64; 3] {
  [weights[0].value, weights[1].value, weights[2].value]
}

type Few = Int where 0 <= it <= 3
type Mark = Int where 0 <= it <= 20

pub data Row { judge: Few, routine: Few, points: Mark }

// Generated rows draw on so few judges and routines that they overlap in every way.
pub fn meet_from(rows: [Row]) -> Meet {
  meet_of(rows.map(row => "{row.judge}{row.routine}={row.points}").join(" "))
}

type Event = Int where 0 <= it <= 2

pub data Entry { event: Event, judge: Few, routine: Few, points: Mark }

// The same, with the rows of a few events mixed together.
pub fn season_from(entries: [Entry]) -> Meet {
  rows = entries.map(entry => "{entry.judge},{entry.routine},{entry.points},{entry.event}\n")
  scores.parse("judge,routine,score,event\n{rows.join("")}", "event") catch _ {
    panic("a test's meet is well formed")
  }
}

// A long, thin meet whose scores add up on paper. Each routine has a new judge and an earlier one,
// who is usually the latest, so rounding can build up along it. It may have events, a routine with
// judges of its own, and a last row that repeats a score or closes a ring.
pub fn long_chain(edit rng: random.Rng, routine_count: Int) -> Meet {
  per_event = [1, 1, 2, routine_count][rng.below(4)]
  var rows = List<(Int, Int, Int)>(), leniencies: List<Int> = [0], quality = 0
  for routine in 0..routine_count {
    earlier = if rng.below(20) == 0 { rng.below(routine + 1) } else { routine }
    (tenths, other_tenths) = (rng.between(0, 100), rng.between(0, 100))
    rows += [(earlier, routine, tenths), (routine + 1, routine, other_tenths)]
    quality = tenths - leniencies[earlier]
    leniencies.push(other_tenths - quality)
  }

  if rng.below(3) > 0 {
    judge = if rng.below(2) == 0 { routine_count } else { rng.below(routine_count) }
    rows.push((judge, routine_count - 1, quality + leniencies[judge]))
  }

  var text = "judge,routine,score,event\n"
  for (judge, routine, tenths) in rows {
    text.add("{judge},{routine},{tenths}e-1,{routine / per_event}\n")
  }

  for judge in ["X", "Y"][..rng.between(0, 2)] {
    text.add("{judge},Z,{rng.between(0, 100)}e-1,0\n")
  }

  scores.parse(text, "event") catch _ { panic("a test's meet is well formed") }
}
