import random
import ./meets { Row, full_panel, long_chain, meet_from, meet_of }
import ./scores

test "a full panel leaves the residual of a two-way analysis of variance" {
  fit = AdditiveFit(meet_of(full_panel))
  expect (fit.residual_squares * fit.unit * fit.unit).is_near(1.0, 1e-12)
  expect fit.residual_freedom == 2
}

test "decimals that add up on paper leave nothing" {
  fit = AdditiveFit(meet_of("A1=9.1 B1=9.3 A2=8.7 B2=8.9 A3=9.6 B3=9.8"))
  expect fit.residual_squares == 0.0
}

test "a difference in the twelfth digit isn't taken for rounding" {
  fit = AdditiveFit(meet_of("A1=9.1 B1=9.3 A2=8.7 B2=8.90000000001"))
  expect fit.residual_squares > 0.0
}

test "no level could fit its scores better" (first: Row, rest: List<Row>) {
  meet = meet_from([first] + rest)
  fit = AdditiveFit(meet)
  var pull = List.filled(fit.levels.size, 0.0)
  for score in meet.scores {
    (routine, judge) = (score.assignment.routine, meet.routine_count + score.assignment.judge)
    residual = score.points - fit.center - fit.unit * (fit.levels[routine] - fit.levels[judge])
    pull[routine] += residual
    pull[judge] += residual
  }

  expect pull.all(total => total.abs() < 1e-9)
  expect fit.residual_freedom > 0 or fit.residual_squares == 0.0
}

test "decimals that add up on paper leave nothing, however far apart the events are" {
  fit = AdditiveFit(meet_of("A1=0.1 B1=0.3 A2=0.7 B2=0.9 | A1=90000.6 B1=90000.8"))
  expect fit.residual_squares == 0.0
}

test "a huge score in an event of its own doesn't make the others' noise look like rounding" {
  fit = AdditiveFit(meet_of("A1=1e100 | {full_panel}"))
  expect (fit.residual_squares * fit.unit * fit.unit).is_near(1.0, 1e-12)
}

test "however long the meet, something is left only if its scores don't add up on paper" {
  set_time_limit(120s)
  var rng = random.new(1)
  for _ in 0..300 {
    var meet = long_chain(edit rng, rng.between(2, 200))
    expect AdditiveFit(meet).residual_squares == 0.0

    // A judge who scores a routine twice can't be matched both times if the scores differ.
    var again = meet.scores[rng.below(meet.scores.size)]
    again.points += 1e-10
    meet.scores.push(again)
    expect AdditiveFit(meet).residual_squares > 0.0
  }
}

// The time to fit goes by the square of each node's links. In these meets, any point in the running
// order is spanned by just one panel, one event and the visitors, so no node needs many more.
test "if judges don't mix freely, no node gets many links, in any order of rows" {
  set_time_limit(120s)
  var rng = random.new(1)
  for _ in 0..60 {
    (panel, per_event, visitors) = (rng.between(2, 5), rng.between(1, 20), rng.between(0, 3))

    // After each stint of routines, some of the panel are replaced, or all of them.
    (stint, replaced) = ([1, 3, per_event][rng.below(3)], rng.between(1, panel))
    var rows = List<Text>()
    for routine in 0..600 {
      first = routine / stint * replaced
      var judges = List.filled_by(panel, seat => "J{first + seat}")
      if visitors > 0 and rng.below(10) == 0 { judges.push("V{rng.below(visitors)}") }
      for judge in judges { rows.push("{judge},{routine},8,{routine / per_event}\n") }
    }

    if rng.below(2) == 0 { rng.shuffle(edit rows) }
    fit = AdditiveFit(scores.parse("judge,routine,score,event\n{rows.join("")}", "event"))
    with_events = fit.with_events else panic("there are several events")
    for node in fit.network.nodes + with_events.nodes {
      expect node.end_link - node.first_link <= 3 * (panel + 1) + visitors
    }
  }
}
