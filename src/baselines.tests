import ./meets { Entry, meet_of, season_from }

test "a single event's scores are left as they are" {
  expect Baselines(meet_of("A1=9.1 B1=8 A2=0")).remainders == [9.1, 8.0, 0.0]
}

test "events that judges link are in one circuit" {
  circuits = Baselines(meet_of("A1=9 B1=8 | C1=7 | B1=6 D1=5 | D1=4")).circuits
  expect circuits.map(each => each == circuits[0]) == [true, false, true, true]
}

test "if events and judges decide the scores, what remains depends only on the judge" (
  first: Entry,
  rest: List<Entry>,
) {
  meet = season_from(([first] + rest).map(entry => Entry {
    ..entry,
    points: [0, 7, 11][entry.event] + [3, 0, 9, 4][entry.judge],
  }))

  found = Baselines(meet)
  for i, score in meet.scores {
    expect (found.by_event[score.assignment.event] + found.remainders[i]).is_near(
      score.points,
      1e-13,
    )
    for k, other in meet.scores {
      if other.assignment.judge != score.assignment.judge { continue }
      expect found.remainders[i].is_near(found.remainders[k], 1e-13)
    }
  }
}
