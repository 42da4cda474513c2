test "routines come first, then judges, then events" {
  numbering = Numbering(routine_count: 2, judge_count: 1)
  expect numbering.of_judge(0) == 2 and numbering.of_event(1) == 4
  expect List.filled_by(5, node => numbering.role(node))
    == [Role.routine, Role.routine, Role.judge, Role.event, Role.event]

  values = [1.0, 2.0, 3.0, 4.0, 5.0]
  expect numbering.routines_in(values) == [1.0, 2.0] and numbering.judges_in(values) == [3.0]
}
