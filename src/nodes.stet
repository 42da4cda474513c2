// Says which node of the fit's networks stands for which routine, judge or event.

pub type Role = routine | judge | event

// Routines come first, and keep their own numbers. Judges follow, and then any events.
pub type Numbering { pub readonly routine_count: Size, pub readonly count_without_events: Size }

pub fn Numbering.new(routine_count: Size, judge_count: Size) -> Numbering {
  Numbering { routine_count, count_without_events: routine_count + judge_count }
}

pub fn Numbering.of_judge(self, judge: Size) -> Size { @routine_count + judge }

pub fn Numbering.of_event(self, event: Size) -> Size { @count_without_events + event }

pub fn Numbering.role(self, node: Int) -> Role {
  if node < @routine_count { return :routine }
  if node < @count_without_events { :judge } else { :event }
}

// Takes a value for each node, and returns the routines'.
pub fn Numbering.routines_in(self, values: [F64]) -> [F64] { values[..@routine_count] }

// Takes a value for each node, and returns the judges'.
pub fn Numbering.judges_in(self, values: [F64]) -> [F64] {
  values[@routine_count..@count_without_events]
}
