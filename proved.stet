// A generic function is only proved for the types and closures that it's given. These calls have
// `schedule` and `schedule_by` proved for Int and Text ids, and for any priorities.

import ./scheduler { Effort, Project, Schedule }

pub fn with_int_ids(project: Project<Int>, effort: Effort) -> Schedule<Int> {
  scheduler.schedule(project, effort)
}

pub fn with_text_ids(project: Project<Text>, effort: Effort) -> Schedule<Text> {
  scheduler.schedule(project, effort)
}

pub fn by_int_ids(
  project: Project<Int>,
  priorities: Map<Int, Int>,
  effort: Effort,
) -> Schedule<Int> {
  scheduler.schedule_by(project, task => priorities.get(task.id) else 0, effort)
}

pub fn by_text_ids(
  project: Project<Text>,
  priorities: Map<Text, Int>,
  effort: Effort,
) -> Schedule<Text> {
  scheduler.schedule_by(project, task => priorities.get(task.id) else 0, effort)
}
