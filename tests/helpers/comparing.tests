// What the tests on drawn projects share, to compare the package with the plain search.

import scheduler { Effort, Failure, Project, Schedule, schedule_by }
import ./common { starts_of }
import ./drawn
import ./plain_search

// With so few priorities, many of them tie.
pub type Priority = Int where -2 <= it <= 2
pub type Few = Int where 0 <= it <= 4

pub fn with_and_without_marks(take project: Project<Int>, seed: u64) -> Project<Int> {
  if each(false, true) { drawn.with_marks(project, seed) } else { project }
}

pub fn expect_plain_answer(project: Project<Int>, priorities: [Int], effort: Effort) {
  expect_plain_answer_from(project, priorities, effort, () => {
    schedule_by(project, task => priorities[task.id], effort)
  })
}

// The call has to give the plain search's starts, or name the task that it gives up on.
pub fn expect_plain_answer_from(
  project: Project<Int>,
  priorities: [Int],
  effort: Effort,
  call: fn() -> Schedule<Int> fails Failure<Int>,
) {
  plan = call() catch failure {
    if failure is :impossible(_) { return }
    expect plain_search.schedule(project, priorities, effort) fails plain_search.Unplaced { id }
      and failure == :unplaced(id)
    return
  }

  expect starts_of(plan) == plain_search.schedule(project, priorities, effort)
}
