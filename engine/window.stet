// When each job could start, if no job shared a resource with another.

import ./bound
import ./calendar { Time }
import ./model { Job, Model, Need }
import ./order

// The first and last starts that a job could have.
pub data Window { earliest: Time, latest: Time }

pub spec fn are_within_horizon(model: Model, windows: [Window]) -> Bool {
  windows.size == model.jobs.size and every index, window in windows {
    max(window.earliest, window.latest) + model.jobs[index].length() <= model.horizon
  }
}

// Returns the time after which a job can't be holding what it needs.
pub fn Window.held_until(self, job: Job, need: Need) -> Time { job.hold(need, @latest).to }

// Returns the window of each job.
internal fn of_each(model: Model, by_precedence: [Size]) -> List<Window> {
  proved require order.is_order(model, by_precedence) and bound.has_room_alone(model)
  claim are_within_horizon(model, result)

  earliest = bound.earliest_starts(model, by_precedence) catch _ { panic("every job has room") }
  latest = latest_starts(model, by_precedence)
  List.filled_by(model.jobs.size, index => {
    Window { earliest: earliest[index], latest: latest[index] }
  })
}

// Returns the latest start that each job could have, if it had every resource to itself. That's
// early for a job with a long chain or a near deadline ahead of it, which makes it a good default
// priority.
internal fn latest_starts(model: Model, by_precedence: [Size]) -> List<Time> {
  proved require order.is_order(model, by_precedence) and bound.has_room_alone(model)
  claim never panics
  claim terminates
  claim result.size == model.jobs.size and model.ends_by(result, model.horizon)

  mirror = model.mirrored(model.horizon)
  proof order.mirror_reverses_order(mirror, model, by_precedence)
  proof bound.mirror_has_room(mirror, model)
  from_horizon = bound.earliest_starts(mirror, by_precedence.reversed()) catch _ {
    panic("jobs that have room going forward have room going backward")
  }

  List.filled_by(model.jobs.size, index => {
    model.horizon - model.jobs[index].end(from_horizon[index])
  })
}
