// Takes a schedule into the mirror, where time runs backward from its finish, and back again. A job
// that moves earlier there moves later here.

import ./calendar { Time }
import ./model { Model, flipping_keeps_valid, mirrors_both_ways }
import ./order

// Returns the mirror of a model, and the same schedule as it looks there.
internal fn into(model: Model, starts: [Time], finish: Time) -> (Model, List<Time>) {
  proved require order.is_acyclic(model)
    and model.is_valid(starts)
    and model.ends_by(starts, finish)
  claim result.0.horizon == finish and result.0.is_mirror_of(model, finish)
  claim order.is_acyclic(result.0) and result.0.is_valid(result.1)
  claim result.1 == model.flipped(starts, finish)

  mirror = model.mirrored(finish)
  proof order.mirror_is_acyclic(mirror, model)
  proof flipping_keeps_valid(mirror, model, finish, starts)
  (mirror, flip(model, starts, finish))
}

// Returns a schedule of the mirror as it looks in the model. It's valid there too.
internal fn back(model: Model, mirror: Model, starts: [Time]) -> List<Time> {
  proved require mirror.is_mirror_of(model, mirror.horizon) and mirror.horizon <= model.horizon
  proved require mirror.is_valid(starts)
  claim model.is_valid(result) and result == mirror.flipped(starts, mirror.horizon)

  // The model is the mirror's own mirror, so the way back is the same as the way in.
  proof mirrors_both_ways(mirror, model, mirror.horizon)
  proof flipping_keeps_valid(model, mirror, mirror.horizon, starts)
  flip(mirror, starts, mirror.horizon)
}

// Returns the same schedule, as it looks when time runs the other way from `end`.
fn flip(model: Model, starts: [Time], end: Time) -> List<Time> {
  proved require model.ends_by(starts, end)
  claim result == model.flipped(starts, end)

  List.filled_by(model.jobs.size, index => Time(end - model.jobs[index].end(starts[index])))
}
