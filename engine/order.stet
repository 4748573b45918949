// The order in which jobs are placed.

import graph
import ./calendar { Time }
import ./model { Model }

// Each job has to come before the next, and the last before the first.
pub data Cycle { jobs: List<Size> }

pub spec fn is_cycle(model: Model, jobs: [Size]) -> Bool {
  jobs.size > 0 and (every job in jobs { job < model.jobs.size }) and every at, job in jobs {
    model.jobs[job].predecessors.has(jobs[if at == 0 { jobs.size - 1 } else { at - 1 }])
  }
}

// The order names every job once, after its predecessors.
pub spec fn is_order(model: Model, order: [Size]) -> Bool {
  is_begun(model, order) and every job in 0..model.jobs.size { order.has(job) }
}

pub spec fn is_begun(model: Model, order: [Size]) -> Bool {
  every at, job in order {
    job < model.jobs.size
      and not order[..at].has(job)
      and every before in model.jobs[job].predecessors { order[..at].has(before) }
  }
}

// Returns the jobs so that each comes after its predecessors.
pub fn by_precedence(model: Model) -> List<Size> fails Cycle {
  claim if succeeds { is_order(model, result) }
  claim if fails cycle { is_cycle(model, cycle.jobs) }

  var links = List<(Int, Int)>()
  for index, job in model.jobs {
    invariant every earlier in 0..index {
      every before in model.jobs[earlier].predecessors { links.has((earlier, before)) }
    }

    for at, before in job.predecessors {
      invariant every earlier in 0..index {
        every each in model.jobs[earlier].predecessors { links.has((earlier, each)) }
      }

      invariant every each in job.predecessors[..at] { links.has((index, each)) }

      links.push((index, before))
    }
  }

  waits_for = graph.Graph.from_edges(model.jobs.size, links)
    else panic("a graph has room for 2^30 tasks and as many precedences")

  found = waits_for.reverse_toposort() catch cycle {
    fail checked_cycle(model, cycle.nodes.reversed().map(node => Size(node)))
  }

  order = found.map(node => Size(node))
  prove every job in 0..model.jobs.size { order.has(job) }
  proof none_is_repeated(order)
  prove every at, job in order {
    every before in model.jobs[job].predecessors { order[..at].has(before) }
  } by {
    prove links.has((job, before))
    prove found[..at].has(u32(before))
  }

  order
}

// The graph library claims nothing of the cycle that it finds, and rule 5 rests on it.
fn checked_cycle(model: Model, take jobs: List<Size>) -> Cycle {
  claim is_cycle(model, result.jobs)

  var before = jobs.last() else panic("a cycle has a job")
  for at, job in jobs {
    invariant before == jobs[if at == 0 { jobs.size - 1 } else { at - 1 }]

    if not model.jobs[job].predecessors.has(before) {
      panic("each job of a cycle waits for the one before")
    }

    before = job
  }

  Cycle { jobs }
}

proof fn none_is_repeated(order: [Size]) {
  require every job in 0..order.size { order.has(job) }
  claim order.all_distinct(job => job)

  pigeonhole(range_list(0, order.size), job => job, order.map(job => Int(job)))
}

// Each job of a cycle ends before the next starts, so none of them can take any time.
pub proof fn cycle_has_no_schedule(model: Model, jobs: [Size], starts: [Time]) {
  require is_cycle(model, jobs), model.keeps_precedences(starts)
  claim every job in jobs { model.jobs[job].duration == 0 }

  prove every at in 0..jobs.size {
    starts[jobs[0]] <= starts[jobs[at]] and every i in 0..at {
      starts[jobs[0]] + model.jobs[jobs[i]].duration <= starts[jobs[at]]
    }
  }
}

// Returns the jobs so that, of those whose predecessors have all gone, the one with the least key
// goes next. A tie goes to the lower index. The model mustn't have a cycle.
pub fn by_key<K: Ordered>(model: Model, key: fn(Size) -> K) -> List<Size> {
  ranked = List.filled_by(model.jobs.size, index => Size(index)).sorted_by(key)
  var rank_of = List.filled(ranked.size, Size(0))
  for rank, index in ranked { rank_of[index] = rank }

  successors = model.successors()
  var waiting_for = model.jobs.map(job => job.predecessors.size), eligible = Heap<Size>()
  for index, count in waiting_for {
    if count == 0 { eligible.push(rank_of[index], is_less) }
  }

  var order = List<Size>()
  while eligible.pop(is_less) is some(rank) {
    order.push(ranked[rank])
    for next in successors[ranked[rank]] {
      waiting_for[next] -= 1
      if waiting_for[next] == 0 { eligible.push(rank_of[next], is_less) }
    }
  }

  order
}

// Moves a job to the front of an order, behind only the jobs that it has to wait for.
pub fn promoted(model: Model, order: [Size], job: Size) -> List<Size> {
  var is_promoted = List.filled(model.jobs.size, false)
  is_promoted[job] = true
  for index in reverse order {
    if not is_promoted[index] { continue }
    for before in model.jobs[index].predecessors { is_promoted[before] = true }
  }

  order.filter(index => is_promoted[index]) + order.filter(index => not is_promoted[index])
}

fn is_less(a: Size, b: Size) -> Bool { a < b }
