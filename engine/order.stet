// The order in which jobs are placed.

import graph
import ./model { Model }

// Each job has to come before the next, and the last before the first.
pub data Cycle { jobs: List<Size> }

// Returns the jobs so that each comes after its predecessors.
pub fn by_precedence(model: Model) -> List<Size> fails Cycle {
  waits_for = graph.Graph.of(model.jobs, (edit edges, job) => {
    for before in job.predecessors { edges.add(before) }
  })

  order = waits_for.reverse_toposort() catch cycle {
    fail Cycle { jobs: cycle.nodes.reversed().map(node => Size(node)) }
  }

  order.map(node => Size(node))
}

// Returns the jobs so that, of those whose predecessors have all gone, the one with the least key
// goes next. A tie goes to the lower index. The model mustn't have a cycle.
pub fn by_key<K: Ordered>(model: Model, key: fn(Size) -> K) -> List<Size> {
  ranked = List.filled_by(model.jobs.size, index => Size(index)).sorted_by(key)
  var rank_of = List.filled(ranked.size, Size(0))
  for rank, index in ranked { rank_of[index] = rank }

  successors = model.successors()
  var waiting_for = model.jobs.map(job => job.predecessors.size), eligible = Heap<Size>()
  for index, count in waiting_for {
    if count == 0 { eligible.push(rank_of[index], is_less) }
  }

  var order = List<Size>()
  while eligible.pop(is_less) is some(rank) {
    order.push(ranked[rank])
    for next in successors[ranked[rank]] {
      waiting_for[next] -= 1
      if waiting_for[next] == 0 { eligible.push(rank_of[next], is_less) }
    }
  }

  order
}

// Moves a job to the front of an order, behind only the jobs that it has to wait for.
pub fn promoted(model: Model, order: [Size], job: Size) -> List<Size> {
  var is_promoted = List.filled(model.jobs.size, false)
  is_promoted[job] = true
  for index in reverse order {
    if not is_promoted[index] { continue }
    for before in model.jobs[index].predecessors { is_promoted[before] = true }
  }

  order.filter(index => is_promoted[index]) + order.filter(index => not is_promoted[index])
}

fn is_less(a: Size, b: Size) -> Bool { a < b }
