// The order in which jobs are placed.

part proofs/order

import graph
import ./calendar { Time }
import ./model { Link, Model, count_links, has_link }

// The graph library's limit.
pub const max_jobs = 1 << 30

// Each job has to come before the next, and the last before the first.
pub data Cycle { jobs: List<Size> }

pub spec fn is_cycle(model: Model, jobs: [Size]) -> Bool {
  jobs.size > 0 and (every job in jobs { job < model.jobs.size }) and every at, job in jobs {
    has_link(model.jobs[job].predecessors, jobs[if at == 0 { jobs.size - 1 } else { at - 1 }])
  }
}

// The order names every job once, after its predecessors.
pub spec fn is_order(model: Model, order: [Size]) -> Bool {
  is_begun(model, order) and every job in 0..model.jobs.size { order.has(job) }
}

pub spec fn is_begun(model: Model, order: [Size]) -> Bool {
  every at, job in order {
    job < model.jobs.size
      and not order[..at].has(job)
      and every before in model.jobs[job].predecessors { order[..at].has(before.job) }
  }
}

// Returns the jobs so that each comes after its predecessors.
pub fn by_precedence(model: Model) -> List<Size> fails Cycle {
  claim if succeeds { is_order(model, result) and model.jobs.size <= max_jobs }
  claim if fails cycle { is_cycle(model, cycle.jobs) }

  var links = List<(Int, Int)>()
  for index, job in model.jobs {
    invariant every earlier in 0..index {
      every before in model.jobs[earlier].predecessors { links.has((earlier, before.job)) }
    }

    for before in job.predecessors { links.push((index, before.job)) }
  }

  waits_for = graph.Graph.from_edges(model.jobs.size, links) else too_large()
  found = waits_for.reverse_toposort() catch cycle {
    fail checked_cycle(model, cycle.nodes.reversed().map(node => Size(node)))
  }

  order = found.map(node => Size(node))
  proof none_is_repeated(order)
  prove every at, job in order {
    every before in model.jobs[job].predecessors { order[..at].has(before.job) }
  } by {
    prove found[..at].has(u32(before.job))
  }

  order
}

// This has a name so that a claim can allow this one panic, and no other in `by_precedence`.
fn too_large() -> never {
  panic("a graph has room for 2^30 tasks and as many precedences")
}

// The graph library claims nothing of the cycle that it finds, and rule 5 rests on it.
fn checked_cycle(model: Model, take jobs: List<Size>) -> Cycle {
  claim is_cycle(model, result.jobs)

  var before = jobs.last() else panic("a cycle has a job")
  for at, job in jobs {
    invariant before == jobs[if at == 0 { jobs.size - 1 } else { at - 1 }]

    if not model.jobs[job].predecessors.any(link => link.job == before) {
      panic("each job of a cycle waits for the one before")
    }

    before = job
  }

  Cycle { jobs }
}

// Returns the jobs so that, of those whose predecessors have all gone, the one with the least key
// goes next. A tie goes to the lower index. The model mustn't have a cycle.
internal fn by_key<K: Ordered + Copy>(model: Model, keys: [K]) -> List<Size> {
  proved require keys.size == model.jobs.size
  claim if is_acyclic(model) { is_order(model, result) }
  claim follows_keys(model, result, keys)

  ranked = List.filled_by(model.jobs.size, index => Size(index)).sorted_by(index => keys[index])
  order = by_rank(model, ranked)
  proof ranks_follow_keys(model, order, ranked, keys)
  order
}

// No job goes while another that's eligible should go before it.
pub spec fn follows_keys<K: Ordered + Copy>(model: Model, order: [Size], keys: [K]) -> Bool {
  every at, job in order {
    every other in 0..model.jobs.size {
      if is_eligible(model, order[..at], other) { not goes_before(keys, other, job) }
    }
  }
}

pub spec fn goes_before<K: Ordered + Copy>(keys: [K], a: Int, b: Int) -> Bool {
  0 <= a < keys.size
    and 0 <= b < keys.size
    and (keys[a] < keys[b] or (keys[a] == keys[b] and a < b))
}

// Like `by_key`, given all the jobs from the least key to the greatest.
fn by_rank(model: Model, ranked: [Size]) -> List<Size> {
  proved require is_ranking(model, ranked)
  claim if is_acyclic(model) { is_order(model, result) }
  claim is_begun(model, result)
  claim follows_ranking(model, result, ranked)

  var rank_of = List.filled(ranked.size, Size(0))
  for rank, index in ranked {
    invariant rank_of.size == ranked.size
    invariant every earlier in 0..rank { rank_of[ranked[earlier]] == earlier }

    rank_of[index] = rank
  }

  prove every job, rank in rank_of { rank < ranked.size and ranked[rank] == job }

  successors = model.successors()
  var waiting_for = model.jobs.map(job => job.predecessors.size), eligible = Heap<Size>()
  for index, count in waiting_for {
    invariant is_heap(eligible.items(), is_less)
    invariant every rank in eligible.items() { rank < ranked.size }
    invariant every rank, job in ranked {
      eligible.items().count_of(rank) == if job < index and waiting_for[job] == 0 { 1 } else { 0 }
    }

    if count == 0 { eligible.push(rank_of[index], is_less) }
  }

  var order = List<Size>()
  while eligible.pop(is_less) is some(rank) {
    invariant waiting_for.size == model.jobs.size
    invariant is_begun(model, order) and follows_ranking(model, order, ranked)
    invariant every job, count in waiting_for {
      count == count_left(model.jobs[job].predecessors, order)
    }

    invariant is_heap(eligible.items(), is_less)
    invariant every each in eligible.items() { each < ranked.size }
    invariant every each, job in ranked {
      eligible.items().count_of(each)
        == if waiting_for[job] == 0 and not order.has(job) { 1 } else { 0 }
    }

    decreases model.jobs.size - order.size

    spec gone = order
    spec waited_for = waiting_for
    index = ranked[rank]
    prove is_eligible(model, gone, index)
    proof one_more(model, gone, ranked, rank)
    prove every job, count in waiting_for {
      count - count_links(successors[index], job)
        == count_left(model.jobs[job].predecessors, gone + [index])
    } by {
      one_fewer(model.jobs[job].predecessors, gone, index)
    }

    order.push(index)
    proof is_no_longer_than_jobs(model, order)
    for at, link in successors[index] {
      invariant waiting_for.size == model.jobs.size
      invariant every job, count in waiting_for {
        count == waited_for[job] - count_links(successors[index][..at], job)
      }

      invariant is_heap(eligible.items(), is_less)
      invariant every each, job in ranked {
        eligible.items().count_of(each)
          == if waiting_for[job] == 0 and not order.has(job) { 1 } else { 0 }
      }

      next = link.job
      prove count_links(successors[index][..at], next) < count_links(successors[index], next)
      prove waiting_for[next] > 0
      prove not order.has(next)
      waiting_for[next] -= 1
      if waiting_for[next] == 0 { eligible.push(rank_of[next], is_less) }
    }
  }

  prove if is_acyclic(model) { is_order(model, order) } by { none_is_left(model, order) }
  order
}

// Returns the jobs in the order that a schedule starts them, each after its predecessors.
internal fn by_start(model: Model, starts: [Time]) -> List<Size> {
  proved require is_acyclic(model) and model.keeps_precedences(starts)
  claim is_order(model, result) and is_by_start(result, starts)

  sequence = by_key(model, starts)
  proof keys_sort_by_start(model, sequence, starts)
  sequence
}

// No job comes before one that starts sooner.
pub spec fn is_by_start(order: [Size], starts: [Time]) -> Bool {
  (every job in order { job < starts.size }) and every j in 0..order.size {
    every i in 0..j { starts[order[i]] <= starts[order[j]] }
  }
}

pub spec fn is_acyclic(model: Model) -> Bool {
  any order: List<Size> { is_order(model, order) }
}

// The job hasn't gone yet, and all of its predecessors have.
pub spec fn is_eligible(model: Model, gone: [Size], job: Int) -> Bool {
  0 <= job < model.jobs.size
    and not gone.has(job)
    and every before in model.jobs[job].predecessors { gone.has(before.job) }
}

spec fn is_ranking(model: Model, ranked: [Size]) -> Bool {
  ranked.size == model.jobs.size
    and ranked.all_distinct(job => job)
    and (every job in ranked { job < model.jobs.size })
    and every job in 0..model.jobs.size { ranked.has(job) }
}

spec fn follows_ranking(model: Model, order: [Size], ranked: [Size]) -> Bool {
  every at, job in order {
    every rank, other in ranked {
      if other == job {
        every better in 0..rank { not is_eligible(model, order[..at], ranked[better]) }
      }
    }
  }
}

// Moves a job to the front of an order, behind only the jobs that it has to wait for.
internal fn promoted(model: Model, order: [Size], job: Size) -> List<Size> {
  proved require is_order(model, order) and job < model.jobs.size
  claim is_order(model, result)

  var is_promoted = List.filled(model.jobs.size, false)
  is_promoted[job] = true
  for at, index in reverse order {
    // A job's predecessors come before it, so one pass from the back reaches them all.
    invariant every later in at..order.size { takes_predecessors(model, is_promoted, order[later]) }

    if not is_promoted[index] { continue }
    spec was_promoted = is_promoted
    for count, before in model.jobs[index].predecessors {
      invariant every other, flag in is_promoted {
        flag == (was_promoted[other] or has_link(model.jobs[index].predecessors[..count], other))
      }

      is_promoted[before.job] = true
    }
  }

  proof partition_keeps_order(model, order, is_promoted)
  order.filter(index => is_promoted[index]) + order.filter(index => not is_promoted[index])
}

fn is_less(a: Size, b: Size) -> Bool { a < b }
