// Lemmas about orders.

part of order

proof fn none_is_repeated(order: [Size]) {
  require every job in 0..order.size { order.has(job) }
  claim order.all_distinct(job => job)

  pigeonhole(range_list(0, order.size), job => job, order.map(job => Int(job)))
}

// Each job of a cycle ends before the next starts, so none of them can take any time, and they
// all start at once.
pub proof fn cycle_has_no_schedule(model: Model, jobs: [Size], starts: [Time]) {
  require is_cycle(model, jobs), model.keeps_precedences(starts)
  claim every job in jobs {
    model.jobs[job].length() == 0 and starts[job] == starts[jobs[0]]
  }

  prove every at in 0..jobs.size {
    starts[jobs[0]] <= starts[jobs[at]] and every i in 0..at {
      starts[jobs[0]] + model.jobs[jobs[i]].length() <= starts[jobs[at]]
    }
  }
}

spec fn is_ranked_by<K: Ordered + Copy>(ranked: [Size], keys: [K]) -> Bool {
  every j in 0..ranked.size {
    every i in 0..=j { not goes_before(keys, ranked[j], ranked[i]) }
  }
}

proof fn ranks_follow_keys<K: Ordered + Copy>(
  model: Model,
  order: [Size],
  ranked: [Size],
  keys: [K],
) {
  require is_ranking(model, ranked),
    is_ranked_by(ranked, keys),
    follows_ranking(model, order, ranked)
  require is_begun(model, order)
  claim follows_keys(model, order, keys)

  prove every at, job in order {
    every theirs, other in ranked {
      if is_eligible(model, order[..at], other) { not goes_before(keys, other, job) }
    }
  } by {
    prove every mine, each in ranked {
      if each == job { mine <= theirs }
    }

    prove ranked.has(job)
  }
}

spec fn count_left(links: [Link], gone: [Size]) -> Int {
  claim result >= 0
  claim (result == 0) == every link in links { gone.has(link.job) }

  links.count(link => not gone.has(link.job))
}

proof fn one_fewer(links: [Link], gone: [Size], job: Size) {
  require not gone.has(job)
  claim count_left(links, gone + [job]) == count_left(links, gone) - count_links(links, job)
}

proof fn one_more(model: Model, gone: [Size], ranked: [Size], rank: Size) {
  require is_ranking(model, ranked),
    rank < ranked.size,
    is_begun(model, gone),
    follows_ranking(model, gone, ranked)
  require is_eligible(model, gone, ranked[rank]),
    every better in 0..rank { not is_eligible(model, gone, ranked[better]) }

  spec longer = gone + [ranked[rank]]
  claim is_begun(model, longer) and follows_ranking(model, longer, ranked)
}

// With no cycle, the first job that's left in any order would be eligible.
proof fn none_is_left(model: Model, gone: [Size]) {
  require is_acyclic(model), every job in 0..model.jobs.size { not is_eligible(model, gone, job) }
  claim every job in 0..model.jobs.size { gone.has(job) }

  prove every order: List<Size> {
    if is_order(model, order) {
      every job in order { gone.has(job) }
    }
  }
}

spec fn takes_predecessors(model: Model, is_promoted: [Bool], job: Size) -> Bool {
  is_promoted.size == model.jobs.size
    and job < model.jobs.size
    and if is_promoted[job] {
      every before in model.jobs[job].predecessors { is_promoted[before.job] }
    }
}

proof fn partition_keeps_order(model: Model, order: [Size], is_promoted: [Bool]) {
  require is_order(model, order), is_promoted.size == model.jobs.size
  require every job in order { takes_predecessors(model, is_promoted, job) }

  spec front = order.filter(index => is_promoted[index])
  claim is_order(model, front + order.filter(index => not is_promoted[index]))

  rest_follows(model, order, is_promoted, front, order.size)
}

// The count is an Int, since an importer's proof can't show that an order's size fits in a Size.
proof fn rest_follows(model: Model, order: [Size], is_promoted: [Bool], front: [Size], count: Int) {
  require is_begun(model, order), is_promoted.size == model.jobs.size, 0 <= count <= order.size
  require is_begun(model, front), every job in order { front.has(job) == is_promoted[job] }
  claim is_begun(model, front + order[..count].filter(index => not is_promoted[index]))

  if count > 0 { rest_follows(model, order, is_promoted, front, count - 1) }
}

// A predecessor never starts later, so it never holds back a job that has a lesser key.
pub proof fn keys_sort_by_start(model: Model, order: [Size], starts: [Time]) {
  require is_order(model, order),
    follows_keys(model, order, starts),
    model.keeps_precedences(starts)
  claim is_by_start(order, starts)

  prove every at in 1..order.size { starts[order[at - 1]] <= starts[order[at]] } by {
    // A job either lost to the one before it on their keys, or was still waiting for that one.
    prove is_eligible(model, order[..at - 1], order[at])
      or has_link(model.jobs[order[at]].predecessors, order[at - 1])
  }
}

pub proof fn mirror_reverses_order(mirror: Model, model: Model, order: [Size]) {
  require mirror.reverses(model), is_order(model, order)

  spec reversed = order.reversed()
  claim is_order(mirror, reversed)

  prove every at, job in reversed {
    every before in mirror.jobs[job].predecessors { reversed[..at].has(before.job) }
  } by {
    prove has_link(model.jobs[before.job].predecessors, job)
  }
}

pub proof fn mirror_is_acyclic(mirror: Model, model: Model) {
  require mirror.reverses(model), is_acyclic(model)
  claim is_acyclic(mirror)

  prove every order: List<Size> {
    if is_order(model, order) { is_acyclic(mirror) }
  } by {
    mirror_reverses_order(mirror, model, order)
  }
}

proof fn is_no_longer_than_jobs(model: Model, order: [Size]) {
  require is_begun(model, order)
  claim order.size <= model.jobs.size

  pigeonhole_in_range(order, job => job, 0, model.jobs.size)
}
