// Finds an order of work in which nothing comes before what feeds it.
import graph

// A pair runs from one step to another. Steps are numbered from 0.
pub data Feed { from: Size, to: Size }

// Each of these steps feeds the next, and the last feeds the first.
pub data Circle { steps: List<Size> }

// Whether `step` is never worked until `feeder` has been.
pub spec fn waits_for(order: [Size], step: Size, feeder: Size) -> Bool {
  every i in 0..order.size {
    if order[i] == step {
      any j in 0..i { order[j] == feeder }
    }
  }
}

pub spec fn is_workable(order: [Size], feeds: [Feed]) -> Bool {
  every feed in feeds { waits_for(order, feed.to, feed.from) }
}

// Whether each of these steps waits for one of the others, or for itself.
pub spec fn is_circular(steps: [Size], feeds: [Feed]) -> Bool {
  steps.size > 0 and every step in steps {
    any feed in feeds { feed.to == step and steps.has(feed.from) }
  }
}

// Works toward step 0, then toward step 1 and so on, and only does what that step waits for.
pub fn find(count: Size, feeds: [Feed]) -> List<Size> {
  claim if succeeds {
    result.size == count and every step in 0..count { result.has(step) }
  }

  claim if succeeds { is_workable(result, feeds) }
  claim every steps: List<Size> {
    if is_circular(steps, feeds) { fails }
  }

  needs = graph.Graph.from_edges(count, feeds.map(feed => (Int(feed.to), Int(feed.from))))
    else panic("a feed names a missing step, or there are over a billion")
  order = needs.reverse_toposort() catch cycle {
    fail Circle { steps: cycle.nodes.reversed().map(node => Size(node)) }
  }

  found = order.map(node => Size(node))

  // The order holds every step that's fed, and could hold no step of a circle. So there's none.
  prove every step in 0..count { found.has(step) }
  prove every feed in feeds { found.has(feed.to) }
  prove every steps: List<Size> { not is_circular(steps, feeds) } by {
    if is_circular(steps, feeds) { circle_never_starts(found, feeds, steps, found.size) }
  }

  found
}

// No step of a circle is among the first `done` of a workable order, since none can be the first.
proof fn circle_never_starts(order: [Size], feeds: [Feed], steps: [Size], done: Int) {
  require is_workable(order, feeds), is_circular(steps, feeds), 0 <= done <= order.size
  decreases done
  claim every i in 0..done { not steps.has(order[i]) }

  if done > 0 { circle_never_starts(order, feeds, steps, done - 1) }
}
