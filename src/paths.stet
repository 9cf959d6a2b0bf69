// Follows every path through an algorithm. Both questions about flow are one search: where can
// control get to, and where can it get to without defining a given variable?

// Each closure has its own variables, even for the names that it captures. `closure` is the step
// that makes it, or none for a variable of the algorithm itself.
pub data Variable { name: Text, closure: Size? = none }

// Control starts at node 0. A node's variables are defined as control leaves it.
pub data Node { next: List<Size> = [], defines: List<Variable> = [] }

spec data Walk { visits: List<Int> }

// Whether control can go straight from one node to the other, without defining `avoided`.
spec fn can_move(nodes: [Node], avoided: Variable?, from: Int, to: Int) -> Bool {
  0 <= from < nodes.size
    and (any next in nodes[from].next { next == to })
    and not (avoided is some(variable) and nodes[from].defines.has(variable))
}

// Whether `walk` leads from the start to `end`, without defining `avoided` on the way.
spec fn leads_to(nodes: [Node], avoided: Variable?, walk: Walk, end: Int) -> Bool {
  walk.visits.size > 0
    and walk.visits[0] == 0
    and walk.visits[walk.visits.size - 1] == end
    and every i in 1..walk.visits.size {
      can_move(nodes, avoided, walk.visits[i - 1], walk.visits[i])
    }
}

// Whether any walk does, of any length.
pub spec fn has_path(nodes: [Node], avoided: Variable?, end: Int) -> Bool {
  opaque

  any walk: Walk { leads_to(nodes, avoided, walk, end) }
}

// Says for each node whether some path leads to it. If `avoided` names a variable, only the paths
// that leave it undefined count.
pub fn reached(nodes: [Node], avoided: Variable?) -> List<Bool> {
  require not nodes.is_empty()
  claim result.size == nodes.size

  // No path is missed, however long it is and however often it loops.
  claim every end in 0..nodes.size {
    every walk: Walk {
      if leads_to(nodes, avoided, walk, end) { result[end] }
    }
  }

  // No path is made up.
  claim every end in 0..nodes.size {
    if result[end] {
      any walk: Walk { leads_to(nodes, avoided, walk, end) }
    }
  }

  claim every end in 0..nodes.size { result[end] == has_path(nodes, avoided, end) }

  var seen = List.filled(nodes.size, false), queue: List<Size> = [0], done = 0
  seen[0] = true
  spec var walks: List<Walk> = [Walk { visits: [0] }]
  while done < queue.size {
    decreases queue.size - done + seen.count(is_seen => not is_seen)
    invariant seen.size == nodes.size and seen[0] and walks.size == queue.size
    invariant every i, node in queue {
      node < nodes.size and leads_to(nodes, avoided, walks[i], node)
    }

    invariant every node in 0..nodes.size {
      if seen[node] { queue.has(node) }
    }

    invariant every i in 0..done {
      every to in 0..nodes.size {
        if can_move(nodes, avoided, queue[i], to) { seen[to] }
      }
    }

    from = queue[done]
    if not (avoided is some(variable) and nodes[from].defines.has(variable)) {
      for at, to in nodes[from].next {
        invariant every i in 0..at {
          nodes[from].next[i] < seen.size and seen[nodes[from].next[i]]
        }

        if seen[to] { continue }
        seen[to] = true
        queue.push(to)
        spec walks += [Walk { visits: walks[done].visits + [to] }]
      }
    }

    prove every to in 0..nodes.size {
      if can_move(nodes, avoided, from, to) { seen[to] }
    }

    done += 1
  }

  prove every end in 0..nodes.size, walk: Walk {
    if leads_to(nodes, avoided, walk, end) { seen[end] }
  } by {
    // With the queue empty, every move from a seen node leads to a seen node.
    stays_inside(nodes, avoided, seen, walk, end)
  }

  seen
}

// A walk can't leave a set of nodes that no single move leaves.
proof fn stays_inside(nodes: [Node], avoided: Variable?, seen: [Bool], walk: Walk, end: Int) {
  require seen.size == nodes.size and 0 <= end < nodes.size and seen[0]
  require every from in 0..nodes.size {
    every to in 0..nodes.size {
      if seen[from] and can_move(nodes, avoided, from, to) { seen[to] }
    }
  }

  require leads_to(nodes, avoided, walk, end)
  claim seen[end]
  decreases walk.visits.size

  last = walk.visits.size - 1
  if last > 0 {
    stays_inside(nodes, avoided, seen, Walk { visits: walk.visits[..last] }, walk.visits[last - 1])
  }
}
