// Spreads marks along pointers, until each object's covers that of every object that reaches it.

part proofs/marking

// An object's index in the graph.
pub type Node = u32

pub data Edge { source: Node, target: Node }

// A stamp, doubled, plus 1 if the object can be reached from a root.
pub type Mark = Int

pub inline fn mark_of(stamp: Int) -> Mark { 2 * stamp }

pub inline fn stamp_of(mark: Mark) -> Int { mark >> 1 }

pub inline fn is_reached(mark: Mark) -> Bool { mark & 1 == 1 }

pub inline fn as_reached(mark: Mark) -> Mark { mark | 1 }

// The later stamp, reached if either is.
inline fn join(first: Mark, second: Mark) -> Mark {
  claim stamp_of(result) == max(stamp_of(first), stamp_of(second))
  claim is_reached(result) == (is_reached(first) or is_reached(second))
  claim (result == second) == covers(second, first)

  max(first, second) | ((first | second) & 1)
}

// Whether an object with this mark lives at least as long as one with the other.
spec fn covers(mark: Mark, other: Mark) -> Bool {
  mark >> 1 >= other >> 1 and (mark & 1 == 1 or other & 1 != 1)
}

spec fn cover(marks: [Mark], others: [Mark]) -> Bool {
  marks.size == others.size and every node, mark in marks { covers(mark, others[node]) }
}

spec fn is_settled(marks: [Mark], edge: Edge) -> Bool {
  edge.source < marks.size
    and edge.target < marks.size
    and covers(marks[edge.target], marks[edge.source])
}

// Whether no object dies before one that points to it.
spec fn are_settled(marks: [Mark], edges: [Edge]) -> Bool {
  every edge in edges { is_settled(marks, edge) }
}

// Whether the marks have only risen from `start`, and no further than any settled ones have to.
spec fn follow_from(marks: [Mark], start: [Mark], edges: [Edge]) -> Bool {
  opaque

  claim if result { marks.size == start.size }

  cover(marks, start) and every settled: List<Mark> {
    if cover(settled, start) and are_settled(settled, edges) { cover(settled, marks) }
  }
}

const most_sweeps = 6

// The edges are in about the order in which they were written, and most structures are built from
// the top down or from the bottom up. So a few sweeps back and forth usually settle every mark, far
// more quickly than following the pointers would.
pub fn spread(edit marks: [Mark], edges: [Edge]) {
  claim are_settled(marks, edges) and follow_from(marks, old marks, edges)

  for sweep in 0..most_sweeps {
    is_done = if sweep % 2 == 0 {
      sweep_backward(edit marks, edges)
    } else {
      sweep_forward(edit marks, edges)
    }

    if is_done { return }
  }

  follow(edit marks, edges)
}

// Returns true if the marks are settled, which it knows if none changed.
fn sweep_backward(edit marks: [Mark], edges: [Edge]) -> Bool {
  claim follow_from(marks, old marks, edges) and (not result or are_settled(marks, edges))

  var changes = 0
  for index in reverse 0..edges.size {
    // The processor is slow to see a backward scan coming.
    edges.prefetch(index - 256)
    if index >= 48 { marks.prefetch(edges[index - 48].source) }

    edge = edges[index]
    before = marks[edge.target]
    joined = join(marks[edge.source], before)
    proof notices_change(changes, joined, before, true)
    marks[edge.target] = joined
    changes |= joined ^ before
  }

  changes == 0
}

// Returns true if the marks are settled, which it knows if none changed after it had been spread.
// In a structure that's built from the top down, a target is newer than every source so far.
fn sweep_forward(edit marks: [Mark], edges: [Edge]) -> Bool {
  claim follow_from(marks, old marks, edges) and (not result or are_settled(marks, edges))

  var late_changes = 0, newest_source: Node = 0
  for index, edge in edges {
    invariant every done in 0..index { edges[done].source <= newest_source }

    before = marks[edge.target]
    joined = join(marks[edge.source], before)
    marks[edge.target] = joined
    newest_source = max(newest_source, edge.source)
    proof notices_change(late_changes, joined, before, edge.target <= newest_source)
    late_changes |= (joined ^ before) & -Int(edge.target <= newest_source)
  }

  late_changes == 0
}

// Returns whether the target's mark changed.
inline fn raise(edit marks: [Mark], edge: Edge) -> Bool {
  joined = join(marks[edge.source], marks[edge.target])
  if joined == marks[edge.target] { return false }
  marks[edge.target] = joined
  true
}

// Going from the latest stamp to the earliest means that no stamp is raised twice. So an object's
// pointers are followed three times at most: to begin with, for its stamp, and once it's reached.
fn follow(edit marks: [Mark], edges: [Edge]) {
  claim are_settled(marks, edges) and follow_from(marks, old marks, edges)

  var unsettled = Set<Node>()
  for index, edge in edges {
    invariant every done in 0..index {
      is_settled(marks, edges[done]) or unsettled.has(edges[done].source)
    }

    if join(marks[edge.source], marks[edge.target]) != marks[edge.target] {
      unsettled.add(edge.source)
    }
  }

  if unsettled.is_empty() { return }
  var sources = unsettled.keys()
  sources.sort_by_int(source => marks[source])

  // The sources are a stack, with the latest on top.
  targets = Targets(marks.size, edges)
  while sources.pop() is some(source) {
    invariant follow_from(marks, old marks, edges)
    invariant every edge in edges { is_settled(marks, edge) or sources.has(edge.source) }

    group = targets.of(source)
    for index, target in group {
      invariant follow_from(marks, old marks, edges)
      invariant every edge in edges {
        is_settled(marks, edge) or sources.has(edge.source) or edge.source == source
      }

      invariant every done in 0..index { is_settled(marks, Edge { source, target: group[done] }) }

      spec before = marks
      if raise(edit marks, Edge { source, target }) {
        prove edges.has(Edge { source, target })
        proof raising_follows(before, old marks, edges, Edge { source, target }, marks[target])
        sources.push(target)
      }
    }
  }
}

// The edges, grouped by their source.
type Targets { starts: List<Int>, nodes: List<Node>, edges: ProofOnly<List<Edge>> }
  claim every node, start in @starts { start == count_below(@edges, node) }
  claim are_placed(@nodes, @edges, @edges.size)

fn Targets.new(node_count: Size, edges: [Edge]) -> Targets {
  claim result.edges == edges

  var starts = List.filled(node_count + 1, 0), nodes = List<Node>.filled(edges.size, 0)
  for edge in edges { starts[edge.source] += 1 }

  for index in 1..starts.size {
    invariant every node, start in starts {
      start == if node < index { count_below(edges, node + 1) } else { count_from(edges, node) }
    }

    starts[index] += starts[index - 1]
  }

  // Each entry is now where its group ends. Filling the group backward moves it to the start.
  for index, edge in edges {
    invariant every node, start in starts {
      start == count_below(edges, node + 1) - count_from(edges[..index], node)
    }

    // Each edge so far has its target in its place.
    invariant are_placed(nodes, edges, index)

    starts[edge.source] -= 1
    prove every done in 0..index { place_of(edges, done) != place_of(edges, index) } by {
      places_differ(edges, done, index)
    }

    nodes[starts[edge.source]] = edge.target
  }

  prove every node in 0..starts.size { starts[node] == count_below(edges, node) } by {
    groups_adjoin(edges, node)
  }

  Targets { starts, nodes, edges: proof_only(edges) }
}

fn Targets.of(self, source: Node) -> [Node] {
  claim every target in result { @edges.has(Edge { source, target }) }
  claim every edge in @edges {
    if edge.source == source { result.has(edge.target) }
  }

  group = @nodes[@starts[source]..@starts[Int(source) + 1]]
  proof group_is_exact(@nodes, @edges, source, group)
  group
}
