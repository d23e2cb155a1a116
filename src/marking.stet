// Spreads marks along pointers, until each object's covers that of every object that reaches it.

// An object's index in the graph.
pub type Node = u32

pub data Edge { source: Node, target: Node }

// A stamp, doubled, plus 1 if the object can be reached from a root.
pub type Mark = Int

pub inline fn mark_of(stamp: Int) -> Mark { 2 * stamp }

pub inline fn stamp_of(mark: Mark) -> Int { mark >> 1 }

pub inline fn is_reached(mark: Mark) -> Bool { mark & 1 == 1 }

pub inline fn as_reached(mark: Mark) -> Mark { mark | 1 }

// The later stamp, reached if either is.
inline fn join(first: Mark, second: Mark) -> Mark { max(first, second) | ((first | second) & 1) }

const most_sweeps = 6

// The edges are in about the order in which they were written, and most structures are built from
// the top down or from the bottom up. So a few sweeps back and forth usually settle every mark, far
// more quickly than following the pointers would.
pub fn spread(edit marks: [Mark], edges: [Edge]) {
  for _ in 0..most_sweeps / 2 {
    if sweep_backward(edit marks, edges) or sweep_forward(edit marks, edges) { return }
  }

  follow(edit marks, edges)
}

// Returns true if the marks are settled, which it knows if none changed.
fn sweep_backward(edit marks: [Mark], edges: [Edge]) -> Bool {
  var changes = 0
  for index in reverse 0..edges.size {
    // The processor is slow to see a backward scan coming.
    edges.prefetch(index - 256)
    if index >= 48 { marks.prefetch(edges[index - 48].source) }

    edge = edges[index]
    before = marks[edge.target]
    marks[edge.target] = join(marks[edge.source], before)
    changes |= marks[edge.target] ^ before
  }

  changes == 0
}

// Returns true if the marks are settled, which it knows if none changed after it had been spread.
// In a structure that's built from the top down, a target is newer than every source so far.
fn sweep_forward(edit marks: [Mark], edges: [Edge]) -> Bool {
  var late_changes = 0, newest_source: Node = 0
  for edge in edges {
    before = marks[edge.target]
    marks[edge.target] = join(marks[edge.source], before)
    newest_source = max(newest_source, edge.source)
    late_changes |= (marks[edge.target] ^ before) & -Int(edge.target <= newest_source)
  }

  late_changes == 0
}

// Returns whether the target's mark changed.
inline fn raise(edit marks: [Mark], edge: Edge) -> Bool {
  joined = join(marks[edge.source], marks[edge.target])
  if joined == marks[edge.target] { return false }
  marks[edge.target] = joined
  true
}

// Going from the latest stamp to the earliest means that no stamp is raised twice.
fn follow(edit marks: [Mark], edges: [Edge]) {
  var sources = List<Node>()
  for edge in edges {
    if join(marks[edge.source], marks[edge.target]) != marks[edge.target] {
      sources.push(edge.source)
    }
  }

  if sources.is_empty() { return }
  sources.sort_by_int(source => marks[source])

  // The sources are a stack, with the latest on top.
  targets = Targets(marks.size, edges)
  while sources.pop() is some(source) {
    for target in targets.of(source) {
      if raise(edit marks, Edge { source, target }) { sources.push(target) }
    }
  }
}

// The edges, grouped by their source.
type Targets { starts: List<Int>, nodes: List<Node> }

fn Targets.new(node_count: Size, edges: [Edge]) -> Targets {
  var starts = List.filled(node_count + 1, 0), nodes = List<Node>.filled(edges.size, 0)
  for edge in edges { starts[edge.source] += 1 }
  for index in 1..starts.size { starts[index] += starts[index - 1] }

  // Each entry is now where its group ends. Filling the group backward moves it to the start.
  for edge in edges {
    starts[edge.source] -= 1
    nodes[starts[edge.source]] = edge.target
  }

  Targets { starts, nodes }
}

fn Targets.of(self, source: Node) -> [Node] { @nodes[@starts[source]..@starts[Int(source) + 1]] }
