import random

// Searches from each object in turn.
fn plain_spread(marks: [Mark], edges: [Edge]) -> List<Mark> {
  var stamps = marks.map(mark => stamp_of(mark)), reached = marks.map(mark => is_reached(mark))
  for start, mark in marks {
    var seen = Set<Node>(), pending: List<Node> = [u32(start)]
    while pending.pop() is some(node) {
      if not seen.add(node) { continue }
      stamps[node] = max(stamps[node], stamp_of(mark))
      if is_reached(mark) { reached[node] = true }
      for edge in edges {
        if edge.source == node { pending.push(edge.target) }
      }
    }
  }

  List.filled_by(marks.size, node => mark_of(stamps[node]) + Int(reached[node]))
}

// A chain whose edges are shuffled takes more sweeps than are allowed.
test "marks spread just as far as a search from each object gets" (seed: u64, extra: u8) {
  var rng = random.new(seed)
  var marks = List.filled_by(40, _ => mark_of(rng.below(50)) + Int(rng.below(20) == 0))
  var edges = List.filled_by(each(0, 39), node => Edge { source: u32(node), target: u32(node + 1) })
  for _ in 0..extra % 50 {
    edges.push(Edge { source: u32(rng.below(40)), target: u32(rng.below(40)) })
  }

  rng.shuffle(edit edges)
  expected = plain_spread(marks, edges)

  var followed = copy marks
  follow(edit followed, edges)
  expect followed == expected

  spread(edit marks, edges)
  expect marks == expected
}
