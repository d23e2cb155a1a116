import random
import tasks

// Searches from each object in turn.
fn plain_spread(marks: [Mark], edges: [Edge]) -> List<Mark> {
  var stamps = marks.map(mark => stamp_of(mark)), reached = marks.map(mark => is_reached(mark))
  for start, mark in marks {
    var seen = Set<Node>(), pending: List<Node> = [u32(start)]
    while pending.pop() is some(node) {
      if not seen.add(node) { continue }
      stamps[node] = max(stamps[node], stamp_of(mark))
      if is_reached(mark) { reached[node] = true }
      for edge in edges {
        if edge.source == node { pending.push(edge.target) }
      }
    }
  }

  List.filled_by(marks.size, node => mark_of(stamps[node]) + Int(reached[node]))
}

// A chain whose edges are shuffled takes more sweeps than are allowed.
test "marks spread just as far as a search from each object gets" (seed: u64, extra: u8) {
  var rng = random.new(seed)
  var marks = List.filled_by(40, _ => mark_of(rng.below(50)) + Int(rng.below(20) == 0))
  var edges = List.filled_by(each(0, 39), node => Edge { source: u32(node), target: u32(node + 1) })
  for _ in 0..extra % 50 {
    edges.push(Edge { source: u32(rng.below(40)), target: u32(rng.below(40)) })
  }

  rng.shuffle(edit edges)
  expected = plain_spread(marks, edges)

  var followed = copy marks
  follow(edit followed, edges)
  expect followed == expected

  spread(edit marks, edges)
  expect marks == expected
}

// In a heap of one shape, most pointers are in a few objects, or lead to a few, or neither.
fn heap_of_any_shape(edit rng: random.Rng, size: Int) -> (List<Mark>, List<Edge>) {
  counts = [1, 3, 100, size]
  (source_count, target_count) = (counts[rng.below(4)], counts[rng.below(4)])
  (stamp_count, root_odds) = (counts[rng.below(4)], counts[rng.below(4)])
  marks = List.filled_by(size, _ => {
    mark_of(rng.below(stamp_count)) + Int(rng.below(root_odds) == 0)
  })

  // A list runs through every object, in an order of its own.
  var order = List.filled_by(size, node => u32(node))
  rng.shuffle(edit order)
  var edges = List.filled_by(size - 1, at => Edge { source: order[at], target: order[at + 1] })
  for _ in 0..size {
    edges.push(Edge { source: u32(rng.below(source_count)), target: u32(rng.below(target_count)) })
  }

  rng.shuffle(edit edges)
  (marks, edges)
}

// In a test, CPU time is a count of calls and loop passes, so it's the same on any machine.
test "no shape of heap takes much more work than its size" (seed: u64) {
  var rng = random.new(seed)
  (start, edges) = heap_of_any_shape(edit rng, 10_000)
  tasks.isolated(limits: tasks.Limits { cpu: :total(50ms) }, () => {
    var followed = copy start, swept = copy start
    follow(edit followed, edges)
    spread(edit swept, edges)
    expect followed == swept
  })
}
