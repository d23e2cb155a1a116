// Runs for the tests of several modules.
import random
import ./lifetimes { Graph }
import ./lines { BadLine }
import ./profile { Profile, Stretch }
import ./scanner { Scanner }
import ./traces { Ledger, Trace }

// Takes the bytes that are allocated, and those that die, in each stretch.
pub fn run_of(stretches: [(Int, Int)]) -> Profile {
  Profile(stretches.map(((allocated, died)) => Stretch { allocated, died }))
}

pub type Small = Int where 0 <= it <= 9
pub type SmallHeap = Int where 0 <= it <= 40

pub data Step { allocated: Small, dying: Small }

// A run with a point after each step. A step's deaths are limited to what's live.
pub fn run_of_steps(steps: [Step], last_allocated: Small) -> Profile {
  var stretches = List<(Int, Int)>(), live = 0
  for step in steps {
    died = min(2 * step.dying, live + step.allocated)
    live += step.allocated - died
    stretches.push((step.allocated, died))
  }

  stretches.push((last_allocated, 0))
  run_of(stretches)
}

// With a small `slack`, the graph is pruned after nearly every piece.
pub fn trace_of(text: [u8], lines_per_piece: Int = 1000, slack: Int = 1) -> Trace {
  var scanners = [Scanner(1), Scanner(2)], ledger = Ledger(1), graph = Graph(slack)
  for number, lines in text.split_inclusive('\n').chunks(lines_per_piece).list() {
    piece_text = concat(lines)
    piece = scanners[number % 2].scan(piece_text) catch _ { fail mistake_in(piece_text, ledger) }
    graph.add(ledger.add(piece, number % 2) else fail mistake_in(piece_text, ledger))
  }

  ledger.finish(graph)
}

fn mistake_in(text: [u8], ledger: Ledger) -> BadLine {
  ledger.first_mistake(text) else panic("a refused piece has a mistake")
}

// A longer run, in which most of what's live dies now and then. Some stretches allocate nothing,
// and in many nothing dies, so that points tie.
pub fn random_run(seed: u64, point_count: Int) -> Profile {
  var rng = random.new(seed), stretches = List<(Int, Int)>(), live = 0
  for _ in 0..=point_count {
    allocated = if rng.below(4) == 0 { 0 } else { rng.below(10) }
    live += allocated
    died = if rng.below(6) == 0 {
      live - rng.below(live / 4 + 1)
    } else if rng.below(2) == 0 {
      rng.below(allocated / 2 + 1)
    } else {
      0
    }

    live -= died
    stretches.push((allocated, died))
  }

  run_of(stretches)
}

// Some locations are visited far more often than others.
pub fn random_trace(seed: u64, point_count: Int, most_locations: Int) -> Trace {
  var rng = random.new(seed), text = "", held = List<Int>()
  for id in 0..point_count {
    text.add("alloc {id} {rng.below(10)}\n")
    held.push(id)
    if rng.below(4) == 0 {
      for dropped in held.split_off(rng.below(held.size)) { text.add("drop {dropped}\n") }
    }

    text.add("point place{rng.below(1 + rng.below(most_locations))}\n")
  }

  trace_of(text)
}
