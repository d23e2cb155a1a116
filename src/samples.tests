// Runs for the tests of several modules.
import random
import ./profile { Profile, Stretch }
import ./traces { Reader, Trace }

// Takes the bytes that are allocated, and those that die, in each stretch.
pub fn run_of(stretches: [(Int, Int)]) -> Profile {
  Profile(stretches.map(((allocated, died)) => Stretch { allocated, died }))
}

pub type Small = Int where 0 <= it <= 9
pub type SmallHeap = Int where 0 <= it <= 40

pub data Step { allocated: Small, dying: Small }

// A run with a point after each step. A step's deaths are limited to what's live.
pub fn run_of_steps(steps: [Step], last_allocated: Small) -> Profile {
  var stretches = List<(Int, Int)>(), live = 0
  for step in steps {
    died = min(2 * step.dying, live + step.allocated)
    live += step.allocated - died
    stretches.push((step.allocated, died))
  }

  stretches.push((last_allocated, 0))
  run_of(stretches)
}

// With a small `slack`, the graph is pruned after nearly every piece.
pub fn trace_of(text: [u8], lines_per_piece: Int = 1000, slack: Int = 1) -> Trace {
  var reader = Reader(1, slack)
  for lines in text.split_inclusive('\n').chunks(lines_per_piece) { reader.add(concat(lines)) }
  reader.finish()
}

// A longer run, in which most of what's live dies now and then. Some stretches allocate nothing,
// and in many nothing dies, so that points tie.
pub fn random_run(seed: u64, point_count: Int) -> Profile {
  var rng = random.new(seed), stretches = List<(Int, Int)>(), live = 0
  for _ in 0..=point_count {
    allocated = if rng.below(4) == 0 { 0 } else { rng.below(10) }
    live += allocated
    died = if rng.below(6) == 0 {
      live - rng.below(live / 4 + 1)
    } else if rng.below(2) == 0 {
      rng.below(allocated / 2 + 1)
    } else {
      0
    }

    live -= died
    stretches.push((allocated, died))
  }

  run_of(stretches)
}
