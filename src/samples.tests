// Small runs for the tests of several modules.
import ./profile { Profile, Stretch }

// Takes the bytes that are allocated, and those that die, in each stretch.
pub fn run_of(stretches: [(Int, Int)]) -> Profile {
  Profile(stretches.map(((allocated, died)) => Stretch { allocated, died }))
}
