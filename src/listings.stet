// The tab-separated listings, which have a line for each point.
import ./traces { Trace }

pub fn write_live<E>(recorded: Trace, add: fn([u8]) fails E) fails E {
  add("# point\tline\tallocated\tlive\tlocation\n")
  for point in 1..recorded.run.end() {
    line = recorded.point(point).line
    allocated = recorded.run.totals[point].allocated
    live = recorded.run.live(point)
    add("{point}\t{line}\t{allocated}\t{live}\t{recorded.location_of(point)}\n")
  }
}
