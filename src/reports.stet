// What's printed for people to read.
import ./amounts { cost_text }
import ./collector { Collector, Cost, Overflow }
import ./planner
import ./traces { Trace }

pub fn total_text(total: Cost, collections: Int) -> Text {
  "total {cost_text(total)} for {collections.with_noun("collection")}"
}

pub fn overflowed(recorded: Trace, collector: Collector, overflow: Overflow) -> Text {
  "the schedule overflows: {overflow_text(recorded, collector, overflow)}"
}

pub fn nothing_fits(recorded: Trace, collector: Collector, stretch: Overflow) -> Text {
  "no schedule fits: {overflow_text(recorded, collector, stretch)}. "
    + "The whole run needs --heap {planner.smallest_heap(recorded.run)}"
}

fn overflow_text(recorded: Trace, collector: Collector, overflow: Overflow) -> Text {
  "the stretch from {position_text(recorded, overflow.last)} to {position_text(recorded, overflow.at)} "
    + "needs {overflow.needed.with_noun("byte")}, and the heap has {collector.heap.with_commas()}"
}

fn position_text(recorded: Trace, at: Int) -> Text {
  if at == 0 { return "the start" }
  if at == recorded.run.end() { return "the end" }
  "point {at} ({recorded.location_of(at)}, trace line {recorded.point(at).line})"
}
