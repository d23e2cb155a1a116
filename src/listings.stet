// The tab-separated listings, which have a line for each point.
import ./amounts { cost_text }
import ./collector { Collector }
import ./planner { Plan }
import ./reports
import ./traces { Trace }

pub fn write_live<E>(recorded: Trace, add: fn([u8]) fails E) fails E {
  add("# point\tline\tallocated\tlive\tlocation\n")
  for point in 1..recorded.run.end() {
    line = recorded.point(point).line
    allocated = recorded.run.allocated.at(point)
    live = recorded.run.live(point)
    add("{point}\t{line}\t{allocated}\t{live}\t{recorded.location_of(point)}\n")
  }
}

pub fn write_schedule<E>(recorded: Trace, collector: Collector, plan: Plan, add: fn([u8]) fails E)
    fails E {
  add("# point\tline\tlive\tcost\tlocation\n")
  for point in plan.schedule {
    line = recorded.point(point).line
    live = recorded.run.live(point)
    cost = cost_text(collector.cost_of(live))
    add("{point}\t{line}\t{live}\t{cost}\t{recorded.location_of(point)}\n")
  }

  add("# {reports.total_text(plan.total, plan.schedule.size)}\n")
}
