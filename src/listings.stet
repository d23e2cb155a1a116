// The tab-separated listings, which have a line for each point.
import cores
import io
import ./amounts { cost_text }
import ./collector { Collector }
import ./planner { Plan }
import ./reports
import ./traces { Trace }

// Points are listed this many at a time, which takes about 200 KB.
const batch_size = 4096

// The batches are written in order, while other cores prepare the next ones.
pub fn print_live(recorded: Trace) fails io.Error {
  print("# point\tline\tallocated\tlive\tlocation\n")
  batch_count = recorded.run.point_count().ceil_div(batch_size)
  firsts = List.filled_by(batch_count, batch => 1 + batch * batch_size)
  _ = cores.fold(
    firsts,
    :in_order,
    0,
    first => live_lines(recorded, first),
    (_, take lines) => print(lines),
  )
}

fn print(text: [u8]) fails io.Error { io.with_stdout(add => add(text)) }

fn live_lines(recorded: Trace, first: Int) -> List<u8> {
  run = recorded.run
  count = min(batch_size, run.end() - first)
  var lines = [0; batch_size], totals = [0; batch_size], locations = [0; batch_size]
  recorded.lines.read(first - 1, edit lines[..count])
  run.allocated.read(first, edit totals[..count])
  recorded.visited.read(first - 1, edit locations[..count])

  var text = List<u8>(), era = run.era_at(first)
  text.reserve(64 * count)
  for index in 0..count {
    if run.era_end(era) <= first + index { era += 1 }
    add_cell(edit text, first + index)
    add_cell(edit text, lines[index])
    add_cell(edit text, totals[index])
    add_cell(edit text, totals[index] - run.eras[era].dead)
    text.extend(recorded.locations[locations[index]])
    text.push('\n')
  }

  text
}

inline fn add_cell(edit text: List<u8>, number: Int) {
  text.extend_number(number, 10)
  text.push('\t')
}

pub fn write_schedule<E>(recorded: Trace, collector: Collector, plan: Plan, add: fn([u8]) fails E)
    fails E {
  proved require plan.is_best(collector, recorded.run.whole)

  add("# point\tline\tlive\tcost\tlocation\n")
  for point in plan.schedule {
    line = recorded.point(point).line
    live = recorded.run.live(point)
    cost = cost_text(collector.cost_of(live))
    add("{point}\t{line}\t{live}\t{cost}\t{recorded.location_of(point)}\n")
  }

  add("# {reports.total_text(plan.total, plan.schedule.size)}\n")
}
