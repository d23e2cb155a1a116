// The tab-separated listings, which have a line for each point.
import cores
import ./amounts { cost_text, total_text }
import ./collector { Collector }
import ./hints { Simulation }
import ./planner { Plan }
import ./traces { Trace }

// Points are listed this many at a time, which takes about 200 KB.
const batch_size = 4096

// The batches are written in order, while other cores prepare the next ones. So `add` may be called
// on any core, though only on one at a time.
pub fn write_live<E: Copy>(recorded: Trace, add: concurrent fn([u8]) fails E) fails E {
  add("# point\tline\tallocated\tlive\tlocation\n")
  batch_count = recorded.run.point_count().ceil_div(batch_size)
  firsts = List.filled_by(batch_count, batch => 1 + batch * batch_size)
  _ = cores.fold(
    firsts,
    :in_order,
    0,
    first => live_lines(recorded, first),
    (_, take lines) => add(lines),
  )
}

// What the listing says of one point.
spec fn live_line(recorded: Trace, point: Int) -> [u8] {
  opaque

  totals = recorded.run.whole.totals.get(point) else return []
  line = recorded.lines.added.numbers.get(point - 1) else return []
  location = recorded.visited.numbers.get(point - 1) else return []
  name = recorded.locations.get(location) else return []
  row_of(point, line, totals.allocated, totals.allocated - totals.dead, name.bytes)
}

spec fn row_of(point: Int, line: Int, allocated: Int, live: Int, location: [u8]) -> [u8] {
  opaque

  cell_of(point) + cell_of(line) + cell_of(allocated) + cell_of(live) + location + ['\n']
}

spec fn cell_of(number: Int) -> [u8] { signed_decimal(number) + ['\t'] }

fn live_lines(recorded: Trace, first: Int) -> List<u8> {
  claim result == range_list(first, min(first + batch_size, recorded.run.whole.end()))
    .flat_map(point => live_line(recorded, point))

  run = recorded.run
  count = min(batch_size, run.end() - first)
  var lines = [0; batch_size], totals = [0; batch_size], locations = [0; batch_size]
  recorded.lines.read(first - 1, edit lines[..count])
  run.allocated.read(first, edit totals[..count])
  recorded.visited.read(first - 1, edit locations[..count])

  var text = List<u8>(), era = run.era_at(first)
  text.reserve(64 * count)
  for index in 0..count {
    invariant 0 <= era < run.eras.size and run.eras[era].first <= first + index <= run.era_end(era)
    invariant text == range_list(first, first + index).flat_map(done => live_line(recorded, done))

    point = first + index
    if run.era_end(era) <= point { era += 1 }
    (live, location) =
      (totals[index] - run.eras[era].dead, recorded.locations[locations[index]][..])
    prove live_line(recorded, point)
      == row_of(point, lines[index], totals[index], live, location.bytes)

    add_row(edit text, point, lines[index], totals[index], live, location)
  }

  text
}

inline fn add_row(
  edit text: List<u8>,
  point: Int,
  line: Int,
  allocated: Int,
  live: Int,
  location: Str,
) {
  claim text == old text + row_of(point, line, allocated, live, location.bytes)

  add_cell(edit text, point)
  add_cell(edit text, line)
  add_cell(edit text, allocated)
  add_cell(edit text, live)
  text.extend(location)
  text.push('\n')
}

inline fn add_cell(edit text: List<u8>, number: Int) {
  text.extend_number(number, 10)
  text.push('\t')
}

pub fn write_schedule<E>(recorded: Trace, collector: Collector, plan: Plan, add: fn([u8]) fails E)
    fails E {
  proved require plan.is_best(collector, recorded.run.whole)

  add("# point\tline\tlive\tcost\tlocation\n")
  for point in plan.schedule {
    add("{collection_cells(recorded, collector, point)}\t{recorded.location_of(point)}\n")
  }

  add("# {total_text(plan.total, plan.schedule.size)}\n")
}

pub fn write_simulation<E>(
  recorded: Trace,
  collector: Collector,
  simulation: Simulation,
  add: fn([u8]) fails E,
) fails E {
  outcome = simulation.outcome
  add("# point\tline\tlive\tcost\tcause\tlocation\n")
  for index, point in outcome.schedule {
    cause = simulation.causes[index].name
    add("{collection_cells(recorded, collector, point)}\t{cause}\t{recorded.location_of(point)}\n")
  }

  add("# {total_text(outcome.total, outcome.schedule.size)}\n")
}

fn collection_cells(recorded: Trace, collector: Collector, point: Int) -> Text {
  live = recorded.run.live(point)
  "{point}\t{recorded.point(point).line}\t{live}\t{cost_text(collector.cost_of(live))}"
}
