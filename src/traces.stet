// Puts a trace together from its pieces, in order.
import printf
import ./columns { Column, Steps, never_falls }
import ./lifetimes { Changes, Graph }
import ./lines { BadLine }
import ./names { Names }
import ./pieces { Piece, Points }
import ./syntax { Id }
import ./timeline { Timeline }

// `location` is an index of the trace's `locations`.
pub data Point { line: Int, location: Int }

pub type Trace {
  pub readonly run: Timeline,
  // These two have an entry for each location. Its name is safe to print, but may be the same as
  // another's. Its spelling is just what the trace has.
  pub readonly locations: List<Text>,
  pub readonly spellings: Set<Text>,
  // These two have an entry for each point.
  pub readonly lines: Steps,
  pub readonly visited: Column,
}
  claim @visited.numbers.size == @run.whole.point_count()

pub fn Trace.point(self, number: Int) -> Point {
  Point { line: @lines.at(number - 1), location: @visited.at(number - 1) }
}

pub fn Trace.location_of(self, number: Int) -> Str { @locations[@visited.at(number - 1)] }

// All that's known so far, apart from the objects and their pointers, which are in a Graph.
pub type Ledger {
  names: Names,
  line_count: Int = 0,
  allocated: Int = 0,
  totals: Column,  // the bytes allocated by each position
  lines: Steps = Steps(),
  visited: Column = Column(),
  locations: Set<Text> = Set(),
  // For each scanner, turns its numbers for locations into indexes of `locations`.
  translations: List<List<Int>> = [],
}
  claim @totals.numbers.size == @visited.numbers.size + 1
  claim @totals.numbers[0] == 0 and never_falls(@totals.numbers)
  claim every total in @totals.numbers { total <= @allocated }

// The seed decides where things go in hash tables, and changes no answer.
pub fn Ledger.new(seed: u64) -> Ledger {
  var totals = Column()
  totals.extend([0])
  Ledger { names: Names(seed), totals }
}

// Whether `numbers` has the `earlier` ones, and then `base` plus each of a piece's offsets.
spec fn goes_on(numbers: [Int], earlier: [Int], base: Int, offsets: [Int]) -> Bool {
  numbers.size == earlier.size + offsets.size
    and earlier.is_prefix_of(numbers)
    and every index, offset in offsets { numbers[earlier.size + index] == base + offset }
}

// Adds the next piece, and returns its changes to the graph. Returns none, and changes nothing, if
// the piece has a mistake. Each scanner has to read its pieces in order.
pub fn Ledger.add(edit self, take piece: Piece, scanner: Int) -> Changes? {
  claim if result is not none {
    @allocated == old @allocated + piece.allocated
      and @line_count == old @line_count + piece.line_count
      and goes_on(@totals.numbers, old @totals.numbers, old @allocated, piece.points.totals)
      and goes_on(
        @lines.added.numbers,
        old @lines.added.numbers,
        old @line_count,
        piece.points.lines,
      )
  }

  allocated = try @allocated.checked_add(piece.allocated)
  names = @names.admit(piece.uses) catch _ { return none }
  before = replace(edit @allocated, allocated)
  @add_points(piece.points, before, scanner)
  @line_count += piece.line_count
  Changes {
    objects: take piece.objects,
    imports: take piece.uses.imports,
    exports: take piece.uses.exports,
    names,
    point_count: piece.points.lines.size,
  }
}

// `allocated` is the total before the piece.
fn Ledger.add_points(edit self, points: Points, allocated: Int, scanner: Int) {
  proved require every total in @totals.numbers { total <= allocated }
  proved require never_falls(points.totals)
  proved require every total in points.totals { 0 <= total <= @allocated - allocated }
  claim goes_on(@totals.numbers, old @totals.numbers, allocated, points.totals)
  claim goes_on(@lines.added.numbers, old @lines.added.numbers, @line_count, points.lines)

  @translations.grow_to(scanner + 1, [])
  edit translation = @translations[scanner]
  for name in points.new_locations {
    @locations.add(name)
    translation.push(@locations.position(name) else panic("it was just added"))
  }

  count = points.totals.size
  @totals.extend_by(count, index => allocated + points.totals[index])

  @lines.extend(@line_count, points.lines)
  @visited.extend_by(count, index => translation[points.locations[index]])
}

// Returns the first bad line in the text of the next piece.
pub fn Ledger.first_mistake(self, text: [u8]) -> BadLine? {
  var checker = Checker { earlier: @names, allocated: @allocated }
  for index, line in syntax.split_lines(text) {
    checker.check(line) catch problem {
      return BadLine { line: @line_count + index + 1, problem: problem.text }
    }
  }

  none
}

pub fn Ledger.finish(take self, take graph: Graph) -> Trace {
  claim result.run.allocated.numbers == @totals.numbers + [@allocated]

  Ledger { names, allocated, totals, lines, visited, locations, .. } = take self
  deaths = graph.finish(names.held())
  var all_totals = totals
  all_totals.extend([allocated])
  printable = locations.map(name => printf.replace_control_chars(name))
  Trace {
    run: Timeline(all_totals, deaths),
    locations: printable,
    spellings: locations,
    lines,
    visited,
  }
}

data Problem { text: Text }

// `holds` has the ids that have changed since `earlier`.
type Checker { earlier: read Names, holds: Map<Id, Int> = Map(), allocated: Int }

fn Checker.check(edit self, line: [u8]) fails Problem {
  match (syntax.parse(line) catch malformed { fail Problem { text: malformed.message } }) {
    :nothing | :point(_) => {}
    :alloc(id, bytes) => {
      @allocated = @allocated.checked_add(bytes)
        else fail Problem { text: "the trace allocates 2^63 bytes or more" }
      if (@holds.get(id) else @earlier.holds(id) else 0) > 0 {
        fail misuse(id, "is still held, so its id can't be used again")
      }

      @holds[id] = 1
    }
    :hold(id) => @holds[id] = @holds_on(id) + 1
    :drop(id) => {
      holds = @holds_on(id)
      if holds == 0 { fail misuse(id, "has no hold left to drop") }
      @holds[id] = holds - 1
    }
    :link(source, _, target) => {
      _ = @holds_on(source)
      if target is some(id) { _ = @holds_on(id) }
    }
  }
}

fn Checker.holds_on(self, id: Id) -> Int fails Problem {
  @holds.get(id) else @earlier.holds(id) else fail misuse(id, "was never allocated")
}

// The trace may have written the id in either base.
fn misuse(id: Id, what: Str) -> Problem {
  Problem {
    text: if id < 10 { "object {id} {what}" } else { "object {id} (0x{id.hex(1)}) {what}" },
  }
}
