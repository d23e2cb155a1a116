// The command line, the output and the exit codes.
import cli
import cores
import io
import system
import ./advice
import ./amounts { TypedNumber, TypedPrice, TypedSize }
import ./collector { Collector }
import ./hint_files
import ./hints { Hint, Policy }
import ./lines { BadLine }
import ./listings
import ./pipeline
import ./planner { Plan }
import ./reports
import ./schedules
import ./thinning
import ./traces { Trace }
import ./triggers { Positive, Rule }

// Finds the best moments to collect garbage in a recorded run. A file may be - for standard input.
type Command =
  // compare trigger rules with the cheapest schedule, and name locations to collect at
  | report(trace: cli.FileOrDash, CollectorOptions, ReportOptions)
  | schedule(trace: cli.FileOrDash, CollectorOptions)  // list the cheapest schedule
  // check that a schedule fits, and add up its cost
  | replay(trace: cli.FileOrDash, schedule: cli.FileOrDash, CollectorOptions)
  // choose where to collect explicitly, and print that as hints
  | advise(trace: cli.FileOrDash, CollectorOptions, AdviseOptions)
  // list the collections that a trigger rule and hints make
  | simulate(trace: cli.FileOrDash, CollectorOptions, SimulateOptions)
  | live(trace: cli.FileOrDash)  // list the live bytes at each point

data CollectorOptions {
  heap: TypedSize,                             // the heap's size, such as 64M
  byte_cost: TypedPrice = TypedNumber.of(1),   // the cost of each byte that survives a collection
  fixed_cost: TypedPrice = TypedNumber.of(0),  // the cost of each collection, on top of that
}

data ReportOptions {
  // full, occupancy:PERCENT, growth:PERCENT, bytes:SIZE or points:COUNT. The advice is for the
  // first
  rules: List<Rule>,
  top: Positive = 5,       // the most locations to list
  hints: cli.FileOrDash?,  // a file of hints to try on top of each rule
}

data AdviseOptions {
  rule: Rule = :full,  // full, occupancy:PERCENT, growth:PERCENT, bytes:SIZE or points:COUNT
  top: Positive = 5,   // the most hints to choose
}

data SimulateOptions {
  rule: Rule = :full,  // full, occupancy:PERCENT, growth:PERCENT, bytes:SIZE or points:COUNT
  // a file with PERCENT LOCATION on each line, where * matches any text unless the line starts with
  // the word exact
  hints: cli.FileOrDash?,
}

Command is cli.Cli
ReportOptions is cli.Cli { rules as "--rule RULE", hints as "--hints FILE" }
AdviseOptions is cli.Cli { rule as "--rule RULE" }
SimulateOptions is cli.Cli { rule as "--rule RULE", hints as "--hints FILE" }

CollectorOptions is cli.Cli {
  heap as "--heap SIZE", byte_cost as "--byte-cost COST", fixed_cost as "--fixed-cost COST"
}

// Each holds the message for the user.
type Failure = overflow(Text) | bad_input(Text) | lost_output(Text)

fn main() -> u8 {
  command = cli.read<Command>("moments") catch e { return cli.report(e) }
  run(command) catch failure {
    return match failure {
      :overflow(message) => report_error(1, message)
      :bad_input(message) => report_error(2, message)
      :lost_output(message) => report_error(3, message)
    }
  }

  0
}

fn run(command: Command) fails Failure {
  refuse_clashing_files(command)
  recorded = read_trace(command.trace_file())

  // Starting threads would take longer than all that's left to do for a short run.
  if recorded.run.point_count() < 10_000 { cores.at_most(1) }

  match command {
    :report(_, options, chosen) => report(recorded, options, chosen)
    :schedule(_, options) => schedule(recorded, options)
    :replay(_, schedule_file, options) => replay(recorded, schedule_file, options)
    :advise(_, options, chosen) => advise(recorded, options, chosen)
    :simulate(_, options, chosen) => simulate(recorded, options, chosen)
    :live(_) => live(recorded)
  }
}

fn report(recorded: Trace, options: CollectorOptions, chosen: ReportOptions) fails Failure {
  collector = collector_for(recorded, options)
  given = read_hints(chosen.hints, recorded)
  plan = best_plan(recorded, collector)
  print(add => add(reports.report(recorded, collector, plan, chosen.rules, given, chosen.top)))
}

fn schedule(recorded: Trace, options: CollectorOptions) fails Failure {
  collector = collector_for(recorded, options)
  plan = best_plan(recorded, collector)
  print(add => listings.write_schedule(recorded, collector, plan, add))
}

fn replay(recorded: Trace, schedule_file: cli.FileOrDash, options: CollectorOptions) fails Failure {
  collector = collector_for(recorded, options)
  var parser = schedules.Parser(recorded.run.end())
  read_lines(schedule_file, line => parser.add_line(line))
  total = thinning.replay(collector, recorded.run, parser.schedule) catch overflow {
    fail :overflow(reports.overflowed(recorded, collector, overflow))
  }

  print(add => add("{amounts.total_text(total, parser.schedule.size)}\n"))
}

fn advise(recorded: Trace, options: CollectorOptions, chosen: AdviseOptions) fails Failure {
  collector = collector_for(recorded, options)
  plan = best_plan(recorded, collector)
  candidates = advice.candidates(recorded, plan)
  advised = advice.advise(recorded, collector, chosen.rule, candidates, chosen.top)
  print(add => add(hint_files.advice_text(recorded, plan, advised)))
}

fn simulate(recorded: Trace, options: CollectorOptions, chosen: SimulateOptions) fails Failure {
  collector = collector_for(recorded, options)
  policy = Policy { rule: chosen.rule, hints: read_hints(chosen.hints, recorded) else [] }
  _ = best_plan(recorded, collector)  // This fails if nothing fits.
  simulation = policy.simulate(collector, recorded)
  print(add => listings.write_simulation(recorded, collector, simulation, add))
}

// The writer that `print` hands out can only be used from one task. This listing's batches come
// from several, so each is printed by itself.
fn live(recorded: Trace) fails Failure {
  listings.write_live(recorded, batch => print(add => add(batch)))
}

fn Command.trace_file(self) -> cli.FileOrDash {
  match self {
    :report(file, _, _)
      | :schedule(file, _)
      | :replay(file, _, _)
      | :advise(file, _, _)
      | :simulate(file, _, _)
      | :live(file) => file
  }
}

// Refuses a command line if one of the files that it names would go unread.
fn refuse_clashing_files(command: Command) fails Failure {
  match command {
    :report(file, _, ReportOptions { hints, .. })
        | :simulate(file, _, SimulateOptions { hints, .. }) => {
      refuse_second_hints()
      refuse_shared_input(file, hints, "hints")
    }
    :replay(file, schedule_file, _) => refuse_shared_input(file, schedule_file, "schedule")
    :schedule(_, _) | :advise(_, _, _) | :live(_) => {}
  }
}

// cli keeps only an option's last use. A List would keep them all, but --help would then say that
// it can be repeated. So this counts the arguments. Before `--`, cli never takes one that looks
// like an option for a value or an operand.
fn refuse_second_hints() fails Failure {
  args = Env.args()
  options = args[..args.find_where(arg => arg == "--") else args.size]
  if options.count(arg => arg == "--hints" or arg.starts_with("--hints=")) > 1 {
    fail :bad_input("--hints can only be given once, so put all the hints in one file")
  }
}

fn refuse_shared_input(trace_file: cli.FileOrDash, other: cli.FileOrDash?, noun: Str)
    fails Failure {
  if trace_file.file() is none and other is some(named) and named.file() is none {
    fail :bad_input("the trace and the {noun} can't both be standard input")
  }
}

fn collector_for(recorded: Trace, options: CollectorOptions) -> Collector fails Failure {
  claim if succeeds { result.totals_fit(recorded.run.whole) }

  collector = Collector {
    heap: options.heap.bytes,
    byte_price: amounts.price_of(options.byte_cost),
    fixed_price: amounts.price_of(options.fixed_cost),
  }

  if not thinning.can_total(collector, recorded.run) {
    fail :bad_input("the costs are too large to add up exactly, so give them in a larger unit")
  }

  collector
}

fn best_plan(recorded: Trace, collector: Collector) -> Plan fails Failure {
  proved require collector.totals_fit(recorded.run.whole)
  claim if succeeds { result.is_best(collector, recorded.run.whole) }

  thinning.cheapest(collector, recorded.run) catch stretch {
    fail :overflow(reports.nothing_fits(recorded, collector, stretch))
  }
}

fn read_trace(file: cli.FileOrDash) -> Trace fails Failure {
  tuning = pipeline.Tuning { seed: u64(Random.below(Int.max_value())) }
  pipeline.read(file.path(), tuning) catch unreadable {
    fail :bad_input(match unreadable {
      :bad_line(bad) => bad_line_text(file, bad)
      :failed(error) => "{error}"
    })
  }
}

// Returns none if no file was named.
fn read_hints(named: cli.FileOrDash?, recorded: Trace) -> List<Hint>? fails Failure {
  file = try named
  var parser = hint_files.Parser(recorded)
  read_lines(file, line => parser.add_line(line))
  given = parser.finish()
  for hint in given.unvisited {
    warning = "{file.text()}:{hint.line}: warning: the trace never visits {hint.name}"
    Log.line("moments: {system.unquoted_line(warning)}")
  }

  given.hints
}

fn bad_line_text(file: cli.FileOrDash, bad: BadLine) -> Text {
  "{file.text()}:{bad.line}: {bad.problem}"
}

fn read_lines(file: cli.FileOrDash, handle: fn([u8]) fails BadLine) fails Failure {
  io.reader_or_stdin(file.path()).each_line(line => handle(line)) catch e {
    fail :bad_input(match e {
      BadLine(bad) => bad_line_text(file, bad)
      io.Error(error) => "{error}"
    })
  }
}

fn print(fill: fn(fn([u8]) fails io.Error) fails io.Error) fails Failure {
  io.with_stdout(fill) catch e { fail :lost_output("the output is incomplete: {e}") }
}

fn report_error(exit_code: u8, message: Str) -> u8 {
  io.report(exit_code, "moments: {system.unquoted_line(message)}")
}
