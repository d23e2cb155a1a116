// The ordinary rules for when to collect, and what they do on the simulated collector.
import ./amounts
import ./collector { Collector, Cost, is_schedule, last_after, none_costs_more }
import ./profile { ByteCount, Profile }
import ./timeline { Timeline }

part proofs/triggers

pub type Positive = Int where it >= 1
pub type Percent = Int where 1 <= it <= 100

pub type Rule =
  | full
  | occupancy(Percent)
  | growth(percent: Positive)
  | bytes(Positive)
  | points(Positive)

// Runtimes with a growth rule have a minimum size, or they'd collect all the time while little is
// live. Here that's the heap divided by this.
const growth_floor_divisor = 16

// Whether the rule asks for a collection at `at`, if the last one was at `last`. This is the rules'
// definition, which the claims use. The commands go by `threshold` and `period` instead. This never
// divides, so it can't share a mistake in their rounding.
pub fn Rule.fires(self, heap: Int, run: Profile, last: Int, at: Int) -> Bool {
  occupied = run.occupied(last, at)
  allocated = occupied - run.live(last)
  match self {
    :full => false
    :occupancy(percent) => i128(occupied) * 100 >= i128(heap) * percent
    :growth(percent) => allocated > 0
      and i128(occupied) * growth_floor_divisor >= heap
      and i128(allocated) * 100 >= i128(run.live(last)) * percent
    :bytes(bytes) => allocated >= bytes
    :points(points) => at - last >= points
  }
}

// Whatever the rule, a collection is forced if the next position couldn't be reached without one.
pub fn Rule.collects(self, heap: Int, run: Profile, last: Int, at: Int) -> Bool {
  run.occupied(last, at + 1) > heap or @fires(heap, run, last, at)
}

// A rule that fires keeps firing until the next collection.
pub proof fn keeps_firing(
  rule: Rule,
  heap: ByteCount,
  run: Profile,
  last: Int,
  at: Int,
  later: Int,
) {
  require 0 <= last <= at <= later <= run.end()
  claim if rule.fires(heap, run, last, at) { rule.fires(heap, run, last, later) }
}

// Whether `at` is a point after `last`, and the rule collects there.
pub spec fn Rule.is_due(self, heap: ByteCount, run: Profile, last: Int, at: Int) -> Bool {
  opaque

  0 <= last < at < run.end() and @collects(heap, run, last, at)
}

// The collections before position `end`, if the rule is asked at every point.
pub spec fn Rule.schedule_until(self, heap: ByteCount, run: Profile, end: Int) -> [Int] {
  decreases end

  if end <= 1 { return [] }
  before = @schedule_until(heap, run, end - 1)
  if @is_due(heap, run, last_after(before, before.size), end - 1) {
    before + [end - 1]
  } else {
    before
  }
}

// How many of a schedule's collections the rule didn't ask for.
spec fn Rule.forced_in(self, heap: ByteCount, run: Profile, schedule: [Int]) -> Int {
  claim 0 <= result <= schedule.size
  decreases schedule.size

  at = schedule.last() else return 0
  last = last_after(schedule, schedule.size - 1)
  is_asked = 0 <= last < at < run.end() and @fires(heap, run, last, at)
  @forced_in(heap, run, schedule[..schedule.size - 1]) + if is_asked { 0 } else { 1 }
}

// Whether the rule's first collection after `last` is at `next`, which is the end if it has none.
pub spec fn Rule.is_next(self, heap: ByteCount, run: Profile, last: Int, next: Int) -> Bool {
  last < next <= run.end()
    and @is_quiet(heap, run, last, next)
    and (next == run.end() or @is_due(heap, run, last, next))
}

// Whether the rule makes no collection between the one at `last` and position `end`.
pub spec fn Rule.is_quiet(self, heap: ByteCount, run: Profile, last: Int, end: Int) -> Bool {
  every at in last + 1..end { not @is_due(heap, run, last, at) }
}

// `forced` counts the collections that the rule didn't ask for.
pub data Outcome { schedule: List<Int> = [], forced: Int = 0, total: Cost = 0 }

// Asks the rule at every point. `simulate` does the same more quickly.
pub fn Rule.plain_simulate(self, collector: Collector, run: Profile) -> Outcome {
  // No rule overflows the heap, unless every schedule does.
  claim if collector.fits_each_stretch(run) { collector.fits(run, result.schedule, run.end()) }

  claim result.total == collector.stated_total(run, result.schedule)
  claim result.schedule == @schedule_until(collector.heap, run, run.end())
  claim result.forced == @forced_in(collector.heap, run, result.schedule)

  var schedule = List<Int>(), last = 0, forced = 0
  var total: Cost = 0
  for at in 1..run.end() {
    invariant 0 <= last < at and last == last_after(schedule, schedule.size)
    invariant schedule == @schedule_until(collector.heap, run, at)
    invariant forced == @forced_in(collector.heap, run, schedule)

    if not @collects(collector.heap, run, last, at) { continue }
    if not @fires(collector.heap, run, last, at) { forced += 1 }
    total += collector.cost_at(run, at)
    schedule.push(at)
    last = at
  }

  Outcome { schedule, forced, total }
}

// Goes straight from each collection to the next.
pub fn Rule.simulate(self, collector: Collector, run: Timeline) -> Outcome {
  proved require collector.totals_fit(run.whole)
  claim never panics
  claim terminates

  // No rule overflows the heap, unless every schedule does.
  claim if collector.fits_each_stretch(run.whole) {
    collector.fits(run.whole, result.schedule, run.whole.end())
  }

  claim result.total == collector.stated_total(run.whole, result.schedule)
  claim result.schedule == @schedule_until(collector.heap, run.whole, run.whole.end())
  claim result.forced == @forced_in(collector.heap, run.whole, result.schedule)

  proof schedule_fits(self, collector, run.whole, run.whole.end())
  var outcome = Outcome {}, next = @next_collection(collector.heap, run, 0)
  while next.at < run.end() {
    spec last = last_after(outcome.schedule, outcome.schedule.size)

    invariant 0 <= last < next.at <= run.whole.end()
    decreases run.whole.end() - next.at
    invariant outcome.schedule == @schedule_until(collector.heap, run.whole, next.at)
    invariant outcome.total == collector.stated_total(run.whole, outcome.schedule)
    invariant if next.at < run.whole.end() {
      @is_due(collector.heap, run.whole, last, next.at)
        and next.is_forced != @fires(collector.heap, run.whole, last, next.at)
    }

    outcome.schedule.push(next.at)
    outcome.forced += Int(next.is_forced)
    proof none_costs_more(collector, run.whole, outcome.schedule, run.whole.totals.size)
    outcome.total += collector.cost_of(run.live(next.at))
    spec made = next.at
    next = @next_collection(collector.heap, run, next.at)
    proof quiet_adds_nothing(self, collector.heap, run.whole, made, next.at)
  }

  outcome
}

pub data Collection { at: Int, is_forced: Bool }

// Returns the collection after the one at `last`. If there's none, it's at the end of the run.
pub fn Rule.next_collection(self, heap: ByteCount, run: Timeline, last: Int) -> Collection {
  require 0 <= last < run.end()
  claim never panics
  claim @is_next(heap, run.whole, last, result.at)
  claim if result.at < run.whole.end() {
    result.is_forced != @fires(heap, run.whole, last, result.at)
  }

  dead = run.dead(last)
  asked = if @threshold(heap, run.allocated.at(last), dead) is some(total) {
    run.first_reaching(last, total)
  } else {
    last + min(@period(), run.end() + 1 - last)
  }

  prove every at in last + 1..run.whole.end() {
    @fires(heap, run.whole, last, at) == (at >= asked)
  } by {
    fires_at_threshold(self, heap, run.whole, last, at)
  }

  overflow = run.first_reaching(last + 1, i128(dead) + heap + 1)
  prove every at in last + 1..run.whole.end() {
    @is_due(heap, run.whole, last, at) == (at >= asked or at + 1 >= overflow)
  } by {
    unfold @is_due(heap, run.whole, last, at)
  }

  Collection { at: min(asked, overflow - 1), is_forced: asked >= overflow }
}

// For a rule that goes by bytes, returns the total allocated at which it fires. The arguments are
// the totals at the last collection.
inline fn Rule.threshold(self, heap: Int, allocated: Int, dead: Int) -> i128? {
  match self {
    :full | :points(_) => none
    :occupancy(percent) => percent_of(heap, percent) + dead
    :growth(percent) => max(
      max(percent_of(allocated - dead, percent), 1) + allocated,
      i128(dead) + heap.ceil_div(growth_floor_divisor),
    )
    :bytes(bytes) => i128(allocated) + bytes
  }
}

// Rounds up.
inline fn percent_of(bytes: Int, percent: Int) -> i128 {
  claim if bytes * percent >= 0 { 100 * (result - 1) < bytes * percent <= 100 * result }

  // Dividing an Int is much faster.
  if bytes.checked_mul(percent) is some(product) { return product.ceil_div(100) }
  (i128(bytes) * percent + 99) / 100
}

// The most that can have been allocated with no collection yet, after one at these totals. It stops
// at the most that any run allocates.
pub inline fn Rule.quiet_bytes(self, heap: Int, allocated: Int, dead: Int) -> Int {
  full = dead.saturating_add(heap)
  threshold = @threshold(heap, allocated, dead) else return full
  Int(min(threshold - 1, i128(full)))
}

// Within those bytes and its period, a rule makes no collection. This is what `quiet_bytes` and
// `period` promise, and why src/savings.stet may skip such a gap. Nothing calls it, since the
// prover finds the fact again there, but it's still proved, and shows a slip in either one here.
pub proof fn stays_quiet(rule: Rule, heap: ByteCount, run: Profile, last: Int, end: Int) {
  require 0 <= last < end <= run.end(), end - last <= rule.period()
  require run.totals[end].allocated
    <= rule.quiet_bytes(heap, run.totals[last].allocated, run.totals[last].dead)
  claim rule.is_quiet(heap, run, last, end)
}

// The most points from one collection to the next. Only one kind of rule has a limit.
pub inline fn Rule.period(self) -> Int {
  if self is :points(points) { points } else { Int.max_value() }
}

// One rule of each kind. The two periodic ones fire about once for each half a heap allocated.
pub fn common_rules(heap: Int, run: Timeline) -> List<Rule> {
  bytes = max(heap / 2, 1)
  periods = max(run.total_allocated().ceil_div(bytes), 1)
  [:full, :occupancy(75), :growth(100), :bytes(bytes), :points(run.end().ceil_div(periods))]
}

pub fn Rule.description(self) -> Text {
  match self {
    :full => "when the heap is full"
    :occupancy(percent) => "when it's {percent}% full"
    :growth(percent) => "when it has grown by {percent}%"
    :bytes(bytes) => "every {bytes.with_noun("byte")}"
    :points(points) => "every {points.with_noun("point")}"
  }
}

pub Rule is Shown {
  fn text(self) -> Text {
    match self {
      :full => "full"
      :occupancy(percent) => "occupancy:{percent}"
      :growth(percent) => "growth:{percent}"
      :bytes(bytes) => "bytes:{amounts.size_text(bytes)}"
      :points(points) => "points:{points}"
    }
  }
}

pub Rule is FromText {
  misfit = "has to be full, occupancy:PERCENT, growth:PERCENT, bytes:SIZE or points:COUNT"

  fn read(text: Str) -> Rule? {
    match text.cut(':') {
      ("full", none) => :full
      ("occupancy", some(percent)) => :occupancy(try Percent.of(try percent.to_int()))
      ("growth", some(percent)) => :growth(try Positive.of(try percent.to_int()))
      ("bytes", some(size)) => :bytes(try Positive.of(try amounts.parse_size(size)))
      ("points", some(count)) => :points(try Positive.of(try count.to_int()))
      else => none
    }
  }
}
