// The simulated collector: what it means for a schedule to fit, and what one costs.
//
// A schedule lists the points at which to collect, in rising order. A collection frees all that's
// dead, and leaves no fragments.
import ./profile { ByteCount, Profile }

// Prices and costs are in millionths of the user's unit, so that totals are exact.
pub type Price = Int where it >= 0
pub type Cost = i128

pub data Collector { heap: ByteCount, byte_price: Price, fixed_price: Price = 0 }

// Reaching position `at` takes `needed` bytes, with the last collection (or the start) at `last`.
pub data Overflow { last: Int, at: Int, needed: Int }

// Whether the schedule rises, and has only points before position `end`.
pub spec fn is_schedule(schedule: [Int], end: Int) -> Bool {
  (every point in schedule { 0 < point < end }) and every late in 0..schedule.size {
    every early in 0..late { schedule[early] < schedule[late] }
  }
}

// The position of the last collection, once `count` of them have been made.
pub spec fn last_after(schedule: [Int], count: Int) -> Int {
  if 0 < count <= schedule.size { schedule[count - 1] } else { 0 }
}

// Whether the run gets from a collection at `last` to position `at` without another.
pub spec fn Collector.reaches(self, run: Profile, last: Int, at: Int) -> Bool {
  0 <= last < at < run.totals.size and run.totals[at].allocated - run.totals[last].dead <= @heap
}

// Whether the schedule gets the run to position `end` without overflowing.
pub spec fn Collector.fits(self, run: Profile, schedule: [Int], end: Int) -> Bool {
  (every i in 0..schedule.size { @reaches(run, last_after(schedule, i), schedule[i]) })
    and @reaches(run, last_after(schedule, schedule.size), end)
}

// Whether every stretch fits by itself, which is straight after a collection at its start.
pub spec fn Collector.fits_each_stretch(self, run: Profile) -> Bool {
  every last in 0..run.end() { @reaches(run, last, last + 1) }
}

// A schedule that fits gets across each stretch with at least the bytes that were live at its
// start. So if it gets to the end of the run, `fits_each_stretch` holds.
pub proof fn crosses_each_stretch(collector: Collector, run: Profile, schedule: [Int], end: Int) {
  claim if collector.fits(run, schedule, end) {
    every last in 0..end { collector.reaches(run, last, last + 1) }
  }

  decreases schedule.size

  if schedule.last() is some(point) {
    crosses_each_stretch(collector, run, schedule[..schedule.size - 1], point)
  }
}

// Whether this is the first stretch that overflows even straight after a collection.
pub spec fn Collector.is_first_misfit(self, run: Profile, stretch: Overflow) -> Bool {
  0 <= stretch.last < run.end()
    and stretch.at == stretch.last + 1
    and stretch.needed == run.occupied(stretch.last, stretch.at)
    and stretch.needed > @heap
    and every earlier in 0..stretch.last { run.occupied(earlier, earlier + 1) <= @heap }
}

// Whether the heap first overflows just there, once `done` of the collections have been made.
pub spec fn Collector.first_overflows(
  self,
  run: Profile,
  schedule: [Int],
  done: Int,
  overflow: Overflow,
) -> Bool {
  Overflow { last, at, needed } = overflow
  0 <= done <= schedule.size
    and (every i in 0..done { @reaches(run, last_after(schedule, i), schedule[i]) })
    and last == last_after(schedule, done)
    and 0 <= last < at <= run.end()
    and (done == schedule.size or at <= schedule[done])
    and run.occupied(last, at - 1) <= @heap
    and needed == run.occupied(last, at)
    and needed > @heap
}

pub spec fn Collector.stated_cost(self, run: Profile, point: Int) -> Int {
  claim result >= 0

  totals = run.totals.get(point) else return 0
  @fixed_price + @byte_price * (totals.allocated - totals.dead)
}

pub spec fn Collector.stated_total(self, run: Profile, schedule: [Int]) -> Int {
  schedule.sum(point => @stated_cost(run, point))
}

pub fn Collector.cost_at(self, run: Profile, point: Int) -> Cost {
  require 0 <= point < run.totals.size
  claim result == @stated_cost(run, point)
  claim result >= 0

  @cost_of(run.live(point))
}

pub fn Collector.cost_of(self, survivors: ByteCount) -> Cost {
  i128(@byte_price) * survivors + @fixed_price
}

// The cost of collecting at every position before `end`.
pub spec fn Collector.total_until(self, run: Profile, end: Int) -> Int {
  claim result >= 0
  decreases end

  if end <= 0 { 0 } else { @total_until(run, end - 1) + @stated_cost(run, end - 1) }
}

// Whether a Cost can hold the total for collecting at every position. The functions that add up
// costs require it.
pub spec fn Collector.totals_fit(self, run: Profile) -> Bool {
  @total_until(run, run.totals.size) <= Cost.max_value()
}

pub proof fn total_grows(collector: Collector, run: Profile, early: Int, late: Int) {
  require early <= late
  claim collector.total_until(run, early) <= collector.total_until(run, late)
  decreases late - early

  if early < late { total_grows(collector, run, early, late - 1) }
}

// No schedule costs more than collecting everywhere, even with a collection at the start.
pub proof fn none_costs_more(collector: Collector, run: Profile, schedule: [Int], end: Int) {
  require end > 0, is_schedule(schedule, end)
  claim collector.stated_cost(run, 0) + collector.stated_total(run, schedule)
    <= collector.total_until(run, end)
  decreases schedule.size

  if schedule.last() is some(point) {
    none_costs_more(collector, run, schedule[..schedule.size - 1], point)
  }
}

pub fn Collector.can_total(self, run: Profile) -> Bool {
  claim result == @totals_fit(run)
  claim never panics

  var total: Cost = 0
  for at in 0..run.totals.size {
    invariant total == @total_until(run, at)

    total = total.checked_add(@cost_at(run, at)) else return false
  }

  true
}

// Steps through the run with a counter of the bytes in the heap, and returns the schedule's cost.
// Fails at the first position that the heap is too small to reach.
pub fn Collector.replay(self, run: Profile, schedule: [Int]) -> Cost fails Overflow {
  proved require is_schedule(schedule, run.end()) and @totals_fit(run)
  claim never panics
  claim succeeds == @fits(run, schedule, run.end())
  claim if succeeds { result == @stated_total(run, schedule) }
  claim if fails overflow {
    any made in 0..=schedule.size { @first_overflows(run, schedule, made, overflow) }
  }

  var total: Cost = 0
  var used = 0, done = 0, last = 0
  for at in 1..run.totals.size {
    invariant 0 <= done <= schedule.size and last == last_after(schedule, done) and 0 <= last < at
    invariant done == schedule.size or schedule[done] >= at
    invariant used == run.totals[at - 1].allocated - run.totals[last].dead and used <= @heap
    invariant total == @stated_total(run, schedule[..done])
    invariant every i in 0..done { @reaches(run, last_after(schedule, i), schedule[i]) }

    used += run.totals[at].allocated - run.totals[at - 1].allocated
    if used > @heap { fail Overflow { last, at, needed: used } }
    if done < schedule.size and schedule[done] == at {
      used = run.live(at)
      proof none_costs_more(self, run, schedule[..done + 1], run.totals.size)
      total += @cost_at(run, at)
      last = at
      done += 1
    }
  }

  total
}
