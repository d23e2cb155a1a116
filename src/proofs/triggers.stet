// Why going from one collection to the next is the same as asking the rule at every point.
part of triggers

proof fn fires_at_threshold(rule: Rule, heap: ByteCount, run: Profile, last: Int, at: Int) {
  require 0 <= last < at <= run.end()
  claim rule.fires(heap, run, last, at)
    == if rule.threshold(heap, run.totals[last].allocated, run.totals[last].dead) is some(total) {
      run.totals[at].allocated >= total
    } else {
      at - last >= rule.period()
    }
}

proof fn quiet_adds_nothing(rule: Rule, heap: ByteCount, run: Profile, last: Int, end: Int) {
  spec schedule = rule.schedule_until(heap, run, last + 1)

  require 0 <= last < end,
    last == last_after(schedule, schedule.size),
    rule.is_quiet(heap, run, last, end)

  claim rule.schedule_until(heap, run, end) == schedule

  decreases end

  if end > last + 1 { quiet_adds_nothing(rule, heap, run, last, end - 1) }
}

proof fn schedule_fits(rule: Rule, collector: Collector, run: Profile, end: Int) {
  require 1 <= end <= run.end()

  spec schedule = rule.schedule_until(collector.heap, run, end)
  claim is_schedule(schedule, end)
  claim if collector.fits_each_stretch(run) { collector.fits(run, schedule, end) }

  decreases end

  if end > 1 { schedule_fits(rule, collector, run, end - 1) }
}
