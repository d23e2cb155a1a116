// Why hints can't make the heap overflow.
part of hints

spec fn are_lowest(percents: Map<Int, Fullness>, hints: [Hint]) -> Bool {
  (every hint in hints {
    percents.get(hint.location) is some(lowest) and lowest <= hint.percent
  }) and every location, percent in percents { hints.has(Hint { location, percent }) }
}

proof fn schedule_fits(study: Study, hints: [Hint], end: Int) {
  require 1 <= end <= study.run.end()

  spec schedule = hinted_schedule(study, hints, end)
  claim is_schedule(schedule, end)
  claim if study.collector.fits_each_stretch(study.run) {
    study.collector.fits(study.run, schedule, end)
  }

  decreases end

  if end > 1 { schedule_fits(study, hints, end - 1) }
}

pub proof fn none_change_nothing(study: Study, end: Int) {
  claim hinted_schedule(study, [], end)
    == study.rule.schedule_until(study.collector.heap, study.run, end)
  decreases end

  if end > 1 { none_change_nothing(study, end - 1) }
}
