// Why going from one collection to the next is the same as asking the hints at every point.
part of trials

spec fn is_quiet(study: Study, hints: [Hint], last: Int, end: Int) -> Bool {
  every at in last + 1..end { cause_at(study, hints, last, at) is none }
}

// Whether the first collection after `last` is at `next`, which is the end if there's none.
spec fn is_next(study: Study, hints: [Hint], last: Int, next: Int) -> Bool {
  opaque

  claim if result { last < next <= study.run.end() }

  last < next <= study.run.end()
    and is_quiet(study, hints, last, next)
    and (next == study.run.end() or cause_at(study, hints, last, next) is not none)
}

// Whether the hint asks at none of the first visits, after a collection at `last` or later.
spec fn can_pass(study: Study, hint: Hint, visits: [Int], passed: Int, last: Int) -> Bool {
  0 <= passed <= visits.size and every index in 0..passed {
    every later in last..study.run.end() { not hint.asks(study, later, visits[index]) }
  }
}

proof fn earlier_one_is_next(
  study: Study,
  hints: [Hint],
  hint: Hint,
  last: Int,
  before: Int,
  next: Int,
) {
  require is_next(study, hints, last, before), next <= before
  require next == before or hint.asks(study, last, next)
  require every at in last + 1..next { not hint.asks(study, last, at) }
  claim is_next(study, hints + [hint], last, next)
}

proof fn next_follows(study: Study, hints: [Hint], last: Int, next: Int) {
  spec schedule = hinted_schedule(study, hints, last + 1)

  require 0 <= last, last == last_after(schedule, schedule.size), is_next(study, hints, last, next)

  claim hinted_schedule(study, hints, next) == schedule
  claim if next < study.run.end() { hinted_schedule(study, hints, next + 1) == schedule + [next] }
}
