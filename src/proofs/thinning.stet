// Why leaving out points changes no answer.
//
// Each position of the whole run has a *stand-in* in the thinned run, where collecting frees as
// much and costs no more. So any schedule can be moved to the stand-ins of its points.
part of thinning

spec fn are_candidates(collector: Collector, run: Timeline, points: [Int]) -> Bool {
  opaque

  if collector.byte_price == 0 { return points == range_list(1, run.whole.end()) }
  is_in_era(run.eras, points.size, run.whole.end() - 1) and every index, point in points {
    is_in_era(run.eras, index + 1, point)
      and point < run.whole.end()
      and (point + 1 == run.whole.end()
        or not is_in_era(run.eras, index + 1, point + 1)
        or run.whole.totals[point + 1].allocated > run.whole.totals[point].allocated)
      and run.whole.totals[point].allocated == run.whole.totals[run.eras[index + 1].first].allocated
  }
}

spec fn stand_ins_of(collector: Collector, run: Timeline) -> [Int] {
  opaque

  claim result.size == run.whole.end()
  claim every at, number in result {
    if collector.byte_price == 0 { number == at } else { is_in_era(run.eras, number, at) }
  }

  range_list(0, run.whole.end())
    .map(at => if collector.byte_price == 0 { at } else { era_of(run.eras, at) })
}

// Whether stretch `at` of the whole run lies within stretch `number` of the thinned one, and begins
// with the same bytes dead.
spec fn stands_in(whole: Profile, at: Int, thinned: Profile, number: Int) -> Bool {
  0 <= at < whole.end()
    and 0 <= number < thinned.end()
    and thinned.totals[number].dead == whole.totals[at].dead
    and thinned.totals[number].allocated <= whole.totals[at].allocated
    and whole.totals[at + 1].allocated <= thinned.totals[number + 1].allocated
}

spec fn are_stand_ins(whole: Profile, thinned: Profile, stand_ins: [Int]) -> Bool {
  opaque

  stand_ins.size == whole.end()
    and stand_ins[0] == 0
    and thinned.totals[thinned.end()] == whole.totals[whole.end()]
    and never_falls(stand_ins)
    and every at, number in stand_ins { stands_in(whole, at, thinned, number) }
}

spec fn stand_for_themselves(points: [Int], stand_ins: [Int]) -> Bool {
  every index, point in points { stand_ins.get(point) == index + 1 }
}

proof fn candidates_stand_in(collector: Collector, run: Timeline, points: [Int], thinned: Profile) {
  require are_candidates(collector, run, points), run.whole.thins_to(points, thinned)
  claim are_stand_ins(run.whole, thinned, stand_ins_of(collector, run))
  claim stand_for_themselves(points, stand_ins_of(collector, run))
}

// The stand-ins of a schedule's points, without repeats or the start.
spec fn moved(stand_ins: [Int], schedule: [Int]) -> [Int] {
  claim result.size <= schedule.size
  decreases schedule.size

  point = schedule.last() else return []
  before = moved(stand_ins, schedule[..schedule.size - 1])
  number = stand_ins.get(point) else 0
  if number == last_after(before, before.size) { before } else { before + [number] }
}

proof fn moved_fits(
  collector: Collector,
  whole: Profile,
  thinned: Profile,
  stand_ins: [Int],
  other: [Int],
  at: Int,
  goal: Int,
) {
  require are_stand_ins(whole, thinned, stand_ins), collector.fits(whole, other, at)
  require 0 <= goal <= thinned.end(), thinned.totals[goal].allocated <= whole.totals[at].allocated

  spec schedule = moved(stand_ins, other)
  claim stand_ins.get(last_after(other, other.size)) == last_after(schedule, schedule.size)
  claim if last_after(schedule, schedule.size) < goal { collector.fits(thinned, schedule, goal) }
  claim collector.stated_total(thinned, schedule) <= collector.stated_total(whole, other)

  decreases other.size

  if other.last() is some(point) {
    number = stand_ins[point]
    moved_fits(collector, whole, thinned, stand_ins, other[..other.size - 1], point, number)
  }
}

// Whether some schedule fits the run, and costs at most `most`.
spec fn has_match(collector: Collector, run: Profile, most: Int) -> Bool {
  any schedule: List<Int> {
    collector.fits(run, schedule, run.end()) and collector.stated_total(run, schedule) <= most
  }
}

proof fn moving_loses_nothing(
  collector: Collector,
  whole: Profile,
  thinned: Profile,
  stand_ins: [Int],
  other: [Int],
) {
  require are_stand_ins(whole, thinned, stand_ins), collector.fits(whole, other, whole.end())
  require other.size <= profile.most_positions
  claim has_match(collector, thinned, collector.stated_total(whole, other))

  moved_fits(collector, whole, thinned, stand_ins, other, whole.end(), thinned.end())
}

// `numbers` is a schedule of the thinned run, and `schedule` is the same one in the whole run.
proof fn alike_in_both(
  collector: Collector,
  whole: Profile,
  points: [Int],
  thinned: Profile,
  numbers: [Int],
  schedule: [Int],
) {
  require is_schedule(points, whole.end()), whole.thins_to(points, thinned)
  require is_schedule(numbers, thinned.end()), schedule.size == numbers.size
  require every i in 0..schedule.size { schedule[i] == whole.whole_position(points, numbers[i]) }
  claim is_schedule(schedule, whole.end())
  claim every i in 0..schedule.size {
    collector.reaches(whole, last_after(schedule, i), schedule[i])
      == collector.reaches(thinned, last_after(numbers, i), numbers[i])
  }

  claim collector.fits(whole, schedule, whole.end())
    == collector.fits(thinned, numbers, thinned.end())
  claim collector.stated_total(whole, schedule) == collector.stated_total(thinned, numbers)

  prove every i in 0..schedule.size { whole.totals[schedule[i]] == thinned.totals[numbers[i]] }
}

// Whether each point that costs no more than its stand-in is also no later.
spec fn end_ties(
  collector: Collector,
  whole: Profile,
  points: [Int],
  thinned: Profile,
  stand_ins: [Int],
) -> Bool {
  opaque

  every at, number in stand_ins {
    if number > 0 and collector.stated_cost(whole, at) <= collector.stated_cost(thinned, number) {
      at <= whole.whole_position(points, number)
    }
  }
}

proof fn candidates_end_ties(collector: Collector, run: Timeline, points: [Int], thinned: Profile) {
  require are_candidates(collector, run, points), run.whole.thins_to(points, thinned)
  claim end_ties(collector, run.whole, points, thinned, stand_ins_of(collector, run))
}

// If moving a schedule saves neither a collection nor any cost, none of its points moves back.
proof fn moved_is_no_earlier(
  collector: Collector,
  whole: Profile,
  points: [Int],
  thinned: Profile,
  stand_ins: [Int],
  other: [Int],
  at: Int,
) {
  spec numbers = moved(stand_ins, other)

  require are_stand_ins(whole, thinned, stand_ins),
    end_ties(collector, whole, points, thinned, stand_ins)
  require collector.fits(whole, other, at), numbers.size == other.size
  require collector.stated_total(thinned, numbers) >= collector.stated_total(whole, other)

  claim every i in 0..other.size {
    0 < numbers[i] < thinned.end() and other[i] <= whole.whole_position(points, numbers[i])
  }

  decreases other.size

  if other.last() is some(point) {
    (before, number) = (other[..other.size - 1], stand_ins[point])
    moved_fits(collector, whole, thinned, stand_ins, before, point, 0)
    prove collector.stated_cost(thinned, number) <= collector.stated_cost(whole, point)
    moved_is_no_earlier(collector, whole, points, thinned, stand_ins, before, point)
  }
}

proof fn stays_preferred(
  whole: Profile,
  points: [Int],
  numbers: [Int],
  schedule: [Int],
  other_numbers: [Int],
  other: [Int],
) {
  require is_schedule(points, whole.end()), is_preferred(numbers, other_numbers)
  require numbers.size == other.size, schedule.size == other.size, other_numbers.size == other.size
  require every i in 0..other.size {
    0 < numbers[i] <= points.size
      and schedule[i] == points[numbers[i] - 1]
      and 0 < other_numbers[i] <= points.size
      and other[i] <= points[other_numbers[i] - 1]
  }

  claim is_preferred(schedule, other)
  decreases other.size

  last = other.size - 1
  if last >= 0 and numbers[last] == other_numbers[last] {
    stays_preferred(
      whole,
      points,
      numbers[..last],
      schedule[..last],
      other_numbers[..last],
      other[..last],
    )
  }
}

// `plan` is the thinned run's, and `schedule` is the same one in the whole run.
proof fn wins_in_both(
  collector: Collector,
  whole: Profile,
  points: [Int],
  thinned: Profile,
  stand_ins: [Int],
  plan: Plan,
  schedule: [Int],
  other: [Int],
) {
  require is_schedule(points, whole.end()), thinned.end() == points.size + 1
  require are_stand_ins(whole, thinned, stand_ins),
    end_ties(collector, whole, points, thinned, stand_ins)
  require is_schedule(plan.schedule, thinned.end()), schedule.size == plan.schedule.size
  require every i in 0..schedule.size {
    schedule[i] == whole.whole_position(points, plan.schedule[i])
  }

  require every rival: List<Int> {
    if collector.fits(thinned, rival, thinned.end())
        and collector.stated_total(thinned, rival) <= plan.total {
      collector.stated_total(thinned, rival) == plan.total and is_preferred(plan.schedule, rival)
    }
  }

  require collector.fits(whole, other, whole.end()), other.size <= profile.most_positions
  require collector.stated_total(whole, other) == plan.total
  claim is_preferred(schedule, other)

  numbers = moved(stand_ins, other)
  unfold are_stand_ins(whole, thinned, stand_ins)
  moved_fits(collector, whole, thinned, stand_ins, other, whole.end(), thinned.end())
  if schedule.size == other.size {
    moved_is_no_earlier(collector, whole, points, thinned, stand_ins, other, whole.end())
    stays_preferred(whole, points, plan.schedule, schedule, numbers, other)
  }
}

// `stretch` ends where the heap overflows, after a collection where the thinned run's misfit
// begins.
proof fn misfit_is_first(
  collector: Collector,
  whole: Profile,
  points: [Int],
  thinned: Profile,
  stand_ins: [Int],
  misfit: Overflow,
  stretch: Overflow,
) {
  require is_schedule(points, whole.end()), whole.thins_to(points, thinned)
  require are_stand_ins(whole, thinned, stand_ins), stand_for_themselves(points, stand_ins)
  require collector.is_first_misfit(thinned, misfit)

  spec last = whole.whole_position(points, misfit.last)

  require last <= stretch.last < whole.end(), stretch.at == stretch.last + 1
  require stretch.needed == whole.occupied(last, stretch.at), stretch.needed > collector.heap
  require stretch.last == last or collector.reaches(whole, last, stretch.last)

  claim collector.is_first_misfit(whole, stretch)
}

// The bytes in the heap as an era ends, after a collection in it.
spec fn need_in(run: Timeline, era: Int) -> Int {
  if not 0 <= era < run.eras.size { return 0 }
  end = if era + 1 < run.eras.size { run.eras[era + 1].first } else { run.whole.end() }
  run.whole.totals[end].allocated - run.eras[era].dead
}

proof fn fewer_points_cost_less(
  collector: Collector,
  whole: Profile,
  points: [Int],
  thinned: Profile,
  number: Int,
) {
  require is_schedule(points, whole.end()),
    whole.thins_to(points, thinned),
    0 <= number <= thinned.end()
  claim collector.total_until(thinned, number + 1)
    <= collector.total_until(whole, whole.whole_position(points, number) + 1)
  decreases number

  at = whole.whole_position(points, number)
  if number > 0 {
    fewer_points_cost_less(collector, whole, points, thinned, number - 1)
    total_grows(collector, whole, whole.whole_position(points, number - 1) + 1, at)
  }
}

proof fn at_most_all_survive(collector: Collector, run: Profile, end: Int) {
  require end >= 0

  spec most = collector.fixed_price + collector.byte_price * run.totals[run.end()].allocated
  claim collector.total_until(run, end) <= end * most

  decreases end

  if end > 0 { at_most_all_survive(collector, run, end - 1) }
}
