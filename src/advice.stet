// The `advise` command's search. It chooses hints one at a time, each time taking the one that
// lowers the total most.
import parallel
import ./collector { Collector }
import ./hints { Fullness, Hint, hinted_total }
import ./planner { Plan }
import ./study { Study }
import ./traces { Trace }
import ./trials { Baseline, Score, are_visits }
import ./triggers { Rule }

// Locations that the best schedule uses less than these tend to win by luck.
const most_candidates = 30

// A tie goes to the first.
const percents: List<Fullness> = [90, 80, 70, 60, 50, 40, 30, 20, 10, 0]

// Where a multiple of ten is in `percents`, which counts down from 90 by tens.
spec fn rank_of(percent: Int) -> Int { (90 - percent) / 10 }

pub data UsedLocation { location: Int, collections: Int }

// Where the plan collects. Those with the most collections come first, and ties go by first visit.
pub fn used_locations(recorded: Trace, plan: Plan) -> List<UsedLocation> {
  var used =
    List.filled_by(recorded.locations.size, location => UsedLocation { location, collections: 0 })
  for point in plan.schedule { used[recorded.visited.at(point - 1)].collections += 1 }
  used.retain(each => each.collections > 0)
  used.sort_by_int(each => -each.collections)
  used
}

pub fn candidates(recorded: Trace, plan: Plan) -> List<Int> {
  used_locations(recorded, plan).first_items(most_candidates).map(used => used.location)
}

// The score is for this hint together with all the earlier ones.
pub data Choice { hint: Hint, score: Score }

// `alone` is the rule's score without hints.
pub data Advice { alone: Score, choices: List<Choice> }

spec fn hints_in(choices: [Choice]) -> [Hint] { choices.map(choice => choice.hint) }

// Whether each score is what the hints down to that one come to.
spec fn have_right_scores(study: Study, choices: [Choice]) -> Bool {
  every index, choice in choices { choice.score.is_for(study, hints_in(choices[..index + 1])) }
}

spec fn total_after(alone: Score, choices: [Choice]) -> Int {
  (choices.last()?.score else alone).total
}

// Whether each hint makes the run strictly cheaper.
spec fn keep_saving(alone: Score, choices: [Choice]) -> Bool {
  every index, choice in choices { choice.score.total < total_after(alone, choices[..index]) }
}

// Whether no hint at the location, at any of the percents, brings the run below `total`.
spec fn cannot_beat(study: Study, chosen: [Hint], location: Int, total: Int) -> Bool {
  every hint: Hint {
    if hint.location == location and hint.percent < 100 and hint.percent % 10 == 0 {
      hinted_total(study, chosen + [hint]) >= total
    }
  }
}

// Whether that's so of all the locations that have no hint yet.
spec fn none_beats(study: Study, chosen: [Hint], locations: [Int], total: Int) -> Bool {
  opaque

  every location in locations {
    (any hint in chosen { hint.location == location })
      or cannot_beat(study, chosen, location, total)
  }
}

// Whether each hint was the best that could be added to those before it.
spec fn are_greedy(study: Study, locations: [Int], choices: [Choice]) -> Bool {
  every index, choice in choices {
    none_beats(study, hints_in(choices[..index]), locations, choice.score.total)
  }
}

// Chooses up to `top` hints among the `locations`. A tie goes to the first of those.
pub fn advise(
  recorded: Trace,
  collector: Collector,
  rule: Rule,
  locations: [Int],
  top: Int,
) -> Advice {
  proved require collector.totals_fit(recorded.run.whole)

  spec study = Study.of(recorded, collector, rule)
  claim result.alone.is_for(study, [])
  claim have_right_scores(study, result.choices)
  claim keep_saving(result.alone, result.choices)
  claim are_greedy(study, locations, result.choices)

  // It only stops early if nothing helps.
  claim result.choices.size <= max(top, 0)
  claim if result.choices.size < top {
    none_beats(
      study,
      hints_in(result.choices),
      locations,
      total_after(result.alone, result.choices),
    )
  }

  outcome = rule.simulate(collector, recorded.run)
  alone = Score { total: outcome.total, collections: outcome.schedule.size }
  proof hints.none_change_nothing(study, study.run.end())
  var open = parallel.map(locations, location => Candidate {
    location,
    visits: trials.visits_to(recorded, location),
  })

  var baseline = Baseline(recorded, collector, rule), choices = List<Choice>(), total = alone.total
  while choices.size < top {
    invariant baseline.study == study and baseline.hints == hints_in(choices)
    invariant have_right_scores(study, choices) and keep_saving(alone, choices)
    invariant total == total_after(alone, choices) and are_greedy(study, locations, choices)
    invariant every location in locations {
      (any hint in baseline.hints { hint.location == location })
        or any candidate in open { candidate.location == location }
    }

    (index, choice) = best_trial(baseline, open) else break
    if choice.score.total >= total { break }

    baseline.add(choice.hint, open.remove(index).visits)
    choices.push(choice)
    total = choice.score.total
  }

  Advice { alone, choices }
}

data Candidate { location: Int, visits: List<Int> }

spec fn are_candidates(study: Study, open: [Candidate]) -> Bool {
  every candidate in open {
    are_visits(candidate.visits, study.visited, candidate.location)
  }
}

// Returns the cheapest hint to add, and the index of its candidate.
fn best_trial(baseline: Baseline, open: [Candidate]) -> (Int, Choice)? {
  proved require are_candidates(baseline.study, open)
  claim (result is none) == open.is_empty()
  claim if result is some((index, choice)) {
    open.get(index)?.location == choice.hint.location
      and choice.score.is_for(baseline.study, baseline.hints + [choice.hint])
      and every candidate in open {
        cannot_beat(baseline.study, baseline.hints, candidate.location, choice.score.total)
      }
  }

  tried = parallel.filled_by(open.size * percents.size, number => {
    candidate = open[number / percents.size]
    hint = Hint { location: candidate.location, percent: percents[number % percents.size] }
    Choice { hint, score: baseline.score_with(hint, candidate.visits) }
  })

  best = try tried.find_min_by(choice => choice.score.total)
  prove every index in 0..open.size {
    every hint: Hint {
      if hint.location == open[index].location and hint.percent < 100 and hint.percent % 10 == 0 {
        hinted_total(baseline.study, baseline.hints + [hint]) >= tried[best].score.total
      }
    }
  } by {
    // The hint is among its candidate's trials, which are in the order of `percents`.
    prove tried[index * percents.size + rank_of(hint.percent)].hint == hint
  }

  (best / percents.size, tried[best])
}
