// Chooses hints one at a time, each time taking the one that lowers the total most.
import parallel
import ./collector { Collector }
import ./hints { Fullness, Hint }
import ./planner { Plan }
import ./traces { Trace }
import ./trials { Baseline, Score }
import ./triggers { Rule }

// Locations that the best schedule uses less than these tend to win by luck.
const most_candidates = 30

// A tie goes to the first.
const percents: List<Fullness> = [90, 80, 70, 60, 50, 40, 30, 20, 10, 0]

pub data UsedLocation { location: Int, collections: Int }

// Where the plan collects. Those with the most collections come first, and ties go by first visit.
pub fn used_locations(recorded: Trace, plan: Plan) -> List<UsedLocation> {
  var used =
    List.filled_by(recorded.locations.size, location => UsedLocation { location, collections: 0 })
  for point in plan.schedule { used[recorded.visited.at(point - 1)].collections += 1 }
  used.retain(each => each.collections > 0)
  used.sort_by_int(each => -each.collections)
  used
}

pub fn candidates(recorded: Trace, plan: Plan) -> List<Int> {
  used_locations(recorded, plan).first_items(most_candidates).map(used => used.location)
}

// The score is for this hint together with all the earlier ones.
pub data Choice { hint: Hint, score: Score }

// `alone` is the rule's score without hints.
pub data Advice { alone: Score, choices: List<Choice> }

// Chooses up to `top` hints among the `locations`. A tie goes to the first of those.
pub fn advise(
  recorded: Trace,
  collector: Collector,
  rule: Rule,
  locations: [Int],
  top: Int,
) -> Advice {
  proved require collector.totals_fit(recorded.run.whole)

  outcome = rule.simulate(collector, recorded.run)
  alone = Score { total: outcome.total, collections: outcome.schedule.size }
  var open = parallel.map(locations, location => Candidate {
    location,
    visits: trials.visits_to(recorded, location),
  })

  var baseline = Baseline(recorded, collector, rule), choices = List<Choice>(), total = alone.total
  while choices.size < top {
    (index, choice) = best_trial(baseline, open) else break
    if choice.score.total >= total { break }

    baseline.add(open.remove(index).visits, choice.hint.percent)
    choices.push(choice)
    total = choice.score.total
  }

  Advice { alone, choices }
}

data Candidate { location: Int, visits: List<Int> }

// Returns the cheapest hint to add, and the index of its candidate.
fn best_trial(baseline: Baseline, open: [Candidate]) -> (Int, Choice)? {
  tried = parallel.filled_by(open.size * percents.size, number => {
    candidate = open[number / percents.size]
    percent = percents[number % percents.size]
    Choice {
      hint: Hint { location: candidate.location, percent },
      score: baseline.score_with(candidate.visits, percent),
    }
  })

  best = try tried.find_min_by(choice => choice.score.total)
  (best / percents.size, tried[best])
}
