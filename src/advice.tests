import ./plain_hints
import ./samples { Small, random_trace, trace_of }
import ./thinning

fn plain_score(recorded: Trace, collector: Collector, rule: Rule, given: [Hint]) -> Score {
  outcome = plain_hints.simulate(recorded, collector, rule, given).outcome
  Score { total: outcome.total, collections: outcome.schedule.size }
}

// Runs the whole program again for each trial.
fn plain_advise(
  recorded: Trace,
  collector: Collector,
  rule: Rule,
  locations: [Int],
  top: Int,
) -> Advice {
  alone = plain_score(recorded, collector, rule, [])
  var choices = List<Choice>()
  for _ in 0..top {
    chosen = choices.map(choice => choice.hint)
    var tried = List<(Int, Choice)>()
    for rank, location in locations {
      if chosen.any(hint => hint.location == location) { continue }
      for percent in 0..100 by 10 {
        hint = Hint { location, percent }
        tried.push(
          (rank, Choice { hint, score: plain_score(recorded, collector, rule, chosen + [hint]) })
        )
      }
    }

    total = choices.last()?.score.total else alone.total
    tried.retain(((_, choice)) => choice.score.total < total)
    (_, best) =
      tried.min_by(((rank, choice)) => (choice.score.total, rank, -choice.hint.percent)) else break
    choices.push(best)
  }

  Advice { alone, choices }
}

test "the hints are those that running every trial again would choose" (
  any_rule: Rule,
  seed: u64,
  spare: u8,
  byte_price: Small,
  fixed_price: Small,
  top: Small,
) {
  recorded = random_trace(seed, 80, 8)
  collector = Collector {
    heap: thinning.smallest_heap(recorded.run) + spare / 4,
    byte_price,
    fixed_price,
  }

  locations = candidates(recorded, thinning.cheapest(collector, recorded.run))
  for rule in [Rule.full, any_rule] {
    expect advise(recorded, collector, rule, locations, top)
      == plain_advise(recorded, collector, rule, locations, top)
  }
}

test "the candidates are the 30 that the best schedule uses most, with ties by first visit" {
  // It has to collect at every point but the first.
  visits = List.filled_by(40, index => index + 1) + [40, 40, 39]
  recorded = trace_of(
    "point unused\n"
      + visits.map(name => "alloc 1 9\ndrop 1\npoint {name}\n").join("")
      + "alloc 1 9"
  )
  plan = thinning.cheapest(Collector { heap: 9, byte_price: 1 }, recorded.run)
  expect candidates(recorded, plan) == [40, 39] + List.filled_by(28, index => index + 1)
}

test "a tie goes to the earlier candidate, and then the higher percent" {
  recorded = trace_of("alloc 1 55\ndrop 1\npoint a\npoint b\nalloc 2 40\npoint late\nalloc 3 20")
  (first, second) = each((0, 1), (1, 0))
  expect advise(recorded, Collector { heap: 100, byte_price: 1 }, :full, [first, second], 5).choices
    == [
      Choice {
        hint: Hint { location: first, percent: 50 },
        score: Score { total: 0, collections: 1 },
      },
    ]
}
