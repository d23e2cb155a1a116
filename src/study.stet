// The setting that the claims about savings, hints and advice are stated in.
import ./collector { Collector }
import ./profile { Profile }
import ./traces { Trace }
import ./triggers { Rule }

// A run on a collector with a trigger rule, before any explicit collection is added. `visited` has
// each point's location. Functions are given one only for their claims, and it's never built.
pub spec data Study { run: Profile, visited: List<Int>, collector: Collector, rule: Rule }

pub spec fn Study.of(recorded: Trace, collector: Collector, rule: Rule) -> Study {
  Study { run: recorded.run.whole, visited: recorded.visited.numbers, collector, rule }
}
