// Widens a filter until enough past runs match it. This module doesn't look inside a condition, or
// know where runs are kept.
import ./plan { PastRun, max_past_runs }

pub const max_conditions = 20

pub type Condition = Text where 1 <= it.char_count() <= 500
pub type Conditions = List<Condition> where it.size <= max_conditions
pub type MinRuns = Int where 1 <= it <= max_past_runs

// A run is comparable if it meets every condition in `filter`. `relax` lists those that may be
// removed, in the order that they go.
pub data Policy { filter: Conditions, relax: Conditions, min_runs: MinRuns }

// `runs` were found by `filter`, which is the policy's without the conditions in `relaxed`.
pub data Widened { filter: List<Condition>, relaxed: List<Condition>, runs: List<PastRun> }

pub fn widen<E>(policy: Policy, find_runs: fn([Condition]) -> List<PastRun> fails E) -> Widened {
  // It tries the whole filter first, and then removes one more condition each time, in order.
  claim before search(conditions, _) {
    search.calls.size <= policy.relax.size
      and conditions
        == policy.filter.filter(kept => not policy.relax[..search.calls.size].has(kept))
  }

  // It stops as soon as there are enough runs, and before that only if nothing is left to remove.
  claim before search(_, _) {
    every search(_, _) returned runs { runs.size < policy.min_runs }
  }

  claim if succeeds {
    result.runs.size >= policy.min_runs or result.relaxed == policy.relax
  }

  // The result states the filter that found its runs, and what was removed to get it.
  claim if succeeds {
    last search(conditions, _) returned runs and conditions == result.filter and runs == result.runs
  }

  claim if succeeds { result.relaxed == policy.relax[..search.calls.size - 1] }

  // Nobody loses a condition that they insisted on, or gains one that they didn't write.
  claim if succeeds {
    every condition in policy.filter { policy.relax.has(condition) or result.filter.has(condition) }
  }

  claim if succeeds {
    every condition in result.filter { policy.filter.has(condition) }
  }

  var removed = 0
  loop {
    relaxed = policy.relax[..removed]
    filter = policy.filter.filter(condition => not relaxed.has(condition))
    runs = search(filter, find_runs)
    if runs.size >= policy.min_runs or removed == policy.relax.size {
      return Widened { filter, relaxed, runs }
    }

    removed += 1
  }
}

// A claim can't name a callback's calls, so `widen` makes them all through this function.
fn search<E>(
  conditions: [Condition],
  find_runs: fn([Condition]) -> List<PastRun> fails E,
) -> List<PastRun> {
  find_runs(conditions)
}
