// Picks the past runs that back an estimate, so that a unit which keeps rebooting can't crowd out
// the rest of its fleet.
import sql { Row }
import ./plan { max_past_runs }
import ./widening { MinRuns }

// A device may have this many of the runs, or `min_runs` if that's more.
const usual_share = 10

// A finished run that meets the filter.
pub data Match is Row { id: Int, device_id: Int }

// The latest come first, in `matches` and in the result.
pub fn pick(matches: [Match], min_runs: MinRuns) -> List<Match> {
  claim result == within_share(matches, max(10, min_runs)).first_items(1_000)

  // No unit fills more than its share, however often it boots.
  claim every device_id: Int { runs_by(device_id, result) <= max(10, min_runs) }

  // If enough runs match then enough are picked, so the share never widens a filter.
  claim result.size >= min(matches.size, min_runs)

  share = max(usual_share, min_runs)
  var picked = List<Match>(), seen = Map<Int, Int>()
  for at, run in matches {
    invariant picked == within_share(matches[..at], share).first_items(1_000)
    invariant every device_id: Int {
      (seen.get(device_id) else 0) == runs_by(device_id, matches[..at])
    }

    invariant every device_id: Int {
      runs_by(device_id, picked) <= min(share, runs_by(device_id, matches[..at]))
    }

    invariant picked.size >= min(at, min_runs)

    edit later_runs = seen.get_or_insert(run.device_id, 0)
    if later_runs < share and picked.size < max_past_runs { picked.push(run) }
    later_runs += 1
  }

  picked
}

// A run counts unless its device has a whole share of later ones.
spec fn within_share(matches: [Match], share: Int) -> [Match] {
  earliest = matches.last() else return []
  later = matches[..matches.size - 1]
  counts = runs_by(earliest.device_id, later) < share
  within_share(later, share) + if counts { [earliest] } else { [] }
}

spec fn runs_by(device_id: Int, runs: [Match]) -> Int {
  runs.count(run => run.device_id == device_id)
}
