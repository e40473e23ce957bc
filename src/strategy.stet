// Says which filters get which search, and which searches are shared. history.stet runs a search,
// and searches.stet passes it on to the starts that are waiting for it.
import filters { Filter }
import ./plan { max_past_runs }

// A filter gets the first of these that fits it.
pub type Strategy =
  // It has `device_id != $device_id`, so no two devices ask the same question. They search by the
  // rest of the filter, which has its own strategy, and each takes its own runs out.
  | other_devices(rest: Filter, own_id: Int)
  // It only asks for exact facts. An index leads straight to the runs that have them.
  | exact_facts(ExactFacts)
  // It asks for one device and something else, so it reads no more than that device's runs.
  | one_device
  // It asks for anything else, so it may read the config's whole history.
  | whole_history

// A fact that's none isn't asked for.
pub data ExactFacts {
  firmware: Text? = none,
  cold_boot: Bool? = none,
  storage: Text? = none,
  device_id: Int? = none,
}

// `own_id` is that of the device which is starting. Without it, this is never `:other_devices`.
pub fn Strategy.new(filter: Filter, own_id: Int? = none) -> Strategy {
  parts = parts_of(filter)
  if own_id is some(id) {
    not_own = Filter.none_of([filters.compare("device_id", :equal, :int(id))])
    rest = parts.filter(part => part != not_own)
    if rest.size < parts.size { return :other_devices(Filter.all_of(rest), id) }
  }

  var facts = ExactFacts {}, has_only_facts = true
  for part in parts {
    if not facts.add(part) { has_only_facts = false }
  }

  if has_only_facts { return :exact_facts(facts) }
  if facts.device_id is none { :whole_history } else { :one_device }
}

// Returns whether a search that found this many runs is shared. One that read little is cheap to
// repeat, and would push out the costly ones.
pub fn Strategy.is_shared(self, found: Size) -> Bool {
  self is :whole_history or found > max_past_runs
}

// Returns false if the part isn't an exact fact, or gives another value for one that's already
// here.
fn ExactFacts.add(edit self, part: Filter) -> Bool {
  match equality_in(part) {
    some(("firmware", :text(text))) if (@firmware else text) == text => @firmware = text
    some(("cold_boot", :bool(cold))) if (@cold_boot else cold) == cold => @cold_boot = cold
    some(("storage", :text(text))) if (@storage else text) == text => @storage = text
    some(("device_id", :int(id))) if (@device_id else id) == id => @device_id = id
    else => return false
  }

  true
}

// Returns the filters that a run has to meet all of, however their `and`s are nested.
fn parts_of(filter: Filter) -> List<Filter> {
  if filter is :all_of(parts) { parts.flat_map(part => parts_of(part)) } else { [filter] }
}

fn equality_in(filter: Filter) -> (Text, filters.Value)? {
  match filter {
    :compare(:field(name), :equal, :value(value)) => (name.text, value)
    :compare(:value(value), :equal, :field(name)) => (name.text, value)
    else => none
  }
}
