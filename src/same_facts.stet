// Finds the facts that a filter asks for exactly, so that a search can go straight to the runs
// which have them.
import filters { Filter }

// A run that meets the filter has each fact that's given here. Unless the filter `asks_more`, any
// run that has them meets it.
pub data SameFacts {
  firmware: Text? = none,
  cold_boot: Bool? = none,
  storage: Text? = none,
  device_id: Int? = none,
  asks_more: Bool = false,
}

pub fn SameFacts.new(filter: Filter) -> SameFacts {
  var same = SameFacts {}
  for part in parts_of(filter) {
    match equality_in(part) {
      some(("firmware", :text(text))) if (same.firmware else text) == text => same.firmware = text
      some(("cold_boot", :bool(cold))) if (same.cold_boot else cold) == cold =>
        same.cold_boot = cold
      some(("storage", :text(text))) if (same.storage else text) == text => same.storage = text
      some(("device_id", :int(id))) if (same.device_id else id) == id => same.device_id = id
      else => same.asks_more = true
    }
  }

  same
}

// Returns the filters that a run has to meet all of, however their `and`s are nested.
pub fn parts_of(filter: Filter) -> List<Filter> {
  if filter is :all_of(parts) { parts.flat_map(part => parts_of(part)) } else { [filter] }
}

fn equality_in(filter: Filter) -> (Text, filters.Value)? {
  match filter {
    :compare(:field(name), :equal, :value(value)) => (name.text, value)
    :compare(:value(value), :equal, :field(name)) => (name.text, value)
    else => none
  }
}
