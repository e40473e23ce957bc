// Takes the facts that a filter asks for exactly out of it, so that a search can go straight to the
// runs which have them.
import filters { Filter, Name, Value }

// A run meets the filter if it has each fact that's given here, and meets all of `rest`.
pub data SameFacts {
  firmware: Text? = none,
  cold_boot: Bool? = none,
  storage: Text? = none,
  device_id: Int? = none,
  rest: List<Filter> = [],
}

pub fn SameFacts.new(filter: Filter) -> SameFacts {
  var same = SameFacts {}
  same.add(filter)
  same
}

fn SameFacts.add(edit self, filter: Filter) {
  match filter {
    :all_of(parts) => for part in parts { @add(part) }
    :compare(:field(name), :equal, :value(value))
        | :compare(:value(value), :equal, :field(name)) => {
      match (name.text[..], value) {
        ("firmware", :text(text)) if @firmware is none => @firmware = text
        ("cold_boot", :bool(is_cold)) if @cold_boot is none => @cold_boot = is_cold
        ("storage", :text(text)) if @storage is none => @storage = text
        ("device_id", :int(id)) if @device_id is none => @device_id = id
        else => @rest.push(filter)
      }
    }
    else => @rest.push(filter)
  }
}
