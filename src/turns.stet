// Shares the database among the fleets' searches for past runs. An operator's filter can make one
// slow, so a start waits for its turn here, where it holds no connection and no lock.
import error
import server/slots
import ./access { Device }
import ./searches { Arrival }

// A server has 16 connections. So it takes three slow fleets to delay another's start, and four
// connections are always left for other work.
const searches_per_fleet = 4
const searches_in_all = 12

// A search needs one of these, and only `take_turn` makes them.
pub check Turn { pub readonly arrival: Arrival }

pub fn take_turn<R>(device: Device, search: fn(Turn) -> R fails error.Error) -> R {
  arrival = searches.arrive()
  in_slot("searches of {access.fleet_of(device)}", searches_per_fleet, () => {
    in_slot("searches", searches_in_all, () => search(Turn { arrival }))
  })
}

// The sendings of one start go one at a time, so that only the first takes a turn, and the others
// find its run. With an empty `idempotency_key`, each is a start of its own.
pub fn after_earlier_sendings<R: Owned>(
  device: Device,
  idempotency_key: Str,
  start: fn() -> R fails error.Error,
) -> R {
  if idempotency_key.is_empty() { return start() }
  in_slot("start {device.id} {idempotency_key}", 1, start)
}

fn in_slot<R>(name: Str, count: Int, f: fn() -> R fails error.Error) -> R {
  slots.run_when_free(name, () => count, 25s, f: f)
    else fail error.new(503, "Too many searches are under way.", code: "busy")
}
