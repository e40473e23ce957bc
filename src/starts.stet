// A device starts a run as it boots. It may send that start again, under the same
// `idempotency-key`.
import error
import json
import server/db { Tx }
import server/http { Created, Request, SignedIn }
import server/rate
import server/repeats
import server/row_ids { Id }
import server/verbs { Verbs }
import ./access { Device, Runs }
import ./estimates { Estimate, show }
import ./runs { Run, find_run }
import ./starting { NewRun, PlannedRun, insert_run, plan_run }
import ./turns

// With a time limit of its own, a start that's waiting its turn takes none of the server's slots
// for short requests.
const may_wait: http.Options = http.Options { time_limit: 30s }

pub fn add_routes(edit router: http.Router<Text>) {
  router.with(access.for_devices, group => {
    // No reply is stored for a repeat, since it could have a lower percentage than one that the
    // device has seen since. A start looks at its own `idempotency-key`.
    group.with(may_wait, starts => starts.write("POST /runs", start_run))
  })
}

// Runs are kept forever, so this stops a broken or stolen unit from filling the database. It allows
// a boot every six seconds.
const starts_per_key = rate.Rate { name: "run_starts", n: 600, per: 1h }

check Booting { caller: SignedIn<Text> }

Booting is verbs.Caller<Text> {
  checks = ["run_starts"]

  fn enter(by: SignedIn<Text>, _request: http.Request) { rate.enforce(starts_per_key, by.id) }

  fn admit(take by: SignedIn<Text>, _given: (), edit _tx: verbs.NoDatabase) -> Booting {
    Booting { caller: by }
  }
}

data Start { key: repeats.Key?, run: PlannedRun }

// A key remembers only which run it started, so a repeat gets that run's estimate as it is now. A
// transaction can't write under a key that has been used, so the bar is saved after it.
fn start_run(booting: Booting, request: Request, new: NewRun) -> Created<Estimate> {
  // Whether or not it's a repeat, the reply is made from the run as this request read it.
  claim if succeeds {
    last find_run(_, _, _) returned run
      and result.value.is_made_from(run)
      and result.value.is_kept_for(run)
  }

  // A boot that's starting never looks finished.
  claim if succeeds {
    result.value.percent < 100 and result.value.next_stage is not none
  }

  // It saves at most one run, and only searches or saves if its key has started none.
  claim add_run.calls.size <= 1
  claim before add_run(_, _, _) { last find_started_run(_, _) returned none }

  device = access.device_of(booting.caller)
  sent_key = request.header("idempotency-key") else ""
  key = key_of(request, device, sent_key, new)
  (run, now) = turns.after_earlier_sendings(device, sent_key, () => {
    if find_started_run(device, key) is some(started) { return (started, Clock.now()) }
    add_run(booting, key, new)
  })

  if run.progress().next_stage() is none {
    fail error.conflict(
      "That idempotency-key's run has finished. Use a new key for each boot.",
      code: "key_reused",
    )
  }

  Created(show(device, run, now))
}

// A device that gives up on its start sends it again. If that had to queue for a search too, each
// device that gave up would make the others wait longer.
fn find_started_run(device: Device, key: repeats.Key?) -> Run? {
  if key is none { return none }
  db.transaction(tx => match tx.claim_key(key) {
    :first | :lapsed | :unsettled => none
    :same(kept) => {
      id = json.try_decode<Id<Runs>>(kept.text()) else panic("a key remembers its run's id")
      find_run(edit tx, device, id)
    }
    :different(_) => fail key_reused()
    :running => fail repeats.still_running()
  })
}

// Another copy of the server may use the key during the search, and then this returns its run.
fn add_run(booting: Booting, key: repeats.Key?, new: NewRun) -> (Run, Moment) {
  // It saves at most one run, since it has one transaction and that adds at most one.
  claim db.transaction.calls.size <= 1

  start = prepare_start(booting, key, new)
  db.transaction(tx => {
    // This is only run again once all that it did has been rolled back.
    claim find_or_add_run.calls.size <= 1, insert_run.calls.size <= 1

    find_or_add_run(booting, edit tx, start)
  })
}

// This comes before the start's transaction, so that a slow search doesn't hold the device's key.
fn prepare_start(booting: Booting, key: repeats.Key?, new: NewRun) -> Start {
  // The run is the one that was planned for the caller, from what it sent.
  claim if succeeds {
    last access.device_of(_) returned device
      and last plan_run(_, owner, sent) returned run
      and owner.id == device.id
      and sent == new
      and identical(result.run, run)
  }

  device = access.device_of(booting.caller)
  run = turns.take_turn(device, turn => plan_run(turn, device, new))
  Start { key, run }
}

// Returns the run, and the time of this start.
fn find_or_add_run(booting: Booting, edit tx: Tx, start: Start) -> (Run, Moment) {
  claim if succeeds {
    last find_run(_, _, _) returned run and identical(result.0, run)
  }

  claim before find_run(_, _, id) {
    every insert_run(_, _, _, _) returned added { added == id }
  }

  // It only adds the run that was planned, once, for the device whose key has been locked.
  claim insert_run.calls.size <= 1
  claim before insert_run(_, owner, run, _) {
    last access.lock_device(_, _) returned locked
      and locked.id == owner.id
      and identical(run, start.run)
  }

  device = access.lock_device(edit tx, booting.caller)
  now = Clock.now()
  id = match tx.once(start.key, same => insert_run(edit same, device, start.run, now)) {
    :first(id) | :repeat(id) => id
    :different => fail key_reused()
    :running => fail repeats.still_running()
  }

  (find_run(edit tx, device, id), now)
}

// It belongs to the device, so it still finds the run after the device's own key is replaced.
fn key_of(request: Request, device: Device, text: Str, new: NewRun) -> repeats.Key? {
  if text.is_empty() { return none }
  repeats.key(request, whose: "device {device.id}", text, compared: new)
}

fn key_reused() -> error.Error {
  error.conflict("That key was used for another boot.", code: "key_reused")
}
