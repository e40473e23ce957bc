// A device starts a run as it boots. It may send that start again, under the same
// `idempotency-key`.
import error
import json
import server/db { Tx }
import server/http { Created, Request, SignedIn }
import server/rate
import server/repeats
import server/row_ids { Id }
import server/verbs { Verbs }
import ./access { Device, Runs }
import ./estimates { Estimate, show }
import ./planning { NewRun, PlannedRun, insert_run, plan_run }
import ./runs { Run, find_run }
import ./turns

// With a time limit of its own, a start that's waiting its turn takes none of the server's slots
// for short requests.
const may_wait: http.Options = http.Options { time_limit: 30s }

pub fn add_routes(edit router: http.Router<Text>) {
  router.with(access.for_devices, group => {
    // This isn't a `change`, which would store its reply for a repeat. That could have a lower
    // percentage than one that the device has seen since.
    group.with(may_wait, starts => starts.write("POST /runs", start_run))
  })
}

// Runs are kept forever, so this stops a broken or stolen unit from filling the database. It allows
// a boot every six seconds.
const starts_per_device_key = rate.Rate { name: "run_starts", n: 600, per: 1h }

check Booting { caller: SignedIn<Text> }

Booting is verbs.Caller<Text> {
  checks = ["run_starts"]

  fn enter(by: SignedIn<Text>, _request: http.Request) {
    rate.enforce(starts_per_device_key, by.id)
  }

  fn admit(take by: SignedIn<Text>, _given: (), edit _tx: verbs.NoDatabase) -> Booting {
    Booting { caller: by }
  }
}

// An idempotency key remembers only which run it started, so a repeat gets that run's estimate as
// it is now.
fn start_run(booting: Booting, request: Request, new: NewRun) -> Created<Estimate> {
  // Whether or not it's a repeat, the reply is made from the run as this request read it.
  claim if succeeds {
    last find_run(_, _, _) returned run
      and result.value.is_made_from(run)
      and result.value.is_kept_for(run)
  }

  // A boot that's starting never looks finished.
  claim if succeeds {
    result.value.percent < 100 and result.value.next_stage is not none
  }

  // It saves at most one run, and only searches or saves if no earlier sending has one.
  claim plan_and_save.calls.size <= 1
  claim before plan_and_save(_, _, _) { last run_of_earlier_sending(_, _) returned none }

  device = access.device_of(booting.caller)
  header = request.header("idempotency-key") else ""
  idempotency_key = idempotency_key_of(request, device, header, new)
  (run, now) = turns.after_earlier_sendings(device, header, () => {
    if run_of_earlier_sending(device, idempotency_key) is some(run) { return (run, Clock.now()) }
    plan_and_save(booting, idempotency_key, new)
  })

  if run.progress().next_stage() is none { fail key_reused(:after_its_run_finished) }
  Created(show(device, run, now))
}

// An idempotency key goes by the device's id, so it outlasts the device's key.
fn idempotency_key_of(request: Request, device: Device, header: Str, new: NewRun) -> repeats.Key? {
  if header.is_empty() { return none }
  repeats.key(request, whose: "device {device.id}", text: header, compared: new)
}

// A device that gives up on its start sends it again. If that had to queue for a search too, each
// device that gave up would make the others wait longer.
fn run_of_earlier_sending(device: Device, idempotency_key: repeats.Key?) -> Run? {
  if idempotency_key is none { return none }
  db.transaction(tx => match tx.claim_key(idempotency_key) {
    :first | :lapsed | :unsettled => none
    :same(kept) => {
      id = json.try_decode<Id<Runs>>(kept.text()) else panic("a start only keeps its run's id")
      find_run(edit tx, device, id)
    }
    :different(_) => fail key_reused(:for_another_boot)
    :running => fail repeats.still_running()
  })
}

// Returns the run, and the time of this start. The search comes before the transaction, so that a
// slow one doesn't keep the device's key locked.
fn plan_and_save(booting: Booting, idempotency_key: repeats.Key?, new: NewRun) -> (Run, Moment) {
  // The run is the one that was planned for the caller, from what it sent.
  claim before save_once(_, _, _, saved) {
    last access.device_of(_) returned caller
      and last plan_run(_, owner, sent) returned run
      and owner.id == caller.id
      and sent == new
      and identical(saved, run)
  }

  // It saves at most one run, since it has one transaction and that adds at most one.
  claim db.transaction.calls.size <= 1

  device = access.device_of(booting.caller)
  planned = turns.take_turn(device, turn => plan_run(turn, device, new))
  db.transaction(tx => {
    // This is only run again once all that it did has been rolled back.
    claim save_once.calls.size <= 1, insert_run.calls.size <= 1

    save_once(booting, edit tx, idempotency_key, planned)
  })
}

// Another copy of the server may have saved this start during the search, and then this returns
// that copy's run.
fn save_once(
  booting: Booting,
  edit tx: Tx,
  idempotency_key: repeats.Key?,
  planned: PlannedRun,
) -> (Run, Moment) {
  claim if succeeds {
    last find_run(_, _, _) returned run and identical(result.0, run)
  }

  claim before find_run(_, _, id) {
    every insert_run(_, _, _, _) returned added { added == id }
  }

  // It only adds the run that was planned, once, and after it has locked the device's key.
  claim insert_run.calls.size <= 1
  claim before insert_run(_, owner, run, _) {
    last access.lock_device(_, _) returned locked
      and locked.id == owner.id
      and identical(run, planned)
  }

  device = access.lock_device(edit tx, booting.caller)
  now = Clock.now()
  id = match tx.once(idempotency_key, same => insert_run(edit same, device, planned, now)) {
    :first(id) | :repeat(id) => id
    :different => fail key_reused(:for_another_boot)
    :running => fail repeats.still_running()
  }

  (find_run(edit tx, device, id), now)
}

// The ways in which an idempotency key may not be used again.
type Reuse = for_another_boot | after_its_run_finished

fn key_reused(reuse: Reuse) -> error.Error {
  match reuse {
    :for_another_boot => error.conflict("That key was used for another boot.", code: "key_reused")
    :after_its_run_finished => error.conflict(
      "That idempotency-key's run has finished. Use a new key for each boot.",
      code: "key_reused",
    )
  }
}
