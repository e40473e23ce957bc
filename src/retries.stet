// A device says that it has begun its current stage again.
import json { Json }
import server/db { Tx }
import server/http { SignedIn }
import server/row_ids { Id }
import server/verbs { Verbs }
import ./access { Runs }
import ./estimates { Estimate, show }
import ./plan { StageName }
import ./runs { Run, explain, lock_run, max_attempt, save_run }

pub fn add_routes(edit router: http.Router<Text>) {
  router.with(access.for_devices, group => group.write("POST /runs/:id/retries", retry_stage))
}

type LaterAttempt = Int where 2 <= it <= max_attempt

data Retry is Json { stage: StageName, attempt: LaterAttempt }

fn retry_stage(caller: SignedIn<Text>, id: Id<Runs>, retry: Retry) -> Estimate {
  // The reply is made from the run as this retry left it.
  claim if succeeds {
    last record_retry(_, _, asked, sent) returned (run, _)
      and asked == id
      and sent == retry
      and result.is_made_from(run)
      and result.is_kept_for(run)
  }

  (run, now) = db.transaction(tx => record_retry(caller, edit tx, id, retry))
  show(access.device_of(caller), run, now)
}

// Returns the run as it's left, and the time of this retry.
fn record_retry(caller: SignedIn<Text>, edit tx: Tx, id: Id<Runs>, retry: Retry) -> (Run, Moment) {
  // It only saves the run that it has locked, once it has locked the device's key, and only for a
  // higher attempt of the current stage. Nothing changes but the attempt and when that began.
  claim before save_run(_, owner, was, saved) {
    last access.lock_device(_, _) returned device
      and device.id == owner.id
      and last lock_run(_, asker, asked) returned run
      and asker.id == device.id
      and asked == id
      and identical(was, run)
      and retry.restarts(run)
      and saved.follows(run)
      and identical(saved, Run {
        ..run,
        attempt: retry.attempt,
        stage_began_at: saved.stage_began_at,
      })
  }

  // Such a retry is always saved, and its attempt begins now. Any other leaves the run as it was.
  claim after lock_run(_, _, _) returned run {
    if retry.restarts(run) { save_run called }
  }

  claim if succeeds {
    (last save_run(_, _, _, saved) returned _
        and identical(result.0, saved)
        and saved.stage_began_at == result.1)
      or (not save_run called and last lock_run(_, _, _) returned run and identical(result.0, run))
  }

  device = access.lock_device(edit tx, caller)
  run = lock_run(edit tx, device, id)
  now = Clock.now()
  updated = retry.applied_to(run, now) catch refusal { fail explain(refusal) }
  if updated.attempt != run.attempt { save_run(edit tx, device, run, updated) }
  (updated, now)
}

// Messages get repeated and delayed, so only a higher attempt of the current stage changes the run.
fn Retry.applied_to(self, run: Run, now: Moment) -> Run {
  // However late it is, a retry is accepted if the run has got to its stage.
  claim succeeds == (@position_in(run) is some(at) and at <= run.durations_ms.size)

  if run.progress().has_reported(@stage) or @attempt <= run.attempt { return run }
  Run { ..run, attempt: @attempt, stage_began_at: now }
}

spec fn Retry.position_in(self, run: Run) -> Int? {
  run.plan.value.stages.find_where(stage => stage.name == @stage)
}

spec fn Retry.restarts(self, run: Run) -> Bool {
  @position_in(run) == run.durations_ms.size and @attempt > run.attempt
}

// Once a retry has been accepted, neither a repeat of it nor one that was sent before it changes
// the run, whatever has happened in between.
pub proof fn stale_retries_change_nothing(
  run: Run,
  newer: Retry,
  then: Moment,
  later: Run,
  stale: Retry,
  now: Moment,
) {
  require stale.position_in(run) is some(at)
    and newer.position_in(run) is some(newer_at)
    and (at < newer_at or (at == newer_at and stale.attempt <= newer.attempt))
  require later.durations_ms.size <= later.plan.value.stages.size  // The database checks this.

  claim if newer.applied_to(run, then) returns retried and later.follows(retried) {
    stale.applied_to(later, now) returns kept and identical(kept, later)
  }
}
