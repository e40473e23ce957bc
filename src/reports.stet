// A device reports each stage that it finishes.
import json { Json }
import server/db { Tx }
import server/http { SignedIn }
import server/row_ids { Id }
import server/verbs { Verbs }
import ./access { Runs }
import ./estimates { Estimate, estimate_of }
import ./plan { Millis, StageName }
import ./runs { Run, explain, lock_run, save_run }

pub fn add_routes(edit router: http.Router<Text>) {
  router.with(access.for_devices, group => {
    // A report is safe to run again. A reply that was stored for its `idempotency-key` could have a
    // lower percentage than one that the device has seen since.
    group.change("POST /runs/:id/stages", report_stage, key: :ignored)
  })
}

data Report is Json { stage: StageName, duration_ms: Millis }

fn report_stage(caller: SignedIn<Text>, edit tx: Tx, id: Id<Runs>, report: Report) -> Estimate {
  // It only saves the run that it has locked, once it has locked the device's key. It only adds
  // this duration, for the stage that's next. A repeat adds none, and leaves the clock running.
  claim before save_run(_, owner, was, saved) {
    last access.lock_device(_, _) returned device
      and device.id == owner.id
      and last lock_run(_, asker, asked) returned run
      and asker.id == device.id
      and asked == id
      and identical(was, run)
      and saved.follows(run)
      and if saved.durations_ms == run.durations_ms {
        run.plan.value.is_live
          and report.is_in(run)
          and saved.stage_began_at == run.stage_began_at
          and saved.attempt == run.attempt
      } else {
        saved.durations_ms == run.durations_ms + [report.duration_ms]
          and run.plan.value.stages.get(run.durations_ms.size)?.name == report.stage
          and saved.attempt == 1
          and saved.shown_ms == 0
      }
  }

  // A new report takes the bar straight to its percentage.
  claim if succeeds and last save_run(_, _, was, saved) returned _ {
    saved.durations_ms == was.durations_ms or result.percent == saved.progress().percent()
  }

  // The next stage is always saved, if the run is the device's own.
  claim after lock_run(_, _, _) returned run {
    if run.plan.value.stages.find_where(stage => stage.name == report.stage)
        == run.durations_ms.size {
      save_run called
    }
  }

  // The reply is made from the run as it's left, which has the duration that was reported.
  claim if succeeds {
    (last save_run(_, _, _, saved) returned _
        and result.is_made_from(saved)
        and result.is_kept_for(saved))
      or (not save_run called
        and last lock_run(_, _, _) returned run
        and result.is_made_from(run)
        and result.is_kept_for(run)
        and report.is_in(run))
  }

  device = access.lock_device(edit tx, caller)
  run = lock_run(edit tx, device, id)
  next = run.progress().after_report(report.stage, report.duration_ms) catch refusal {
    fail explain(refusal)
  }

  // A repeat may find that a live bar has moved. `show` can't save that here, since it writes
  // outside this transaction, which has the run locked. So the bar is saved with the run.
  now = Clock.now()
  is_repeat = next.durations_ms == run.durations_ms
  if is_repeat and not run.has_bar_moved(now) { return estimate_of(run, now) }

  updated = if is_repeat {
    Run { ..run, shown_ms: run.bar_ms(now), shown_attempt: run.attempt }
  } else {
    Run {
      ..run,
      durations_ms: next.durations_ms,
      attempt: 1,
      stage_began_at: now,
      shown_ms: 0,
      shown_attempt: 1,
    }
  }

  save_run(edit tx, device, run, updated)
  estimate_of(updated, now)
}

spec fn Report.is_in(self, run: Run) -> Bool {
  any at, stage in run.plan.value.stages {
    stage.name == @stage and run.durations_ms.get(at) == @duration_ms
  }
}
