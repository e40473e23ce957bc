// The live bar, as a device sees it. The server's clock is stopped and only moved by hand, so that
// each time is exact.
import json
import keys
import tasks
import server/scenarios { checkpoint, kill, move_clock, start, wait }
import server/test_db
import ./configs { Config }
import ./plan { Stage }
import ./scenes {
  Bar, Screen, bar, fake_keys, live_kiosk, post_run, put_kiosk, still_kiosk, timed_fleet, usual_ms,
  with_server,
}

with scenarios
with Keys, keys.KeyChecks = fake_keys()

test "the bar moves through each stage, and creeps on once that's overdue" {
  with_server(() => {
    screen = Screen(timed_fleet(live_kiosk).1)
    expect screen.first_bar() == bar(0, 20_000, pace: 100)
    expect screen.ask_after(1s) == bar(4, 19_000, pace: 100)
    expect screen.report_all(usual_ms[..3]) == bar(50, 10_000, pace: 100)
    expect screen.ask_after(5s) == bar(72, 5_000, pace: 100)
    expect screen.ask_after(5s) == bar(95, 0, pace: 100)
    expect screen.ask_after(11s) == bar(97, 0, pace: 100)
    expect screen.ask_after(1ms) == bar(97, 0, pace: 100, is_late: true)
    expect screen.ask_after(24h) == bar(99, 0, pace: 100, is_late: true)
    expect screen.report("app", 10_000) == bar(100, 0, pace: 100, attempt: none)
  })
}

test "with no past boots, the bar only moves once a stage has been reported" {
  with_server(() => {
    screen = Screen(timed_fleet(live_kiosk, past_ms: []).1)
    expect screen.first_bar() == bar(0, none, pace: none)
    expect screen.ask_after(1m) == bar(0, none, pace: none)
    expect screen.report("kernel", 1_000) == bar(10, 9_000, pace: none)
    expect screen.ask_after(500ms) == bar(14, 8_500, pace: none)
    expect screen.ask_after(2_501ms) == bar(19, 8_000, pace: none, is_late: true)
  })
}

test "a repeated report or start gets the estimate as it is now, and doesn't restart the clock" {
  with_server(() => {
    screen = Screen(timed_fleet(live_kiosk).1.with_header("idempotency-key", "boot 1"))
    _ = screen.report_all(usual_ms[..3])
    move_clock(5s)
    expect screen.report("network", 6_000) == bar(72, 5_000, pace: 100)
    expect screen.repeat_start() == bar(72, 5_000, pace: 100)
    expect screen.ask_after(5s) == bar(95, 0, pace: 100)
  })
}

test "a slow unit is told its own time left, once two stages agree" {
  with_server(() => {
    screen = Screen(timed_fleet(live_kiosk).1)
    expect screen.report("kernel", 4_000) == bar(10, 18_000, pace: 100)
    expect screen.report("mount", 4_000) == bar(20, 32_000, pace: 200)
    expect screen.ask_after(6s) == bar(33, 26_000, pace: 200)
    expect screen.report("network", 18_000) == bar(50, 20_000, pace: 200)
  })
}

test "the example in README.md" {
  with_server(() => {
    screen = Screen(timed_fleet(live_kiosk).1)
    expect screen.ask_after(1s) == bar(4, 19_000, pace: 100)
    expect screen.report_all([4_000, 4_000]) == bar(20, 32_000, pace: 200)
    expect screen.ask_after(12s) == bar(47, 20_000, pace: 200)
    expect screen.ask_after(14s) == bar(48, 20_000, pace: 200, is_late: true)
    expect screen.report("network", 26_000) == bar(50, 20_000, pace: 200)
  })
}

test "one slow stage doesn't stretch the boot, and a quick unit has less time left" {
  with_server(() => {
    (_, device) = timed_fleet(live_kiosk)
    expect Screen(device).report_all([2_000, 2_000, 60_000]) == bar(50, 10_000, pace: 100)

    quick = Screen(device)
    expect quick.report_all([1_000, 1_500]) == bar(20, 12_000, pace: 75)
    expect quick.report("network", 3_000) == bar(50, 7_500, pace: 75)
  })
}

test "the pace has limits, and skipped stages don't count" {
  with_server(() => {
    (_, device) = timed_fleet(live_kiosk)
    expect Screen(device).report_all([20_000, 20_000]) == bar(20, 64_000, pace: 400)
    expect Screen(device).report_all([100, 100]) == bar(20, 4_000, pace: 25)
    expect Screen(device).report_all([0, 0]) == bar(20, 16_000, pace: 100)
  })
}

test "a stage is late after a second more than twice its expected time, at this boot's pace" {
  with_server(() => {
    screen = Screen(timed_fleet(live_kiosk).1)
    _ = screen.report_all([4_000, 4_000])
    expect not screen.ask_after(25s).is_late
    expect screen.ask_after(1ms).is_late
    expect not screen.report("network", 25_001).is_late

    expect screen.report("app", 5) == bar(100, 0, pace: 200, attempt: none)
    expect screen.ask_after(24h) == bar(100, 0, pace: 200, attempt: none)
  })
}

test "a stage that usually takes no time holds the bar still, and is soon late" {
  with_server(() => {
    screen = Screen(timed_fleet(live_kiosk, past_ms: [2_000, 2_000, 6_000, 0]).1)
    expect screen.report_all(usual_ms[..3]) == bar(91, 0, pace: 100)
    expect screen.ask_after(1m) == bar(91, 0, pace: 100, is_late: true)
    expect screen.report("app", 60_000) == bar(100, 0, pace: 100, attempt: none)
  })
}

test "a run stays live, or not, when its config changes, and the history is kept" {
  with_server(() => {
    (ann, device) = timed_fleet(still_kiosk)
    expect ann.put("/configs/kiosk", "\{\"stages\":{json.encode(live_kiosk.stages)}\}").status()
      == 204
    expect ann.get("/configs/kiosk").json_at("live") == "false"

    still = Screen(device)
    _ = still.report_all(usual_ms[..3])
    expect still.ask_after(5s) == bar(50, 5_000, pace: none)
    expect still.started.json_at("pace_percent") == "null"

    expect put_kiosk(ann, live_kiosk).status() == 204
    expect still.ask() == bar(50, 5_000, pace: none)
    moving = Screen(device)
    expect moving.started.int_at("past_runs") == 5 and moving.started.int_at("pace_percent") == 100

    refused = json.encode(live_kiosk).replace(`"live":true`, `"live":"yes"`)
    expect ann.put("/configs/kiosk", refused).status() == 400
    expect ann.get("/configs/kiosk").body == json.encode(live_kiosk)

    expect put_kiosk(ann, still_kiosk).status() == 204
    expect moving.ask() == bar(0, 20_000, pace: 100)
    expect still.ask_after(1h) == bar(50, 0, pace: none)
    expect moving.ask().is_late
  })
}

test "a start that's repeated after its config was replaced gets the run as it was planned" {
  with_server(() => {
    (ann, device) = timed_fleet(still_kiosk, past_ms: [])
    screen = Screen(device.with_header("idempotency-key", "boot"))
    _ = screen.report("kernel", 1_000)
    shell = Config { stages: [Stage { name: "shell", weight: 1 }], live: true }
    expect put_kiosk(ann, shell).status() == 204

    repeat = post_run(screen.device)
    expect repeat.status() == 201 and repeat.int_at("run_id") == screen.run
    expect repeat.int_at("percent") == 10 and repeat.text_at("next_stage") == "mount"
    expect screen.ask_after(1m) == bar(10, 8_000, pace: none)

    next = post_run(device.with_header("idempotency-key", "boot-2"))
    expect next.int_at("percent") == 0 and next.text_at("next_stage") == "shell"
  })
}

// ## Skipped stages

test "with no past boots, a skipped first stage says nothing about the time left" {
  with_server(() => {
    screen = Screen(timed_fleet(live_kiosk, past_ms: []).1)
    expect screen.report("kernel", 0) == bar(10, none, pace: none)
    expect screen.ask_after(1m) == bar(10, none, pace: none)
    expect screen.report("mount", 1_000) == bar(20, 8_000, pace: none)
    expect screen.ask_after(1_500ms) == bar(33, 6_500, pace: none)
    expect not screen.ask_after(5_500ms).is_late
    expect screen.ask_after(1ms).is_late
  })
}

test "with no past boots, a later skip doesn't shorten the stages after it" {
  with_server(() => {
    screen = Screen(timed_fleet(still_kiosk, past_ms: []).1)
    expect screen.report("kernel", 1_000) == bar(10, 9_000, pace: none)
    expect screen.report("mount", 0) == bar(20, 8_000, pace: none)
    expect screen.report("network", 2_001) == bar(50, 3_751, pace: none)
  })
}

test "with no past boots, one that skips every stage has a null time left until it has finished" {
  live = each(false, true)
  with_server(() => {
    screen = Screen(timed_fleet(Config { ..live_kiosk, live }, past_ms: []).1)
    for (stage, percent) in [("kernel", 10), ("mount", 20), ("network", 50)] {
      expect screen.report(stage, 0) == bar(percent, none, pace: none)
    }

    expect screen.report("app", 0) == bar(100, 0, pace: none, attempt: none)
  })
}

test "past boots that skipped every stage still count, and leave no time to expect" {
  with_server(() => {
    screen = Screen(timed_fleet(live_kiosk, past_ms: [0, 0, 0, 0]).1)
    expect screen.first_bar() == bar(0, 0, pace: 100)
    expect screen.started.int_at("past_runs") == 5
    expect screen.ask_after(900ms) == bar(0, 0, pace: 100)
    expect screen.ask_after(101ms) == bar(0, 0, pace: 100, is_late: true)
    expect screen.report("kernel", 5_000) == bar(10, 0, pace: 100)
  })
}

// ## Clocks that disagree

// The three ways to get the estimate during `app`, without reporting it.
type Asking = estimate | repeated_report | repeated_start

fn Screen.ask_by(self, asking: Asking) -> Bar {
  match asking {
    :estimate => @ask()
    :repeated_report => @report("network", 6_000)
    :repeated_start => @repeat_start()
  }
}

fn screen_in_last_stage() -> Screen {
  screen = Screen(timed_fleet(live_kiosk).1.with_header("idempotency-key", "boot 1"))
  _ = screen.report_all(usual_ms[..3])
  screen
}

test "a server whose clock is behind holds the bar where another's reply left it" {
  first = each(Asking.all)
  with_server(() => {
    screen = screen_in_last_stage()
    move_clock(5s)
    expect screen.ask_by(first) == bar(72, 5_000, pace: 100)

    kill()
    start([])
    for behind in [3s, 1h] {
      move_clock(-behind)
      for asking in Asking.all { expect screen.ask_by(asking) == bar(72, 5_000, pace: 100) }
      move_clock(behind)
    }

    expect screen.ask_after(5s) == bar(95, 0, pace: 100)
  })
}

test "a clock that's far ahead completes no stage, and the next stage starts afresh" {
  with_server(() => {
    screen = Screen(timed_fleet(live_kiosk).1)
    expect screen.ask_after(1h) == bar(9, 18_000, pace: 100, is_late: true)
    move_clock(-1h)
    expect screen.report("kernel", 2_000) == bar(10, 18_000, pace: 100)
    expect screen.ask_after(1s) == bar(14, 17_000, pace: 100)
  })
}

test "asking while a stage is reported doesn't carry that stage's time into the next" {
  with_server(() => {
    (_, device) = timed_fleet(live_kiosk)
    for head_start_ms in 0..40 {
      screen = Screen(device)
      move_clock(1s)
      _ = tasks.map_index(3, task => if task == 0 {
        expect screen.report("kernel", 2_000).percent == 10
      } else {
        wait(Duration.from_ms(head_start_ms))
        expect screen.ask().percent is 4 | 10
      })

      expect screen.ask() == bar(10, 18_000, pace: 100)
    }
  })
}

test "the bar never falls while every route asks at once and the clock jumps about" {
  with_server(() => {
    screen = screen_in_last_stage()
    _ = tasks.map_index(3, task => {
      var seen = List<Int>()
      for _ in 0..8 {
        move_clock(3s)
        seen.push(screen.ask_by(Asking.all[task]).percent)
        move_clock(-2_700ms)
        seen.push(screen.ask().percent)
      }

      expect seen.is_sorted() and 50 < seen[0] < seen[15] < 100
    })
  })
}

test "when replies that read different times are saved at once, the highest is kept" {
  with_server(() => {
    (_, device) = timed_fleet(live_kiosk)

    // The requests only overlap once the server has opened enough connections.
    for _ in 0..5 {
      screen = Screen(device)
      _ = screen.report_all(usual_ms[..3])
      move_clock(10s)

      // The clock runs backward, so a request that's a little later has less to save.
      percents = tasks.map_index(8, task => if task == 0 {
        for _ in 0..100 {
          wait(1ms)
          move_clock(-100ms)
        }

        50
      } else {
        wait(Duration.from_ms(task))
        screen.ask().percent
      })

      expect percents.max() == screen.ask().percent and percents.any(percent => percent > 50)
    }
  })
}

test "a percentage that was sent is never lost, whatever fails" {
  set_time_limit(5m)
  with_server(() => {
    screen = screen_in_last_stage()
    move_clock(1h)
    var highest = 50
    simulate(() => {
      reply = screen.device.get("/runs/{screen.run}/estimate")
      if reply.end is :status(200) { highest = reply.int_at("percent") }
    })

    move_clock(-2h)
    expect screen.ask().percent >= highest
  })
}

// ## Asking often

fn row_version(run: Int) -> Text? {
  test_db.rows("select xmin::text from run where id = {run}")[0][0]
}

test "asking ten times a second is never refused or logged, and only writes when the bar moves" {
  set_time_limit(2m)
  live = each(false, true)
  with_server(() => {
    screen = Screen(timed_fleet(Config { ..live_kiosk, live }).1)
    var percent = screen.report_all(usual_ms[..3]).percent, version = row_version(screen.run)
    since = checkpoint()
    for _ in 0..700 {
      (next_percent, next_version) = (screen.ask_after(100ms).percent, row_version(screen.run))
      expect (next_version != version) == (next_percent != percent)
      (percent, version) = (next_percent, next_version)
    }

    expect percent == if live { 99 } else { 50 }
    expect not since.was_logged("audit")
  })
}
