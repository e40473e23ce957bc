// A unit that begins a stage again. As in live.tests, the server's clock is only moved by hand.
import keys
import tasks
import server/scenarios { TestClient, kill, move_clock, start, wait }
import ./scenes {
  Screen, bar, fake_keys, let_pass, live_kiosk, new_device, post_retry, still_kiosk, timed_fleet,
  usual_ms, with_new_key, with_server,
}

with scenarios
with Keys, keys.KeyChecks = fake_keys()

fn screen_in_network(device: TestClient) -> Screen {
  screen = Screen(device)
  _ = screen.report_all(usual_ms[..2])
  screen
}

test "a higher attempt restarts the stage's clock, and a repeated or late one doesn't" {
  with_server(() => {
    (ann, device) = timed_fleet(still_kiosk)
    screen = screen_in_network(device)
    expect screen.ask_after(5s) == bar(20, 11_000, attempt: 1)
    expect screen.retry("network", 2) == bar(20, 16_000, attempt: 2)
    expect screen.ask_after(1s) == bar(20, 15_000, attempt: 2)

    expect screen.retry("network", 2) == bar(20, 15_000, attempt: 2)
    expect screen.retry("network", 5) == bar(20, 16_000, attempt: 5)
    let_pass(2s)
    expect screen.retry("network", 3) == bar(20, 14_000, attempt: 5)
    kill()
    start([])
    expect screen.ask() == bar(20, 14_000, attempt: 5)

    expect screen.report("network", 8_000) == bar(50, 10_000, attempt: 1)
    let_pass(3s)
    expect screen.retry("network", 6) == bar(50, 7_000, attempt: 1)
    expect screen.report("app", 10_000) == bar(100, 0, attempt: none)
    expect screen.retry("app", 2) == bar(100, 0, attempt: none)
    listed = ann.get("/configs/kiosk/runs")
    expect listed.json_at("items.0.durations_ms") == "[2000,2000,8000,10000]"
  })
}

test "a stage that's retried is no longer late, until the new attempt is" {
  with_server(() => {
    screen = Screen(timed_fleet(live_kiosk, past_ms: [2_000, 2_000, 6_000, 0]).1)
    _ = screen.report_all(usual_ms[..3])
    expect screen.ask_after(1m) == bar(91, 0, pace: 100, attempt: 1, is_late: true)
    expect screen.retry("app", 2) == bar(91, 0, pace: 100, attempt: 2)
    expect screen.ask_after(1s) == bar(91, 0, pace: 100, attempt: 2)
    expect screen.ask_after(1ms) == bar(91, 0, pace: 100, attempt: 2, is_late: true)
  })
}

test "a stage can be retried with no past boots" {
  with_server(() => {
    screen = Screen(timed_fleet(still_kiosk, past_ms: []).1)
    expect screen.retry("kernel", 1_000) == bar(0, none, attempt: 1_000)
    expect screen.report("kernel", 1_000) == bar(10, 9_000, attempt: 1)
    expect screen.ask_after(500ms) == bar(10, 8_500, attempt: 1)
    expect screen.retry("mount", 2) == bar(10, 9_000, attempt: 2)
  })
}

test "a retry goes by its attempt, even under the start's idempotency-key" {
  with_server(() => {
    (_, device) = timed_fleet(still_kiosk)
    screen = screen_in_network(device.with_header("idempotency-key", "boot"))
    expect screen.retry("network", 2) == bar(20, 16_000, attempt: 2)
    let_pass(1s)
    expect screen.retry("network", 2) == bar(20, 15_000, attempt: 2)
    expect screen.retry("network", 3) == bar(20, 16_000, attempt: 3)
  })
}

test "a retry that's refused changes nothing" {
  with_server(() => {
    (ann, device) = timed_fleet(still_kiosk)
    (screen, neighbor) = (screen_in_network(device), new_device(ann, "neighbor"))
    let_pass(5s)
    (early, unknown) =
      (post_retry(device, screen.run, "app", 2), post_retry(device, screen.run, "wifi", 2))
    expect early.status() == 409 and early.text_at("code") == "out_of_order"
    expect unknown.status() == 400 and unknown.text_at("code") == "unknown_stage"

    path = "/runs/{screen.run}/retries"
    expect device.post(path, `{"stage":"network"}`).status() == 400
    for attempt in ["1", "1001", "2.5", "0", "-2", "null", `"2"`] {
      expect device.post(path, "\{\"stage\":\"network\",\"attempt\":{attempt}\}").status() == 400
    }

    expect post_retry(neighbor, screen.run, "network", 2).status() == 404
    expect post_retry(ann, screen.run, "network", 2).status() == 401
    rekeyed = with_new_key(ann, 1)
    expect post_retry(device, screen.run, "network", 2).status() == 401
    expect Screen { ..screen, device: rekeyed }.ask() == bar(20, 11_000, attempt: 1)
  })
}

// ## A live bar never goes down

test "a retry restarts a live run's time left, and its bar waits for the new attempt" {
  with_server(() => {
    screen = screen_in_network(timed_fleet(live_kiosk).1)
    expect screen.ask_after(5s) == bar(42, 11_000, pace: 100, attempt: 1)
    expect screen.retry("network", 2) == bar(42, 16_000, pace: 100, attempt: 2)
    expect screen.ask_after(1s) == bar(42, 15_000, pace: 100, attempt: 2)
    expect screen.ask_after(5s) == bar(47, 10_000, pace: 100, attempt: 2)
    expect screen.ask_after(8s) == bar(48, 10_000, pace: 100, attempt: 2, is_late: true)
    expect screen.retry("network", 3) == bar(48, 16_000, pace: 100, attempt: 3)

    kill()
    start([])
    expect screen.report("mount", 2_000) == bar(48, 16_000, pace: 100, attempt: 3)
    expect screen.report("network", 19_000) == bar(50, 10_000, pace: 100, attempt: 1)
    expect screen.ask_after(5s) == bar(72, 5_000, pace: 100, attempt: 1)
  })
}

test "the retry in README.md" {
  with_server(() => {
    screen = Screen(timed_fleet(live_kiosk).1)
    _ = screen.report_all([4_000, 4_000])
    expect screen.ask_after(6s) == bar(33, 26_000, pace: 200, attempt: 1)
    expect screen.retry("network", 2) == bar(33, 32_000, pace: 200, attempt: 2)
    expect screen.ask_after(6s).percent == 33 and screen.ask_after(250ms).percent == 34
  })
}

test "with no past boots, a live bar is kept through skipped stages and retries" {
  with_server(() => {
    screen = Screen(timed_fleet(live_kiosk, past_ms: []).1.with_header("idempotency-key", "boot"))
    _ = screen.report("kernel", 0)
    expect screen.retry("mount", 2) == bar(10, none, attempt: 2)
    expect screen.report("mount", 1_000) == bar(20, 8_000, attempt: 1)
    expect screen.ask_after(1_500ms) == bar(33, 6_500, attempt: 1)
    expect screen.retry("network", 2) == bar(33, 8_000, attempt: 2)
    expect screen.repeat_start() == bar(33, 8_000, attempt: 2)
    expect screen.report("network", 0) == bar(50, 5_000, attempt: 1)
  })
}

test "a bar only waits at what a reply has shown" {
  with_server(() => {
    screen = screen_in_network(timed_fleet(live_kiosk).1)
    let_pass(5s)
    expect screen.retry("network", 2) == bar(20, 16_000, pace: 100, attempt: 2)
    expect screen.ask_after(1s) == bar(24, 15_000, pace: 100, attempt: 2)
  })
}

test "a later attempt's bar and clock are kept for a server whose clock is behind" {
  way = each(0..4)
  with_server(() => {
    screen = screen_in_network(timed_fleet(live_kiosk).1)
    _ = screen.ask_after(1s)
    _ = screen.retry("network", 2)
    let_pass(5s)
    moved = match way {
      0 => screen.ask()
      1 => screen.report("mount", 2_000)
      2 => screen.retry("mount", 2)
      else => screen.retry("network", 2)
    }

    expect moved == bar(42, 11_000, pace: 100, attempt: 2)
    move_clock(-1h)
    expect screen.ask() == moved
    expect screen.retry("network", 3) == bar(42, 16_000, pace: 100, attempt: 3)
  })
}

// ## Races and faults

test "when retries race, they're all accepted and the highest attempt is kept" {
  with_server(() => {
    (_, device) = timed_fleet(live_kiosk)
    attempts = [3, 2, 5, 5, 4, 2]

    // The requests only overlap once the server has opened enough connections.
    for _ in 0..5 {
      screen = screen_in_network(device)
      _ = tasks.map_index(attempts.size, at => {
        expect screen.retry("network", attempts[at]).attempt is some(now) and now >= attempts[at]
      })

      expect screen.ask_after(1s) == bar(24, 15_000, pace: 100, attempt: 5)
    }
  })
}

// Holds back one of two tasks. Which one, and by how long, depends on `lead_ms`.
fn stagger(task: Int, lead_ms: Int) {
  wait(Duration.from_ms(max(if task == 0 { lead_ms } else { -lead_ms }, 0)))
}

test "a retry that races with its stage's report leaves the next stage at attempt 1" {
  set_time_limit(2m)
  with_server(() => {
    (ann, device) = timed_fleet(live_kiosk)
    for lead_ms in -20..=20 {
      screen = screen_in_network(device)
      _ = tasks.map_index(2, task => {
        stagger(task, lead_ms)
        if task == 0 {
          expect screen.report("network", 6_000) == bar(50, 10_000, pace: 100, attempt: 1)
        } else {
          retried = screen.retry("network", 2)
          expect retried == bar(20, 16_000, pace: 100, attempt: 2)
            or retried == bar(50, 10_000, pace: 100, attempt: 1)
        }
      })

      expect screen.ask() == bar(50, 10_000, pace: 100, attempt: 1)
      listed = ann.get("/configs/kiosk/runs?limit=1")
      expect listed.json_at("items.0.durations_ms") == "[2000,2000,6000]"
    }
  })
}

test "asking during a retry keeps the bar, and doesn't carry the old attempt's time into the new" {
  set_time_limit(2m)
  with_server(() => {
    (_, device) = timed_fleet(live_kiosk)
    for lead_ms in -40..=10 {
      screen = screen_in_network(device)
      let_pass(5s)
      percents = tasks.map_index(2, task => {
        stagger(task, lead_ms)
        if task == 0 { screen.retry("network", 2).percent } else { screen.ask().percent }
      })

      expect screen.ask() == bar(max(percents[0], percents[1]), 16_000, pace: 100, attempt: 2)
    }
  })
}

test "a retry that's sent again through faults restarts the clock once, and keeps the bar" {
  set_time_limit(5m)
  with_server(() => {
    screen = screen_in_network(timed_fleet(live_kiosk).1)
    expect screen.ask_after(1h) == bar(49, 10_000, pace: 100, attempt: 1, is_late: true)
    var was_answered = false
    simulate(() => {
      was_answered = post_retry(screen.device, screen.run, "network", 2).end is :status(200)
    })

    was_saved = screen.ask_after(1m).attempt == 2
    expect was_saved or not was_answered
    expect screen.retry("network", 2)
      == if was_saved {
        bar(49, 10_000, pace: 100, attempt: 2, is_late: true)
      } else {
        bar(49, 16_000, pace: 100, attempt: 2)
      }
  })
}
