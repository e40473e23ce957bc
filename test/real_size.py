#!/usr/bin/env python3
# Runs the built server with the largest config, a full history, and a fleet that boots all at once.
import time
from concurrent.futures import ThreadPoolExecutor

from harness import ADMIN, add_device, add_past_runs, boot, call, running_server, sql, start_run

DAY_MS = 86_400_000


def test_largest_config(operator):
    stages = [{"name": f"{n:03}".ljust(100, "\N{ROCKET}"), "weight": 1_000_000} for n in range(100)]
    conditions = [f'firmware = "{n:02}'.ljust(499, "\N{ROCKET}") + '"' for n in range(20)]
    config = {"stages": stages, "filter": conditions, "relax": conditions, "min_runs": 1000}
    call(operator, "PUT", "/configs/largest", config)

    key = add_device(operator, "largest")
    add_past_runs(10_100, like=boot(key, "largest", DAY_MS))
    began = time.monotonic()
    estimate = start_run(key, "largest")
    print(f"the largest start took {time.monotonic() - began:.2f} s")
    assert (estimate["filter"], estimate["relaxed"]) == ([], conditions), estimate
    assert (estimate["past_runs"], estimate["time_left_ms"]) == (1000, 100 * DAY_MS), estimate
    assert len(call(operator, "GET", "/configs/largest/runs")["items"]) == 100

    # Only the latest 1,000 count, so the old timings give way once 501 of those are new.
    add_past_runs(500, like=boot(key, "largest", 10))
    assert start_run(key, "largest")["time_left_ms"] == 100 * 10


def test_largest_live_config(operator):
    stages = [{"name": f"{n:03}".ljust(100, "\N{ROCKET}"), "weight": 1_000_000} for n in range(100)]
    call(operator, "PUT", "/configs/live", {"stages": stages, "min_runs": 1000, "live": True})
    key = add_device(operator, "live")
    add_past_runs(1_000, like=boot(key, "live", DAY_MS // 4))

    run = start_run(key, "live")["run_id"]
    for stage in stages[:90]:
        estimate = call(key, "POST", f"/runs/{run}/stages", {"stage": stage["name"], "duration_ms": DAY_MS})
    assert (estimate["percent"], estimate["pace_percent"], estimate["time_left_ms"]) == (90, 400, 10 * DAY_MS), estimate

    sql(f"update run set stage_began_at = now() - interval '1000 years' where id = {run}")
    began = time.monotonic()
    estimate = call(key, "GET", f"/runs/{run}/estimate")
    print(f"the largest estimate took {time.monotonic() - began:.3f} s")
    assert (estimate["percent"], estimate["is_late"], estimate["time_left_ms"]) == (90, True, 9 * DAY_MS), estimate

    began = time.monotonic()
    estimate = call(key, "POST", f"/runs/{run}/retries", {"stage": stages[90]["name"], "attempt": 1_000})
    print(f"the largest retry took {time.monotonic() - began:.3f} s")
    assert (estimate["attempt"], estimate["is_late"], estimate["time_left_ms"]) == (1_000, False, 10 * DAY_MS), estimate


def test_fleet_boots_at_once(operator):
    stages = [{"name": name, "weight": 1} for name in ["kernel", "network", "app"]]
    call(operator, "PUT", "/configs/kiosk", {"stages": stages, "filter": ["firmware = $firmware"]})
    keys = [add_device(operator, f"unit {n}") for n in range(64)]
    began = time.monotonic()
    with ThreadPoolExecutor(len(keys)) as pool:
        list(pool.map(lambda key: [boot(key, "kiosk", 50) for _ in range(10)], keys))
    print(f"640 boots took {time.monotonic() - began:.1f} s")
    assert start_run(keys[0], "kiosk")["past_runs"] == 640


with running_server():
    operator = call(None, "POST", "/login", ADMIN)["token"]
    test_fleet_boots_at_once(operator)
    test_largest_config(operator)
    test_largest_live_config(operator)
