#!/usr/bin/env python3
# A fleet of live screens asks two copies of the server in turn, five times a second. The copies
# share this machine's clock, so to stand in for clocks that disagree, the time at which each stage
# began keeps being moved back and forth behind their backs. Every other stage is retried, and
# each copy is told of that.
import itertools
import time
from concurrent.futures import ThreadPoolExecutor

from harness import PORT, call, new_fleet, running_server, sql, start_run

STAGES = [{"name": name, "weight": 1} for name in ["kernel", "mount", "network", "app"]]
STAGE_MS = 4_000
DEVICES = 32


def watch_boot(key):
    """Returns how many different percentages the screen showed."""
    ports = itertools.cycle([PORT, PORT + 1])
    run = start_run(key, "kiosk")["run_id"]
    seen = []
    for done, stage in enumerate(STAGES):
        for tick in range(10):
            time.sleep(0.2)
            if done % 2 == 1 and tick in (6, 7):
                retry = {"stage": stage["name"], "attempt": 2}
                estimate = call(key, "POST", f"/runs/{run}/retries", retry, port=PORT + tick % 2)
                assert estimate["attempt"] == 2, estimate
                seen.append(estimate["percent"])
            seen.append(call(key, "GET", f"/runs/{run}/estimate", port=next(ports))["percent"])
            assert 25 * done <= seen[-1] < 25 * (done + 1), seen
        report = {"stage": stage["name"], "duration_ms": STAGE_MS}
        seen.append(call(key, "POST", f"/runs/{run}/stages", report, port=next(ports))["percent"])
        assert seen[-1] == 25 * (done + 1), seen
    assert seen == sorted(seen), seen
    return len(set(seen))


with running_server(), running_server(PORT + 1), ThreadPoolExecutor(DEVICES) as pool:
    _, keys = new_fleet({"stages": STAGES, "live": True}, DEVICES, STAGE_MS)

    screens = [pool.submit(watch_boot, key) for key in keys]
    skews = itertools.cycle(["-1 second", "1 second"])
    while not all(screen.done() for screen in screens):
        sql(f"update run set stage_began_at = stage_began_at + interval '{next(skews)}' where not is_finished")
        time.sleep(0.3)
    assert all(screen.result() > len(STAGES) + 1 for screen in screens), "a bar only moved at its reports"
