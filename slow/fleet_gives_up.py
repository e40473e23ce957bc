#!/usr/bin/env python3
# 2,000 devices start at once on a history of 500,000 runs. Each soon hangs up, and sends its start
# again, and all have to have their run within 30 s. Run it as fleet_starts_at_once.py says.
import contextlib
import pathlib
import random
import sys
import time

sys.path.insert(0, str(pathlib.Path(__file__).parent.parent / "test"))
from harness import (
    ADMIN, FLEET_SIZE, IN_TURN, RELAX, SAME_FACTS, add_device, add_past_runs, analyze, begin_call, boot, call,
    end_call, running_server, sql, start_body, time_starts,
)

README_FILTER = {"filter": SAME_FACTS, "relax": RELAX}


def start_impatiently(config, firmware, key, patience, deadline):
    body = start_body(config, firmware=str(firmware))
    while time.monotonic() < deadline:
        with contextlib.suppress(TimeoutError):
            return end_call(begin_call(key, "POST", "/runs", body, idempotency_key=config, timeout=patience))
        time.sleep(random.uniform(0, 2))
    return "no run", "{}"


def power_cut(config, stages, firmwares, conditions, patience, past_runs):
    stages = [{"name": f"stage number {n}", "weight": 1} for n in range(stages)]
    call(operator, "PUT", f"/configs/{config}", {"stages": stages, **conditions})
    first = boot(keys[0], config, 50, firmware="first")
    add_past_runs(500_000, like=first, device_id=IN_TURN, firmware=f"n % {firmwares}")
    analyze()

    runs_before = int(sql("select count(*) from run"))
    deadline = time.monotonic() + 30
    seconds = time_starts(
        config, lambda n: start_impatiently(config, n % firmwares, keys[n], patience, deadline),
        past_runs=past_runs, relaxed=[])
    assert seconds < 30
    assert int(sql("select count(*) from run")) == runs_before + FLEET_SIZE


with running_server():
    operator = call(None, "POST", "/login", ADMIN)["token"]
    keys = [add_device(operator, f"unit {n}") for n in range(FLEET_SIZE)]
    power_cut("same-facts", stages=12, firmwares=50, conditions=README_FILTER, patience=1, past_runs=400)
    power_cut("other-devices", stages=4, firmwares=1, conditions={"filter": ["device_id != $device_id"]}, patience=2, past_runs=1_000)
