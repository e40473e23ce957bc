#!/usr/bin/env python3
# 2,000 devices start at once on a history of 500,000 runs. Each soon hangs up, and sends its start
# again, and all have to have their run within 30 s. Run it as fleet_starts_at_once.py says.
import collections
import contextlib
import json
import pathlib
import random
import sys
import time
from concurrent.futures import ThreadPoolExecutor

sys.path.insert(0, str(pathlib.Path(__file__).parent.parent / "test"))
from harness import (
    ADMIN, FLEET_SIZE, IN_TURN, RELAX, SAME_FACTS, add_device, add_past_runs, analyze, begin_call, boot, call,
    end_call, running_server, sql,
)

README_FILTER = {"filter": SAME_FACTS, "relax": RELAX}


def start(config, firmware, key, patience, deadline):
    facts = {"config": config, "firmware": str(firmware), "cold_boot": True, "storage": "emmc"}
    while time.monotonic() < deadline:
        with contextlib.suppress(TimeoutError):
            status, text = end_call(begin_call(key, "POST", "/runs", facts, idempotency_key=config, timeout=patience))
            reply = json.loads(text)
            return status, reply.get("past_runs"), str(reply.get("relaxed"))
        time.sleep(random.uniform(0, 2))
    return "no run"


def power_cut(config, stages, firmwares, conditions, patience, past_runs):
    stages = [{"name": f"stage number {n}", "weight": 1} for n in range(stages)]
    call(operator, "PUT", f"/configs/{config}", {"stages": stages, **conditions})
    first = boot(keys[0], config, 50, firmware="first")
    add_past_runs(500_000, like=first, device_id=IN_TURN, firmware=f"n % {firmwares}")
    analyze()

    runs_before = int(sql("select count(*) from run"))
    began = time.monotonic()
    with ThreadPoolExecutor(FLEET_SIZE) as pool:
        replies = collections.Counter(pool.map(lambda n: start(config, n % firmwares, keys[n], patience, began + 30), range(FLEET_SIZE)))
    seconds = time.monotonic() - began
    print(f"{config}: {seconds:.1f} s", flush=True)
    assert replies == {(201, past_runs, "[]"): FLEET_SIZE}, replies
    assert seconds < 30
    assert int(sql("select count(*) from run")) == runs_before + FLEET_SIZE


with running_server():
    operator = call(None, "POST", "/login", ADMIN)["token"]
    keys = [add_device(operator, f"unit {n}") for n in range(FLEET_SIZE)]
    power_cut("same-facts", stages=12, firmwares=50, conditions=README_FILTER, patience=1, past_runs=400)
    power_cut("other-devices", stages=4, firmwares=1, conditions={"filter": ["device_id != $device_id"]}, patience=2, past_runs=1_000)
