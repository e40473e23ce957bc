#!/usr/bin/env python3
# 2,000 devices start at once on a history of 500,000 runs, and all have to be answered. It takes
# minutes, so the gate doesn't run it. To run it on a new database:
#
#     stet build && DATA=$(mktemp -d) PORT=8090 PROGRAM=tmp/main kit/bin/with-database slow/fleet_starts_at_once.py
import collections
import json
import pathlib
import sys
import time
from concurrent.futures import ThreadPoolExecutor

sys.path.insert(0, str(pathlib.Path(__file__).parent.parent / "test"))
from harness import ADMIN, add_device, boot, call, running_server, send, sql

DEVICES = 2_000
FIRMWARES = 50
STAGES = [{"name": f"stage number {n}", "weight": 1} for n in range(12)]


def add_past_runs(count, device_id):
    """`device_id` is SQL, in which n numbers the runs. A device always has the same firmware."""
    sql(f"""
        insert into run (device_id, config_id, stage_names, firmware, cold_boot, storage, plan, basis, durations_ms, stage_began_at)
        select {device_id}, config_id, stage_names, ({device_id}) % {FIRMWARES}, cold_boot, storage, plan, basis, durations_ms, now()
        from run, generate_series(1, {count}) n where id = 1""")


def start(device_id, key):
    facts = {"firmware": str(device_id % FIRMWARES), "cold_boot": True, "storage": "emmc"}
    status, text = send(key, "POST", "/runs", {"config": "kiosk", **facts})
    return status, json.loads(text).get("past_runs")


def start_all(what, conditions, past_runs):
    call(operator, "PUT", "/configs/kiosk", {"stages": STAGES, "filter": conditions})
    began = time.monotonic()
    with ThreadPoolExecutor(DEVICES) as pool:
        replies = collections.Counter(pool.map(start, range(1, DEVICES + 1), keys))
    print(f"{what}: {time.monotonic() - began:.1f} s", flush=True)
    assert replies == {(201, past_runs): DEVICES}, replies


with running_server():
    operator = call(None, "POST", "/login", ADMIN)["token"]
    call(operator, "PUT", "/configs/kiosk", {"stages": STAGES})
    keys = [add_device(operator, f"unit {n}") for n in range(DEVICES)]
    boot(keys[0], "kiosk", 50)
    for _ in range(10):
        add_past_runs(50_000, f"1 + n % {DEVICES}")
    sql("analyze run, device")

    start_all("one kind of boot", ["storage = $storage"], past_runs=1_000)

    # This is the worst for the database, since each of a search's 10,000 runs is on another page.
    start_all(f"{FIRMWARES} firmwares", ["firmware = $firmware", "storage = $storage"], past_runs=400)

    add_past_runs(9_900, "1")
    start_all("after a reboot loop", ["storage = $storage"], past_runs=109)
