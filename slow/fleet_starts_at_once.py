#!/usr/bin/env python3
# 2,000 devices start at once on a history of 500,000 runs, and all have to be answered. It takes
# minutes, so the gate doesn't run it. To run it on a new database:
#
#     stet build && DATA=$(mktemp -d) PORT=8090 PROGRAM=tmp/main kit/bin/with-database slow/fleet_starts_at_once.py
import pathlib
import sys

sys.path.insert(0, str(pathlib.Path(__file__).parent.parent / "test"))
from harness import (
    FLEET_SIZE, IN_TURN, add_past_runs, analyze, call, new_fleet, running_server, send, start_body, time_starts,
)

FIRMWARES = 50
STAGES = [{"name": f"stage number {n}", "weight": 1} for n in range(12)]


def add_runs_by(device_id, count):
    """`device_id` is SQL, in which n numbers the runs. A device always has the same firmware."""
    add_past_runs(count, device_id=device_id, firmware=f"({device_id}) % {FIRMWARES}")


def start(n):
    device_id = n + 1
    return send(keys[n], "POST", "/runs", start_body("kiosk", firmware=str(device_id % FIRMWARES)))


def start_all(what, conditions, past_runs):
    call(operator, "PUT", "/configs/kiosk", {"stages": STAGES, "filter": conditions})
    time_starts(what, start, past_runs=past_runs)


with running_server():
    operator, keys = new_fleet({"stages": STAGES}, FLEET_SIZE)
    for _ in range(10):
        add_runs_by(IN_TURN, 50_000)
    analyze()

    start_all("one kind of boot", ["storage = $storage"], past_runs=1_000)

    # This is the worst for the database, since each of a search's 10,000 runs is on another page.
    start_all(f"{FIRMWARES} firmwares", ["firmware = $firmware", "storage = $storage"], past_runs=400)

    add_runs_by("1", 9_900)
    start_all("after a reboot loop", ["storage = $storage"], past_runs=109)
