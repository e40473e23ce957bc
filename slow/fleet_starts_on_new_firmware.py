#!/usr/bin/env python3
# 2,000 devices start at once on a firmware that none of 500,000 past runs had, and all have to be
# answered within 15 s. Run it as fleet_starts_at_once.py says.
import collections
import json
import pathlib
import sys
import time
from concurrent.futures import ThreadPoolExecutor

sys.path.insert(0, str(pathlib.Path(__file__).parent.parent / "test"))
from harness import (
    FLEET_SIZE, IN_TURN, TWO_STAGES, add_past_runs, analyze, boot, call, new_fleet, running_server, send,
    start_body, start_run,
)

NEW_BOOT = start_body("kiosk", firmware="3.0")


def start(key):
    status, text = send(key, "POST", "/runs", NEW_BOOT)
    reply = json.loads(text)
    return status, reply.get("past_runs"), str(reply.get("filter")), str(reply.get("relaxed"))


def start_all(condition, kept=()):
    call(operator, "PUT", "/configs/kiosk", {"stages": TWO_STAGES, "filter": [condition, *kept], "relax": [condition]})
    began = time.monotonic()
    with ThreadPoolExecutor(len(keys)) as pool:
        replies = collections.Counter(pool.map(start, keys))
    seconds = time.monotonic() - began
    print(f"{[condition, *kept]}: {seconds:.1f} s", flush=True)
    assert replies == {(201, 1_000, str([*kept]), str([condition])): len(keys)}, replies
    assert seconds < 15


with running_server():
    operator, keys = new_fleet({"stages": TWO_STAGES}, FLEET_SIZE)
    for firmware in ["'1.0'", "'2.0'"]:
        add_past_runs(250_000, device_id=IN_TURN, firmware=firmware)
    analyze()

    start_all('firmware starts_with "3."')
    start_all('firmware starts_with "3."', kept=["device_id != $device_id"])
    start_all('firmware >= "3"')

    for key in keys[:5]:
        boot(key, "kiosk", 50, firmware="3.0")
    estimate = start_run(keys[5], "kiosk", firmware="3.0")
    assert (estimate["past_runs"], estimate["relaxed"]) == (5, []), estimate
