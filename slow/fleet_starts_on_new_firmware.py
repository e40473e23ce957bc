#!/usr/bin/env python3
# 2,000 devices start at once on a firmware that none of 500,000 past runs had, and all have to be
# answered within 15 s. Run it as fleet_starts_at_once.py says.
import pathlib
import sys

sys.path.insert(0, str(pathlib.Path(__file__).parent.parent / "test"))
from harness import (
    FLEET_SIZE, IN_TURN, TWO_STAGES, add_past_runs, analyze, boot, call, new_fleet, running_server, send,
    start_body, start_run, time_starts,
)

NEW_BOOT = start_body("kiosk", firmware="3.0")


def start_all(condition, kept=()):
    call(operator, "PUT", "/configs/kiosk", {"stages": TWO_STAGES, "filter": [condition, *kept], "relax": [condition]})
    seconds = time_starts(
        [condition, *kept], lambda n: send(keys[n], "POST", "/runs", NEW_BOOT),
        past_runs=1_000, filter=kept, relaxed=[condition])
    assert seconds < 15


with running_server():
    operator, keys = new_fleet({"stages": TWO_STAGES}, FLEET_SIZE)
    for firmware in ["'1.0'", "'2.0'"]:
        add_past_runs(250_000, device_id=IN_TURN, firmware=firmware)
    analyze()

    start_all('firmware starts_with "3."')
    start_all('firmware starts_with "3."', kept=["device_id != $device_id"])
    start_all('firmware >= "3"')

    for key in keys[:5]:
        boot(key, "kiosk", 50, firmware="3.0")
    estimate = start_run(keys[5], "kiosk", firmware="3.0")
    assert (estimate["past_runs"], estimate["relaxed"]) == (5, []), estimate
