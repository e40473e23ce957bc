#!/usr/bin/env python3
# A rollout makes what Postgres knows of the history wrong, and its plans stale. This counts the rows
# that starts read after one, as long_history.py does for a history that Postgres knows well.
import time
from concurrent.futures import ThreadPoolExecutor

from harness import ADMIN, MOST_ROWS_PER_START, add_device, add_past_runs, boot, call, rows_read_so_far, rows_reported, running_server, sql, start_run

STAGES = [{"name": "kernel", "weight": 1}, {"name": "app", "weight": 1}]
CONDITIONS = ["firmware = $firmware", "cold_boot = $cold_boot", "storage = $storage"]
RELAX = ["storage = $storage", "firmware = $firmware"]
HISTORY = 150_000


def set_up():
    """Returns an operator and a device of theirs. Every run is a cold boot of 1.0 on emmc, by the config kiosk."""
    with running_server():
        operator = call(None, "POST", "/login", ADMIN)["token"]
        call(operator, "PUT", "/configs/kiosk", {"stages": STAGES, "filter": CONDITIONS, "relax": RELAX})
        key = add_device(operator, "lobby")
        boot(key, "kiosk", 50)

    sql("alter table run set (autovacuum_enabled = false)")
    sql("insert into device (operator_id, name) select operator_id, n from device, generate_series(2, 2000) n")
    add_past_runs(HISTORY, 1, "stage_names", "firmware", "cold_boot", "storage")
    sql("analyze run, device")
    return operator, key


def test_first_starts_on_a_new_firmware(key):
    with running_server(), ThreadPoolExecutor(4) as pool:
        list(pool.map(lambda _: start_run(key, "kiosk"), range(120)))
        time.sleep(11)  # An idle connection reports its counts after 10 s.
        before = rows_reported()
        for _ in range(10):
            estimate = start_run(key, "kiosk", firmware="2.0")
            assert (estimate["past_runs"], estimate["relaxed"]) == (1_000, RELAX), estimate
    rows = (rows_read_so_far() - before) // 10
    assert rows <= MOST_ROWS_PER_START, f"each read {rows} rows"


operator, key = set_up()
test_first_starts_on_a_new_firmware(key)
