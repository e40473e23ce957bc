#!/usr/bin/env python3
# A rollout makes what Postgres knows of the history wrong, and its plans stale. This counts the rows
# that starts read after one, as long_history.py does for a history that Postgres knows well.
import itertools
import time
from concurrent.futures import ThreadPoolExecutor

from harness import ADMIN, IN_TURN, MOST_ROWS_PER_START, add_device, add_past_runs, boot, call, rows_read_so_far, rows_reported, running_server, sql, start_run

STAGES = [{"name": "kernel", "weight": 1}, {"name": "app", "weight": 1}]
CONDITIONS = ["firmware = $firmware", "cold_boot = $cold_boot", "storage = $storage"]
OWN_DEVICE = "device_id = $device_id"
RELAX = ["storage = $storage", "firmware = $firmware"]
HISTORY = 150_000

# The runs that Postgres hasn't analyzed, oldest first, as (count, config, facts, device). With no
# device, all 2,000 take turns. Device 1 is the one that starts runs here.
LATER_RUNS = [
    (15_000, "kiosk", ("1.0", True, "emmc"), 1),
    (15_000, "kiosk", ("2.0", True, "emmc"), None),
    (15_000, "kiosk", ("2.0", False, "sd"), None),
    (15_000, "new", ("1.0", True, "emmc"), None),
    (15_000, "new", ("2.0", False, "sd"), None),
]
BOOTS = [("1.0", True, "emmc"), ("2.0", True, "emmc"), ("2.0", False, "sd"), ("1.0", False, "sd"), ("3.0", True, "nvme")]


def set_up():
    """Returns an operator and a device of theirs. Every run is a cold boot of 1.0 on emmc, by the config kiosk."""
    with running_server():
        operator = call(None, "POST", "/login", ADMIN)["token"]
        call(operator, "PUT", "/configs/kiosk", {"stages": STAGES, "filter": CONDITIONS, "relax": RELAX})
        key = add_device(operator, "lobby")
        boot(key, "kiosk", 50)

    sql("alter table run set (autovacuum_enabled = false)")
    sql("insert into device (operator_id, name) select operator_id, n from device, generate_series(2, 2000) n")
    add_past_runs(HISTORY, 1, "stage_names", "firmware", "cold_boot", "storage")
    sql("analyze run, device")
    return operator, key


def test_first_starts_on_a_new_firmware(key):
    with running_server(), ThreadPoolExecutor(4) as pool:
        list(pool.map(lambda _: start_run(key, "kiosk"), range(120)))
        time.sleep(11)  # An idle connection reports its counts after 10 s.
        before = rows_reported()
        for _ in range(10):
            estimate = start_run(key, "kiosk", firmware="2.0")
            assert (estimate["past_runs"], estimate["relaxed"]) == (1_000, RELAX), estimate
    rows = (rows_read_so_far() - before) // 10
    assert rows <= MOST_ROWS_PER_START, f"each read {rows} rows"


def rows_allowed(config, facts, conditions):
    """A start may read the latest 10,000 runs that match, and 1,000 of them again. If its filter asks
    for its own device and another fact, it may read all of that device's runs."""
    history = [(HISTORY, "kiosk", BOOTS[0], None), *LATER_RUNS]
    if OWN_DEVICE in conditions:
        own = sum(count if device else count // 2000 + 1 for count, name, _, device in history if name == config)
        return (own if len(conditions) > 1 else min(own, 10_000)) + 200
    asked = [at for at, condition in enumerate(CONDITIONS) if condition in conditions]
    matches = sum(count for count, name, past, _ in history if name == config and all(past[at] == facts[at] for at in asked))
    return min(matches, 10_000) + min(matches, 1_000) + 200


def test_any_choice_of_facts_whatever_postgres_expects(operator, key):
    """Postgres either plans each search for its values, or keeps one plan for all. This tries both."""
    with running_server():
        call(operator, "PUT", "/configs/new", {"stages": STAGES})
    for count, config, (firmware, cold_boot, storage), device in LATER_RUNS:
        config_id = sql(f"select id from config where name = '{config}'")
        add_past_runs(count, config_id, "stage_names", f"'{firmware}'", cold_boot, f"'{storage}'", device or IN_TURN)

    too_slow = []
    for plans in ["force_custom_plan", "force_generic_plan"]:
        sql(f"alter role current_user in database \"{sql('select current_database()')}\" set plan_cache_mode = {plans}")
        for choice in itertools.product([False, True], repeat=4):
            conditions = list(itertools.compress([*CONDITIONS, OWN_DEVICE], choice))
            before, allowed = rows_read_so_far(), 0
            with running_server():
                for config in ["kiosk", "new"]:
                    call(operator, "PUT", f"/configs/{config}", {"stages": STAGES, "filter": conditions})
                    for firmware, cold_boot, storage in BOOTS:
                        start_run(key, config, firmware=firmware, cold_boot=cold_boot, storage=storage)
                        allowed += rows_allowed(config, (firmware, cold_boot, storage), conditions)
            rows = rows_read_so_far() - before
            if rows > allowed:
                too_slow.append(f"{rows} rows for {allowed}, with {plans} and the filter {conditions}")
    assert not too_slow, "\n".join([f"{len(too_slow)} of 32 read too much:", *too_slow])


operator, key = set_up()
test_first_starts_on_a_new_firmware(key)
test_any_choice_of_facts_whatever_postgres_expects(operator, key)
