#!/usr/bin/env python3
# A rollout makes what Postgres knows of the history wrong, and its plans stale. This counts the rows
# that starts read after one, as long_history.py does for a history that Postgres knows well.
import itertools
import time
from concurrent.futures import ThreadPoolExecutor

from harness import (
    IN_TURN, MOST_ROWS_PER_START, RELAX, SAME_FACTS, TWO_STAGES, add_past_runs, analyze, call, new_fleet,
    rows_read_so_far, rows_reported, running_server, sql, start_run,
)

OWN_DEVICE = "device_id = $device_id"
HISTORY = 150_000

# The runs that Postgres hasn't analyzed, oldest first, as (count, config, facts, device). With no
# device, all 2,000 take turns. Device 1 is the one that starts runs here.
LATER_RUNS = [
    (15_000, "kiosk", ("1.0", True, "emmc"), 1),
    (15_000, "kiosk", ("2.0", True, "emmc"), None),
    (15_000, "kiosk", ("2.0", False, "sd"), None),
    (15_000, "new", ("1.0", True, "emmc"), None),
    (15_000, "new", ("2.0", False, "sd"), None),
]
BOOTS = [("1.0", True, "emmc"), ("2.0", True, "emmc"), ("2.0", False, "sd"), ("1.0", False, "sd"), ("3.0", True, "nvme")]


def test_first_starts_on_a_new_firmware(key):
    with running_server(), ThreadPoolExecutor(4) as pool:
        list(pool.map(lambda _: start_run(key, "kiosk"), range(120)))
        time.sleep(11)  # An idle connection reports its counts after 10 s.
        before = rows_reported()
        for _ in range(10):
            estimate = start_run(key, "kiosk", firmware="2.0")
            assert (estimate["past_runs"], estimate["relaxed"]) == (1_000, RELAX), estimate
    rows = (rows_read_so_far() - before) // 10
    assert rows <= MOST_ROWS_PER_START, f"each read {rows} rows"


def rows_allowed(config, facts, conditions):
    """A start may read the latest 10,000 runs that match, and 1,000 of them again. If its filter asks
    for its own device and another fact, it may read all of that device's runs."""
    history = [(HISTORY, "kiosk", BOOTS[0], None), *LATER_RUNS]
    if OWN_DEVICE in conditions:
        own = sum(count if device else count // 2000 + 1 for count, name, _, device in history if name == config)
        return (own if len(conditions) > 1 else min(own, 10_000)) + 200
    asked = [at for at, condition in enumerate(SAME_FACTS) if condition in conditions]
    matches = sum(count for count, name, past, _ in history if name == config and all(past[at] == facts[at] for at in asked))
    return min(matches, 10_000) + min(matches, 1_000) + 200


def test_any_choice_of_facts_whatever_postgres_expects(operator, key):
    """Postgres either plans each search for its values, or keeps one plan for all. This tries both."""
    with running_server():
        call(operator, "PUT", "/configs/new", {"stages": TWO_STAGES})
    for count, config, (firmware, cold_boot, storage), device in LATER_RUNS:
        config_id = sql(f"select id from config where name = '{config}'")
        add_past_runs(
            count, device_id=device or IN_TURN, config_id=config_id,
            firmware=f"'{firmware}'", cold_boot=cold_boot, storage=f"'{storage}'")

    too_slow = []
    for plans in ["force_custom_plan", "force_generic_plan"]:
        sql(f"alter role current_user in database \"{sql('select current_database()')}\" set plan_cache_mode = {plans}")
        for choice in itertools.product([False, True], repeat=4):
            conditions = list(itertools.compress([*SAME_FACTS, OWN_DEVICE], choice))
            before, allowed = rows_read_so_far(), 0
            with running_server():
                for config in ["kiosk", "new"]:
                    call(operator, "PUT", f"/configs/{config}", {"stages": TWO_STAGES, "filter": conditions})
                    for firmware, cold_boot, storage in BOOTS:
                        start_run(key, config, firmware=firmware, cold_boot=cold_boot, storage=storage)
                        allowed += rows_allowed(config, (firmware, cold_boot, storage), conditions)
            rows = rows_read_so_far() - before
            if rows > allowed:
                too_slow.append(f"{rows} rows for {allowed}, with {plans} and the filter {conditions}")
    assert not too_slow, "\n".join([f"{len(too_slow)} of 32 read too much:", *too_slow])


with running_server():
    operator, [key] = new_fleet({"stages": TWO_STAGES, "filter": SAME_FACTS, "relax": RELAX}, key_count=1)
sql("alter table run set (autovacuum_enabled = false)")
add_past_runs(HISTORY, device_id=IN_TURN)
analyze()

test_first_starts_on_a_new_firmware(key)
test_any_choice_of_facts_whatever_postgres_expects(operator, key)
