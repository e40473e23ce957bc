#!/usr/bin/env python3
# Runs are kept forever, so neither a start nor an estimate may get slower as they pile up. This
# counts the rows that Postgres reads, which unlike a time doesn't depend on the machine.
import itertools

from harness import (
    IN_TURN, MOST_ROWS_PER_START, SAME_FACTS, TWO_STAGES, add_past_runs, analyze, begin_call, call, estimates_from,
    new_fleet, rows_read_so_far, running_server, searches_held_up, sql, start_body, start_run,
)

EDITED_STAGES = TWO_STAGES + [{"name": "login", "weight": 1}]
CONDITIONS = [*SAME_FACTS, "device_id = $device_id"]

# The fleet has booted in each of these ways in turn, as (firmware, cold_boot, storage).
ERAS = [("1.0", True, "emmc"), ("2.0", True, "sd"), ("3.0", False, "sd")]
RUNS_PER_ERA = 40_000

# No past run is like these. The last three have only facts that are common, but never together.
NEW_BOOTS = [("4.0", True, "sd"), ("3.0", False, "nvme"), ("2.0", False, "sd"), ("2.0", True, "emmc"), ("1.0", False, "emmc")]


def add_eras():
    """Gives the config kiosk a long history, and the 20 others too."""
    for firmware, cold_boot, storage in ERAS:
        add_past_runs(RUNS_PER_ERA, device_id=IN_TURN, firmware=f"'{firmware}'", cold_boot=cold_boot, storage=f"'{storage}'")
        add_past_runs(
            2 * RUNS_PER_ERA, device_id=IN_TURN, config_id="2 + n % 20", stage_names="array['kernel', 'app ' || n % 20]",
            firmware="n % 7", cold_boot="n % 3 = 0", storage="n % 2")


def rows_per_start(operator, key, stages, conditions, boots):
    before = rows_read_so_far()
    with running_server():
        call(operator, "PUT", "/configs/kiosk", {"stages": stages, "filter": conditions})
        for firmware, cold_boot, storage in boots:
            start_run(key, "kiosk", firmware=firmware, cold_boot=cold_boot, storage=storage)
    rows = rows_read_so_far() - before
    assert rows > 0, "Postgres isn't counting"
    return rows // len(boots)


def test_first_boot_after_the_stages_are_edited(operator, key):
    rows = rows_per_start(operator, key, EDITED_STAGES, SAME_FACTS, ERAS[:1])
    assert rows <= MOST_ROWS_PER_START, f"it read {rows} rows"


def test_any_boot_by_any_choice_of_facts(operator, key):
    """Each boot is made twice, since Postgres may settle on one plan after a statement's fifth use."""
    too_slow = []
    for size in range(len(CONDITIONS) + 1):
        for conditions, stages in itertools.product(itertools.combinations(CONDITIONS, size), [TWO_STAGES, EDITED_STAGES]):
            rows = rows_per_start(operator, key, stages, conditions, 2 * (ERAS + NEW_BOOTS))
            if rows > MOST_ROWS_PER_START:
                too_slow.append(f"{rows} rows for each start, with {len(stages)} stages and the filter {conditions}")
    assert not too_slow, "\n".join([f"{len(too_slow)} configs read too much:", *too_slow])


def test_starts_that_wait_together_share_their_searches(operator, keys):
    before = rows_read_so_far()
    with running_server():
        call(operator, "PUT", "/configs/kiosk", {"stages": TWO_STAGES, "filter": SAME_FACTS})
        with searches_held_up():
            starts = [begin_call(key, "POST", "/runs", start_body("kiosk")) for key in keys]
        assert {estimate["past_runs"] for estimate in estimates_from(starts)} == {1_000}
    rows = (rows_read_so_far() - before) // len(keys)
    assert rows <= MOST_ROWS_PER_START // 3, f"each read {rows} rows"


def test_asking_reads_only_its_own_run(operator, key):
    """Each run is asked about twice. Its first stage is long overdue, so the first time saves its bar."""
    with running_server():
        call(operator, "PUT", "/configs/kiosk", {"stages": TWO_STAGES, "live": True})
        runs = [start_run(key, "kiosk")["run_id"] for _ in range(20)]
    sql(f"update run set stage_began_at = now() - interval '1 hour' where id >= {runs[0]}")
    before = rows_read_so_far()
    with running_server():
        assert {call(key, "GET", f"/runs/{run}/estimate")["percent"] for run in 2 * runs} == {49}
    rows = (rows_read_so_far() - before) // (2 * len(runs))
    assert 0 < rows <= 10, f"each read {rows} rows"


with running_server():
    operator, keys = new_fleet({"stages": TWO_STAGES}, key_count=100)
    for name in range(20):
        call(operator, "PUT", f"/configs/{name}", {"stages": TWO_STAGES})
add_eras()
analyze()

test_first_boot_after_the_stages_are_edited(operator, keys[0])
test_any_boot_by_any_choice_of_facts(operator, keys[0])
test_starts_that_wait_together_share_their_searches(operator, keys)
test_asking_reads_only_its_own_run(operator, keys[0])
