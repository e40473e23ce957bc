#!/usr/bin/env python3
# A fleet that starts at once mustn't cost a search for each request. This counts the rows that
# Postgres reads, and slow/ has the same crowds at their real size.

from harness import (
    IN_TURN, MOST_ROWS_PER_START, PORT, TWO_STAGES, add_past_runs, analyze, begin_call, call, estimates_from,
    new_fleet, rows_read_so_far, running_server, searches_held_up, sql, start_body,
)

NEW_BOOT = start_body("kiosk", firmware="3.0")
OTHER_DEVICES = "device_id != $device_id"

# No past run meets any of these.
COMPARISONS = [
    "firmware = $firmware",
    'firmware != "1.0"',
    'firmware < "1"',
    'firmware <= "0.9"',
    'firmware > "2"',
    "firmware >= $firmware",
    'firmware in ("3.0", "3.1")',
    'firmware contains "3"',
    'firmware starts_with "3."',
    'firmware like "3._"',
    'not cold_boot or storage = "sd"',
]


def test_a_crowd_on_a_new_firmware_whatever_the_comparison(operator, keys):
    too_slow = []
    for condition in COMPARISONS:
        for kept in [[], [OTHER_DEVICES]]:
            before = rows_read_so_far()
            with running_server():
                call(operator, "PUT", "/configs/kiosk", {"stages": TWO_STAGES, "filter": [condition, *kept], "relax": [condition]})
                with searches_held_up():
                    starts = [begin_call(key, "POST", "/runs", NEW_BOOT) for key in keys]
                for estimate in estimates_from(starts):
                    assert (estimate["past_runs"], estimate["relaxed"]) == (1_000, [condition]), estimate
            rows = (rows_read_so_far() - before) // len(keys)
            if rows > MOST_ROWS_PER_START * 3 // 4:
                too_slow.append(f"{rows} rows for each start, with the filter {[condition, *kept]}")
    assert not too_slow, "\n".join([f"{len(too_slow)} crowds read too much:", *too_slow])


def test_a_start_searches_once_however_often_it_is_sent(operator, keys):
    """No two devices can share this filter's search. Each start is sent while its first sending
    waits or searches, whether or not the device has hung up on that, and once it has been saved."""
    def send_all():
        return [begin_call(key, "POST", "/runs", NEW_BOOT, idempotency_key="boot") for key in keys]

    runs_before = int(sql("select count(*) from run"))
    before = rows_read_so_far()
    with running_server():
        call(operator, "PUT", "/configs/kiosk", {"stages": TWO_STAGES, "filter": ["device_id != $device_id or cold_boot"]})
        with searches_held_up():
            for _ in range(5):
                for start in send_all():
                    start.close()
            patient = [send_all() for _ in range(5)]
        estimates = [estimates_from(starts) for starts in patient] + [estimates_from(send_all()) for _ in range(5)]
    rows = (rows_read_so_far() - before) // len(keys)

    run_ids = {tuple(estimate["run_id"] for estimate in sending) for sending in estimates}
    assert len(run_ids) == 1, run_ids
    assert int(sql("select count(*) from run")) == runs_before + len(keys)
    assert rows <= MOST_ROWS_PER_START, f"each device's starts read {rows} rows"


def test_a_start_that_two_copies_search_for_has_one_run(keys):
    runs_before = int(sql("select count(*) from run"))
    with running_server(), running_server(PORT + 1):
        with searches_held_up():
            sendings = [[begin_call(key, "POST", "/runs", NEW_BOOT, port, "two copies") for key in keys] for port in 2 * [PORT, PORT + 1]]
        run_ids = {tuple(estimate["run_id"] for estimate in estimates_from(starts)) for starts in sendings}
    assert len(run_ids) == 1, run_ids
    assert int(sql("select count(*) from run")) == runs_before + len(keys)


with running_server():
    operator, keys = new_fleet({"stages": TWO_STAGES}, key_count=100)
add_past_runs(30_000, device_id=IN_TURN)
analyze()

test_a_crowd_on_a_new_firmware_whatever_the_comparison(operator, keys)
test_a_start_searches_once_however_often_it_is_sent(operator, keys[:10])
test_a_start_that_two_copies_search_for_has_one_run(keys[:10])
