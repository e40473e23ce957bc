#!/usr/bin/env python3
# An operator can write a filter that takes Postgres a minute. That may hold up their own starts,
# and nothing else. A scene can't show this, since a statement takes none of its time.
import contextlib
import time
from concurrent.futures import ThreadPoolExecutor

from harness import (
    ADMIN, add_device, add_past_runs, begin_call, boot, call, end_call, running_server, searches_held_up, send, sql,
    start_body,
)

STAGES = [{"name": "app", "weight": 1}]

# Each `like` compares a long storage type with every part of a long firmware.
SLOW_FILTER = [" and ".join(15 * ["firmware not like $storage"] + [f"id != -{n}"]) for n in range(20)]
SLOW_BOOT = start_body("slow", storage="%" + 100 * "a" + "b")

# A call that waits for a slow search takes nearly 30 s, and one that doesn't takes well under 1 s.
PROMPT_SECONDS = 10

OTHER_CONNECTIONS = """
    from pg_stat_activity
    where datname = current_database() and usename = current_user and pid != pg_backend_pid()"""


class Fleet:
    def __init__(self, name):
        self.login = {"name": name, "password": f"the password of {name}"}
        call(call(None, "POST", "/login", ADMIN)["token"], "POST", "/operators", self.login)
        self.operator = call(None, "POST", "/login", self.login)["token"]
        self.keys = [add_device(self.operator, f"unit {n}") for n in range(20)]
        for config in ["kiosk", "slow"]:
            call(self.operator, "PUT", f"/configs/{config}", {"stages": STAGES})
        self.device = call(self.keys[0], "GET", "/device")["id"]
        self.run = boot(self.keys[0], "kiosk", 50)

        add_past_runs(900, like=boot(self.keys[0], "slow", 50, firmware=200 * "a"))
        slow = {"stages": STAGES, "filter": SLOW_FILTER, "relax": SLOW_FILTER, "min_runs": 1000}
        call(self.operator, "PUT", "/configs/slow", slow)

    def calls(self):
        """Returns calls to the fleet's routes that need no password. The last two end the first device's key."""
        key, operator = self.keys[0], self.operator
        return [
            (key, "GET", "/device"),
            (key, "POST", f"/runs/{self.run}/stages", {"stage": "app", "duration_ms": 50}),
            (key, "GET", f"/runs/{self.run}/estimate"),
            (operator, "PUT", "/configs/kiosk", {"stages": STAGES}),
            (operator, "GET", "/configs/kiosk"),
            (operator, "GET", "/configs/kiosk/runs"),
            (operator, "GET", "/configs"),
            (operator, "POST", "/devices", {"name": "spare"}),
            (operator, "GET", "/devices"),
            (operator, "POST", f"/devices/{self.device}/key", {}),
            (operator, "DELETE", f"/devices/{self.device}/key"),
        ]


def wait_until_a_connection(condition):
    deadline = time.monotonic() + 30
    while sql(f"select count(*) {OTHER_CONNECTIONS} and {condition}") == "0":
        assert time.monotonic() < deadline, f"no connection has {condition}"
        time.sleep(0.05)


@contextlib.contextmanager
def busy_server():
    """Gives a pool for calls in the background. At the end they're cut off, and so are their searches."""
    with ThreadPoolExecutor(1000) as pool:
        try:
            with running_server():
                yield pool
        finally:
            sql(f"select pg_terminate_backend(pid) {OTHER_CONNECTIONS}")


def start_slowly(pool, keys):
    starts = [pool.submit(send, key, "POST", "/runs", SLOW_BOOT) for key in keys]
    wait_until_a_connection("state = 'active' and now() - query_start > '0.5s'")
    return starts


@contextlib.contextmanager
def promptly(what, slow_starts):
    began = time.monotonic()
    yield
    seconds = time.monotonic() - began
    assert seconds < PROMPT_SECONDS, f"{what} took {seconds:.0f} s"
    assert not any(start.done() for start in slow_starts), f"the slow starts ended before {what} did"


def test_another_fleet_can_boot():
    with busy_server() as pool:
        ann, bo = Fleet("ann"), Fleet("bo")
        slow_starts = start_slowly(pool, ann.keys)
        with promptly("another fleet's boot", slow_starts):
            boot(bo.keys[0], "kiosk", 50)


def test_nothing_that_a_slow_fleet_sends_holds_up_another():
    """It has more starts waiting than the server runs requests at once, and repeats each other call."""
    with busy_server() as pool:
        cy, di = Fleet("cy"), Fleet("di")
        slow_starts = start_slowly(pool, cy.keys[:1]) + start_slowly(pool, 30 * cy.keys[1:])
        for request in reversed(cy.calls()):
            for _ in range(20):
                pool.submit(send, *request)
        time.sleep(1)

        with promptly("another fleet's work", slow_starts):
            call(None, "POST", "/login", di.login)
            boot(di.keys[0], "kiosk", 50)
            for request in di.calls():
                call(*request)


def test_only_starts_wait_however_many_fleets_are_slow():
    with busy_server() as pool:
        fleets = [Fleet(f"fleet{n}") for n in range(5)]
        slow_starts = start_slowly(pool, [key for fleet in fleets for key in fleet.keys])
        for request in fleets[0].calls():
            with promptly(f"{request[1]} {request[2]}", slow_starts):
                call(*request)


def test_a_repeated_start_waits_for_no_search():
    with busy_server() as pool:
        flo = Fleet("flo")
        start = (flo.keys[0], "POST", "/runs", {**SLOW_BOOT, "config": "kiosk"})
        assert end_call(begin_call(*start, idempotency_key="boot"))[0] == 201
        slow_starts = start_slowly(pool, flo.keys)
        with promptly("the repeat", slow_starts):
            assert end_call(begin_call(*start, idempotency_key="boot"))[0] == 201


def test_a_key_is_revoked_during_its_search():
    """The search waits for a lock here, so that it can be let go, and its start then has to fail."""
    with busy_server() as pool:
        ed = Fleet("ed")
        runs_before = sql("select count(*) from run")
        with searches_held_up():
            start = pool.submit(send, ed.keys[0], "POST", "/runs", {**SLOW_BOOT, "config": "kiosk"})
            wait_until_a_connection("wait_event = 'relation'")
            with promptly("revoking the key", [start]):
                call(ed.operator, "DELETE", f"/devices/{ed.device}/key")

        assert start.result()[0] == 401, start.result()
        assert sql("select count(*) from run") == runs_before


test_another_fleet_can_boot()
test_nothing_that_a_slow_fleet_sends_holds_up_another()
test_only_starts_wait_however_many_fleets_are_slow()
test_a_repeated_start_waits_for_no_search()
test_a_key_is_revoked_during_its_search()
