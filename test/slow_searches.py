#!/usr/bin/env python3
# An operator can write a filter that takes Postgres a minute. That may hold up their own starts,
# and nothing else. A scene can't show this, since a statement takes none of its time.
import contextlib
import time
from concurrent.futures import ThreadPoolExecutor

from harness import ADMIN, add_device, boot, call, copy_run, running_server, send, sql

STAGES = [{"name": "app", "weight": 1}]

# Each `like` compares a long storage type with every part of a long firmware.
SLOW_FILTER = [" and ".join(15 * ["firmware not like $storage"] + [f"id != -{n}"]) for n in range(20)]
SLOW_BOOT = {"config": "slow", "firmware": "1.0", "cold_boot": True, "storage": "%" + 100 * "a" + "b"}

# A call that waits for a slow search takes nearly 30 s, and one that doesn't takes well under 1 s.
PROMPT_SECONDS = 10

OTHER_CONNECTIONS = """
    from pg_stat_activity
    where datname = current_database() and usename = current_user and pid != pg_backend_pid()"""


class Fleet:
    def __init__(self, name):
        self.login = {"name": name, "password": f"the password of {name}"}
        call(call(None, "POST", "/login", ADMIN)["token"], "POST", "/operators", self.login)
        self.operator = call(None, "POST", "/login", self.login)["token"]
        self.keys = [add_device(self.operator, f"unit {n}") for n in range(20)]
        for config in ["kiosk", "slow"]:
            call(self.operator, "PUT", f"/configs/{config}", {"stages": STAGES})
        self.run = boot(self.keys[0], "kiosk", 50)

        copy_run(boot(self.keys[0], "slow", 50, firmware=200 * "a"), 900)
        slow = {"stages": STAGES, "filter": SLOW_FILTER, "relax": SLOW_FILTER, "min_runs": 1000}
        call(self.operator, "PUT", "/configs/slow", slow)


def wait_for_a_search():
    while sql(f"select count(*) {OTHER_CONNECTIONS} and state = 'active' and now() - query_start > '0.5s'") == "0":
        time.sleep(0.05)


@contextlib.contextmanager
def busy_server():
    """Gives a pool for calls in the background. At the end they're cut off, and so are their searches."""
    with ThreadPoolExecutor(1000) as pool:
        try:
            with running_server():
                yield pool
        finally:
            sql(f"select pg_terminate_backend(pid) {OTHER_CONNECTIONS}")


def start_slowly(pool, keys):
    starts = [pool.submit(send, key, "POST", "/runs", SLOW_BOOT) for key in keys]
    wait_for_a_search()
    return starts


@contextlib.contextmanager
def promptly(what, slow_starts):
    began = time.monotonic()
    yield
    seconds = time.monotonic() - began
    assert seconds < PROMPT_SECONDS, f"{what} took {seconds:.0f} s"
    assert not any(start.done() for start in slow_starts), f"the slow starts ended before {what} did"


def test_another_fleet_can_boot():
    with busy_server() as pool:
        ann, bo = Fleet("ann"), Fleet("bo")
        slow_starts = start_slowly(pool, ann.keys)
        with promptly("another fleet's boot", slow_starts):
            boot(bo.keys[0], "kiosk", 50)


test_another_fleet_can_boot()
