#!/usr/bin/env python3
# Runs the built server over a real socket, with the largest config, a full history, and a fleet that
# boots all at once. It needs the program's path in PROGRAM, a free port in PORT, and an empty
# database in DATABASE_URL.
import http.client
import json
import os
import socket
import subprocess
import time
from concurrent.futures import ThreadPoolExecutor

PORT = int(os.environ["PORT"])
ADMIN = {"name": "admin", "password": "the admin's password for tests"}
DAY_MS = 86_400_000


def start_server():
    settings = {"ADMIN_NAME": ADMIN["name"], "ADMIN_PASSWORD": ADMIN["password"]}
    with open("server.log", "a") as log:
        server = subprocess.Popen([os.environ["PROGRAM"]], env={**os.environ, **settings}, stderr=log)
    while server.poll() is None:
        try:
            socket.create_connection(("127.0.0.1", PORT)).close()
            return server
        except ConnectionRefusedError:
            time.sleep(0.05)
    raise AssertionError("the server didn't start: " + open("server.log").read())


def call(token, method, path, body=None):
    """Returns the JSON of a response, which has to be a success."""
    headers = {"Content-Type": "application/json"}
    if token:
        headers["Authorization"] = f"Bearer {token}"
    connection = http.client.HTTPConnection("127.0.0.1", PORT, timeout=60)
    connection.request(method, path, None if body is None else json.dumps(body, ensure_ascii=False).encode(), headers)
    response = connection.getresponse()
    text = response.read()
    connection.close()
    assert response.status < 300, (method, path, response.status, text)
    return json.loads(text) if text else None


def add_device(operator, name):
    device = call(operator, "POST", "/devices", {"name": name})
    return call(operator, "POST", f"/devices/{device['id']}/key", {})["key"]


def start_run(key, config):
    return call(key, "POST", "/runs", {"config": config, "firmware": "1.0", "cold_boot": True, "storage": "emmc"})


def boot(key, config, duration_ms):
    """Reports every stage, and checks that the percentage climbs to 100 at the last one."""
    estimate = start_run(key, config)
    while estimate["next_stage"] is not None:
        before = estimate["percent"]
        assert 0 <= before < 100, estimate
        report = {"stage": estimate["next_stage"], "duration_ms": duration_ms}
        estimate = call(key, "POST", f"/runs/{estimate['run_id']}/stages", report)
        assert estimate["percent"] >= before, estimate
    assert (estimate["percent"], estimate["time_left_ms"]) == (100, 0), estimate
    return estimate["run_id"]


def copy_run(run_id, copies):
    """Adds past runs behind the server's back, since booting that often would take minutes."""
    columns = "device_id, config_id, firmware, cold_boot, storage, stage_names, plan, basis, durations_ms, stage_began_at"
    statement = f"insert into run ({columns}) select {columns} from run, generate_series(1, {copies}) where id = {run_id}"
    subprocess.run(["psql", "-q", os.environ["DATABASE_URL"], "-c", statement], check=True)


def test_largest_config(operator):
    stages = [{"name": f"{n:03}".ljust(100, "\N{ROCKET}"), "weight": 1_000_000} for n in range(100)]
    conditions = [f'firmware = "{n:02}'.ljust(499, "\N{ROCKET}") + '"' for n in range(20)]
    config = {"stages": stages, "filter": conditions, "relax": conditions, "min_runs": 1000}
    call(operator, "PUT", "/configs/largest", config)

    key = add_device(operator, "largest")
    copy_run(boot(key, "largest", DAY_MS), 1100)
    estimate = start_run(key, "largest")
    assert (estimate["filter"], estimate["relaxed"]) == ([], conditions), estimate
    assert (estimate["past_runs"], estimate["time_left_ms"]) == (1000, 100 * DAY_MS), estimate
    assert len(call(operator, "GET", "/configs/largest/runs")["items"]) == 100

    # Only the latest 1,000 count, so the old timings give way once 501 of those are new.
    copy_run(boot(key, "largest", 10), 500)
    assert start_run(key, "largest")["time_left_ms"] == 100 * 10


def test_fleet_boots_at_once(operator):
    stages = [{"name": name, "weight": 1} for name in ["kernel", "network", "app"]]
    call(operator, "PUT", "/configs/kiosk", {"stages": stages, "filter": ["firmware = $firmware"]})
    keys = [add_device(operator, f"unit {n}") for n in range(64)]
    began = time.monotonic()
    with ThreadPoolExecutor(len(keys)) as pool:
        list(pool.map(lambda key: [boot(key, "kiosk", 50) for _ in range(10)], keys))
    print(f"640 boots took {time.monotonic() - began:.1f} s")
    assert start_run(keys[0], "kiosk")["past_runs"] == 640


server = start_server()
try:
    operator = call(None, "POST", "/login", ADMIN)["token"]
    test_fleet_boots_at_once(operator)
    test_largest_config(operator)
finally:
    server.kill()
    server.wait()
