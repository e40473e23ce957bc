# Steps that the scripts share. They run the built server over a real socket, so they need its path
# in PROGRAM, a free port in PORT, and an empty database in DATABASE_URL.
import collections
import contextlib
import http.client
import json
import os
import socket
import subprocess
import time
from concurrent.futures import ThreadPoolExecutor

PORT = int(os.environ["PORT"])
ADMIN = {"name": "admin", "password": "the admin's password for tests"}

# A search finds up to 10,000 runs, and then reads the durations of up to 1,000.
MOST_ROWS_PER_START = 11_200

FLEET_SIZE = 2_000

# The device of past run number n, if the whole fleet takes turns.
IN_TURN = f"1 + n % {FLEET_SIZE}"

TWO_STAGES = [{"name": "kernel", "weight": 1}, {"name": "app", "weight": 1}]

# The filter in README.md's example.
SAME_FACTS = ["firmware = $firmware", "cold_boot = $cold_boot", "storage = $storage"]
RELAX = ["storage = $storage", "firmware = $firmware"]


def start_server(port):
    settings = {"ADMIN_NAME": ADMIN["name"], "ADMIN_PASSWORD": ADMIN["password"], "PORT": str(port)}
    with open("server.log", "a") as log:
        server = subprocess.Popen([os.environ["PROGRAM"]], env={**os.environ, **settings}, stdout=log, stderr=log)
    while server.poll() is None:
        try:
            socket.create_connection(("127.0.0.1", port)).close()
            return server
        except ConnectionRefusedError:
            time.sleep(0.05)
    raise AssertionError("the server didn't start: " + open("server.log").read())


@contextlib.contextmanager
def running_server(port=PORT):
    server = start_server(port)
    try:
        yield
    finally:
        server.kill()
        server.wait()


def sql(statement):
    """Runs a statement behind the server's back, and returns what it selects."""
    command = ["psql", "-qAt", os.environ["DATABASE_URL"], "-c", statement]
    return subprocess.run(command, check=True, stdout=subprocess.PIPE, text=True).stdout.strip()


def begin_call(token, method, path, body=None, port=PORT, idempotency_key=None, timeout=60):
    """Sends a request, and returns its connection without waiting for the response."""
    headers = {"Content-Type": "application/json"}
    if token:
        headers["Authorization"] = f"Bearer {token}"
    if idempotency_key:
        headers["Idempotency-Key"] = idempotency_key
    connection = http.client.HTTPConnection("127.0.0.1", port, timeout=timeout)
    connection.request(method, path, None if body is None else json.dumps(body, ensure_ascii=False).encode(), headers)
    return connection


def end_call(connection):
    """Returns the status and the body of the response."""
    with contextlib.closing(connection):
        response = connection.getresponse()
        return response.status, response.read()


def send(token, method, path, body=None, port=PORT):
    return end_call(begin_call(token, method, path, body, port))


def call(token, method, path, body=None, port=PORT):
    """Returns the JSON of a response, which has to be a success."""
    status, text = send(token, method, path, body, port)
    assert status < 300, (method, path, status, text)
    return json.loads(text) if text else None


def add_device(operator, name):
    device = call(operator, "POST", "/devices", {"name": name})
    return call(operator, "POST", f"/devices/{device['id']}/key", {})["key"]


def start_body(config, **facts):
    return {"config": config, "firmware": "1.0", "cold_boot": True, "storage": "emmc", **facts}


def start_run(key, config, **facts):
    return call(key, "POST", "/runs", start_body(config, **facts))


def boot(key, config, duration_ms, **facts):
    """Reports every stage, and checks that the percentage climbs to 100 at the last one."""
    estimate = start_run(key, config, **facts)
    while estimate["next_stage"] is not None:
        before = estimate["percent"]
        assert 0 <= before < 100, estimate
        report = {"stage": estimate["next_stage"], "duration_ms": duration_ms}
        estimate = call(key, "POST", f"/runs/{estimate['run_id']}/stages", report)
        assert estimate["percent"] >= before, estimate
    assert (estimate["percent"], estimate["time_left_ms"]) == (100, 0), estimate
    return estimate["run_id"]


def new_fleet(config, key_count, stage_ms=50):
    """Returns an operator who has FLEET_SIZE devices, and the keys of the first `key_count`. Their
    config is named kiosk, and run 1 is device 1's cold boot of 1.0 on emmc."""
    operator = call(None, "POST", "/login", ADMIN)["token"]
    call(operator, "PUT", "/configs/kiosk", config)
    keys = [add_device(operator, f"unit {n}") for n in range(key_count)]
    boot(keys[0], "kiosk", stage_ms)
    sql(f"""
        insert into device (operator_id, name)
        select operator_id, n from device, generate_series({key_count + 1}, {FLEET_SIZE}) n where id = 1""")
    return operator, keys


def add_past_runs(count, like=1, **changes):
    """Copies the run `like` behind the server's back, since booting that often would take minutes.
    Each change gives a column's value as SQL, in which n numbers the copies."""
    columns = "device_id config_id firmware cold_boot storage stage_names plan basis durations_ms stage_began_at".split()
    values = {column: column for column in columns} | changes
    sql(f"""
        insert into run ({", ".join(values)}) select {", ".join(map(str, values.values()))}
        from run, generate_series(1, {count}) n where id = {like}""")


def analyze():
    """Brings what Postgres knows of the history up to date."""
    sql("analyze run, device")


def rows_reported():
    """Returns how many rows of `run` the connections have said that they read."""
    return int(sql("""
        select seq_tup_read + (select sum(idx_tup_read) from pg_stat_user_indexes where relname = 'run')
        from pg_stat_user_tables where relname = 'run'"""))


def rows_read_so_far():
    """Call this while no server is running, since a connection may only report its counts as it ends."""
    while sql("select count(*) from pg_stat_activity where datname = current_database() and usename = current_user") != "1":
        time.sleep(0.02)
    return rows_reported()


@contextlib.contextmanager
def searches_held_up():
    """The starts that are sent inside this all arrive before the first search ends."""
    with subprocess.Popen(["psql", "-qAt", os.environ["DATABASE_URL"]], stdin=subprocess.PIPE, stdout=subprocess.PIPE, text=True) as psql:
        print("begin; lock table run; select 'locked';", file=psql.stdin, flush=True)
        assert psql.stdout.readline() == "locked\n"
        yield
        time.sleep(0.5)


def estimates_from(connections):
    """Returns the replies to these starts, which all have to be accepted."""
    replies = [end_call(connection) for connection in connections]
    assert {status for status, _ in replies} == {201}, replies
    return [json.loads(text) for _, text in replies]


def time_starts(what, start, **expected):
    """Calls `start` with every device's number at once, from 0, and returns how many seconds that took.
    Each call returns a status and a body, which have to be 201 and an estimate with the expected fields."""
    def outcome(n):
        status, text = start(n)
        estimate = json.loads(text)
        return status, json.dumps({field: estimate.get(field) for field in expected})

    began = time.monotonic()
    with ThreadPoolExecutor(FLEET_SIZE) as pool:
        outcomes = collections.Counter(pool.map(outcome, range(FLEET_SIZE)))
    seconds = time.monotonic() - began
    print(f"{what}: {seconds:.1f} s", flush=True)
    assert outcomes == {(201, json.dumps(expected)): FLEET_SIZE}, outcomes
    return seconds
