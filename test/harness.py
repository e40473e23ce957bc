# Steps that the scripts share. They run the built server over a real socket, so they need its path
# in PROGRAM, a free port in PORT, and an empty database in DATABASE_URL.
import contextlib
import http.client
import json
import os
import socket
import subprocess
import time

PORT = int(os.environ["PORT"])
ADMIN = {"name": "admin", "password": "the admin's password for tests"}

# A search finds up to 10,000 runs, and then reads the durations of up to 1,000.
MOST_ROWS_PER_START = 11_200

# The device of past run number n, if 2,000 take turns.
IN_TURN = "1 + n % 2000"


def start_server(port):
    settings = {"ADMIN_NAME": ADMIN["name"], "ADMIN_PASSWORD": ADMIN["password"], "PORT": str(port)}
    with open("server.log", "a") as log:
        server = subprocess.Popen([os.environ["PROGRAM"]], env={**os.environ, **settings}, stdout=log, stderr=log)
    while server.poll() is None:
        try:
            socket.create_connection(("127.0.0.1", port)).close()
            return server
        except ConnectionRefusedError:
            time.sleep(0.05)
    raise AssertionError("the server didn't start: " + open("server.log").read())


@contextlib.contextmanager
def running_server(port=PORT):
    server = start_server(port)
    try:
        yield
    finally:
        server.kill()
        server.wait()


def sql(statement):
    """Runs a statement behind the server's back, and returns what it selects."""
    command = ["psql", "-qAt", os.environ["DATABASE_URL"], "-c", statement]
    return subprocess.run(command, check=True, stdout=subprocess.PIPE, text=True).stdout.strip()


def begin_call(token, method, path, body=None, port=PORT, idempotency_key=None, timeout=60):
    """Sends a request, and returns its connection without waiting for the response."""
    headers = {"Content-Type": "application/json"}
    if token:
        headers["Authorization"] = f"Bearer {token}"
    if idempotency_key:
        headers["Idempotency-Key"] = idempotency_key
    connection = http.client.HTTPConnection("127.0.0.1", port, timeout=timeout)
    connection.request(method, path, None if body is None else json.dumps(body, ensure_ascii=False).encode(), headers)
    return connection


def end_call(connection):
    """Returns the status and the body of the response."""
    with contextlib.closing(connection):
        response = connection.getresponse()
        return response.status, response.read()


def send(token, method, path, body=None, port=PORT):
    return end_call(begin_call(token, method, path, body, port))


def call(token, method, path, body=None, port=PORT):
    """Returns the JSON of a response, which has to be a success."""
    status, text = send(token, method, path, body, port)
    assert status < 300, (method, path, status, text)
    return json.loads(text) if text else None


def add_device(operator, name):
    device = call(operator, "POST", "/devices", {"name": name})
    return call(operator, "POST", f"/devices/{device['id']}/key", {})["key"]


def start_run(key, config, **facts):
    return call(key, "POST", "/runs", {"config": config, "firmware": "1.0", "cold_boot": True, "storage": "emmc", **facts})


def boot(key, config, duration_ms, **facts):
    """Reports every stage, and checks that the percentage climbs to 100 at the last one."""
    estimate = start_run(key, config, **facts)
    while estimate["next_stage"] is not None:
        before = estimate["percent"]
        assert 0 <= before < 100, estimate
        report = {"stage": estimate["next_stage"], "duration_ms": duration_ms}
        estimate = call(key, "POST", f"/runs/{estimate['run_id']}/stages", report)
        assert estimate["percent"] >= before, estimate
    assert (estimate["percent"], estimate["time_left_ms"]) == (100, 0), estimate
    return estimate["run_id"]


def copy_run(run_id, copies):
    """Adds past runs behind the server's back, since booting that often would take minutes."""
    columns = "device_id, config_id, firmware, cold_boot, storage, stage_names, plan, basis, durations_ms, stage_began_at"
    sql(f"insert into run ({columns}) select {columns} from run, generate_series(1, {copies}) where id = {run_id}")


def add_past_runs(count, config_id, stage_names, firmware, cold_boot, storage, device_id=IN_TURN):
    """Adds runs with the timings of run 1. Each argument but the first is SQL, in which n numbers the runs."""
    sql(f"""
        insert into run (device_id, config_id, stage_names, firmware, cold_boot, storage, plan, basis, durations_ms, stage_began_at)
        select {device_id}, {config_id}, {stage_names}, {firmware}, {cold_boot}, {storage}, plan, basis, durations_ms, now()
        from run, generate_series(1, {count}) n where id = 1""")


def rows_reported():
    """Returns how many rows of `run` the connections have said that they read."""
    return int(sql("""
        select seq_tup_read + (select sum(idx_tup_read) from pg_stat_user_indexes where relname = 'run')
        from pg_stat_user_tables where relname = 'run'"""))


def rows_read_so_far():
    """Call this while no server is running, since a connection may only report its counts as it ends."""
    while sql("select count(*) from pg_stat_activity where datname = current_database() and usename = current_user") != "1":
        time.sleep(0.02)
    return rows_reported()


@contextlib.contextmanager
def searches_held_up():
    """The starts that are sent inside this all arrive before the first search ends."""
    with subprocess.Popen(["psql", "-qAt", os.environ["DATABASE_URL"]], stdin=subprocess.PIPE, stdout=subprocess.PIPE, text=True) as psql:
        print("begin; lock table run; select 'locked';", file=psql.stdin, flush=True)
        assert psql.stdout.readline() == "locked\n"
        yield
        time.sleep(0.5)
