#!/usr/bin/env python3
# 2,000 screens each ask four times a second, on no history and then on 500,000 runs, and all have
# to be answered. It takes minutes, so the gate doesn't run it. To run it on a new database:
#
#     stet build && DATA=$(mktemp -d) PORT=8090 PROGRAM=tmp/main kit/bin/with-database slow/fleet_asks.py
import asyncio
import json
import pathlib
import random
import re
import sys
import time
from concurrent.futures import ThreadPoolExecutor

sys.path.insert(0, str(pathlib.Path(__file__).parent.parent / "test"))
from harness import FLEET_SIZE, PORT, add_past_runs, analyze, call, new_fleet, running_server, sql, start_run

SECONDS = 15

# The first stage lasts as long as the screens ask, so a live bar moves about twice a second.
STAGES = [{"name": name, "weight": 1} for name in ["kernel", "network", "app"]]


async def watch(key, run):
    """Returns how long each reply took. Like a real screen, it waits for one before it asks again."""
    await asyncio.sleep(random.random())
    reader, writer = await asyncio.open_connection("127.0.0.1", PORT)
    request = f"GET /runs/{run}/estimate HTTP/1.1\r\nHost: 127.0.0.1\r\nAuthorization: Bearer {key}\r\n\r\n".encode()
    waits, highest, end = [], 0, time.monotonic() + SECONDS
    while (sent := time.monotonic()) < end:
        writer.write(request)
        head = await reader.readuntil(b"\r\n\r\n")
        assert head.startswith(b"HTTP/1.1 200"), head
        percent = json.loads(await reader.readexactly(int(re.search(rb"(?i)content-length: (\d+)", head)[1])))["percent"]
        assert percent >= highest
        highest = percent
        waits.append(time.monotonic() - sent)
        await asyncio.sleep(0.25 - waits[-1])
    writer.close()
    return waits


async def watch_all(what, live):
    call(operator, "PUT", "/configs/kiosk", {"stages": STAGES, "min_runs": 1, "live": live})
    with ThreadPoolExecutor(100) as pool:
        runs = list(pool.map(lambda key: start_run(key, "kiosk")["run_id"], keys))
    sql(f"update run set stage_began_at = now() where id >= {min(runs)}")
    waits = sorted(sum(await asyncio.gather(*map(watch, keys, runs)), []))
    print(f"{what}: {len(waits) / SECONDS:.0f} replies a second, half within {waits[len(waits) // 2]:.3f} s "
          f"and all within {waits[-1]:.3f} s", flush=True)


with running_server():
    operator, keys = new_fleet({"stages": STAGES}, FLEET_SIZE, stage_ms=1_000 * SECONDS)
    asyncio.run(watch_all("not live", live=False))
    asyncio.run(watch_all("live", live=True))

    for _ in range(10):
        add_past_runs(50_000)
    analyze()
    asyncio.run(watch_all("live, on a long history", live=True))
