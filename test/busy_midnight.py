#!/usr/bin/env python3
"""Has the daily pass publish a large collection, on two copies of the server, while the lab works.

Whatever else is going on, all that's due is published, nothing else is, and no request is refused.
This needs the built server, since a statement takes no time in a scene.
"""
import datetime
import random
import threading
import time
from concurrent.futures import ThreadPoolExecutor

from lab import NAMES, call, get, import_cells, log_in, running_server, set_up_group, sql, upload

DUE = 100_000
OVER, FAR_OFF = "2020-01-01", "9999-12-31"
WORKERS = 4


def yesterday():
    """In the last minutes of a day it's today, which the server will still take after midnight."""
    return str((datetime.datetime.now(datetime.timezone.utc) - datetime.timedelta(hours=23.9)).date())


def keep_working(seed, is_done):
    rng = random.Random(seed)
    while not is_done.wait(rng.uniform(0, 0.4)):
        # Some are among the cells that are being published, and some are far from them.
        numbers = [rng.uniform(5, 15), 16, rng.choice([20, 200]), 90, 93, 90]
        group = rng.choice(list(keys))
        rng.choice([
            lambda: upload(keys[group], group, numbers, embargo_until=FAR_OFF),
            lambda: upload(keys[group], group, numbers, embargo_until=yesterday()),
            lambda: get("/matches", sessions[group], **dict(zip(NAMES, numbers))),
            lambda: call("PUT", f"/groups/new-{rng.randrange(1000)}", admin, status=204),
        ])()


def wait_until_published():
    deadline = time.monotonic() + 90
    while (published := get("/cells/count", admin, filter='sample = "imported"')["count"]) < DUE:
        assert time.monotonic() < deadline, f"only {published} of {DUE} cells were published"
        time.sleep(0.5)


with running_server():
    admin = log_in("admin")
    sessions, keys = {}, {}
    for name in ["oxides", "proteins"]:
        sessions[name], keys[name] = set_up_group(admin, name)

import_cells("oxides", DUE, OVER)
import_cells("proteins", 100, FAR_OFF)

# The library keeps the time of the last pass here. The next start then finds that it missed one.
assert sql("update st_timer set last_turn = last_turn - 2 * 86400000 returning name") == "publish cells"

with running_server(), running_server(copy=1), ThreadPoolExecutor(WORKERS) as pool:
    is_done = threading.Event()
    workers = [pool.submit(keep_working, seed, is_done) for seed in range(WORKERS)]
    try:
        wait_until_published()
    finally:
        is_done.set()
    for worker in workers:
        worker.result()
    assert get("/cells/count", admin, filter=f"embargo_until = {FAR_OFF}")["count"] == 0
