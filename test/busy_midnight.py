#!/usr/bin/env python3
"""Has the daily pass publish a large collection while an instrument keeps uploading.

This needs the built server, since a statement takes no time in a scene.
"""
import random
import time

from lab import get, import_cells, log_in, running_server, set_up_group, sql, upload

DUE = 100_000

with running_server():
    admin = log_in("admin")
    _, key = set_up_group(admin, "oxides")
    outsider, _ = set_up_group(admin, "proteins")

import_cells("oxides", DUE, "2020-01-01")

# The library keeps the time of the last pass here. The next start then finds that it missed one.
assert sql("update st_timer set last_turn = last_turn - 2 * 86400000 returning name") == "publish cells"

with running_server():
    rng = random.Random(1)
    deadline = time.monotonic() + 90
    while (published := get("/cells/count", outsider)["count"]) < DUE:
        assert time.monotonic() < deadline, f"only {published} of {DUE} cells were published"
        upload(key, "oxides", [rng.uniform(5, 15), 16, 20, 90, 93, 90])
        time.sleep(0.2)
