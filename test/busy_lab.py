#!/usr/bin/env python3
"""Runs the built server with many instruments uploading at once, and sends it the largest inputs."""
import random
from concurrent.futures import ThreadPoolExecutor

from lab import NAMES, every_page, get, log_in, running_server, set_up_group, upload

GROUPS = ["oxides", "proteins"]
CRYSTALS = 100
COPIES = 4


def check_uploads_at_once(sessions, keys):
    rng = random.Random(1)
    work = []
    for crystal in range(CRYSTALS):
        # Any two differ in `a` or in `c` by more than the usual tolerance.
        numbers = [5 + crystal / 5, 30, 40 + crystal % 10, 90, 100, 90]
        for group in GROUPS * COPIES:
            work.append((group, crystal, [value + rng.uniform(-0.01, 0.01) for value in numbers]))

    with ThreadPoolExecutor(16) as pool:
        replies = list(pool.map(lambda job: upload(keys[job[0]], job[0], job[2]), work))
    new = [job[:2] for job, reply in zip(work, replies) if reply["is_new"]]
    assert sorted(new) == [(group, crystal) for group in GROUPS for crystal in range(CRYSTALS)]

    widest = dict(zip(NAMES, [5, 30, 40, 90, 100, 90]), length_tolerance=5000, angle_tolerance=180)
    for group, session in sessions.items():
        own = sorted(reply["cell"]["id"] for reply in replies if reply["cell"]["group"] == group)
        assert get("/cells/count", session)["count"] == len(own)
        assert sorted(cell["id"] for cell in every_page("/cells", session, sort="-volume")) == own
        assert sorted(cell["id"] for cell in every_page("/matches", session, **widest)) == own

        told = {reply["cell"]["id"]: reply["is_new"] for reply in replies}
        shown = [(cell["id"], cell["is_new"]) for cell in every_page("/cells", session, sort="is_new")]
        assert shown == sorted(((id, told[id]) for id in own), key=lambda pair: (pair[1], pair[0]))
        assert get("/cells/count", session, filter="is_new = true")["count"] == CRYSTALS


def check_largest_inputs(session):
    largest = upload(session, "oxides", [5000, 5000, 5000, 90, 90, 90], "\U0001f48e" * 200)["cell"]
    assert (largest["volume"], largest["lattice"]) == (1.25e11, "cubic_p")
    leaning = upload(session, "oxides", [1, 1, 5000, 45.1, 45.1, 90])["cell"]
    assert leaning["a"] == leaning["b"] == 1 and 295 < leaning["c"] < 296
    upload(session, "oxides", [5, 5, 5, 90, 90, 90], "x" * 70_000, status=413)

    terms = [f"a={6000 + n}" for n in range(499)] + ["a>4999"]
    assert get("/cells/count", session, filter=" or ".join(terms))["count"] == 1
    refusal = get("/cells/count", session, 400, filter=" or ".join(["a=1"] * 501))
    assert "500 comparisons" in refusal["error"]


def check_largest_centred_cells(session):
    """Fills a page with them, since each cell that's shown has its conventional cell worked out."""
    for letter, points in zip("PABCIFR" * 15, [1, 2, 2, 2, 2, 4, 3] * 15):
        numbers = [5000, 5000, 5000, *([90, 90, 120] if letter == "R" else [60, 60, 60])]
        cell = upload(session, "proteins", numbers, "centred", centring=letter)["cell"]
        assert cell["sent"] == dict(zip(NAMES, numbers), centring=letter)
        assert abs(cell["volume"] * points / 5000**3 - (0.75 if letter == "R" else 0.5) ** 0.5) < 1e-9

    widest = dict(cell["sent"], length_tolerance=5000, angle_tolerance=180)
    found = get("/matches", session, **widest)
    assert len(found["items"]) == 100 and found["conventional"] == cell["conventional"]
    assert len(get("/cells", session, filter='sample = "centred"')["items"]) == 100

    long_name = "x" * 30_000
    assert get("/matches", session, 400, **widest, **{long_name: 1})["field"].startswith("xxx")


with running_server():
    admin = log_in("admin")
    sessions, keys = {}, {}
    for name in GROUPS:
        sessions[name], keys[name] = set_up_group(admin, name)
    check_uploads_at_once(sessions, keys)
    check_largest_inputs(sessions["oxides"])
    check_largest_centred_cells(sessions["proteins"])
