#!/usr/bin/env python3
"""Runs the built server with many instruments uploading at once, and sends it the largest inputs."""
import json
import os
import random
import subprocess
import time
import urllib.error
import urllib.parse
import urllib.request
from concurrent.futures import ThreadPoolExecutor

PASSWORD = "a password for this test"
NAMES = ["a", "b", "c", "alpha", "beta", "gamma"]
GROUPS = ["oxides", "proteins"]
CRYSTALS = 100
COPIES = 4


def call(method, path, token=None, body=None, status=200):
    headers = {"content-type": "application/json"}
    if token:
        headers["authorization"] = f"Bearer {token}"
    data = None if body is None else json.dumps(body).encode()
    request = urllib.request.Request(os.environ["URL"] + path, data, headers, method=method)
    try:
        reply = urllib.request.urlopen(request, timeout=60)
    except urllib.error.HTTPError as refusal:
        reply = refusal
    text = reply.read()
    assert reply.status == status, (method, path[:200], reply.status, text)
    return json.loads(text) if text else None


def get(path, token, status=200, **query):
    return call("GET", f"{path}?{urllib.parse.urlencode(query)}", token, status=status)


def every_page(path, token, **query):
    page = get(path, token, **query)
    items = page["items"]
    while "next" in page:
        page = get(path, token, after=page["next"], **query)
        items += page["items"]
    return items


def log_in(name):
    return call("POST", "/login", body={"name": name, "password": PASSWORD})["token"]


def upload(token, group, numbers, sample="sample", status=201):
    body = {"group": group, "sample": sample, "embargo_until": "9999-12-31"}
    return call("POST", "/cells", token, body | dict(zip(NAMES, numbers)), status)


def wait_until_up():
    for _ in range(300):
        try:
            return urllib.request.urlopen(os.environ["URL"] + "/healthz", timeout=5).close()
        except OSError:
            time.sleep(0.1)
    raise AssertionError("the server didn't start")


def set_up_group(admin, group):
    member = call("POST", "/members", admin, {"name": group, "password": PASSWORD}, 201)["id"]
    call("PUT", f"/groups/{group}", admin, status=204)
    call("PUT", f"/groups/{group}/members/{member}", admin, status=204)
    session = log_in(group)
    return session, call("POST", "/keys", session, {"label": "D8", "password": PASSWORD}, 201)["key"]


def check_uploads_at_once(sessions, keys):
    rng = random.Random(1)
    work = []
    for crystal in range(CRYSTALS):
        numbers = [5 + crystal / 5, 30, 40, 90, 100, 90]
        for group in GROUPS * COPIES:
            work.append((group, crystal, [value + rng.uniform(-0.01, 0.01) for value in numbers]))

    with ThreadPoolExecutor(16) as pool:
        replies = list(pool.map(lambda job: upload(keys[job[0]], job[0], job[2]), work))
    new = [job[:2] for job, reply in zip(work, replies) if reply["is_new"]]
    assert sorted(new) == [(group, crystal) for group in GROUPS for crystal in range(CRYSTALS)]

    widest = dict(zip(NAMES, [5, 30, 40, 90, 100, 90]), length_tolerance=5000, angle_tolerance=180)
    for group, session in sessions.items():
        own = sorted(reply["cell"]["id"] for reply in replies if reply["cell"]["group"] == group)
        assert get("/cells/count", session)["count"] == len(own)
        assert sorted(cell["id"] for cell in every_page("/cells", session, sort="-volume")) == own
        assert sorted(cell["id"] for cell in every_page("/matches", session, **widest)) == own


def check_largest_inputs(session):
    largest = upload(session, "oxides", [5000, 5000, 5000, 90, 90, 90], "\U0001f48e" * 200)["cell"]
    assert (largest["volume"], largest["lattice"]) == (1.25e11, "cubic_p")
    leaning = upload(session, "oxides", [1, 1, 5000, 45.1, 45.1, 90])["cell"]
    assert leaning["a"] == leaning["b"] == 1 and 295 < leaning["c"] < 296
    upload(session, "oxides", [5, 5, 5, 90, 90, 90], "x" * 70_000, status=413)

    terms = [f"volume = {n}" for n in range(499)] + ["volume > 100000000000"]
    assert get("/cells/count", session, filter=" or ".join(terms))["count"] == 1
    get("/cells/count", session, 400, filter=" or ".join(terms * 2))


settings = {"ADMIN_NAME": "admin", "ADMIN_PASSWORD": PASSWORD}
with open("server.log", "w") as log:
    server = subprocess.Popen([os.environ["PROGRAM"]], env=os.environ | settings, stderr=log)
try:
    wait_until_up()
    admin = log_in("admin")
    sessions, keys = {}, {}
    for name in GROUPS:
        sessions[name], keys[name] = set_up_group(admin, name)
    check_uploads_at_once(sessions, keys)
    check_largest_inputs(sessions["oxides"])
finally:
    server.terminate()
    server.wait(30)
