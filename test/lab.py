"""Starts the built server and makes requests, for the scripts in this folder."""
import contextlib
import json
import os
import subprocess
import time
import urllib.error
import urllib.parse
import urllib.request

PASSWORD = "a password for this test"
NAMES = ["a", "b", "c", "alpha", "beta", "gamma"]


def call(method, path, token=None, body=None, status=200):
    headers = {"content-type": "application/json"}
    if token:
        headers["authorization"] = f"Bearer {token}"
    data = None if body is None else json.dumps(body).encode()
    request = urllib.request.Request(os.environ["URL"] + path, data, headers, method=method)
    try:
        reply = urllib.request.urlopen(request, timeout=60)
    except urllib.error.HTTPError as refusal:
        reply = refusal
    text = reply.read()
    assert reply.status == status, (method, path[:200], reply.status, text)
    return json.loads(text) if text else None


def get(path, token, status=200, **query):
    return call("GET", f"{path}?{urllib.parse.urlencode(query)}", token, status=status)


def every_page(path, token, **query):
    page = get(path, token, **query)
    items = page["items"]
    while "next" in page:
        page = get(path, token, after=page["next"], **query)
        items += page["items"]
    return items


def log_in(name):
    return call("POST", "/login", body={"name": name, "password": PASSWORD})["token"]


def upload(token, group, numbers, sample="sample", status=201, embargo_until="9999-12-31", **more):
    body = {"group": group, "sample": sample, "embargo_until": embargo_until, **more}
    return call("POST", "/cells", token, body | dict(zip(NAMES, numbers)), status)


def wait_until_up(port):
    for _ in range(300):
        try:
            return urllib.request.urlopen(f"http://127.0.0.1:{port}/healthz", timeout=5).close()
        except OSError:
            time.sleep(0.1)
    raise AssertionError("the server didn't start")


def set_up_group(admin, group):
    member = call("POST", "/members", admin, {"name": group, "password": PASSWORD}, 201)["id"]
    call("PUT", f"/groups/{group}", admin, status=204)
    call("PUT", f"/groups/{group}/members/{member}", admin, status=204)
    session = log_in(group)
    return session, call("POST", "/keys", session, {"label": "D8", "password": PASSWORD}, 201)["key"]


@contextlib.contextmanager
def running_server(copy=0):
    """Requests go to copy 0. Any others share its database."""
    port = str(int(os.environ["PORT"]) + copy)
    settings = {"ADMIN_NAME": "admin", "ADMIN_PASSWORD": PASSWORD, "PORT": port}
    with open("server.log", "a") as log:
        server = subprocess.Popen([os.environ["PROGRAM"]], env=os.environ | settings, stderr=log)
    try:
        wait_until_up(port)
        yield
    finally:
        server.terminate()
        server.wait(30)


def sql(statement):
    command = ["psql", "-XAtq", "-v", "ON_ERROR_STOP=1", "-c", statement, os.environ["DATABASE_URL"]]
    return subprocess.check_output(command, text=True).strip()


def import_cells(group, count, embargo_until, shortest=5, spread=10):
    """Stores reduced monoclinic cells, far faster than uploads would.

    `a` is up to `spread` more than `shortest`, and each other length that much more than the last.
    """
    sql(f"""
        select setseed(0);
        insert into cell ("group", sample, embargo_until, a, b, c, alpha, beta, gamma, volume, lattice)
        select '{group}', 'imported', '{embargo_until}', a, a + more, a + more + most, 90, 93, 90,
          a * (a + more) * (a + more + most) * sind(93), 'monoclinic_p'
        from (select round(({shortest} + random() * {spread})::numeric, 4) as a,
            round((random() * {spread})::numeric, 4) as more,
            round((random() * {spread})::numeric, 4) as most
          from generate_series(1, {count})) drawn;
        analyze cell
        """)
