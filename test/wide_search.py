#!/usr/bin/env python3
"""Searches a large registry, and counts the rows that the database reads, which load can't change."""
import contextlib
import time

from lab import NAMES, get, import_cells, log_in, running_server, set_up_group, sql, upload

CELLS = 200_000
ANGLES = [81, 73, 85]  # No imported cell has these.
STRETCHES = [0, 0.5, 1.5, 3, 6, 20, 100]
MOST_READS_OF_EACH = 10


def rows_read():
    # A connection reports its reads as it closes.
    others = """select count(*) from pg_stat_activity where datname = current_database()
        and backend_type = 'client backend' and pid <> pg_backend_pid()"""
    while sql(others) != "0":
        time.sleep(0.1)
    return int(sql("select seq_tup_read + idx_tup_fetch from pg_stat_user_tables where relname = 'cell'"))


@contextlib.contextmanager
def few_reads(what):
    before = rows_read()
    with running_server():
        yield
    reads = rows_read() - before
    assert 0 < reads <= MOST_READS_OF_EACH * CELLS, f"{reads} rows were read for {what}"


def stretched(by):
    return [9 + by, 12 + by, 15 + by, *ANGLES]


def matches(**query):
    return get("/matches", session, **dict(zip(NAMES, stretched(0))), **query)


with running_server():
    session, _ = set_up_group(log_in("admin"), "oxides")
    planted = [upload(session, "oxides", stretched(by))["cell"] for by in STRETCHES]

import_cells("oxides", CELLS // 2, "9999-12-31")
import_cells("oxides", CELLS // 2, "9999-12-31", shortest=40, spread=0.01)

# The matches are scattered among the other cells, from the nearest of all to the furthest.
for tolerance in [0.05, 2, 8, 5000]:
    with few_reads(f"a tolerance of {tolerance}"):
        expected = [cell for by, cell in zip(STRETCHES, planted) if by <= tolerance]
        assert matches(length_tolerance=tolerance)["items"] == expected

# The shortest edge is 9 Å, and has the usual 0.05 Å too.
for percent in [1, 20, 100]:
    with few_reads(f"a tolerance of {percent}%"):
        expected = [cell for by, cell in zip(STRETCHES, planted) if by <= 0.05 + 9 * percent / 100]
        assert matches(length_percent=percent)["items"] == expected

with few_reads("a later page"):
    page = matches(length_tolerance=5000, limit=2, after=planted[3]["id"])
    assert (page["items"], page["next"]) == (planted[4:6], planted[5]["id"])

# The imported cells have no answer. Each planted one is far enough from the others to be new.
with few_reads("a count and a sort by whether cells were new"):
    assert get("/cells/count", session, filter="is_new = null")["count"] == CELLS
    page = get("/cells", session, sort="is_new,volume", limit=len(planted))
    assert page["items"] == planted

with few_reads("an upload with the same lengths as half of the cells"):
    assert upload(session, "oxides", [40, 40.01, 40.02, *ANGLES])["is_new"]
