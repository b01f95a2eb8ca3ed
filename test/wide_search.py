#!/usr/bin/env python3
"""Searches a large registry, and counts the rows that the database reads, which load can't change."""
import time

from lab import NAMES, get, import_cells, log_in, running_server, set_up_group, sql

CELLS = 100_000
MOST_READS_OF_EACH = 10


def rows_read():
    # A connection reports its reads as it closes.
    others = """select count(*) from pg_stat_activity where datname = current_database()
        and backend_type = 'client backend' and pid <> pg_backend_pid()"""
    while sql(others) != "0":
        time.sleep(0.1)
    return int(sql("select seq_tup_read + idx_tup_fetch from pg_stat_user_tables where relname = 'cell'"))


with running_server():
    session, _ = set_up_group(log_in("admin"), "oxides")

import_cells("oxides", CELLS, "9999-12-31")

before = rows_read()
with running_server():
    sought = dict(zip(NAMES, [9, 12, 15, 81, 73, 85]))
    assert get("/matches", session, length_tolerance=5000, **sought)["items"] == []
reads = rows_read() - before
assert CELLS <= reads <= MOST_READS_OF_EACH * CELLS, f"{reads} rows were read"
