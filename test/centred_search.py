#!/usr/bin/env python3
"""Searches 200,000 centred cells, so that each needs its conventional cell worked out.

That has to fit in the CPU time that the server allows a request.
"""
from lab import NAMES, get, log_in, running_server, set_up_group, sql, upload

CELLS = 200_000

with running_server():
    session, _ = set_up_group(log_in("admin"), "oxides")
    planted = upload(session, "oxides", [120, 70, 60, 90, 100, 90], centring="C")["cell"]

    # These have nearly the same reduced lengths, but a conventional beta that's 2° wider.
    upload(session, "oxides", [120, 70, 60, 90, 102, 90], "other", centring="C")
    sql(f"""
        insert into cell ("group", sample, embargo_until, a, b, c, alpha, beta, gamma, volume, lattice)
        select "group", 'imported', embargo_until, a + n / 1e7, b, c, alpha, beta, gamma, volume, lattice
        from cell, generate_series(1, {CELLS}) n where sample = 'other';
        analyze cell
        """)

    again = dict(zip(NAMES, [119, 70.6, 60, 90, 100, 90]), centring="C")
    assert get("/matches", session, **again, length_tolerance=5000)["items"] == [planted]
    assert upload(session, "oxides", [120, 70, 60, 90, 104, 90], centring="C")["is_new"]
