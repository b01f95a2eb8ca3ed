#!/usr/bin/env python3
"""Sends the costliest filters and sorts of each length, up to about the most that an address holds.

Each is answered or refused, and none runs into the server's limit on CPU time.
"""
from lab import get, log_in, running_server, set_up_group, upload

LIMIT = 5000
LENGTHS = [100, 1000, LIMIT, LIMIT + 1, 10_000, 21_000, 31_000]


def long_filters(length):
    """No cell passes any of these. A pattern that's half as long as its text costs the most."""
    third = (length - 20) // 3
    text = "a" * 2 * third
    for start, end in [
        (f'"{text}" like "%', "_" * third + 'b%"'),
        (f'"{text}" like "%', "a" * third + 'b%"'),
        (f'"{text}" contains "', "a" * third + 'b"'),
        ('sample like "', "%a" * min(third // 2, 200) + text + 'b"'),
        ('sample like "%', "_" * 3 * third + 'b%"'),
        (f'"{text}', "a" * third + 'b" like sample'),
        ("a < 0.", "9" * 3 * third),
        (f'{"9" * 2 * third} < 0.', "9" * third),
    ]:
        yield start + end.ljust(length - len(start))


with running_server():
    session, _ = set_up_group(log_in("admin"), "oxides")
    upload(session, "oxides", [5, 6, 7, 90, 90, 90], "a" * 200)

    for length in LENGTHS:
        for text in long_filters(length):
            assert len(text) == length
            if length <= LIMIT:
                assert get("/cells", session, filter=text)["items"] == []
                assert get("/cells/count", session, filter=text)["count"] == 0
            else:
                for path in ["/cells", "/cells/count"]:
                    assert f"{LIMIT} characters" in get(path, session, 400, filter=text)["error"]

        # Each of these dates becomes two comparisons.
        dates = ",".join(f"{1000 + n}-01-01" for n in range((min(length, LIMIT) - 20) // 11))
        assert get("/cells", session, filter=f"uploaded_at in ({dates})")["items"] == []

        # These nest too deeply, or name no field.
        if length > 100:
            get("/cells", session, 400, filter="not " * (length // 4 - 1) + "true")
            get("/cells", session, 400, sort="a." * (length // 2 - 1) + "a")
            get("/cells", session, 400, sort="a" * length)
