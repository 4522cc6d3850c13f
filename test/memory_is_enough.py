#!/usr/bin/env python3
"""Sends large writes and removals to servers with just the memory that README.md says is enough."""
import time

from harness import HOUR, YEAR, Client, fresh_server, running_server, timed
from workloads import T, any_values, load_year


def write_late_in_the_hour(value):
    """Adds a point to each of 1,000 hours that are nearly full."""
    with fresh_server(STET_MEMORY="256M"):
        client, points = Client(), [(t, value(t)) for t in range(T, T + 3590)]
        for first in range(0, 1000, 50):
            client.backfill((f"m,h={h}", T, T + 3590, points) for h in range(first, first + 50))

    with running_server(STET_MEMORY="256M"):
        client = Client()
        with timed("write to 1,000 nearly full hours"):
            receipt = client.run("WRITE " + " ".join(f"m,h={h} {T + 3590}:1" for h in range(1000)))
        assert (receipt["hours"], receipt["days"]) == ("1000", "1000")
        rows, _ = client.chart("count m STEP 1h", T, T + HOUR)
        assert rows == ["m 1799971200 1799974800 measured 3591000"]


def remove_a_year(memory, value):
    """Removes a year of a point a second, while a cursor is open on another metric."""
    with fresh_server(STET_MEMORY=memory):
        client, reader = Client(), Client()
        load_year(client, "y", 0, value)
        reader.run("WRITE other 0:7 60:8")
        cursor = reader.open("sum other STEP 1m", 0, 120)

        with timed(f"remove a year, with {memory}"):
            receipt = client.backfill([("y", 0, YEAR, [])])
        assert (receipt["hours"], receipt["days"]) == ("8760", "365")
        assert client.chart("count y STEP 365d", 0, YEAR)[0] == ["y 0 31536000 empty"]
        time.sleep(10)
        assert reader.drain(cursor)[0] == ["other 0 60 measured 7", "other 60 120 measured 8"]


if __name__ == "__main__":
    for values in [lambda t: 1, any_values(64)]:
        write_late_in_the_hour(values)
    remove_a_year("512M", lambda t: 1)
