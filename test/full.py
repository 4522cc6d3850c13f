#!/usr/bin/env python3
"""Sends writes that the built server has no room for. Each has to get a true reply."""
from harness import HOUR, Client, fresh_server
from memory import any_values


def count(client, series, end):
    [row], _ = client.chart(f"count {series} STEP {end}s", 0, end)
    return 0 if row.endswith(" empty") else int(row.split()[-1])


def too_large_to_save():
    hours, value = 3000, any_values(64)
    with fresh_server(STET_MEMORY="96M"):
        client, reader = Client(), Client()
        hour = [value(t) for t in range(HOUR)]
        for first in range(0, hours * HOUR, 50 * HOUR):
            times = range(first, first + 50 * HOUR)
            client.backfill([("y", first, times.stop, list(zip(times, hour * 50)))])
        reader.run("WRITE other 0:7")
        cursor = reader.open("sum other STEP 1m", 0, 60)
        reader.run("WRITE other 0:8")

        client.run("BEGIN")
        client.stage("y", 0, hours * HOUR, [])
        assert client.ask("COMMIT").startswith("ERR full ")
        corrections = " ".join(f"{n * HOUR}:1" for n in range(1100))
        assert client.ask(f"WRITE y {corrections} {hours * HOUR}:1").startswith("ERR full ")

        assert count(client, "y", 2 * hours * HOUR) == hours * HOUR
        assert reader.drain(cursor)[0] == ["other 0 60 measured 7"]
        for first in range(0, hours * HOUR, 500 * HOUR):
            client.backfill([("y", first, first + 500 * HOUR, [])])
        assert count(client, "y", 2 * hours * HOUR) == 0


too_large_to_save()
