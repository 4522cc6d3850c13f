#!/usr/bin/env python3
"""Times charts that are read at once, while much is kept for another client's cursor."""
import time

from harness import HOUR, Client, running_server


def change_many_hours(client, series):
    client.run(f"WRITE {series} " + " ".join(f"{n * HOUR}:1" for n in range(50_000)))


def time_chart(client, series, write):
    """Returns how long a new cursor's FETCH takes, if a write comes just before it."""
    cursor = client.open(f"sum {series} STEP 1h", 0, HOUR)
    client.run(f"WRITE {write}")
    began = time.perf_counter()
    client.drain(cursor)
    return time.perf_counter() - began


with running_server():
    exporter, client = Client(), Client()

    # The two series get the same writes, but only one has a cursor to keep what they replace.
    client.run("WRITE held 0:0 free 0:0")
    exporter.open("sum held STEP 1s", 0, 50_000 * HOUR)
    for series in ["held", "free"]:
        change_many_hours(client, series)
    time.sleep(6)  # for a sweep

    # Taking turns, and the best of many, keeps a busy machine out of the comparison.
    tries = [[time_chart(client, series, f"other 0:{n}{at}")
              for at, series in enumerate(["held", "free"])] for n in range(1, 101)]
    held, free = map(min, zip(*tries))
    assert held < 3 * free, f"{held * 1e6:.0f} us, against {free * 1e6:.0f} us"
