#!/usr/bin/env python3
"""Times charts that are read at once, while much is kept for another client's cursor."""
import itertools
import time

from harness import HOUR, Client, running_server, timed


def change_many_hours(client, series):
    client.run(f"WRITE {series} " + " ".join(f"{n * HOUR}:1" for n in range(50_000)))


def change_one_hour_often(client, series):
    for value in range(20_000):
        client.run(f"WRITE {series} 0:{-1 - value}")


def fetch_time(client, series, write):
    """Returns how long a new cursor's FETCH takes, if a write comes just before it."""
    cursor = client.open(f"sum {series} STEP 1h", 0, HOUR)
    client.run(f"WRITE {write}")
    with timed() as took:
        client.drain(cursor)
    return took.seconds


with running_server():
    exporter, client = Client(), Client()

    # Each pair gets the same writes, but only one has a cursor to keep what they replace.
    pairs = []
    for change in [change_many_hours, change_one_hour_often]:
        held, free = f"held,by={change.__name__}", f"free,by={change.__name__}"
        client.run(f"WRITE {held} 0:0 {free} 0:0")
        exporter.open(f"sum {held} STEP 1s", 0, 50_000 * HOUR)
        change(client, held)
        change(client, free)
        pairs.append([held, free])
    time.sleep(6)  # for a sweep

    # The write is to another series, to another hour, or to the hour that's charted.
    slowed, values = [], itertools.count(10_000)
    for pair, write in itertools.product(pairs, ["other 0:{n}", "{own} 3600:{n}", "{own} 0:{n}"]):
        # Taking turns, and the best of many, keeps a busy machine out of the comparison.
        tries = [[fetch_time(client, own, write.format(own=own, n=next(values))) for own in pair]
                 for _ in range(100)]
        held_time, free_time = map(min, zip(*tries))
        if held_time > 3 * free_time:
            slowed.append(f"{pair[0]}, after {write}: {held_time / free_time:.0f} times as long")
    assert not slowed, "\n".join(slowed)
