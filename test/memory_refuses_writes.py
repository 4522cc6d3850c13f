#!/usr/bin/env python3
"""Sends writes that the built server has no room for. Each has to get a true reply."""
import concurrent.futures
import random

from harness import HOUR, Client, fresh_server, soon, timed
from workloads import add_series_until_full, any_values


def count(client, series, end):
    [row], _ = client.chart(f"count {series} STEP {end}s", 0, end)
    return 0 if row.endswith(" empty") else int(row.split()[-1])


def too_large_to_save():
    hours, value = 3000, any_values(64)
    with fresh_server(STET_MEMORY="96M"):
        client, reader = Client(), Client()
        hour = [value(t) for t in range(HOUR)]
        for first in range(0, hours * HOUR, 50 * HOUR):
            times = range(first, first + 50 * HOUR)
            client.backfill([("y", first, times.stop, list(zip(times, hour * 50)))])
        reader.run("WRITE other 0:7")
        cursor = reader.open("sum other STEP 1m", 0, 60)
        reader.run("WRITE other 0:8")

        client.begin([("y", 0, hours * HOUR, [])])
        assert client.ask("COMMIT").startswith("ERR full ")
        corrections = " ".join(f"{n * HOUR}:1" for n in range(1100))
        assert client.ask(f"WRITE y {corrections} {hours * HOUR}:1").startswith("ERR full ")

        assert count(client, "y", 2 * hours * HOUR) == hours * HOUR
        assert reader.drain(cursor)[0] == ["other 0 60 measured 7"]
        for first in range(0, hours * HOUR, 500 * HOUR):
            client.backfill([("y", first, first + 500 * HOUR, [])])
        assert count(client, "y", 2 * hours * HOUR) == 0


def some_write(rng, name):
    """Returns the lines of a WRITE or a backfill of any size, and how many points they add."""
    size, step = rng.choice([1, 1000, 10_000, 40_000]), rng.choice([1, 60, HOUR])
    points = [f"{n * step}:{n * 2654435761 % 2**32}" for n in range(size)]
    match rng.randrange(4):
        case 0:
            return [f"WRITE {name} " + " ".join(points)], size
        case 1:
            labels = ",".join(f"{key}=1" for key in "abcdefg"[:rng.randint(1, 7)])
            size = min(size, 15_000)
            return ["WRITE " + " ".join(f"shared,{labels},x={n} 0:1" for n in range(size))
                    + f" {name} 0:1"], 1
        case 2:
            size = min(size, 10_000)
            pairs = [[f"REPLACE {name} {n * step} {n * step + 1}", f"POINTS {points[n]}"]
                     for n in range(size)]
            return ["BEGIN", *(line for pair in pairs for line in pair), "COMMIT"], size
        case _:
            firsts = range(0, 25 * size, size)
            lines = ["POINTS " + " ".join(f"{t}:{t}" for t in range(n, n + size)) for n in firsts]
            return ["BEGIN", f"REPLACE {name} 0 {25 * size}", *lines, "COMMIT"], 25 * size


def send_some_writes(client, seed):
    """Returns each write's series, and the counts that its reply allows that to have."""
    rng, outcomes = random.Random(seed), []
    for turn in range(8):
        name = f"w,seed={seed},turn={turn}"
        lines, size = some_write(rng, name)
        replies = [" ".join(client.ask(line).split()[:2]) for line in lines]
        *staged, last = ["OK" if reply.startswith("OK") else reply for reply in replies]
        assert set(staged) <= {"OK", "ERR full", "ERR stretch", "ERR order"}, set(staged)
        if set(staged) <= {"OK"}:
            allowed = {"OK": [size], "ERR full": [0], "ERR unsure": [0, size]}[last]
        else:
            assert last == "ERR spoiled" and next(r for r in staged if r != "OK") == "ERR full"
            allowed = [0]
        outcomes.append((name, allowed))
    return outcomes


def any_writes_at_once(seeds, fill):
    with fresh_server(STET_MEMORY="96M"):
        checker, clients = Client(), [Client() for _ in seeds]
        fill(checker)
        with timed("send writes of any size from several clients"):
            with concurrent.futures.ThreadPoolExecutor(len(seeds)) as pool:
                outcomes = sum(pool.map(send_some_writes, clients, seeds), [])

        for name, allowed in outcomes:
            assert soon(lambda: count(checker, name, 50_000 * HOUR)) in allowed, name


if __name__ == "__main__":
    too_large_to_save()
    any_writes_at_once(range(6), fill=lambda _: None)
    any_writes_at_once(range(6, 9), fill=add_series_until_full)
