#!/usr/bin/env python3
"""Runs the built server on months of data, and on the largest requests that it allows.

The test runner sets PROGRAM and PORT, and starts this in an empty folder.
"""
import random
import threading

from harness import DAY, HOUR, Client, running_server, timed

START = 20_000 * DAY
HOSTS, DAYS = 20, 120
END = START + DAYS * DAY


def counter(host):
    """A point a minute, from a counter that restarts about once a week."""
    return [(START + n * 60, (n + host * 500) % 10_007 * 3) for n in range(DAYS * 1440)]


def expected_rows(name, points, start, end, step):
    buckets = {}
    for (_, before), (t, value) in zip(points[:1] + points, points):
        if start <= t < end:
            rise = value - before if value >= before else value
            buckets.setdefault(t - t % step, []).append((value, rise))

    rows = []
    for edge, pairs in buckets.items():
        values, rises = zip(*pairs)
        numbers = f"{len(values)} {sum(values)} {min(values)} {max(values)} {sum(rises)}"
        rows.append(f"{name} {max(edge, start)} {min(edge + step, end)} measured {numbers}")
    return rows


def check_host_3(client, points):
    start, end = START + 1234, END - 4321
    for step in [420, HOUR, 7 * DAY]:
        rows, _ = client.chart(f"count,sum,min,max,increase hits,host=3 STEP {step}s", start, end)
        assert rows == expected_rows("hits", points, start, end, step), step


def load_months(client):
    with timed(f"load {HOSTS * DAYS * 1440:,} points"):
        for host in range(HOSTS):
            client.run("BEGIN")
            client.stage(f"hits,host={host}", START, END, counter(host))
            client.run("COMMIT")

    with timed("chart every host by day"):
        rows, points = client.chart("increase hits STEP 1d BY host", START + 90, END - 90)
    assert len(rows) == HOSTS * DAYS and points == HOSTS * 2 * 60


def backfill_under_a_cursor(client):
    """Returns host 3's points afterward."""
    reader = Client()
    cursor = reader.open("count,sum,min,max,increase hits,host=3 STEP 1h", START, END)

    start, end = START + 10 * DAY + 100, START + 40 * DAY + 100
    fixed = [(t, t % 1000) for t in range(start, end, 30)]
    client.run("BEGIN")
    client.stage("hits,host=3", start, end, fixed)
    with timed("commit a month's backfill"):
        receipt = client.run("COMMIT")
    assert (receipt["hours"], receipt["days"]) == ("721", "31")

    # These are enough writes to make the store replace its files under the cursor.
    largest_writes(client)
    assert reader.drain(cursor)[0] == expected_rows("hits", counter(3), START, END, HOUR)
    return sorted([p for p in counter(3) if not start <= p[0] < end] + fixed)


def largest_writes(client):
    for part in range(4):
        client.run("BEGIN")
        start = part * 1_000_000
        client.stage("dense", start, start + 1_000_000,
                     [(t, -2**63) for t in range(start, start + 1_000_000)])
        with timed("commit a million points"):
            client.run("COMMIT")

    with timed("correct 1,000 full hours"):
        client.run("WRITE dense " + " ".join(f"{n * HOUR}:{-2**63 + 1}" for n in range(1000)))
    rows, _ = client.chart("sum dense STEP 999d", 0, 4_000_000)
    assert rows == [f"dense 0 4000000 measured {-2**63 * 4_000_000 + 1000}"]

    with timed("name a series 80,000 times in a full hour"):
        assert client.run("WRITE" + " dense 5:1" * 80_000)["hours"] == "1"

    daily = [f"{n * DAY}:1" for n in range(50_001)]
    assert client.ask("WRITE sparse " + " ".join(daily)).startswith("ERR large ")
    assert client.chart("count sparse STEP 1d BY host", 0, DAY)[0] == []
    with timed("write to 50,000 hours"):
        client.run("WRITE sparse " + " ".join(daily[:-1]))

    client.run("BEGIN")
    client.stage("sparse", 0, 253402300800, [])
    with timed("clear 50,000 hours"):
        assert client.run("COMMIT")["hours"] == "50000"


def too_many_points_without_waiting(client):
    """Sends a backfill of host 3 that's one point over the limit, and its COMMIT, all at once."""
    lines = ["BEGIN", f"REPLACE hits,host=3 {START} {END}"]
    for first in range(START, START + 1_000_000, 20_000):
        lines.append("POINTS " + " ".join(f"{t}:1" for t in range(first, first + 20_000)))
    lines += [f"POINTS {END - 1}:1", "COMMIT"]

    replies = [client.ask("\n".join(lines))] + [client.replies.readline() for _ in lines[1:]]
    assert [reply.split()[:2] for reply in replies] == (
        [["OK"]] * (len(lines) - 2) + [["ERR", "large"], ["ERR", "spoiled"]])


def most_series(client):
    count = 100_000 - HOSTS - 1
    with timed("fill the catalog"):
        for first in range(0, count, 2000):
            names = (f"up,id={n:0480}" for n in range(first, min(first + 2000, count)))
            client.run("WRITE " + " ".join(f"{name} {START}:1" for name in names))
    assert client.ask("WRITE another 0:1").startswith("ERR full ")

    with timed("chart 100,000 groups"):
        assert len(client.chart("count up STEP 1d BY id", START, START + DAY)[0]) == count
    with timed("chart 100,000 series in one group"):
        rows, _ = client.chart("count up STEP 1d", START, START + DAY)
    assert rows == [f"up {START} {START + DAY} measured {count}"]


def backfills_at_the_most_series(client):
    """A backfill is refused just if it would leave too many series."""
    client.run("BEGIN")
    client.stage(f"up,id={0:0480}", START, END, [])
    client.stage("spare,id=0", 0, 1, [(0, 1)])
    client.run("COMMIT")

    # There's now room for one spare series.
    spares, rng = {"spare,id=0"}, random.Random(0)
    for _ in range(200):
        stretches = [(f"spare,id={rng.randrange(3)}", rng.choice([[], [(0, 1)]]))
                     for _ in range(rng.randint(1, 4))]
        client.run("BEGIN")
        left = set(spares)
        for name, points in stretches:
            client.stage(name, 0, 1, points)
            left = left | {name} if points else left - {name}

        reply = client.ask("COMMIT")
        assert reply.startswith("OK " if len(left) <= 1 else "ERR full "), (spares, stretches, reply)
        if len(left) <= 1:
            spares = left
        rows, _ = client.chart("count spare STEP 1s BY id", 0, 1)
        assert rows == [f"{name} 0 1 measured 1" for name in spares]


def many_clients():
    def write(n):
        Client().run(f"WRITE dense {9_000_000 + n}:1")

    writers = [threading.Thread(target=write, args=[n]) for n in range(100)]
    for writer in writers:
        writer.start()
    for writer in writers:
        writer.join()
    rows, _ = Client().chart("count dense STEP 999d", 9_000_000, 9_000_100)
    assert rows == ["dense 9000000 9000100 measured 100"]


with running_server():
    first_client = Client()
    load_months(first_client)
    too_many_points_without_waiting(first_client)
    check_host_3(first_client, counter(3))
    corrected = backfill_under_a_cursor(first_client)
    most_series(first_client)
    backfills_at_the_most_series(first_client)
    many_clients()
    assert first_client.ask("WRITE " + "x" * (1 << 20)).startswith("ERR long ")

# The first server was killed.
with running_server() as second_server:
    check_host_3(Client(), corrected)
    second_server.terminate()
    assert second_server.wait(30) == 0
