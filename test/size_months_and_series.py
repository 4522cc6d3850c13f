#!/usr/bin/env python3
"""Runs the built server on months of data, and on the largest requests that it allows.

The steps share one server, so that it ends up holding all of it at once. Each is passed whatever it
needs from an earlier one.
"""
import contextlib
import random
import threading

from harness import DAY, HOUR, Client, running_server, timed
from workloads import T

DAYS = 120
END = T + DAYS * DAY
MOST_SERIES = 100_000


def counter(host):
    """A point a minute, from a counter that restarts about once a week."""
    return [(T + n * 60, (n + host * 500) % 10_007 * 3) for n in range(DAYS * 1440)]


def expected_rows(name, points, start, end, step):
    buckets = {}
    for (_, before), (t, value) in zip(points[:1] + points, points):
        if start <= t < end:
            rise = value - before if value >= before else value
            buckets.setdefault(t - t % step, []).append((value, rise))

    rows = []
    for edge, pairs in buckets.items():
        values, rises = zip(*pairs)
        numbers = f"{len(values)} {sum(values)} {min(values)} {max(values)} {sum(rises)}"
        rows.append(f"{name} {max(edge, start)} {min(edge + step, end)} measured {numbers}")
    return rows


def check_charts(client, series, points):
    start, end = T + 1234, END - 4321
    for step in [420, HOUR, 7 * DAY]:
        rows, _ = client.chart(f"count,sum,min,max,increase {series} STEP {step}s", start, end)
        assert rows == expected_rows("hits", points, start, end, step), step


def load_months(client, hosts):
    """Gives each host its `counter`, and returns their series."""
    names = [f"hits,host={host}" for host in range(hosts)]
    with timed(f"load {hosts * DAYS * 1440:,} points"):
        for host, series in enumerate(names):
            client.backfill([(series, T, END, counter(host))])

    with timed("chart every host by day"):
        rows, points = client.chart("increase hits STEP 1d BY host", T + 90, END - 90)
    assert len(rows) == hosts * DAYS and points == hosts * 2 * 60
    return names


def too_many_points_without_waiting(client, series, points):
    """Sends a backfill that's one point over the limit, and its COMMIT, all at once."""
    lines = ["BEGIN", f"REPLACE {series} {T} {END}"]
    for first in range(T, T + 1_000_000, 20_000):
        lines.append("POINTS " + " ".join(f"{t}:1" for t in range(first, first + 20_000)))
    lines += [f"POINTS {END - 1}:1", "COMMIT"]

    replies = [client.ask("\n".join(lines))] + [client.replies.readline() for _ in lines[1:]]
    assert [reply.split()[:2] for reply in replies] == (
        [["OK"]] * (len(lines) - 2) + [["ERR", "large"], ["ERR", "spoiled"]])
    check_charts(client, series, points)


@contextlib.contextmanager
def cursor_held_on(series, points):
    """Opens a cursor, which has to give these points once the block is over."""
    reader = Client()
    cursor = reader.open(f"count,sum,min,max,increase {series} STEP 1h", T, END)
    yield
    assert reader.drain(cursor)[0] == expected_rows("hits", points, T, END, HOUR)


def replace_a_month(client, series, points):
    """Returns the series' points afterward."""
    start, end = T + 10 * DAY + 100, T + 40 * DAY + 100
    fixed = [(t, t % 1000) for t in range(start, end, 30)]
    client.begin([(series, start, end, fixed)])
    with timed("commit a month's backfill"):
        receipt = client.run("COMMIT")
    assert (receipt["hours"], receipt["days"]) == ("721", "31")
    return sorted([p for p in points if not start <= p[0] < end] + fixed)


def most_points(client, metric):
    """Leaves a new series with four million points."""
    for start in range(0, 4_000_000, 1_000_000):
        times = range(start, start + 1_000_000)
        client.begin([(metric, start, times.stop, [(t, -2**63) for t in times])])
        with timed("commit a million points"):
            client.run("COMMIT")

    with timed("correct 1,000 full hours"):
        client.run(f"WRITE {metric} " + " ".join(f"{n * HOUR}:{-2**63 + 1}" for n in range(1000)))
    rows, _ = client.chart(f"sum {metric} STEP 999d", 0, 4_000_000)
    assert rows == [f"{metric} 0 4000000 measured {-2**63 * 4_000_000 + 1000}"]

    with timed("name a series 80,000 times in a full hour"):
        assert client.run("WRITE" + f" {metric} 5:1" * 80_000)["hours"] == "1"


def most_hours(client):
    """Fills a new series and clears it, which leaves nothing behind."""
    daily = [f"{n * DAY}:1" for n in range(50_001)]
    assert client.ask("WRITE sparse " + " ".join(daily)).startswith("ERR large ")
    assert client.chart("count sparse STEP 1d BY host", 0, DAY)[0] == []
    with timed("write to 50,000 hours"):
        client.run("WRITE sparse " + " ".join(daily[:-1]))

    client.begin([("sparse", 0, 253402300800, [])])
    with timed("clear 50,000 hours"):
        assert client.run("COMMIT")["hours"] == "50000"


def most_series(client, existing):
    """Adds series to those that exist until there's no room, and returns the new ones."""
    names = [f"up,id={n:0480}" for n in range(MOST_SERIES - len(existing))]
    with timed("fill the catalog"):
        for first in range(0, len(names), 2000):
            client.run("WRITE " + " ".join(f"{name} {T}:1" for name in names[first:first + 2000]))
    assert client.ask("WRITE another 0:1").startswith("ERR full ")

    with timed("chart 100,000 groups"):
        assert len(client.chart("count up STEP 1d BY id", T, T + DAY)[0]) == len(names)
    with timed("chart 100,000 series in one group"):
        rows, _ = client.chart("count up STEP 1d", T, T + DAY)
    assert rows == [f"up {T} {T + DAY} measured {len(names)}"]
    return names


def backfills_at_the_most_series(client, removed):
    """On a server with the most series, a backfill is refused just if it would leave too many."""
    client.backfill([(removed, T, END, []), ("spare,id=0", 0, 1, [(0, 1)])])

    # There's now room for one spare series.
    spares, rng = {"spare,id=0"}, random.Random(0)
    for _ in range(200):
        stretches = [(f"spare,id={rng.randrange(3)}", 0, 1, rng.choice([[], [(0, 1)]]))
                     for _ in range(rng.randint(1, 4))]
        left = set(spares)
        for name, _, _, points in stretches:
            left = left | {name} if points else left - {name}

        client.begin(stretches)
        reply = client.ask("COMMIT")
        assert reply.startswith("OK " if len(left) <= 1 else "ERR full "), (spares, stretches, reply)
        if len(left) <= 1:
            spares = left
        rows, _ = client.chart("count spare STEP 1s BY id", 0, 1)
        assert rows == [f"{name} 0 1 measured 1" for name in spares]


def many_clients(metric):
    """They all write to a series that exists, since there may be no room for another."""
    def write(n):
        Client().run(f"WRITE {metric} {9_000_000 + n}:1")

    writers = [threading.Thread(target=write, args=[n]) for n in range(100)]
    for writer in writers:
        writer.start()
    for writer in writers:
        writer.join()
    rows, _ = Client().chart(f"count {metric} STEP 999d", 9_000_000, 9_000_100)
    assert rows == [f"{metric} 9000000 9000100 measured 100"]


def main():
    with running_server():
        client = Client()
        hosts = load_months(client, hosts=20)
        series, points = hosts[3], counter(3)
        too_many_points_without_waiting(client, series, points)

        # These are enough writes to make the store replace its files under the cursor.
        with cursor_held_on(series, points):
            corrected = replace_a_month(client, series, points)
            most_points(client, "dense")
            most_hours(client)

        added = most_series(client, existing=[*hosts, "dense"])
        backfills_at_the_most_series(client, removed=added[0])
        many_clients("dense")
        assert client.ask("WRITE " + "x" * (1 << 20)).startswith("ERR long ")

    # The first server was killed.
    with running_server() as server:
        check_charts(Client(), series, corrected)
        server.terminate()
        assert server.wait(30) == 0


main()
