#!/usr/bin/env python3
"""Times backfills whose stretches overlap."""
import random
import time

from harness import DAY, HOUR, YEAR, Client, running_server
from workloads import T, load_year

Y = T + YEAR


def time_commit(client, stretches):
    """Returns the COMMIT's receipt, and how long it took."""
    client.run("BEGIN")
    for stretch in stretches:
        client.stage(*stretch)
    began = time.monotonic()
    receipt = client.run("COMMIT")
    return receipt, time.monotonic() - began


def from_here_on(client, step, period):
    """Replaces a year a period at a time, with each stretch running to the end of the year."""
    load_year(client, "y", T, lambda t: 1000 * (t - T), step)
    receipt, took = time_commit(client, (
        ("y", start, Y, [(t, 1) for t in range(start, start + period, 60)])
        for start in range(T, Y, period)))
    print(f"{took:7.3f} s  replace a year from each of {YEAR // period} times on", flush=True)
    assert (receipt["hours"], receipt["days"]) == ("8760", "365") and took < 20
    rows, _ = client.chart("count,sum y STEP 3650d", T, Y)
    assert rows == ["y 1799971200 1831507200 measured 525600 525600"]


HOURS, STRETCHES = 50_000, 10_000


def overlapping_shapes(rng):
    """Yields each shape's name, its stretches in hours, and how many hours of each get a point."""
    cuts = sorted(rng.sample(range(1, HOURS // 2), STRETCHES))
    yield "from here on", [(cut, HOURS) for cut in cuts], 2
    yield "from earlier on", [(cut, HOURS) for cut in reversed(cuts)], 2
    yield "up to here", [(0, HOURS - cut) for cut in cuts], 2
    yield "nested", [(cut, HOURS - cut) for cut in cuts], 2
    yield "random", [sorted(rng.sample(range(HOURS), 2)) for _ in cuts], 1
    yield "repeated, and empty", [(0, HOURS)] * STRETCHES, 0
    yield "repeated, with a few points", [(0, HOURS)] * STRETCHES, 100
    yield "repeated, with a point an hour", [(0, HOURS)] * 20, HOURS


def any_overlaps(client, rng):
    """However its stretches overlap, a backfill takes about as long as if they lay apart."""
    def spread(hours):
        return hours * DAY  # With a day for each hour, there are the most rows to pass over.

    def time_apart():
        apart = [range(h, h + 5) for h in range(0, HOURS, 5)]
        points = [[(spread(h) + 1 + n, -1) for h in hours for n in range(2)] for hours in apart]
        return time_commit(client, (
            ("s", spread(hours.start), spread(hours.stop), own)
            for hours, own in zip(apart, points)))[1]

    slowed = []
    for name, spans, count in overlapping_shapes(rng):
        usual = time_apart()
        _, took = time_commit(client, (
            ("s", spread(start), spread(end), [(spread(start + h), n) for h in range(count)])
            for n, (start, end) in enumerate(spans)))
        print(f"{took:7.3f} s  {name}, against {usual:.3f} s", flush=True)
        if took > 1 + 3 * usual:
            slowed.append(name)
    assert not slowed, slowed


if __name__ == "__main__":
    with running_server():
        any_overlaps(Client(), random.Random(0))
        from_here_on(Client(), step=15, period=HOUR)
