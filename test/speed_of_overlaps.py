#!/usr/bin/env python3
"""Times backfills whose stretches overlap."""
import random

from harness import DAY, HOUR, YEAR, Client, running_server, timed
from workloads import T, load_year

Y = T + YEAR


def from_here_on(client, step, period):
    """Replaces a year a period at a time, with each stretch running to the end of the year."""
    load_year(client, "y", T, lambda t: 1000 * (t - T), step)
    client.begin(("y", start, Y, [(t, 1) for t in range(start, start + period, 60)])
                 for start in range(T, Y, period))
    with timed(f"replace a year from each of {YEAR // period} times on") as took:
        receipt = client.run("COMMIT")
    assert (receipt["hours"], receipt["days"]) == ("8760", "365") and took.seconds < 20
    rows, _ = client.chart("count,sum y STEP 3650d", T, Y)
    assert rows == ["y 1799971200 1831507200 measured 525600 525600"]


HOURS, STRETCHES = 50_000, 10_000


def overlapping_shapes(rng):
    """Yields each shape's name, its stretches in hours, and how many hours of each get a point."""
    cuts = sorted(rng.sample(range(1, HOURS // 2), STRETCHES))
    yield "from here on", [(cut, HOURS) for cut in cuts], 2
    yield "from earlier on", [(cut, HOURS) for cut in reversed(cuts)], 2
    yield "up to here", [(0, HOURS - cut) for cut in cuts], 2
    yield "nested", [(cut, HOURS - cut) for cut in cuts], 2
    yield "random", [sorted(rng.sample(range(HOURS), 2)) for _ in cuts], 1
    yield "repeated, and empty", [(0, HOURS)] * STRETCHES, 0
    yield "repeated, with a few points", [(0, HOURS)] * STRETCHES, 100
    yield "repeated, with a point an hour", [(0, HOURS)] * 20, HOURS


def any_overlaps(client, rng):
    """However its stretches overlap, a backfill takes about as long as if they lay apart."""
    def spread(hours):
        return hours * DAY  # With a day for each hour, there are the most rows to pass over.

    def apart():
        for first in range(0, HOURS, 5):
            points = [(spread(h) + 1 + n, -1) for h in range(first, first + 5) for n in range(2)]
            yield "s", spread(first), spread(first + 5), points

    slowed = []
    for name, spans, count in overlapping_shapes(rng):
        client.begin(apart())
        with timed("apart") as usual:
            client.run("COMMIT")

        client.begin(
            ("s", spread(start), spread(end), [(spread(start + h), n) for h in range(count)])
            for n, (start, end) in enumerate(spans))
        with timed(name) as took:
            client.run("COMMIT")
        if took.seconds > 1 + 3 * usual.seconds:
            slowed.append(name)
    assert not slowed, slowed


if __name__ == "__main__":
    with running_server():
        any_overlaps(Client(), random.Random(0))
        from_here_on(Client(), step=15, period=HOUR)
