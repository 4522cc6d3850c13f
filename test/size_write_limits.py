#!/usr/bin/env python3
"""Sends the writes that take the most bytes to save, of those within README.md's limits, with the
memory that it says is enough."""
import random

from harness import DAY, HOUR, Client, running_server, timed
from workloads import T

END_OF_TIME = 253_402_300_800


def extreme_values_in_the_most_hours(client):
    hosts, days = range(10_000), range(T, T + 5 * DAY, DAY)
    points = [(day + n, 9 * 10**18 * (-1)**n) for day in days for n in range(79)]
    for first in hosts[::2000]:
        client.backfill((f"n,h={h}", T, T + 5 * DAY, points) for h in hosts[first:first + 2000])

    def write_at(second):
        added = " ".join(f"{day + second}:1" for day in days)
        return "WRITE " + " ".join(f"n,h={h} {added}" for h in hosts)

    with timed("leave 4,000,000 extreme points in 50,000 hours"):
        receipt = client.run(write_at(79))
    assert (receipt["hours"], receipt["days"]) == ("50000", "50000")
    assert client.ask(write_at(80)).startswith("ERR large ")
    rows, _ = client.chart("count n STEP 5d OFFSET 3d", T, T + 5 * DAY)
    assert rows == ["n 1799971200 1800403200 measured 4000000"]


def any_write_at_the_limit_on_points(client, rng, hours):
    """Late times, a day for each hour and values of 64 bits make every row as long as it gets."""
    series, per_hour = f"late,hours={hours}", 4_000_000 // hours
    starts = range(END_OF_TIME - hours * DAY, END_OF_TIME, DAY)
    values = [rng.choice([-1, 1]) * rng.randrange(2**62, 2**63) for _ in range(per_hour - 1)]
    last, *others = rng.sample(range(HOUR), per_hour)
    readings = list(zip(sorted(others), values))
    for at in range(0, hours, hours // 5):
        part = starts[at:at + hours // 5]
        points = [(start + second, value) for start in part for second, value in readings]
        client.backfill([(series, part[0], part[-1] + HOUR, points)])

    with timed(f"leave {hours * per_hour:,} random points in {hours:,} hours"):
        receipt = client.run(f"WRITE {series} " + " ".join(f"{t + last}:0" for t in starts))
    assert receipt["hours"] == str(hours)
    rows, _ = client.chart(f"count,sum {series} STEP {END_OF_TIME}s", 0, END_OF_TIME)
    assert rows == [f"late 0 {END_OF_TIME} measured {hours * per_hour} {hours * sum(values)}"]


def a_collector_late_in_the_hour(client):
    """The points that are already in the hour count, so its WRITE has to be split."""
    hosts, points = range(20_000), [(t, 1) for t in range(0, 2985, 15)]
    for first in hosts[::5000]:
        client.backfill((f"m,h={h}", 0, HOUR, points) for h in hosts[first:first + 5000])

    def write_at(time, some_hosts):
        return "WRITE " + " ".join(f"m,h={h} {time}:1" for h in some_hosts)

    receipt = client.run(write_at(2985, hosts))
    assert (receipt["hours"], receipt["days"]) == ("20000", "20000")
    assert client.ask(write_at(3000, hosts)).startswith("ERR large ")
    assert client.chart("count m STEP 1h", 0, HOUR)[0] == ["m 0 3600 measured 4000000"]

    for half in [hosts[:10_000], hosts[10_000:]]:
        receipt = client.run(write_at(3000, half))
        assert (receipt["hours"], receipt["days"]) == ("10000", "10000")
    assert client.chart("count m STEP 1h", 0, HOUR)[0] == ["m 0 3600 measured 4020000"]


with running_server(STET_MEMORY="1G"):
    for hour_count in [1_115, 10_000, 50_000]:
        any_write_at_the_limit_on_points(Client(), random.Random(hour_count), hour_count)
    extreme_values_in_the_most_hours(Client())
    a_collector_late_in_the_hour(Client())
