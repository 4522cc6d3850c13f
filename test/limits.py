#!/usr/bin/env python3
"""Sends the writes that take the most bytes to save, of those within README.md's limits."""
from harness import DAY, Client, running_server, timed

T = 1_799_971_200


def extreme_values_in_the_most_hours(client):
    hosts, days = range(10_000), range(T, T + 5 * DAY, DAY)
    points = [(day + n, 9 * 10**18 * (-1)**n) for day in days for n in range(79)]
    for first in hosts[::2000]:
        client.backfill((f"n,h={h}", T, T + 5 * DAY, points) for h in hosts[first:first + 2000])

    def write_at(second):
        added = " ".join(f"{day + second}:1" for day in days)
        return "WRITE " + " ".join(f"n,h={h} {added}" for h in hosts)

    with timed("leave 4,000,000 extreme points in 50,000 hours"):
        receipt = client.run(write_at(79))
    assert (receipt["hours"], receipt["days"]) == ("50000", "50000")
    assert client.ask(write_at(80)).startswith("ERR large ")
    rows, _ = client.chart("count n STEP 5d OFFSET 3d", T, T + 5 * DAY)
    assert rows == ["n 1799971200 1800403200 measured 4000000"]


with running_server():
    extreme_values_in_the_most_hours(Client())
