#!/usr/bin/env python3
"""Runs, at their full size, the cases that test/ only has time for a smaller form of.

Run it in an empty folder, with the built server's path in PROGRAM and a free port in PORT.
"""
import pathlib
import sys

sys.path.append(str(pathlib.Path(__file__).resolve().parents[1] / "test"))
from harness import DAY, HOUR, Client, fresh_server, running_server, timed
from memory_is_enough import remove_a_year, write_late_in_the_hour
from memory_shortage_passes import cursors_fill_memory
from speed_of_overlaps import from_here_on
from workloads import any_values

with running_server():
    from_here_on(Client(), step=1, period=DAY)

remove_a_year("768M", lambda t: 1)

# Whatever the values are.
for values in [lambda t: 1000 * t] + [any_values(bits) for bits in [8, 16, 32, 64]]:
    write_late_in_the_hour(values)
    remove_a_year("512M", values)

for memory in ["512M", "256M"]:
    cursors_fill_memory(memory, minutes=150)


def replace_the_most_points(memory, kept):
    """Replaces 50,000 hours of 64-bit values, with a second missing so that the times take room."""
    value, end = any_values(64), 50 * HOUR
    points = [f"{t}:{value(t)}" for t in range(end) if t % HOUR != 7]
    lines = ["POINTS " + " ".join(points[at:at + 30_000]) for at in range(0, len(points), 30_000)]
    with fresh_server(STET_MEMORY=memory):
        client = Client()
        for first in range(0, 1000, 5):
            client.run("BEGIN")
            for host in range(first, first + 5):
                for line in [f"REPLACE y,h={host} 0 {end}", *lines]:
                    client.run(line)
            client.run("COMMIT")

        with timed(f"replace 50,000 full hours with {1000 * len(kept):,} points, with {memory}"):
            receipt = client.backfill((f"y,h={host}", 0, end, kept) for host in range(1000))
        assert receipt["hours"] == "50000"


# README.md says that this much memory is enough.
replace_the_most_points("4G", kept=[])
replace_the_most_points("6G", kept=[(t, t) for t in range(0, 50 * HOUR, 180)])
