#!/usr/bin/env python3
"""Runs, at their full size, the cases that test/ only has time for a smaller form of.

Run it in an empty folder, with the built server's path in PROGRAM and a free port in PORT.
"""
import pathlib
import sys

sys.path.append(str(pathlib.Path(__file__).resolve().parents[1] / "test"))
from harness import DAY, Client, running_server
from memory import any_values, remove_a_year, write_late_in_the_hour
from overlaps import from_here_on
from shortage import cursors_fill_memory

with running_server():
    from_here_on(Client(), step=1, period=DAY)

remove_a_year("768M", lambda t: 1)

# Whatever the values are.
for values in [lambda t: 1000 * t] + [any_values(bits) for bits in [8, 16, 32, 64]]:
    write_late_in_the_hour(values)
    remove_a_year("512M", values)

for memory in ["512M", "256M"]:
    cursors_fill_memory(memory, minutes=150)
