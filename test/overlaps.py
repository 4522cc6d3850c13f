#!/usr/bin/env python3
"""Times backfills whose stretches overlap."""
import time

from harness import DAY, HOUR, YEAR, Client, load_year, running_server

T = 1_799_971_200
Y = T + YEAR


def time_commit(client, stretches):
    """Returns the COMMIT's receipt, and how long it took."""
    client.run("BEGIN")
    for stretch in stretches:
        client.stage(*stretch)
    began = time.monotonic()
    receipt = client.run("COMMIT")
    return receipt, time.monotonic() - began


def from_here_on(client, step, period):
    """Replaces a year a period at a time, with each stretch running to the end of the year."""
    load_year(client, "y", T, lambda t: 1000 * (t - T), step)
    receipt, took = time_commit(client, (
        ("y", start, Y, [(t, 1) for t in range(start, start + period, 60)])
        for start in range(T, Y, period)))
    print(f"{took:7.3f} s  replace a year from each of {YEAR // period} times on", flush=True)
    assert (receipt["hours"], receipt["days"]) == ("8760", "365") and took < 20
    rows, _ = client.chart("count,sum y STEP 3650d", T, Y)
    assert rows == ["y 1799971200 1831507200 measured 525600 525600"]


with running_server():
    from_here_on(Client(), step=15, period=HOUR)
    from_here_on(Client(), step=1, period=DAY)
