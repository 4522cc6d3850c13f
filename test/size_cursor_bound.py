#!/usr/bin/env python3
"""Holds cursors on the built server, through more writes than its memory could keep."""
import concurrent.futures
import time

from harness import HOUR, Client, running_server, timed
from workloads import heavy_writes

BOUND = 200_000


def first_row(client, cursor):
    client.run(f"FETCH {cursor} 1")
    return client.replies.readline().strip()


with running_server(STET_MEMORY="768M"):
    reader, writer = Client(), Client()
    writer.run("WRITE own 0:7")
    kept = reader.open("count,sum own STEP 9999d", 0, BOUND * HOUR)
    overrun = reader.open("count,sum own STEP 1s", 1, BOUND * HOUR)

    # All that's written to its series is after its range, though close enough to end a gap there.
    writer.run("WRITE live 0:7")
    bridging = reader.open("last live STEP 1s ACROSS sum BRIDGE 9999d", 1, 2)
    for first in range(2, 2 * BOUND, 50_000):
        writer.run("WRITE live " + " ".join(f"{t}:1" for t in range(first, first + 50_000)))

    # With an hour each, these points take the most memory to undo.
    with timed("write just as many of the cursors' points as the bound allows"):
        for first in range(0, BOUND, 50_000):
            hours = range(first, first + 50_000)
            writer.run("WRITE own " + " ".join(f"{n * HOUR}:1" for n in hours))
    writer.run(f"WRITE own {BOUND * HOUR}:1")

    with timed("replace 41 million other points, from four clients at once"):
        with concurrent.futures.ThreadPoolExecutor() as pool:
            list(pool.map(heavy_writes, [[n, n + 4] * 6 for n in range(4)]))

    with timed(f"rewind {BOUND:,} hours"):
        assert first_row(reader, kept) == f"own 0 {BOUND * HOUR} measured 1 7"

    # One more point is over the bound, which the next sweep finds.
    later = reader.open("count,sum own STEP 1h", 0, HOUR)
    writer.run("WRITE own 1:1")
    deadline = time.monotonic() + 60
    while (reply := reader.ask(f"FETCH {overrun} 1")).startswith("OK "):
        assert reader.replies.readline().endswith(" empty\n") and time.monotonic() < deadline
        time.sleep(0.5)
    assert reply.startswith("ERR cursor ")
    assert first_row(reader, later) == f"own 0 {HOUR} measured 1 1"
    assert first_row(reader, bridging) == "live 1 2 empty"
