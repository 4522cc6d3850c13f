#!/usr/bin/env python3
"""Fills the built server's memory, and checks that it carries on without a restart."""
import random
import time

from harness import DAY, YEAR, Client, fresh_server, timed

T = 1_799_971_200


def soon(attempt):
    """Calls `attempt` until it passes its assertions, which it has 15 seconds to do."""
    deadline = time.monotonic() + 15
    while True:
        try:
            return attempt()
        except AssertionError:
            if time.monotonic() > deadline:
                raise
            time.sleep(0.2)


def cursors_fill_memory(memory, minutes):
    """A collector writes to 20 metrics of 1,000 hosts, with a cursor open on each."""
    with fresh_server(STET_MEMORY=memory):
        writer, readers = Client(), [Client() for _ in range(20)]

        def collect(minute):
            for m in range(20):
                points = (f"m{m},h={h} {T + 60 * minute}:1" for h in range(1000))
                writer.run("WRITE " + " ".join(points))

        collect(0)
        cursors = [reader.open(f"sum m{m} STEP 1m", T, T + DAY) for m, reader in enumerate(readers)]
        with timed(f"write for {minutes} minutes under 20 cursors, with {memory}"):
            for minute in range(1, 1 + minutes):
                collect(minute)

        for m, (reader, cursor) in enumerate(zip(readers, cursors)):
            if not (reply := reader.ask(f"FETCH {cursor} 10000")).startswith("ERR cursor "):
                assert reply.startswith("OK rows=1440 done "), reply
                cells = [reader.replies.readline().split()[3:] for _ in range(1440)]
                assert cells == [["measured", "1000"]] + [["empty"]] * 1439
            reader.close()

        rows, _ = soon(lambda: writer.chart("count m0 STEP 1d", T, T + DAY))
        assert rows == [f"m0 1799971200 1800057600 measured {1000 * (1 + minutes)}"]
        soon(lambda: writer.run("WRITE probe 0:1"))


def long_name(n):
    return f"up,id={random.Random(n).randbytes(244).hex()}"


def add_series_until_full(client):
    for first in range(0, 100_000, 1000):
        reply = client.ask("WRITE " + " ".join(f"{long_name(n)} {T}:1"
                                               for n in range(first, first + 1000)))
        if not reply.startswith("OK "):
            assert reply.startswith("ERR full ") and first >= 40_000, (first, reply)
            return first
    raise AssertionError("memory never filled")


def remove_series(client, numbers):
    client.ask("ABORT")
    client.backfill((long_name(n), 0, T + YEAR, []) for n in numbers)


def series_fill_memory():
    with fresh_server(STET_MEMORY="96M"):
        client = Client()
        add_series_until_full(client)
        soon(lambda: remove_series(client, [0]))


if __name__ == "__main__":
    cursors_fill_memory("96M", minutes=25)
    series_fill_memory()
