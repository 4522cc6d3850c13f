#!/usr/bin/env python3
"""Fills the built server's memory, and checks that it carries on without a restart."""
import random

from harness import DAY, YEAR, Client, fresh_server, soon, timed
from workloads import T, add_series_until_full, long_name


def cursors_fill_memory(memory, minutes):
    """A collector writes to 20 metrics of 1,000 hosts, with a cursor open on each."""
    with fresh_server(STET_MEMORY=memory):
        writer, readers = Client(), [Client() for _ in range(20)]

        def collect(minute):
            for m in range(20):
                points = (f"m{m},h={h} {T + 60 * minute}:1" for h in range(1000))
                writer.run("WRITE " + " ".join(points))

        collect(0)
        cursors = [reader.open(f"sum m{m} STEP 1m", T, T + DAY) for m, reader in enumerate(readers)]
        with timed(f"write for {minutes} minutes under 20 cursors, with {memory}"):
            for minute in range(1, 1 + minutes):
                collect(minute)

        for m, (reader, cursor) in enumerate(zip(readers, cursors)):
            if not (reply := reader.ask(f"FETCH {cursor} 10000")).startswith("ERR cursor "):
                assert reply.startswith("OK rows=1440 done "), reply
                cells = [reader.replies.readline().split()[3:] for _ in range(1440)]
                assert cells == [["measured", "1000"]] + [["empty"]] * 1439
            reader.close()

        rows, _ = soon(lambda: writer.chart("count m0 STEP 1d", T, T + DAY))
        assert rows == [f"m0 1799971200 1800057600 measured {1000 * (1 + minutes)}"]
        soon(lambda: writer.run("WRITE probe 0:1"))


def remove_series(client, numbers):
    client.ask("ABORT")
    client.backfill((long_name(n), 0, T + YEAR, []) for n in numbers)


def series_fill_memory():
    with fresh_server(STET_MEMORY="96M"):
        client = Client()
        client.run("WRITE other 0:7")
        count = add_series_until_full(client)
        soon(lambda: remove_series(client, [0]))

        # What needs no more room works while it's full, and removing series makes room.
        soon(lambda: client.run("WRITE other 1:8"))
        assert soon(lambda: client.chart("sum other STEP 1m", 0, 60))[0] == ["other 0 60 measured 15"]
        rows, _ = soon(lambda: client.chart("count up STEP 1d", T, T + DAY))
        assert rows == [f"up {T} {T + DAY} measured {count - 1}"]
        for first in range(1, 5001, 200):
            soon(lambda: remove_series(client, range(first, first + 200)))
        soon(lambda: client.run(f"WRITE {long_name(0)} {T}:1"))
        rows, _ = soon(lambda: client.chart("count up STEP 1d", T, T + DAY))
        assert rows == [f"up {T} {T + DAY} measured {count - 5000}"]


def any_writes_under_cursors(seed):
    """Whatever they are, writes that fit without the cursors are saved with them open."""
    rng = random.Random(seed)
    with fresh_server(STET_MEMORY="96M"):
        writer, readers, expected = Client(), [Client() for _ in range(8)], 0
        for m in range(8):
            writer.run("WRITE " + " ".join(f"m,r={m},h={h} 0:1" for h in range(1000)))

        for turn in range(1, 200):
            m, hosts = rng.randrange(8), rng.choice([1, 1000, 1000, 1000])
            times = [turn * DAY + n * 3600 for n in range(rng.choice([1, 5, 10]))]
            if turn % 100 == 1:
                for r, reader in enumerate(readers):
                    soon(lambda: reader.open(f"count m,r={r} STEP 1d", 0, YEAR))

            if rng.randrange(2):
                points = " ".join(f"{t}:1" for t in times)
                writer.run(f"WRITE new,turn={turn} 0:1 "
                           + " ".join(f"m,r={m},h={h} {points}" for h in range(hosts)))
            else:
                writer.backfill((f"m,r={m},h={h}", times[0], times[-1] + 1, [(t, 1) for t in times])
                                for h in range(hosts))
            expected += hosts * len(times)

        for reader in readers:
            reader.close()
        rows, _ = soon(lambda: writer.chart("count m STEP 365d", 1, YEAR))
        assert rows == [f"m 1 {YEAR} measured {expected}"]


if __name__ == "__main__":
    cursors_fill_memory("96M", minutes=25)
    series_fill_memory()
    any_writes_under_cursors(seed=0)
