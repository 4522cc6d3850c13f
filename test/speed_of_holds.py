#!/usr/bin/env python3
"""Charts the most series in one group, with each of them held through the largest page."""
from harness import DAY, Client, running_server, timed

SERIES, ROWS, MOST = 100_000, 10_000, 2**63 - 1


def chart_hosts(client, across, hold):
    """Returns the rows, and how long they took."""
    query = f"avg,last,min,max mem STEP 1s ACROSS {across} {hold}"
    with timed(query) as took:
        rows, _ = client.chart(query, 1, 1 + ROWS)
    return rows, took.seconds


with running_server():
    client = Client()
    for first in range(0, SERIES, 10_000):
        hosts = range(first, first + 10_000)
        client.run("WRITE " + " ".join(f"mem,host={host} 0:{MOST - host}" for host in hosts))

    total = sum(MOST - host for host in range(SERIES))
    for across, value in [("sum", total), ("min", MOST - SERIES + 1)]:
        held = f"filled {value}.000 {value} {value} {value} series=0 held={SERIES}"
        rows, short_time = chart_hosts(client, across, "HOLD 1s")
        assert rows == [f"mem 1 2 {held}"] + [f"mem {t} {t + 1} empty" for t in range(2, 1 + ROWS)]

        rows, long_time = chart_hosts(client, across, "HOLD 999d")
        assert rows == [f"mem {t} {t + 1} {held}" for t in range(1, 1 + ROWS)]
        assert long_time < 3 + 4 * short_time, (short_time, long_time)

    # Every series comes back after a year.
    for first in range(0, SERIES, 10_000):
        hosts = range(first, first + 10_000)
        client.run("WRITE " + " ".join(f"mem,host={host} {365 * DAY}:0" for host in hosts))

    rows, short_time = chart_hosts(client, "sum", "BRIDGE 1s")
    assert rows == [f"mem {t} {t + 1} empty" for t in range(1, 1 + ROWS)]

    held = f"filled {total}.000 {total} {total} {total} series=0 held={SERIES}"
    rows, long_time = chart_hosts(client, "sum", "BRIDGE 365d")
    assert rows == [f"mem {t} {t + 1} {held}" for t in range(1, 1 + ROWS)]
    assert long_time < 3 + 2 * short_time, (short_time, long_time)
