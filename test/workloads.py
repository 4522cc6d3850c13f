"""The data that more than one script sends."""
import functools
import random

from harness import DAY, YEAR, Client

# The start of a day in 2027, so that times have as many digits as real ones.
T = 1_799_971_200


def any_values(bits):
    """Returns a function that draws values of this many bits, around zero."""
    rng = random.Random(bits)
    return lambda _: rng.getrandbits(bits) - 2**(bits - 1)


def long_name(n):
    return f"up,id={random.Random(n).randbytes(244).hex()}"


def add_series_until_full(client):
    for first in range(0, 100_000, 1000):
        reply = client.ask("WRITE " + " ".join(f"{long_name(n)} {T}:1"
                                               for n in range(first, first + 1000)))
        if not reply.startswith("OK "):
            assert reply.startswith("ERR full ") and first >= 44_000, (first, reply)
            return first
    raise AssertionError("memory never filled")


def load_year(client, series, start, value, step=1):
    """Gives the series `value(t)` every `step` seconds, in backfills of five days."""
    for first in range(start, start + YEAR, 5 * DAY):
        end = first + 5 * DAY
        client.backfill([(series, first, end, [(t, value(t)) for t in range(first, end, step)])])


@functools.cache
def random_month(seed):
    """Returns requests that stage a 62-bit value a minute."""
    rng = random.Random(seed)
    halves = [range(0, 15 * DAY, 60), range(15 * DAY, 30 * DAY, 60)]
    return ["POINTS " + " ".join(f"{t}:{rng.getrandbits(62)}" for t in half) for half in halves]


def heavy_writes(seeds, address="127.0.0.1"):
    """For each seed, replaces a month of 20 series in one backfill."""
    client = Client(address)
    for seed in seeds:
        client.run("BEGIN")
        for host in range(20):
            client.run(f"REPLACE other,h={host} 0 {30 * DAY}")
            for request in random_month(seed):
                client.run(request)
        client.run("COMMIT")
