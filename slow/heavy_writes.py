#!/usr/bin/env python3
"""Holds cursors until the real store has merged and deleted their files. It takes three minutes.

Run it in an empty folder, with the built server's path in PROGRAM and a free port in PORT.
"""
import concurrent.futures
import pathlib
import sys
import time

sys.path.append(str(pathlib.Path(__file__).resolve().parents[1] / "test"))
from harness import Client, running_server
from workloads import heavy_writes

QUERY = "sum,increase hits STEP 1m BY host"

with running_server(STET_MEMORY="1200M"):
    reader = Client()
    reader.run("WRITE hits,host=a 0:100 60:130 120:4 240:10 hits,host=b 60:7 180:9")
    heavy_writes(range(12))

    # Each cursor has to give what one that was opened with it gave at once.
    held = []
    for requests in [
        ["WRITE hits,host=a 120:140 200:150 hits,host=c 60:1"],
        ["WRITE hits,host=a 30:120"],
        ["BEGIN", "REPLACE hits,host=b 0 1000", "COMMIT", "WRITE hits,host=b 60:500"],
        [],
    ]:
        held.append((reader.open(QUERY, 60, 300), reader.chart(QUERY, 60, 300)[0]))
        for request in requests:
            reader.run(request)

    # The store gives each address a turn, so the sweeper has to keep up with all eight at once.
    with concurrent.futures.ThreadPoolExecutor(8) as pool:
        list(pool.map(lambda n: heavy_writes([n, n + 8] * 6, f"127.0.0.{n + 1}"), range(8)))
    time.sleep(70)

    for cursor, rows in held:
        assert reader.drain(cursor)[0] == rows
