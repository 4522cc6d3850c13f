#!/usr/bin/env python3
"""Sends README.md's example to the built server, which has to give the replies that it shows."""
import pathlib

from harness import Client, running_server

readme = (pathlib.Path(__file__).resolve().parents[1] / "README.md").read_text()
example = readme.split("## An example\n")[1].split("\n## ")[0]
lines = [line.strip() for line in example.splitlines() if line.startswith("    ")]
assert lines

with running_server():
    client = Client()
    for line in lines:
        if line.startswith("> "):
            client.socket.sendall(line[2:].encode() + b"\n")
        else:
            assert (reply := client.replies.readline().strip()) == line, (reply, line)
