#!/usr/bin/env python3
"""Runs the built server with clients that are slow by a real clock, which takes seven minutes.

    PROGRAM=$PWD/tmp/main PORT=9471 slow/pauses.py
"""
import pathlib
import sys
import time
from concurrent.futures import ThreadPoolExecutor

sys.path.insert(0, str(pathlib.Path(__file__).resolve().parents[1] / "test"))
from harness import Client, day, server

POSITIONS = range(1, 1_001)


def run(requests):
    client = Client()
    client.send(requests)
    return client.finish()


def slow_import():
    client, expected = Client(), ""
    for n in range(200):
        edits = [f"SET asm-{n} {at} rivet 1" for at in POSITIONS]
        client.send(["BEGIN 2027-01-01 2027-01-01", f"NAME E{n}", *edits, "COMMIT"])
        displaced = [f"OK 1\nasm-{n} {at} bolt 1 2027-01-01 2027-01-01\n" for at in POSITIONS]
        expected += f"OK\nOK\n{''.join(displaced)}OK 1\nasm-{n} 2027-01-01\n"
        time.sleep(1)
    assert client.finish() == expected
    assert run(["CHANGES"]).startswith("OK 200\n")


def paused_reader():
    client = Client()
    year = [day(n) for n in range(365)]
    client.send(["BEGIN 2027-03-01", "SET bike 1 part-1 2", *[f"TOTALS bike {d}" for d in year]])
    time.sleep(120)
    client.send(["COMMIT"])
    replies = client.finish()
    assert replies.count("OK 1000\n") == 365 and replies.endswith("OK 1\nbike 2027-03-01\n")


def paused_line():
    client = Client()
    client.socket.sendall(b"BEGIN 2027-03-01\nSET bike 2 pa")
    time.sleep(120)
    client.socket.sendall(b"rt-2 2\nCOMMIT\n")
    assert client.finish().endswith("OK 1\nbike 2027-03-01\n")


def paused_after_sending():
    """The replies fit in the systems' buffers. Linux drops those six minutes after a close."""
    client = Client()
    client.send(["TOTALS bike 2027-01-01"] * 20)
    client.stop_sending()
    time.sleep(420)
    assert client.lines.read() == run(["TOTALS bike 2027-01-01"]) * 20


setup = ["ADD bike product", "ADD bolt part", "ADD rivet part", "BEGIN 2027-01-01"]
for at in POSITIONS:
    setup += [f"ADD part-{at} part", f"SET bike {at} part-{at} 1"]
for n in range(200):
    setup += ["COMMIT", "BEGIN 2027-01-01", f"ADD asm-{n} product"]
    setup += [f"SET asm-{n} {at} bolt 1" for at in POSITIONS]

with server():
    assert "ERR" not in run([*setup, "COMMIT"])
    checks = [slow_import, paused_reader, paused_line, paused_after_sending]
    with ThreadPoolExecutor(len(checks)) as pool:
        list(pool.map(lambda check: check(), checks))
