#!/usr/bin/env python3
"""Runs the built server with clients that are slow by a real clock, which takes seven minutes.

    PROGRAM=$PWD/tmp/main PORT=9471 slow/pauses.py
"""
import datetime
import os
import socket
import subprocess
import tempfile
import time
from concurrent.futures import ThreadPoolExecutor

PORT = int(os.environ["PORT"])
POSITIONS = range(1, 1_001)


def connect():
    return socket.create_connection(("127.0.0.1", PORT), timeout=120)


def send(client, requests):
    client.sendall("".join(f"{request}\n" for request in requests).encode())


def read_to_end(client):
    client.shutdown(socket.SHUT_WR)
    return client.makefile().read()


def run(requests):
    client = connect()
    send(client, requests)
    return read_to_end(client)


def slow_import():
    client, expected = connect(), ""
    for n in range(200):
        edits = [f"SET asm-{n} {at} rivet 1" for at in POSITIONS]
        send(client, ["BEGIN 2027-01-01 2027-01-01", f"NAME E{n}", *edits, "COMMIT"])
        displaced = [f"OK 1\nasm-{n} {at} bolt 1 2027-01-01 2027-01-01\n" for at in POSITIONS]
        expected += f"OK\nOK\n{''.join(displaced)}OK 1\nasm-{n} 2027-01-01\n"
        time.sleep(1)
    assert read_to_end(client) == expected
    assert run(["CHANGES"]).startswith("OK 200\n")


def paused_reader():
    client = connect()
    year = [datetime.date(2027, 1, 1) + datetime.timedelta(n) for n in range(365)]
    send(client, ["BEGIN 2027-03-01", "SET bike 1 part-1 2", *[f"TOTALS bike {d}" for d in year]])
    time.sleep(120)
    send(client, ["COMMIT"])
    replies = read_to_end(client)
    assert replies.count("OK 1000\n") == 365 and replies.endswith("OK 1\nbike 2027-03-01\n")


def paused_line():
    client = connect()
    client.sendall(b"BEGIN 2027-03-01\nSET bike 2 pa")
    time.sleep(120)
    client.sendall(b"rt-2 2\nCOMMIT\n")
    assert read_to_end(client).endswith("OK 1\nbike 2027-03-01\n")


def paused_after_sending():
    """The replies fit in the systems' buffers. Linux drops those six minutes after a close."""
    client = connect()
    send(client, ["TOTALS bike 2027-01-01"] * 20)
    client.shutdown(socket.SHUT_WR)
    time.sleep(420)
    assert client.makefile().read() == run(["TOTALS bike 2027-01-01"]) * 20


setup = ["ADD bike product", "ADD bolt part", "ADD rivet part", "BEGIN 2027-01-01"]
for at in POSITIONS:
    setup += [f"ADD part-{at} part", f"SET bike {at} part-{at} 1"]
for n in range(200):
    setup += ["COMMIT", "BEGIN 2027-01-01", f"ADD asm-{n} product"]
    setup += [f"SET asm-{n} {at} bolt 1" for at in POSITIONS]

with tempfile.TemporaryDirectory() as folder:
    command = [os.environ["PROGRAM"], "--listen", f"127.0.0.1:{PORT}", "--data", f"{folder}/data"]
    with subprocess.Popen(command, stdout=subprocess.PIPE) as server:
        try:
            assert server.stdout.readline().startswith(b"listening")
            assert "ERR" not in run([*setup, "COMMIT"])
            checks = [slow_import, paused_reader, paused_line, paused_after_sending]
            with ThreadPoolExecutor(len(checks)) as pool:
                list(pool.map(lambda check: check(), checks))
        finally:
            server.kill()
