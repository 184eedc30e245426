#!/usr/bin/env python3
"""Runs the built server out of memory, which a simulation can't do."""
import contextlib
import datetime
import os
import socket
import subprocess
import tempfile
import time

PORT = int(os.environ["PORT"])
ASSEMBLIES = [f"asm-{n}" for n in range(1_000)]
REFUSED = "ERR not_saved"


class Client:
    def __init__(self):
        self.socket = socket.create_connection(("127.0.0.1", PORT), timeout=120)
        self.lines = self.socket.makefile()

    def read(self, request):
        """Returns the rows of a listing, or else the reply's one line."""
        head = self.lines.readline().rstrip()
        assert head, f"{request} got no reply"
        if not head.startswith("OK ") or request.startswith(("EXPAND", "USED")):
            return head
        return [self.lines.readline().rstrip() for _ in range(int(head[3:]))]

    def ask_all(self, requests):
        replies = []
        for start in range(0, len(requests), 200):
            batch = requests[start:start + 200]
            self.socket.sendall("".join(f"{request}\n" for request in batch).encode())
            replies += [self.read(request) for request in batch]
        return replies

    def ask(self, request):
        return self.ask_all([request])[0]

    def do(self, requests):
        for request, reply in zip(requests, self.ask_all(requests)):
            assert isinstance(reply, list) or reply.startswith("OK"), (request, reply)

    def close(self):
        """Returns once the server has let go of the session."""
        self.socket.shutdown(socket.SHUT_WR)
        assert self.lines.read() == ""


@contextlib.contextmanager
def server(memory):
    with tempfile.TemporaryDirectory() as folder:
        command = [os.environ["PROGRAM"], "--listen", f"127.0.0.1:{PORT}", "--data", f"{folder}/d"]
        settings = {**os.environ, "STET_MEMORY": memory}
        with subprocess.Popen(command, stdout=subprocess.PIPE, env=settings) as process:
            try:
                assert process.stdout.readline().startswith(b"listening")
                client = Client()
                client.do(["ADD bolt part", *[f"ADD {each} part" for each in ASSEMBLIES]])
                yield client
            finally:
                process.kill()


def fill(quantity):
    return [f"SET {each} {at} bolt {quantity}" for each in ASSEMBLIES for at in range(1, 21)]


def commit_without_room():
    """Open sessions keep each old version of the data, until there's no room for another."""
    with server("300M") as client:
        holders = []
        for k in range(1, 60):
            client.do([f"BEGIN {datetime.date(2026, 12, 31) + datetime.timedelta(k)}", *fill(k)])
            reply = client.ask("COMMIT")
            if reply != []:
                break
            holders.append(Client())
            holders[-1].do(["BEGIN 2027-01-01"])

        print(f"commit {k} got {reply}", flush=True)
        assert reply == REFUSED
        totals = "TOTALS asm-0 2027-12-31"
        assert Client().ask(totals) == [f"bolt {20 * (k - 1)}"]
        assert client.ask(totals) == [f"bolt {20 * k}"]

        for holder in holders:
            holder.close()
        assert client.ask("COMMIT") == []
        assert Client().ask(totals) == [f"bolt {20 * k}"]


commit_without_room()
