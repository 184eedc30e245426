"""Starts the built server and talks to it, for the scripts here and in slow/."""
import contextlib
import datetime
import os
import socket
import subprocess
import tempfile

PORT = int(os.environ["PORT"])
BATCH_SIZE = 200


def day(offset):
    return datetime.date(2027, 1, 1) + datetime.timedelta(offset)


@contextlib.contextmanager
def server(folder=None, memory=None):
    """Runs the server until the block ends, and then kills it. With no folder, it starts empty."""
    settings = {**os.environ, "STET_MEMORY": memory} if memory else os.environ
    with tempfile.TemporaryDirectory() as empty:
        data = f"{folder or empty}/data"
        command = [os.environ["PROGRAM"], "--listen", f"127.0.0.1:{PORT}", "--data", data]
        with subprocess.Popen(command, stdout=subprocess.PIPE, env=settings) as process:
            try:
                assert process.stdout.readline().startswith(b"listening")
                yield
            finally:
                process.kill()


class Client:
    def __init__(self):
        self.socket = socket.create_connection(("127.0.0.1", PORT), timeout=120)
        self.lines = self.socket.makefile()

    def send(self, requests):
        self.socket.sendall("".join(f"{request}\n" for request in requests).encode())

    def read(self, request):
        """Returns the rows of a listing, or else the reply's one line."""
        head = self.lines.readline().rstrip()
        assert head, f"{request} got no reply"
        if not head.startswith("OK ") or request.startswith(("EXPAND", "USED")):
            return head
        return [self.lines.readline().rstrip() for _ in range(int(head[3:]))]

    def ask(self, request):
        return self.ask_at_once([request])[0]

    def ask_at_once(self, requests):
        """Sends every request before it reads a reply."""
        self.send(requests)
        return [self.read(request) for request in requests]

    def ask_in_batches(self, requests):
        """Reads the replies as it goes, so that the server doesn't have to hold many requests."""
        replies = []
        for start in range(0, len(requests), BATCH_SIZE):
            replies += self.ask_at_once(requests[start:start + BATCH_SIZE])
        return replies

    def do(self, requests):
        """Sends requests in batches. All of them have to succeed."""
        for request, reply in zip(requests, self.ask_in_batches(requests)):
            assert isinstance(reply, list) or reply == "OK", (request, reply)

    def stop_sending(self):
        self.socket.shutdown(socket.SHUT_WR)

    def finish(self):
        """Returns all that's still unread, once the server has let go of the session."""
        self.stop_sending()
        return self.lines.read()

    def close(self):
        assert self.finish() == ""
