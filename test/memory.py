#!/usr/bin/env python3
"""Runs the built server out of memory, which a simulation can't do."""
import contextlib
import itertools

from harness import Client, day, server

ASSEMBLIES = [f"asm-{n}" for n in range(1_000)]
REFUSED = "ERR not_saved"


@contextlib.contextmanager
def server_with_parts(memory):
    with server(memory=memory):
        client = Client()
        client.do(["ADD bolt part", *[f"ADD {each} part" for each in ASSEMBLIES]])
        yield client


def fill(quantity):
    return [f"SET {each} {at} bolt {quantity}" for each in ASSEMBLIES for at in range(1, 21)]


def commit_without_room():
    """Open sessions keep each old version of the data, until there's no room for another."""
    with server_with_parts("300M") as client:
        holders = []
        for k in range(1, 60):
            client.do([f"BEGIN {day(k - 1)}", *fill(k)])
            reply = client.ask("COMMIT")
            if reply != []:
                break
            holders.append(Client())
            holders[-1].do(["BEGIN 2027-01-01"])

        print(f"commit {k} got {reply}", flush=True)
        assert reply == REFUSED
        totals = "TOTALS asm-0 2027-12-31"
        assert Client().ask(totals) == [f"bolt {20 * (k - 1)}"]
        assert client.ask(totals) == [f"bolt {20 * k}"]

        for holder in holders:
            holder.close()
        assert client.ask("COMMIT") == []
        assert Client().ask(totals) == [f"bolt {20 * k}"]


class Engineer(Client):
    """Sends each kind of request that takes memory. Any may be refused, but none may be lost."""

    def __init__(self, large_edit):
        super().__init__()
        self.refused = set()
        self.do(["BEGIN 2027-03-01"])
        self.has_cursor = self.attempt(["EXPAND top 2027-03-01"]) == 1
        self.rows_drafted = self.attempt(fill(2)[-4_000:]) + 4_000 * self.attempt([large_edit])
        self.rows_read = self.has_cursor and 500 * self.attempt(["NEXT 1 500"])
        self.do(["RESUME"])
        self.attempt([
            "SHOW", "SHOW ECO-1", "TOTALS top 2027-03-01", "PRODUCTS bolt 2027-01-01", "LINES top",
            "PARTS", "USED bolt 2027-03-01", "MARK top product", "CHECK",
        ])

    def attempt(self, requests):
        """Returns how many were carried out."""
        replies = self.ask_in_batches(requests)
        for request, reply in zip(requests, replies):
            if reply == REFUSED:
                self.refused.add(request.split()[0])
            else:
                assert isinstance(reply, list) or reply.startswith("OK"), (request, reply)
        return len(replies) - replies.count(REFUSED)

    def check_nothing_was_lost(self):
        assert len(self.ask("SHOW")) == self.rows_drafted
        if self.has_cursor:
            assert self.ask("NEXT 1 1")[0].startswith(f"1 {self.rows_read + 1} ")


def every_request_without_room(memory):
    """Drafts pile up until even a SET is refused. Each then has just the edits that got `OK`."""
    with server_with_parts(memory) as setup:
        setup.do(["ADD rivet part", "ADD nut part", "ADD top product", "BEGIN 2027-01-01"])
        setup.do([f"SET top {1 + n} nut 1" for n in range(1_000)])
        setup.do(["COMMIT", "BEGIN 2027-01-01", "NAME ECO-1", *fill(1)[:4_000], "COMMIT"])

        edits = itertools.cycle(["REPLACE bolt rivet", "CANCEL ECO-1", "MOVE ECO-1 2027-02-01"])
        engineers = []
        while sum("SET" in each.refused for each in engineers) < 3:
            engineers.append(Engineer(next(edits)))

        refused = sorted(set().union(*(each.refused for each in engineers)))
        print(f"{len(engineers)} engineers in {memory} were refused {refused}", flush=True)
        for each in engineers:
            if not each.refused:
                each.close()
        for each in engineers:
            if each.refused:
                each.check_nothing_was_lost()
                each.close()


commit_without_room()
for limit in ["96M", "150M", "300M"]:
    every_request_without_room(limit)
