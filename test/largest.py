#!/usr/bin/env python3
"""Runs the built server on large and awkward structures, and prints how long each request takes.

With --full it also fills every quota, which takes longer. slow/full.sh does that.

Filling a store is slow, so the checks run in groups, which are listed at the end. A group shares a
store, but each check has its own connection, and says what it `needs` from the earlier ones.
"""
import contextlib
import itertools
import random
import sys
import tempfile
import time
from concurrent.futures import ThreadPoolExecutor

import harness
from harness import day, server

IS_FULL = "--full" in sys.argv
PARTS = 100_000 if IS_FULL else 5_000
MAX_CURSORS = 16
MAX_EDITS = 20_000
MAX_ENTRIES = 500_000
MAX_RECORDS = 100_000
MAX_RECORD_ROWS = 500_000


def name(number):
    return f"{number:040}"


@contextlib.contextmanager
def time_limit(seconds):
    began = time.monotonic()
    yield
    elapsed = time.monotonic() - began
    assert elapsed < seconds, f"that took {elapsed:.1f} s"


class TimedClient(harness.Client):
    def ask(self, request):
        began = time.monotonic()
        reply = super().ask(request)
        elapsed = time.monotonic() - began
        if elapsed > 0.1:
            print(f"  {request.split()[0]} took {elapsed:.1f} s", flush=True)
        return reply

    def commit_all(self, dates, edits):
        for start in range(0, len(edits), MAX_EDITS):
            self.do([f"BEGIN {dates}", *edits[start:start + MAX_EDITS]])
            reply = self.ask("COMMIT")
            assert isinstance(reply, list), reply

    def walk(self, request):
        cursor = self.ask(request).split()[1]
        rows = []
        while page := self.ask(f"NEXT {cursor} 1000"):
            assert isinstance(page, list), page
            rows += page
        self.do([f"CLOSE {cursor}"])
        return rows


def needs(*earlier):
    """Names the checks whose saved data this one relies on. Each says what it leaves."""
    def mark(check):
        check.needs = earlier
        return check
    return mark


def run_group(*checks, restart=False):
    """Runs the checks on a new store. With `restart`, the totals then have to survive a kill."""
    request = f"TOTALS {name(0)} {day(5)}"
    with tempfile.TemporaryDirectory() as folder:
        with server(folder):
            clients = [TimedClient() for _ in checks]
            for at, check in enumerate(checks):
                print(check.__name__, flush=True)
                for earlier in check.needs:
                    assert earlier in checks[:at], f"{earlier.__name__} has to run first"
                check(clients[at])
            totals = TimedClient().ask(request)
        if restart:
            with server(folder):
                assert isinstance(totals, list), totals
                assert TimedClient().ask(request) == totals, "a restart changed the totals"


@needs()
def add_parts(client):
    """Leaves the parts name(0) to name(PARTS - 1), of which only the first is a product."""
    requests = [f"ADD {name(n)} {'part' if n else 'product'}" for n in range(PARTS)]
    with ThreadPoolExecutor(16) as pool:
        list(pool.map(lambda share: TimedClient().do(requests[share::16]), range(16)))
    assert client.ask(f"PARTS {name(0)}") == [f"{name(n)} part" for n in range(1, 1001)]
    if IS_FULL:
        assert client.ask("ADD another part") == "ERR full parts"


@needs(add_parts)
def freed_quota(client):
    """A removed part makes room for just one more."""
    last = name(PARTS - 1)
    client.do([f"REMOVE {last}", "ADD another product"])
    if IS_FULL:
        assert client.ask(f"ADD {last} part") == "ERR full parts"
    client.do(["REMOVE another", f"ADD {last} part"])


@needs(add_parts)
def deepest_chain(client):
    """Leaves each part with the next in its position 1, from day 0 on."""
    top, bottom = name(0), name(PARTS - 1)
    client.commit_all(day(0), [f"SET {name(n)} 1 {name(n + 1)} 1" for n in range(PARTS - 1)])
    assert client.ask(f"TOTALS {top} {day(0)} 7") == [f"{name(n)} 7" for n in range(1, PARTS)]
    assert client.walk(f"EXPAND {top} {day(0)}")[-1] == f"{PARTS - 1} 1 {bottom} 1 1 leaf"
    assert client.walk(f"USED {bottom} {day(0)}")[-1] == f"{PARTS - 1} 1 {top} 1 1 leaf"
    assert client.ask(f"PRODUCTS {bottom} {day(-5)}") == [f"{top} {day(0)}"]

    client.do([f"BEGIN {day(-5)}", f"SET {bottom} 1 {top} 1"])
    words = client.ask("COMMIT").split()
    assert words[:3] == ["ERR", "cycle", str(day(0))] and len(words) == 3 + PARTS, words[:3]
    client.do(["ABORT"])


@needs(deepest_chain)
def loop_that_never_closes(client):
    """The chain's ends are joined on 99 separate days, and on just those its middle is cut."""
    edits = []
    for offset in range(2, 200, 2):
        edits += [
            f"DATES {day(offset)} {day(offset)}",
            f"SET {name(PARTS - 1)} 1 {name(0)} 1",
            f"CLEAR {name(PARTS // 2)} 1",
        ]
    client.do([f"BEGIN {day(0)}", *edits])
    assert client.ask("CHECK") == ("ERR too_complex" if IS_FULL else [f"{name(0)} {day(2)}"])
    if IS_FULL:
        assert client.ask("COMMIT") == "ERR too_complex"

    # However large the structure, a change to a single day can be checked.
    client.do(["ABORT", f"BEGIN {day(0)}", *edits[:3]])
    assert client.ask("CHECK") == [f"{name(0)} {day(2)}"]
    client.do(["ABORT"])


@needs(deepest_chain)
def widest_change(client):
    """Replaces a part in as many positions as one change may edit.

    It leaves two entries in each of 9,998 positions, in both name(1) and name(2).
    """
    old, new = name(PARTS - 1), name(PARTS - 2)
    edits = [f"SET {name(n)} {at} {old} 1000000000" for n in (1, 2) for at in range(2, 10_000)]
    client.commit_all(day(-10), edits)
    assert len(client.ask(f"LINES {name(1)} 8000")) == 1000
    assert len(client.walk(f"USED {old} {day(-1)}")) == len(edits)
    assert client.ask(f"TOTALS {name(0)} {day(0)}")[-1] == f"{old} {len(edits) * 10**9 + 1}"

    client.do([f"BEGIN {day(-10)} {day(-1)}"])
    assert len(client.ask(f"REPLACE {old} {new}")) == len(edits)
    assert client.ask(f"REPLACE {new} {old}") == "ERR full edits"
    client.do([f"CLEAR {name(3)} 2"] * 3)
    assert client.ask(f"CLEAR {name(3)} 2") == "ERR full edits"
    client.do(["RESUME"])
    assert client.ask("COMMIT") == []
    assert client.walk(f"USED {old} {day(-1)}") == []


@needs(deepest_chain, widest_change)
def longest_schedules(client):
    """Gives positions 200 entries each. In a full run, that goes on until there's no more room.

    It leaves those in name(3), and the record `rewrite`, which altered their first ten days.
    """
    assembly, part = name(3), name(PARTS - 3)
    room = MAX_ENTRIES - (PARTS - 1) - 4 * 9_998  # Less the chain, and the widest change.
    entries = [(2 + n // 200, n % 200) for n in range(room if IS_FULL else 2_000)]
    edits = []
    for position, offset in entries:
        edits += [f"DATES {day(offset)}", f"SET {assembly} {position} {part} {offset + 1}"]
    client.commit_all(day(0), edits)
    assert len(client.ask(f"LINES {assembly}")) == 1001
    assert client.ask(f"PRODUCTS {part} {day(0)}") == [f"{name(0)} {day(0)}"]
    for used in (assembly, part):
        assert client.ask(f"REMOVE {used}") == f"ERR in_use {used}"

    client.do([f"BEGIN {day(200)}"])
    before = client.ask(f"LINES {assembly}")
    assert client.ask(f"CLEAR {assembly} 2") == "ERR full position"
    if IS_FULL:
        assert client.ask(f"CLEAR {assembly} 1") == "ERR full entries"
    assert client.ask(f"LINES {assembly}") == before

    # This rewrites every one of those schedules.
    client.do(["ABORT", f"BEGIN {day(0)} {day(9)}", f"CLEAR {name(PARTS - 4)} 1"])
    if IS_FULL:  # It has to split the last position's last line, which takes one more entry.
        assert client.ask(f"REPLACE {part} {name(PARTS - 1)}") == "ERR full entries"
        client.do(["RESUME", f"DATES {day(10)}", f"CLEAR {name(PARTS - 4)} 1"])
        client.do([f"DATES {day(0)} {day(9)}"])
    replaced = client.ask(f"REPLACE {part} {name(PARTS - 1)}")
    assert len(replaced) == sum(offset < 10 for _, offset in entries)
    client.do(["NAME rewrite"])
    assert client.ask("COMMIT") == [f"{name(0)} {day(0)}"]

    # So does cancelling it, for which there has to be room.
    client.do([f"BEGIN {day(0)}"])
    assert len(client.ask("CANCEL rewrite")) == len(replaced)
    assert client.ask(f"LINES {assembly}") == before
    assert client.ask("CHECK") == [f"{name(0)} {day(0)}"]
    client.do(["ABORT"])


def open_deepest_cursors(client):
    """Opens every cursor that a connection may have, and leaves each near the chain's end."""
    depth = PARTS - 1_000
    for cursor in range(1, MAX_CURSORS + 1):
        assert client.ask(f"EXPAND {name(0)} {day(0)}") == f"OK {cursor}"
        client.do([f"NEXT {cursor} 1000"] * (depth // 1_000 - 1))
        assert client.ask(f"NEXT {cursor} 1000")[-1] == f"{depth} 1 {name(depth)} 1 1 branch"
    return depth


@needs(deepest_chain, longest_schedules)
def fullest_connection(client):
    """Sends the heaviest request of each kind on a connection that has used up its quotas."""
    assembly, part = name(3), name(PARTS - 3)
    depth = open_deepest_cursors(client)

    # The draft rewrites each of the longest schedules, and has room for one more edit.
    edits = [f"SET {assembly} {at} {part} 999" for at in range(2, 1_800 if IS_FULL else 12)]
    edits += [f"CLEAR {part} 2"] * (MAX_EDITS - 1 - len(edits))
    client.do([f"BEGIN {day(10)} {day(10)}", *edits, f"DATES {day(10)}"])

    affected = [f"{name(0)} {day(10)}"]
    assert len(client.ask(f"LINES {assembly}")) == 1001
    assert len(client.ask(f"TOTALS {name(0)} {day(10)}")) == PARTS - 1
    assert client.ask(f"PRODUCTS {part} {day(0)}") == affected
    assert client.ask(f"REPLACE {part} {name(PARTS - 1)}") == "ERR full edits"
    assert client.ask("CANCEL rewrite") == "ERR full edits"
    assert len(client.ask("SHOW")) == (1_798 if IS_FULL else 10)
    client.do(["RESUME"])

    # No slip costs it anything that it holds, and none is slowed by all that.
    for slip, reply in [
        ("x" * 1_024, "ERR unknown"),
        (f"ADD {part} part", f"ERR exists {part}"),
        (f"MARK {name(PARTS)} part", f"ERR no_part {name(PARTS)}"),
        (f"REMOVE {part}", "ERR in_session"),
        *([(f"ADD {name(PARTS)} part", "ERR full parts")] if IS_FULL else []),
    ]:
        with time_limit(10):
            assert {client.ask(slip) for _ in range(1_000)} == {reply}
        assert client.ask("CHECK") == client.ask("COMMIT") == "ERR incomplete"
        client.do(["RESUME"])
    for cursor in range(1, MAX_CURSORS + 1):
        assert client.ask(f"NEXT {cursor} 1") == [f"{depth + 1} 1 {name(depth + 1)} 1 1 branch"]
    assert client.ask("CHECK") == client.ask("COMMIT") == affected


@needs(add_parts)
def densest_sharing(client):
    """Each assembly uses the next in five positions, so the tree has 5^PARTS rows.

    It leaves that tree, in positions 1 to 5, from day 0 on.
    """
    top, bottom = name(0), name(PARTS - 1)
    edits = [f"SET {name(n)} {at} {name(n + 1)} 1" for n in range(PARTS - 1) for at in range(1, 6)]
    client.commit_all(day(0), edits)
    assert client.ask(f"TOTALS {top} {day(0)}") == "ERR overflow"
    assert client.ask(f"TOTALS {name(PARTS - 51)} {day(0)}")[-1] == f"{bottom} {5**50}"
    assert client.ask(f"PRODUCTS {bottom} {day(0)}") == [f"{top} {day(0)}"]

    # The largest draft, with a cycle through every part, and with every cursor on its own version.
    client.do([f"BEGIN {day(1)}", f"SET {bottom} 1 {top} 1", f"DATES {day(0)}"])
    client.do([f"{edit}0" for edit in edits[:MAX_EDITS - 17]])
    for cursor in range(1, MAX_CURSORS + 1):
        client.do([f"CLEAR {name(cursor)} 5"])
        assert client.ask(f"EXPAND {top} {day(0)}") == f"OK {cursor}"
        last_row = client.ask(f"NEXT {cursor} 1000")[-1]
        assert last_row == f"1000 1 {name(1000)} 10 overflow branch"
    assert client.ask("COMMIT").startswith(f"ERR cycle {day(1)}")
    client.do(["ABORT"])


@needs(densest_sharing)
def most_scattered_change(client):
    """Changes a part on 5,000 separate days, when it's used in 9,994 positions."""
    used, spare = name(PARTS - 2), name(PARTS - 1)
    emptied = [*range(4_000), PARTS - 3]  # This makes room, and ends the part's other uses.
    client.commit_all(day(0), [f"CLEAR {name(n)} {at}" for n in emptied for at in range(1, 6)])
    client.commit_all(day(0), [f"SET {name(0)} {at} {used} 1" for at in range(6, 10_000)])
    edits = []
    for n in range(5_000):
        edits += [f"DATES {day(2 * n)} {day(2 * n)}", f"SET {used} {6 + n} {spare} 1"]
    client.do([f"BEGIN {day(0)}", *edits])
    assert client.ask("CHECK") == client.ask("COMMIT") == "ERR too_complex"

    # 195 of those days are close to the most that one request may check.
    client.do(["ABORT", f"BEGIN {day(0)}", *edits[:2 * 195]])
    assert client.ask("COMMIT") == [f"{name(0)} {day(0)}"]


@needs(add_parts)
def retired_assembly(client):
    """A connector has a pin in 1,000 positions, and its own 19,998 uses have all ended."""
    pin, connector = name(1), name(2)
    client.commit_all(day(0), [f"SET {connector} {at} {pin} 1" for at in range(1, 1_001)])
    uses = [f"SET {name(n)} {at} {connector} 1" for n in (3, 4) for at in range(1, 10_000)]
    client.commit_all(f"{day(0)} {day(9)}", uses)
    with time_limit(3):
        rows = client.walk(f"USED {pin} {day(10)}")
    assert rows == [f"1 {at} {connector} 1 1 leaf" for at in range(1, 1_001)]


@needs(add_parts)
def history_on_every_path(client):
    """9,999 paths reach a part whose lines are nearly all for earlier or later days."""
    positions = range(1, 10_000)
    cases = itertools.product(["EXPAND", "USED"], [[], [9_999], [1, 5_000, 5_001]])
    for number, (verb, current) in enumerate(cases):
        start, shared, end = (name(10 + 3 * number + n) for n in range(3))

        def links(near, far, places):
            assembly, part = (near, far) if verb == "EXPAND" else (far, near)
            return [f"SET {assembly} {at} {part} 1" for at in places]

        client.commit_all(f"{day(0)} {day(0)}", links(shared, end, positions[::2]))
        client.commit_all(day(2), links(shared, end, positions[1::2]))
        today = links(start, shared, positions) + links(shared, end, current)
        client.commit_all(f"{day(1)} {day(1)}", today)

        expected = []
        for at in positions:
            expected.append(f"1 {at} {shared} 1 1 {'branch' if current else 'leaf'}")
            expected += [f"2 {below} {end} 1 1 leaf" for below in current]
        with time_limit(3):
            assert client.walk(f"{verb} {start} {day(1)}") == expected, (verb, current)


@needs(add_parts)
def longest_script(client):
    """Sends many of the largest changes, and reads no reply until it has sent them all."""
    script = []
    for n in range(MAX_ENTRIES // MAX_EDITS if IS_FULL else 6):
        edit = [f"DATES {day(0)} {day(9)}", f"SET {name(0)} 9999 {name(1)} {10**9 - n}"]
        script += [f"BEGIN {day(0)}", *edit * MAX_EDITS, "COMMIT"]
    for request, reply in zip(script, client.ask_at_once(script)):
        if request == "COMMIT":
            assert reply == [f"{name(0)} {day(0)}"], reply


@needs(add_parts)
def restacked_chain(client):
    """The chain has another order on each day, so its links form loops that are never in effect."""
    shuffled = [random.Random(seed).sample(range(PARTS), PARTS) for seed in range(2)]
    edits, affected = [], [f"{name(0)} {day(0)}"]
    for offset, order in enumerate([range(PARTS), range(PARTS)[::-1], *shuffled]):
        dates = f"{day(offset)} {day(offset)}"
        chain = [f"SET {name(a)} 1 {name(b)} 1" for a, b in zip(order, order[1:])]
        client.commit_all(dates, chain)

        # This changes the foot of each chain so far.
        edits += [f"DATES {dates}", f"{chain[-1]}0"]
        client.do([f"BEGIN {day(0)}", *edits])
        is_over_budget = IS_FULL and offset == 3
        with time_limit(5):
            assert client.ask("CHECK") == ("ERR too_complex" if is_over_budget else affected)
        client.do(["ABORT"])
        with time_limit(5):
            assert client.ask(f"PRODUCTS {name(order[-1])} {day(0)}") == affected, offset


@needs(add_parts)
def largest_record(client):
    """Each edit but the first in a position splits a row, so there are more rows than edits.

    It leaves every parts list empty, and the cancelled record `largest` with 200 * 99 rows.
    """
    top, outer, inner = name(0), name(1), name(2)
    script = [f"BEGIN {day(0)}", "NAME largest"]
    for at in range(1, 201):
        script += [f"DATES {day(0)}", f"SET {top} {at} {outer} 1"]
        for n in range(1, 199, 2):
            script += [f"DATES {day(n)} {day(n)}", f"SET {top} {at} {inner} 1"]
    client.do(script)
    record = client.ask("SHOW")
    assert len(record) == 200 * 199
    assert client.ask("COMMIT") == [f"{top} {day(0)}"]
    assert client.ask("SHOW largest") == record

    # It takes two sessions to undo, and the first uses just all of its quota.
    client.do([f"BEGIN {day(0)}"])
    assert client.ask("CANCEL largest") == "ERR full edits"
    assert client.ask(f"MOVE largest {day(101)}") == "ERR full edits"
    assert len(client.ask(f"MOVE largest {day(100)}")) == MAX_EDITS
    assert client.ask(f"MOVE largest {day(100)}") == []
    assert client.ask(f"CLEAR {top} 201") == "ERR full edits"
    client.do(["RESUME", "COMMIT", f"BEGIN {day(0)}"])
    assert len(client.ask("CANCEL largest")) == 200 * 99
    assert client.ask("COMMIT") == [f"{top} {day(100)}"]
    assert client.ask(f"LINES {top}") == []


def remove_unused_parts(client):
    """Each REMOVE has to read every row of every record."""
    for n in range(PARTS - 5, PARTS - 1):
        with time_limit(3):
            assert client.ask(f"REMOVE {name(n)}") == "OK"
    assert client.ask(f"PARTS {name(PARTS - 6)}") == [f"{name(PARTS - 1)} part"]


@needs(largest_record)
def fullest_records(client):
    """Adds records of 20,000 long rows, and then moves one row of each in a single commit."""
    slots = [(name(3 + n // 9_999), 1 + n % 9_999) for n in range(MAX_EDITS - 1)]
    room = MAX_RECORD_ROWS - 200 * 99 if IS_FULL else 2 * MAX_EDITS
    count = -(-room // MAX_EDITS)
    for n in range(count):
        rest = slots[:room - n * MAX_EDITS - 1]
        edits = [f"SET {assembly} {at} {name(1)} {10**9 - n}" for assembly, at in rest]
        client.do([f"BEGIN {day(0)} {day(9)}", f"NAME {name(n)}", *edits])
        client.do([f"DATES {day(-1)}", f"SET {name(0)} {1 + n} {name(2)} 1"])
        assert client.ask("COMMIT") == [f"{name(0)} {day(-1)}"]

    if IS_FULL:
        client.do([f"BEGIN {day(0)}", "NAME another", f"SET {name(0)} 999 {name(2)} 1"])
        assert client.ask("CHECK") == client.ask("COMMIT") == "ERR full changes"
        client.do(["ABORT"])

    # Each cursor keeps its own version of the draft.
    mover = TimedClient()
    mover.do([f"BEGIN {day(0)}"])
    for cursor in range(1, MAX_CURSORS + 1):
        mover.do([f"MOVE {name(n)} {day(-1 - cursor)}" for n in range(count)])
        assert mover.ask(f"EXPAND {name(0)} {day(0)}") == f"OK {cursor}"
    first_day = day(-1 - MAX_CURSORS)
    assert mover.ask("COMMIT") == [f"{name(0)} {first_day}"]
    assert client.ask("CHANGES")[:-1] == [f"{name(n)} {first_day} active" for n in range(count)]

    # The rows that a move drops make room for more.
    client.do([f"BEGIN {day(0)}", f"MOVE {name(count - 1)} {day(10)}", "COMMIT"])
    client.do([f"BEGIN {day(0)}", "NAME another", f"SET {name(0)} 999 {name(2)} 1", "COMMIT"])
    remove_unused_parts(client)


@needs(add_parts)
def most_records(client):
    """Adds records of one row each, and then cancels many of them in one session."""
    count = MAX_RECORDS if IS_FULL else MAX_EDITS

    def script(n):
        edit = f"SET {name(1 + n // 100)} {1 + n % 100} {name(PARTS - 1)} 1"
        return [f"BEGIN {day(0)}", f"NAME {name(n)}", edit, "COMMIT"]

    shares = [[line for n in range(share, count, 16) for line in script(n)] for share in range(16)]
    with ThreadPoolExecutor(16) as pool:
        list(pool.map(lambda share: TimedClient().do(share), shares))
    assert client.ask("CHANGES") == [f"{name(n)} {day(0)} active" for n in range(1_000)]
    if IS_FULL:
        client.do(script(count)[:-1])
        assert client.ask("CHECK") == client.ask("COMMIT") == "ERR full changes"
        client.do(["ABORT"])

    cancelled = range(count)[-MAX_EDITS:]
    with time_limit(10):
        client.do([f"BEGIN {day(0)}", *[f"CANCEL {name(n)}" for n in cancelled]])
    assert client.ask("COMMIT") == []
    assert client.ask(f"CHANGES {name(count - 2)}") == [f"{name(count - 1)} {day(0)} cancelled"]
    remove_unused_parts(client)


def ten_years_of(client, uses):
    """Fills each (assembly, position, part) on January 1 of 2017 to 2026, with 1 to 10 of it."""
    for n in range(1, 11):
        edits = [f"SET {assembly} {at} {part} {n}" for assembly, at, part in uses]
        client.commit_all(f"{2016 + n}-01-01", edits)


PRODUCTS = [f"asm-{n}" for n in range(5_000)]


@needs()
def reads_in_large_draft(client):
    """Checks each product before the commit.

    It leaves ten years of `bolt` in 15,000 positions, and `rivet` unused.
    """
    client.do(["ADD bolt part", "ADD rivet part", *[f"ADD {each} product" for each in PRODUCTS]])
    ten_years_of(client, [(each, at, "bolt") for each in PRODUCTS for at in (1, 2, 3)])
    client.do(["BEGIN 2027-03-01", "REPLACE bolt rivet"])
    with time_limit(10):
        replies = client.ask_at_once([f"TOTALS {each} 2027-03-01" for each in PRODUCTS])
    assert replies == [["rivet 30"]] * len(PRODUCTS)


@needs(reads_in_large_draft)
def small_requests_in_large_draft(client):
    """No small request may cost more for the size of the draft, even straight after an edit."""
    small, large = client, TimedClient()
    small.do(["ADD nut part", "ADD kit product", "ADD spare part"])
    small.do(["ADD pin part", "ADD clip part", "BEGIN 2027-01-01", "SET kit 9 pin 1", "COMMIT"])
    small.do(["BEGIN 2027-03-01", "SET spare 1 nut 1", "NAME ECO-1", "COMMIT"])
    small.do(["BEGIN 2027-03-01"])
    large.do(["BEGIN 2027-03-01", "REPLACE bolt rivet"])

    cursors = itertools.count(1)
    edits = (f"SET kit {1 + n % 5} nut {1 + n}" for n in itertools.count())
    slow = []
    for pattern in [
        "PARTS rivet",
        "LINES kit",
        "TOTALS kit 2027-03-01",
        "PRODUCTS nut 2027-03-01",
        "CHANGES,SHOW ECO-1",
        "EXPAND kit 2027-03-01,NEXT {cursor} 1,SKIP {cursor},CLOSE {cursor}",
        "USED nut 2027-03-01,CLEAR kit 1,NEXT {cursor},CLOSE {cursor}",
        "DATES 2027-03-01,RESUME",
        "REPLACE spare nut,REPLACE pin clip,REPLACE clip pin",
        "MOVE ECO-1 2027-04-01,MOVE ECO-1 2027-03-01",
    ]:
        requests = []
        for _ in range(200):
            cursor = next(cursors) if "{cursor}" in pattern else None
            requests += [next(edits), *pattern.format(cursor=cursor).split(",")]

        began = time.monotonic()
        expected = small.ask_at_once(requests)
        between = time.monotonic()
        assert large.ask_at_once(requests) == expected and "ERR" not in str(expected), pattern
        if time.monotonic() - between > 1 + 5 * (between - began):
            slow.append(pattern.split()[0])
    assert not slow, slow


@needs()
def renumbering(client):
    """Replaces 10,000 parts in one change, which is all that its quota allows."""
    uses = [(PRODUCTS[n // 20], 1 + n % 20, f"old-{n}") for n in range(10_000)]
    client.do([f"ADD {age}-{n} part" for age in ("old", "new") for n in range(10_000)])
    client.do([f"ADD {each} product" for each in PRODUCTS[:500]])
    ten_years_of(client, uses)

    client.do(["BEGIN 2027-03-01"])
    with time_limit(10):
        replies = client.ask_at_once([f"REPLACE old-{n} new-{n}" for n in range(10_000)])
    dates = "2027-03-01 9999-12-31"
    assert replies == [[f"{each} {at} {old} 10 {dates}"] for each, at, old in uses]
    assert client.ask("SHOW") == [
        f"{each} {at} {old} 10 new{old[3:]} 10 {dates}" for each, at, old in sorted(uses)
    ]
    assert client.ask("COMMIT") == [f"{each} 2027-03-01" for each in sorted(PRODUCTS[:500])]


run_group(
    add_parts, deepest_chain, loop_that_never_closes, widest_change, longest_schedules,
    fullest_connection, restart=True,
)
run_group(add_parts, densest_sharing, most_scattered_change)
run_group(add_parts, retired_assembly, history_on_every_path)
run_group(add_parts, freed_quota, longest_script)
run_group(add_parts, restacked_chain)
run_group(add_parts, largest_record, fullest_records, restart=True)
run_group(add_parts, most_records)
run_group(reads_in_large_draft, small_requests_in_large_draft)
run_group(renumbering)
