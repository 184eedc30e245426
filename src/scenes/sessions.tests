// Drafting a change, and the conflicts, faults and cycles that its commit may meet.
import tasks
import server/scenarios { close, set_disk_fault }
import ./fixtures { original_hub, rows, send, send_all, with_two_products }

with scenarios

test "a change is private until its commit, and covers just its own days" {
  with_two_products(() => {
    send_all("ann", ["BEGIN 2027-03-01 2027-03-31"])
    expect send("ann", "SET hub 10 screw 6") == rows(["hub 10 bolt 4 2027-03-01 2027-03-31"])
    send_all("ann", ["DATES 2028-03-01", "CLEAR hub 10"])

    changed = rows([
      "hub 10 bolt 4 2027-01-01 2027-02-28",
      "hub 10 screw 6 2027-03-01 2027-03-31",
      "hub 10 bolt 4 2027-04-01 2028-02-29",
    ])
    expect send("ann", "LINES hub") == changed
    expect send("bo", "LINES hub") == original_hub

    send_all("ann", ["COMMIT"])
    expect send("bo", "LINES hub") == changed
    expect send("bo", "LINES wheel 10") == rows(["wheel 20 spoke 32 2027-01-01 9999-12-31"])
  })
}

test "a session can use a part that was added after it began" {
  with_two_products(() => {
    send_all("ann", ["BEGIN 2027-03-01"])
    send_all(each("ann", "bo"), ["ADD nut part"])
    send_all("ann", ["SET hub 10 nut 4", "USED nut 2027-03-01", "COMMIT"])
  })
}

test "an abort or a lost connection discards the change" {
  with_two_products(() => {
    send_all("ann", ["BEGIN 2027-03-01", "CLEAR hub 10"])
    if each(true, false) { send_all("ann", ["ABORT"]) } else { close("ann") }
    for request in ["COMMIT", "ABORT", "RESUME", "CLEAR hub 10"] {
      expect send("ann", request) == "ERR no_session"
    }

    expect send("ann", "LINES hub") == original_hub
  })
}

test "a change can't run over one that's scheduled later, but can stop short of it" {
  with_two_products(() => {
    send_all("bo", ["BEGIN 2031-06-01", "SET hub 10 bolt 8", "COMMIT"])
    send_all("ann", ["BEGIN 2027-03-01 2031-06-01"])
    expect send("ann", "SET hub 10 screw 4") == "ERR conflict hub 10 2031-06-01"
    send_all("ann", ["RESUME", "DATES 2027-03-01 2031-05-31", "SET hub 10 screw 4", "COMMIT"])
  })
}

test "a commit is refused whole if another has changed even one of its days" {
  with_two_products(() => {
    send_all("ann", ["BEGIN 2027-03-01", "SET hub 10 screw 4", "SET wheel 20 spoke 36"])
    send_all("bo", ["BEGIN 9999-12-31", "CLEAR wheel 20", "COMMIT"])
    expect send("ann", "COMMIT") == "ERR conflict wheel 20 9999-12-31"
    expect send("bo", "LINES hub") == original_hub
  })
}

test "changes to one position on different days don't conflict" {
  with_two_products(() => {
    send_all("ann", ["BEGIN 2027-01-01 2027-03-31", "SET hub 10 screw 4"])
    send_all("bo", ["BEGIN 2027-04-01", "SET hub 10 bolt 8", "COMMIT"])
    send_all("ann", ["COMMIT"])
    expect send("ann", "LINES hub")
      == rows(["hub 10 screw 4 2027-01-01 2027-03-31", "hub 10 bolt 8 2027-04-01 9999-12-31"])
  })
}

test "when two engineers fill one position at once, only one succeeds" {
  with_two_products(() => {
    for part in ["bolt", "screw"] { send_all(part, ["BEGIN 2027-03-01", "SET hub 20 {part} 1"]) }
    replies = simulate(only: [], () => tasks.map(["bolt", "screw"], part => send(part, "COMMIT")))

    expect replies.count(reply => reply == "ERR conflict hub 20 2027-03-01") == 1
    winner = if replies[0].starts_with("OK") { "bolt" } else { "screw" }
    expect send("cy", "LINES hub 10") == rows(["hub 20 {winner} 1 2027-03-01 9999-12-31"])
  })
}

test "a commit that can't be saved isn't seen, and can be sent again" {
  with_two_products(() => {
    send_all("ann", ["BEGIN 2027-01-01", "CLEAR hub 10"])
    set_disk_fault(:full)
    expect send("ann", "COMMIT") == "ERR not_saved"
    expect send("bo", "LINES hub") == original_hub

    set_disk_fault(:ok)
    send_all("ann", ["COMMIT"])
    expect send("bo", "LINES hub") == "OK 0"
  })
}

test "whatever fails, a change is saved whole or not at all, and a confirmed one is kept" {
  with_two_products(() => {
    send_all("ann", ["BEGIN 2027-01-01", "CLEAR hub 10", "SET spoke 10 screw 1"])
    reply = simulate(() => send("ann", "COMMIT"))

    (hub, spoke) = (send("bo", "LINES hub"), send("bo", "LINES spoke"))
    was_saved = hub == "OK 0" and spoke == rows(["spoke 10 screw 1 2027-01-01 9999-12-31"])
    was_dropped = hub == original_hub and spoke == "OK 0"
    expect (was_saved and reply != "ERR not_saved") or (was_dropped and not reply.starts_with("OK"))
  })
}

// ## Cycles

test "an assembly can't contain itself, directly or through others" {
  with_two_products(() => {
    send_all("ann", ["BEGIN 2027-03-01", "SET hub 20 hub 1"])
    expect send("ann", "COMMIT") == "ERR cycle 2027-03-01 hub"
    send_all("ann", ["SET hub 20 bike 1"])
    expect send("ann", "COMMIT") == "ERR cycle 2027-03-01 hub bike wheel"
    expect send("bo", "LINES hub") == original_hub
  })
}

test "a cycle with a change that's scheduled for years later is refused, and can be mended" {
  with_two_products(() => {
    send_all("bo", ["BEGIN 2040-02-29 2040-02-29", "SET hub 20 screw 1", "COMMIT"])
    send_all("ann", ["BEGIN 2027-03-01", "SET screw 10 wheel 1"])
    expect send("ann", "COMMIT") == "ERR cycle 2040-02-29 wheel hub screw"
    send_all("ann", ["DATES 2040-02-29 2040-02-29", "CLEAR screw 10", "COMMIT"])
  })
}

test "one change can turn an assembly inside out" {
  with_two_products(() => {
    send_all("ann", ["BEGIN 2027-03-01", "SET hub 20 wheel 1", "CLEAR wheel 10", "COMMIT"])
  })
}

test "when three engineers each commit a third of a cycle at once, one is refused" {
  with_two_products(() => {
    ring = ["bolt", "screw", "spoke"]
    for at, part in ring {
      send_all(part, ["BEGIN 203{at}-01-01", "SET {part} 10 {ring[(at + 1) % 3]} 1"])
    }

    replies = simulate(only: [], () => tasks.map(ring, part => send(part, "COMMIT")))
    expect replies.count(reply => reply.starts_with("OK")) == 2
    expect replies.count(reply => reply.starts_with("ERR cycle 2032-01-01")) == 1
  })
}
