// CANCEL and MOVE.
import tasks
import server/scenarios
import ./fixtures { rivets_from, rows, send, send_all, with_bike, with_named_change }

with scenarios

const screws_from_june: List<Str> = [
  "BEGIN 2027-06-01",
  "NAME ECO-2",
  "SET hub 10 screw 4",
  "COMMIT",
]

// ## Cancelling

test "a change that a later one builds on can be cancelled only after that one is" {
  with_named_change(() => {
    send_all("bo", screws_from_june)
    send_all("ann", ["BEGIN 2027-12-01"])
    for request in ["CANCEL ECO-1", "MOVE ECO-1 2027-07-01"] {
      expect send("ann", request) == "ERR conflict hub 10 2027-06-01"
    }

    expect send("ann", "SHOW") == "OK 0"

    expect send("ann", "CANCEL ECO-2") == rows(["hub 10 screw 4 2027-06-01 9999-12-31"])
    expect send("ann", "CANCEL ECO-1")
      == rows(["bike 20 rivet 5 2027-03-01 9999-12-31", "hub 10 rivet 4 2027-03-01 9999-12-31"])
    expect send("ann", "SHOW") == rows([
      "bike 20 rivet 5 bolt 5 2027-03-01 9999-12-31",
      "hub 10 rivet 4 bolt 4 2027-03-01 2027-05-31",
      "hub 10 screw 4 bolt 4 2027-06-01 9999-12-31",
    ])
    expect send("ann", "COMMIT") == "ERR incomplete"
    send_all("ann", ["RESUME", "COMMIT"])

    expect send("ann", "LINES hub") == rows(["hub 10 bolt 4 2027-01-01 9999-12-31"])
    expect send("ann", "CHANGES")
      == rows(["ECO-1 2027-03-01 cancelled", "ECO-2 2027-06-01 cancelled"])
    expect send("ann", "SHOW ECO-1") == rivets_from("2027-03-01")

    send_all("ann", ["BEGIN 2027-12-01"])
    expect send("ann", "CANCEL ECO-1") == "ERR cancelled ECO-1"
    expect send("ann", "MOVE ECO-1 2027-04-01") == "ERR cancelled ECO-1"
    expect send("ann", "CANCEL ECO-3") == "ERR no_change ECO-3"
    expect send("ann", "NAME ECO-1") == "ERR exists ECO-1"
  })
}

test "a cancel that would make a cycle is refused, and the change stays active" {
  with_named_change(() => {
    send_all("bo", ["BEGIN 2027-05-01", "NAME ECO-2", "CLEAR trike 10", "COMMIT"])
    expect send("bo", "SHOW ECO-2") == rows(["trike 10 wheel 3 - 0 2027-05-01 9999-12-31"])
    send_all("bo", ["BEGIN 2027-08-01", "SET wheel 30 trike 1", "COMMIT"])

    send_all("ann", ["BEGIN 2027-12-01"])
    expect send("ann", "CANCEL ECO-2") == "OK 0"
    expect send("ann", "COMMIT") == "ERR cycle 2027-08-01 wheel trike"
    send_all("ann", ["ABORT"])
    expect send("ann", "CHANGES ECO-1") == rows(["ECO-2 2027-05-01 active"])
  })
}

test "a cancel takes out the change's contents whoever put them there, and nothing else" {
  with_named_change(() => {
    send_all("ann", ["BEGIN 2027-12-01", "CANCEL ECO-1"])
    send_all("bo", ["BEGIN 2030-01-01", "SET hub 10 rivet 5", "COMMIT"])
    expect send("ann", "COMMIT") == "ERR conflict hub 10 2030-01-01"

    send_all("bo", ["BEGIN 2030-01-01", "SET hub 10 rivet 4", "COMMIT"])
    expect send("ann", "COMMIT") == rows(["bike 2027-03-01", "trike 2027-03-01"])
    expect send("ann", "TOTALS bike 2030-01-01")
      == rows(["bolt 13", "hub 2", "rivet 1", "spoke 64", "wheel 2"])
  })
}

test "a change to a full position can be cancelled, though its first row alone wouldn't fit" {
  with_named_change(() => {
    fill = List.filled_by(200, n => "DATES {2100 + n}-01-01\nSET trike 20 bolt {n + 1}")
    expect not send("ann", "BEGIN 2027-03-01\n{fill.join("\n")}\nCOMMIT").contains("ERR")
    original = send("ann", "LINES trike")

    // This frees one entry, and uses it again on a later day.
    send_all("ann", ["BEGIN 2101-01-01 2101-12-31", "NAME ECO-2", "SET trike 20 bolt 1"])
    send_all("ann", ["DATES 2400-01-01", "CLEAR trike 20", "COMMIT"])

    send_all("ann", ["BEGIN 2027-12-01"])
    expect send("ann", "MOVE ECO-2 2102-01-01") == "ERR full position"
    expect send("ann", "SHOW") == "OK 0"
    send_all("ann", ["RESUME", "CANCEL ECO-2", "COMMIT"])
    expect send("bo", "LINES trike") == original
  })
}

// ## Moving

test "a change can be moved later, and then earlier" {
  with_named_change(() => {
    send_all("ann", ["BEGIN 2027-12-01"])
    expect send("ann", "MOVE ECO-1 2027-04-01")
      == rows(["bike 20 rivet 5 2027-03-01 2027-03-31", "hub 10 rivet 4 2027-03-01 2027-03-31"])
    expect send("ann", "CHANGES") == rows(["ECO-1 2027-04-01 active"])
    expect send("bo", "CHANGES") == rows(["ECO-1 2027-03-01 active"])
    expect send("ann", "COMMIT") == rows(["bike 2027-03-01", "trike 2027-03-01"])
    expect send("ann", "TOTALS bike 2027-03-31")
      == rows(["bolt 13", "hub 2", "rivet 1", "spoke 64", "wheel 2"])
    expect send("ann", "TOTALS bike 2027-04-01")
      == rows(["hub 2", "rivet 14", "spoke 64", "wheel 2"])

    send_all("ann", ["BEGIN 2027-12-01"])
    expect send("ann", "MOVE ECO-1 2026-12-01") == "ERR conflict bike 20 2026-12-01"
    expect send("ann", "MOVE ECO-1 2027-02-01")
      == rows(["bike 20 bolt 5 2027-02-01 2027-03-31", "hub 10 bolt 4 2027-02-01 2027-03-31"])
    expect send("ann", "COMMIT") == "ERR incomplete"
    send_all("ann", ["RESUME"])
    expect send("ann", "COMMIT") == rows(["bike 2027-02-01", "trike 2027-02-01"])
    expect send("ann", "SHOW ECO-1") == rivets_from("2027-02-01")
  })
}

test "a move leaves a later change to the same position alone" {
  with_named_change(() => {
    send_all("bo", screws_from_june)
    send_all("ann", ["BEGIN 2027-12-01", "MOVE ECO-1 2027-04-01", "COMMIT"])
    expect send("ann", "LINES hub") == rows([
      "hub 10 bolt 4 2027-01-01 2027-03-31",
      "hub 10 rivet 4 2027-04-01 2027-05-31",
      "hub 10 screw 4 2027-06-01 9999-12-31",
    ])
    expect send("ann", "SHOW ECO-1") == rivets_from("2027-04-01")
  })
}

test "a move extends just the rows on the first day, and drops whole rows that it passes" {
  with_named_change(() => {
    send_all("ann", ["BEGIN 2027-05-01 2027-05-15", "NAME DEV-1", "SET bike 40 screw 2"])
    send_all("ann", ["SET bike 30 rivet 1", "DATES 2027-05-16 2027-05-31", "SET bike 40 screw 2"])
    send_all("ann", ["DATES 2027-07-01 2027-07-31", "SET bike 40 screw 3", "COMMIT"])
    july = "bike 40 - 0 screw 3 2027-07-01 2027-07-31"
    expect send("ann", "SHOW DEV-1") == rows(["bike 40 - 0 screw 2 2027-05-01 2027-05-31", july])

    send_all("ann", ["BEGIN 2027-12-01"])
    expect send("ann", "MOVE DEV-1 2027-08-01") == "ERR bad date"
    expect send("ann", "MOVE DEV-1 2027-04-20") == "OK 0"
    expect send("ann", "SHOW") == rows(["bike 40 - 0 screw 2 2027-04-20 2027-04-30"])
    expect send("ann", "MOVE DEV-1 2027-06-15") == rows(["bike 40 screw 2 2027-04-20 2027-05-31"])
    send_all("ann", ["RESUME"])
    expect send("ann", "COMMIT") == rows(["bike 2027-05-01"])
    expect send("ann", "CHANGES") == rows(["DEV-1 2027-07-01 active", "ECO-1 2027-03-01 active"])
    expect send("ann", "SHOW DEV-1") == rows([july])
  })
}

test "moving a change later and then back doesn't restore the rows that were dropped" {
  with_bike(() => {
    send_all("ann", ["BEGIN 2027-05-01 2027-05-31", "NAME M", "SET bike 50 bolt 1"])
    send_all("ann", ["DATES 2027-07-01", "SET bike 60 rivet 1", "COMMIT", "BEGIN 2027-01-01"])
    expect send("ann", "MOVE M 2027-06-15") == rows(["bike 50 bolt 1 2027-05-01 2027-05-31"])
    expect send("ann", "MOVE M 2027-05-01") == "OK 0"
    expect send("ann", "COMMIT") == rows(["bike 2027-05-01"])
    expect send("ann", "SHOW M") == rows(["bike 60 - 0 rivet 1 2027-05-01 9999-12-31"])
  })
}

test "a change can be moved to either end of the calendar, and still be cancelled" {
  with_named_change(() => {
    send_all("ann", ["BEGIN 2027-05-01", "NAME ECO-2", "SET trike 20 screw 1", "COMMIT"])
    for date in ["0000-01-01", "9999-12-31", "0000-01-01"] {
      send_all("ann", ["BEGIN 2027-12-01", "MOVE ECO-2 {date}", "COMMIT"])
      expect send("ann", "LINES trike 10") == rows(["trike 20 screw 1 {date} 9999-12-31"])
    }

    send_all("ann", ["BEGIN 2027-12-01", "CANCEL ECO-2", "COMMIT"])
    expect send("ann", "LINES trike 10") == "OK 0"
  })
}

// ## Either of them

test "a session can't both have a name and cancel or move, even to the same day" {
  with_named_change(() => {
    send_all("ann", ["BEGIN 2027-12-01", "NAME ECO-2", "SET bike 30 rivet 1"])
    expect send("ann", "SHOW ECO-2\nCOMMIT") == "ERR no_change ECO-2\nERR empty"
    expect send("ann", each("CANCEL ECO-1", "MOVE ECO-1 2027-03-01")) == "ERR mixed"
    expect send("ann", "COMMIT") == "ERR incomplete"

    send_all("ann", ["ABORT", "BEGIN 2027-12-01"])
    expect send("ann", "MOVE ECO-1 2027-03-01") == "OK 0"
    expect send("ann", "NAME ECO-2") == "ERR mixed"

    send_all("ann", ["ABORT", "BEGIN 2027-12-01", "CANCEL ECO-1"])
    expect send("ann", "NAME ECO-2") == "ERR mixed"
    expect send("ann", "COMMIT") == "ERR incomplete"
  })
}

test "whatever fails, a move or a cancel is saved together with its record" {
  with_named_change(() => {
    request = each("MOVE ECO-1 2027-04-01", "CANCEL ECO-1")
    reads = "CHANGES\nSHOW ECO-1\nLINES bike\nLINES hub"
    send_all("ann", ["BEGIN 2027-12-01", request])
    (saved, drafted) = (send("cy", reads), send("ann", reads))
    reply = simulate(() => send("ann", "COMMIT"))

    found = send("bo", reads)
    expect (found == drafted and reply != "ERR not_saved")
      or (found == saved and not reply.starts_with("OK"))
  })
}

// ## Stale records

test "when two engineers cancel one change at once, the second is told that it's stale" {
  with_named_change(() => {
    for name in ["ann", "bo"] { send_all(name, ["BEGIN 2027-12-01", "CANCEL ECO-1"]) }
    replies = simulate(only: [], () => tasks.map(["ann", "bo"], name => send(name, "COMMIT")))
    expect replies.sorted() == ["ERR stale ECO-1", rows(["bike 2027-03-01", "trike 2027-03-01"])]
  })
}

test "a commit is refused if its record has been moved, or its name taken, since it began" {
  with_named_change(() => {
    send_all("ann", ["BEGIN 2027-12-01", "CANCEL ECO-1"])
    send_all("bo", ["BEGIN 2027-12-01", "MOVE ECO-1 2027-02-01", "COMMIT"])
    expect send("ann", "CHECK\nCOMMIT") == "ERR stale ECO-1\nERR stale ECO-1"
    send_all("ann", ["ABORT"])
    expect send("ann", "CHANGES") == rows(["ECO-1 2027-02-01 active"])

    send_all("ann", ["BEGIN 2027-12-01", "NAME ECO-2", "SET bike 40 screw 1"])
    send_all("bo", ["BEGIN 2027-12-01", "NAME ECO-2", "SET trike 40 screw 1"])
    send_all("ann", ["COMMIT"])
    expect send("bo", "COMMIT\nNAME ECO-3") == "ERR exists ECO-2\nOK"
    expect send("bo", "COMMIT") == rows(["trike 2027-12-01"])
  })
}

test "a record is stale after any commit that altered it, even if another has moved it back" {
  with_named_change(() => {
    send_all("ann", ["BEGIN 2027-12-01", each("CANCEL ECO-1", "MOVE ECO-1 2027-03-01")])
    send_all("bo", ["BEGIN 2027-12-01", "MOVE ECO-1 2027-03-01", "COMMIT"])
    send_all("bo", ["BEGIN 2027-12-01", "MOVE ECO-1 2027-04-01", "MOVE ECO-1 2027-03-01", "COMMIT"])
    send_all("ann", ["CHECK"])

    for date in ["2027-04-01", "2027-03-01"] {
      send_all("bo", ["BEGIN 2027-12-01", "MOVE ECO-1 {date}", "COMMIT"])
      expect send("ann", "COMMIT") == "ERR stale ECO-1"
    }
  })
}

test "a record is stale if a commit has dropped a row, even though its first day is the same" {
  with_named_change(() => {
    send_all("bo", ["BEGIN 2027-05-01 2027-05-31", "NAME DEV-1", "SET bike 40 screw 2"])
    send_all("bo", ["DATES 2027-05-01", "SET trike 40 screw 2", "COMMIT"])
    send_all("ann", ["BEGIN 2027-12-01", "CANCEL DEV-1"])
    send_all("bo", ["BEGIN 2027-12-01", "MOVE DEV-1 2027-06-01", "MOVE DEV-1 2027-05-01", "COMMIT"])
    expect send("ann", "COMMIT") == "ERR stale DEV-1"
  })
}

test "`stale` names the record that the session came to first, and `mixed` comes before `exists`" {
  with_bike(() => {
    send_all("ann", ["BEGIN 2027-03-01", "NAME E1", "SET bike 20 rivet 1", "COMMIT"])
    send_all("ann", ["BEGIN 2027-03-01", "NAME E2", "SET bike 30 rivet 1", "COMMIT"])
    send_all("ann", ["BEGIN 2027-01-01", "CANCEL E2", "CANCEL E1"])
    send_all("bo", ["BEGIN 2027-01-01", "MOVE E1 2027-04-01", "MOVE E2 2027-04-01", "COMMIT"])
    expect send("ann", "COMMIT") == "ERR stale E2"
    expect send("ann", "NAME E1") == "ERR mixed"
    expect send("ann", "COMMIT") == "ERR incomplete"
  })
}
