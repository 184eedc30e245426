// NAME, SHOW and CHANGES.
import tasks
import server/scenarios { power_loss, start }
import ./fixtures { rivets_from, rows, send, send_all, with_named_change, with_two_products }

with scenarios

test "a bare SHOW lists the session's net effect, in order, and joins adjoining days" {
  with_two_products(() => {
    expect send("ann", "SHOW") == "ERR no_session"
    send_all("ann", ["BEGIN 2027-03-01 2027-03-31"])
    expect send("ann", "SHOW") == "OK 0"

    send_all("ann", ["SET wheel 100 bolt 1", "CLEAR wheel 20", "SET bike 20 bolt 5"])
    send_all("ann", ["REPLACE hub screw", "DATES 2027-04-01", "CLEAR wheel 20"])
    send_all("ann", ["DATES 2027-03-10 2027-03-19", "SET wheel 10 hub 1"])
    send_all("bo", ["BEGIN 2027-03-01", "CLEAR wheel 20", "CLEAR trike 10", "COMMIT"])
    expect send("ann", "SHOW") == rows([
      "wheel 10 hub 1 screw 1 2027-03-01 2027-03-09",
      "wheel 10 hub 1 screw 1 2027-03-20 2027-03-31",
      "wheel 20 spoke 32 - 0 2027-03-01 9999-12-31",
      "wheel 100 - 0 bolt 1 2027-03-01 2027-03-31",
    ])
  })
}

test "a named change leaves a record, which survives a power failure" {
  with_named_change(() => {
    if each(true, false) {
      power_loss()
      start([])
    }

    expect send("ann", "CHANGES") == rows(["ECO-1 2027-03-01 active"])
    expect send("ann", "SHOW ECO-1") == rivets_from("2027-03-01")
    expect send("ann", "CHANGES ECO-1") == "OK 0"
    expect send("ann", "SHOW bolt") == "ERR no_change bolt"
    for request in ["SHOW", "NAME ECO-2", "CANCEL ECO-1"] {
      expect send("ann", request) == "ERR no_session"
    }
  })
}

test "the last name that's accepted counts, and it may be a part's name too" {
  with_named_change(() => {
    send_all("ann", ["BEGIN 2027-12-01", "NAME ECO-2", "CLEAR bike 30", "NAME bolt"])
    (request, refusal) = each(
      ("NAME ECO-1", "ERR exists ECO-1"),
      ("NAME ECO#3", "ERR bad name"),
      ("NAME ECO 3", "ERR usage NAME name"),
    )
    expect send("ann", request) == refusal
    expect send("ann", "COMMIT") == "ERR incomplete"
    send_all("ann", ["RESUME", "COMMIT", "ADD ECO-1 part"])
    expect send("bo", "CHANGES") == rows(["ECO-1 2027-03-01 active", "bolt 2027-12-01 active"])
  })
}

test "a named change that alters nothing is refused, and a refused read doesn't hold it up" {
  with_named_change(() => {
    send_all("ann", ["BEGIN 2027-12-01", "NAME ECO-2", "SET bike 30 rivet 1"])
    expect send("ann", "SHOW ECO-2") == "ERR no_change ECO-2"
    expect send("ann", "CHANGES ECO#2") == "ERR bad name"
    expect send("ann", "CHECK\nCOMMIT") == "ERR empty\nERR empty"
    send_all("ann", ["CLEAR bike 30", "COMMIT"])
  })
}

test "a session sees the records as at its BEGIN, so only its commit finds a name newly taken" {
  with_named_change(() => {
    send_all("bo", ["BEGIN 2027-12-01", "SET trike 40 screw 1"])
    send_all("ann", ["BEGIN 2027-12-01", "NAME ECO-2", "SET bike 40 screw 1", "COMMIT"])
    expect send("bo", "CHANGES ECO-1\nSHOW ECO-2") == "OK 0\nERR no_change ECO-2"
    expect send("bo", "NAME ECO-2") == "OK"
    expect send("bo", "CHECK\nCOMMIT") == "ERR exists ECO-2\nERR exists ECO-2"
    expect send("bo", "NAME ECO-3") == "OK"
    expect send("bo", "COMMIT") == rows(["trike 2027-12-01"])
  })
}

test "when two engineers commit under one name at once, only one succeeds" {
  with_named_change(() => {
    products = ["bike", "trike"]
    for name in products {
      send_all(name, ["BEGIN 2027-12-01", "NAME ECO-2", "SET {name} 40 screw 1"])
    }

    replies = simulate(only: [], () => tasks.map(products, name => send(name, "COMMIT")))
    loser = replies.find("ERR exists ECO-2") else panic("one of them is refused")
    winner = products[1 - loser]
    expect send("cy", "SHOW ECO-2") == rows(["{winner} 40 - 0 screw 1 2027-12-01 9999-12-31"])
    expect send("cy", "PRODUCTS screw 2027-01-01") == rows(["{winner} 2027-12-01"])
  })
}

test "whatever fails, a record and its edits are saved together" {
  with_named_change(() => {
    send_all("ann", ["BEGIN 2027-01-01", "NAME ECO-2", "CLEAR trike 10"])
    reply = simulate(() => send("ann", "COMMIT"))

    found = send("bo", "CHANGES ECO-1\nSHOW ECO-2\nLINES trike")
    was_saved = found
      == [
        rows(["ECO-2 2027-01-01 active"]),
        rows(["trike 10 wheel 3 - 0 2027-01-01 9999-12-31"]),
        "OK 0",
      ].join("\n")
    was_dropped = found == "OK 0\nERR no_change ECO-2\nOK 1\ntrike 10 wheel 3 2027-01-01 9999-12-31"
    expect (was_saved and reply != "ERR not_saved") or (was_dropped and not reply.starts_with("OK"))
  })
}
