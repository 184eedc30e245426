// What becomes of a draft when someone removes a part that it names.
import tasks
import server/scenarios
import ./fixtures { rows, send, send_all, with_bike }

with scenarios

// ## Which parts a draft needs

test "another's draft and cursor don't keep a part, and that draft can't be committed without it" {
  with_bike(() => {
    send_all("ann", ["BEGIN 2027-03-01", "SET bike 20 bolt 1", "SET bike 30 rivet 1"])
    send_all("ann", ["EXPAND bike 2027-03-01"])
    expect send("bo", "REMOVE rivet") == "OK"
    expect send("ann", "CHECK\nCOMMIT") == "ERR no_part rivet\nERR no_part rivet"
    expect send("ann", "NEXT 1") == rows([
      "1 10 wheel 2 2 branch",
      "2 10 bolt 4 8 leaf",
      "1 20 bolt 1 1 leaf",
      "1 30 rivet 1 1 leaf",
    ])

    send_all("ann", ["ABORT"])
    expect send("ann", "LINES bike") == rows(["bike 10 wheel 2 2027-01-01 9999-12-31"])
  })
}

test "a draft needs a part that it has put in, even if a later edit takes that out again" {
  with_bike(() => {
    send_all("ann", ["BEGIN 2027-03-01", "SET bike 20 rivet 3", "CLEAR bike 20"])
    expect send("ann", "SHOW") == "OK 0"
    send_all("bo", ["REMOVE rivet"])
    expect send("ann", "COMMIT") == "ERR no_part rivet"
    send_all("ann", ["ADD rivet part"])
    expect send("ann", "COMMIT") == "OK 0"
  })
}

test "a move can't bring back a part that was taken off its list and then removed" {
  with_bike(() => {
    (slot, part) = each(("bike 20", "rivet"), ("rivet 10", "bolt"))
    send_all("bo", ["BEGIN 2027-03-01", "NAME ECO-1", "SET {slot} {part} 1", "COMMIT"])
    send_all("bo", ["BEGIN 2027-03-01", "CLEAR {slot}", "COMMIT"])
    send_all("ann", ["BEGIN 2027-12-01", "MOVE ECO-1 2027-02-01"])

    expect send("bo", "REMOVE rivet") == "OK"
    expect send("ann", "CHECK\nCOMMIT") == "ERR no_part rivet\nERR no_part rivet"
    expect send("bo", "BEGIN 2027-12-01\nMOVE ECO-1 2027-02-01") == "OK\nERR no_part rivet"
    expect send("bo", "CHANGES") == rows(["ECO-1 2027-03-01 active"])
  })
}

test "a draft doesn't need a part that it only takes out" {
  with_bike(() => {
    send_all("ann", ["BEGIN 2027-03-01", "REPLACE bolt rivet"])
    send_all("bo", ["BEGIN 2027-01-01", "CLEAR wheel 10", "COMMIT", "REMOVE bolt", "ADD bolt part"])
    send_all("bo", ["BEGIN 2027-01-01", "SET wheel 10 bolt 4", "COMMIT"])
    expect send("ann", "COMMIT") == rows(["bike 2027-03-01"])
    expect send("ann", "TOTALS bike 2027-03-01") == rows(["rivet 8", "wheel 2"])
  })
}

test "a replacement that changed no line needs neither of its parts" {
  with_bike(() => {
    send_all("ann", ["BEGIN 2027-03-01"])
    expect send("ann", "REPLACE rivet bolt") == "OK 0"
    send_all("ann", ["SET bike 20 bolt 1"])
    send_all("bo", ["REMOVE rivet"])
    expect send("ann", "COMMIT") == rows(["bike 2027-03-01"])

    send_all("ann", ["ADD nut part", "ADD pin part", "BEGIN 2027-03-01", "REPLACE nut pin"])
    send_all("bo", ["REMOVE pin"])
    expect send("ann", "COMMIT") == "OK 0"
  })
}

// ## Another part with the same name

test "a draft can't fill a part that someone else has added in place of its own" {
  with_bike(() => {
    send_all("ann", ["BEGIN 2027-03-01", "ADD bracket part", "SET bracket 10 rivet 8"])
    send_all("bo", ["REMOVE bracket", "ADD bracket part"])
    send_all("bo", ["BEGIN 2027-01-01", "SET bike 20 bracket 1", "COMMIT"])
    expect send("ann", "CHECK\nCOMMIT") == "ERR removed bracket\nERR removed bracket"
    expect send("ann", "RESUME\nCOMMIT") == "OK\nERR removed bracket"
    send_all("ann", ["ABORT"])
    expect send("ann", "TOTALS bike 2027-03-01") == rows(["bolt 8", "bracket 1", "wheel 2"])
  })
}

test "an edit means the part that had the name when it was made, even if that's then marked" {
  with_bike(() => {
    send_all("ann", ["BEGIN 2027-03-01"])
    send_all("bo", ["REMOVE rivet", "ADD rivet part"])
    send_all("ann", ["SET bike 20 rivet 3"])
    send_all("bo", ["MARK rivet product"])
    expect send("ann", "COMMIT") == rows(["bike 2027-03-01"])
  })
}

test "`removed` comes in its edit's turn, even among the rows of a move" {
  with_bike(() => {
    (position, refusal) = each((20, "ERR conflict bike 20 2027-02-01"), (40, "ERR removed rivet"))
    send_all("bo", ["BEGIN 2027-03-01", "NAME ECO-1", "SET bike 30 rivet 1"])
    send_all("bo", ["SET bike {position} bolt 1", "COMMIT"])
    send_all("ann", ["BEGIN 2027-12-01", "MOVE ECO-1 2027-02-01"])

    send_all("bo", ["BEGIN 2027-03-01", "CLEAR bike 30", "DATES 2027-02-01 2027-02-01"])
    send_all("bo", ["SET bike {position} bolt 2", "COMMIT", "REMOVE rivet", "ADD rivet part"])
    expect send("ann", "COMMIT") == refusal
  })
}

// ## Mending the draft

test "a draft whose part was removed is mended by its own session's ADD, and not by another's" {
  with_bike(() => {
    (request, kind, committed) = each(
      ("SET bike 20 rivet 3", "part", "OK 1\nbike 2027-03-01"),
      ("REPLACE bolt rivet", "product", "OK 1\nbike 2027-03-01"),
      ("SET rivet 10 bolt 1", "product", "OK 1\nrivet 2027-03-01"),
      ("CLEAR rivet 10", "product", "OK 0"),
    )
    send_all("ann", ["BEGIN 2027-03-01", request])
    send_all("bo", ["REMOVE rivet"])
    expect send("ann", "LINES rivet\nCOMMIT") == "ERR no_part rivet\nERR no_part rivet"
    send_all("bo", ["ADD rivet {kind}"])
    expect send("ann", "COMMIT") == "ERR removed rivet"

    send_all("bo", ["REMOVE rivet"])
    send_all("ann", ["ADD rivet {kind}"])
    expect send("ann", "COMMIT") == committed
  })
}

test "when two sessions add a removed part again at once, only the one that added it commits" {
  with_bike(() => {
    for at in 1..=2 {
      send_all("script-{at}", ["BEGIN 2027-03-01", "SET rivet {at} bolt 1"])
    }

    send_all("bo", ["REMOVE rivet"])
    replies = simulate(only: [], () => tasks.map([1, 2], at => {
      ["ADD rivet part", "RESUME", "COMMIT"].map(request => send("script-{at}", request)).join("\n")
    }))

    expect replies.sorted() == ["ERR exists rivet\nOK\nERR removed rivet", "OK\nOK\nOK 0"]
  })
}
