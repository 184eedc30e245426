// ADD, MARK, REMOVE and PARTS.
import tasks
import server/scenarios { power_loss, start }
import ./fixtures { rows, send, send_all, with_bike, with_server }

with scenarios

// ## Adding and marking

test "parts are shared, listed by name, and survive a power failure" {
  with_server(() => {
    expect send("ann", "ADD wheel part\r\n\nadd  bike part") == "OK\nOK"
    expect send("bo", "MARK bike product") == "OK"
    expect send("bo", "MARK trike product") == "ERR no_part trike"

    power_loss()
    start([])
    expect send("cy", "PARTS") == "OK 2\nbike product\nwheel part"
    expect send("cy", "PARTS bike") == "OK 1\nwheel part"
  })
}

test "when clients add the same name at once, only one succeeds" {
  with_server(() => {
    replies = simulate(only: [], () => tasks.map_index(2, i => send("client-{i}", "ADD bolt part")))
    expect replies.sorted() == ["ERR exists bolt", "OK"]
  })
}

// ## Removing

const parts_with_rivet = "OK 4\nbike product\nbolt part\nrivet part\nwheel part"
const parts_without_rivet = "OK 3\nbike product\nbolt part\nwheel part"

test "a removed part stays gone after a power failure, and its name can be taken again" {
  with_bike(() => {
    expect send("ann", "REMOVE rivet") == "OK"
    expect send("ann", "PARTS") == parts_without_rivet

    power_loss()
    start([])
    expect send("bo", "PARTS") == parts_without_rivet
    for request in ["REMOVE rivet", "LINES rivet", "MARK rivet product"] {
      expect send("bo", request) == "ERR no_part rivet"
    }

    expect send("bo", "ADD rivet product") == "OK"
    expect send("bo", "LINES rivet") == "OK 0"
    expect send("bo", "REMOVE rivet") == "OK"
  })
}

test "a REMOVE that's refused removes nothing" {
  with_bike(() => {
    for name in ["bolt", "wheel", "bike"] {
      expect send("ann", "REMOVE {name}") == "ERR in_use {name}"
    }

    for request in ["REMOVE", "REMOVE rivet part"] {
      expect send("ann", request) == "ERR usage REMOVE name"
    }

    expect send("ann", "REMOVE rivét") == "ERR bad name"
    expect send("ann", "PARTS") == parts_with_rivet
    expect send("ann", "TOTALS bike 2027-01-01") == rows(["bolt 8", "wheel 2"])
  })
}

test "a part is in use while it's on a parts list for even one day" {
  with_bike(() => {
    send_all("ann", ["BEGIN 2030-01-01 2030-01-31", "SET bike 20 rivet 1", "COMMIT"])
    expect send("ann", "REMOVE rivet") == "ERR in_use rivet"
    send_all("ann", ["BEGIN 2030-01-02 2030-01-31", "CLEAR bike 20", "COMMIT"])
    expect send("ann", "REMOVE rivet") == "ERR in_use rivet"
    send_all("ann", ["BEGIN 2030-01-01 2030-01-01", "CLEAR bike 20", "COMMIT"])
    expect send("ann", "REMOVE rivet") == "OK"
  })
}

test "a part is in use while it has a parts list, even one that has ended" {
  with_bike(() => {
    send_all("ann", ["BEGIN 2020-01-01 2020-12-31", "SET rivet 10 bolt 1", "COMMIT"])
    expect send("ann", "REMOVE rivet") == "ERR in_use rivet"
    send_all("ann", ["BEGIN 2020-01-01 2020-12-31", "CLEAR rivet 10", "COMMIT"])
    expect send("ann", "REMOVE rivet") == "OK"
  })
}

test "a REMOVE in a session is refused, and holds up the commit until RESUME" {
  with_bike(() => {
    send_all("ann", ["BEGIN 2027-03-01", "SET bike 20 bolt 1"])
    for (request, refusal) in [
      ("REMOVE rivet", "ERR in_session"),
      ("REMOVE nothing", "ERR in_session"),
      ("REMOVE bolt", "ERR in_session"),
      ("REMOVE bike 10", "ERR usage REMOVE name"),
    ] {
      expect send("ann", request) == refusal
      expect send("ann", "COMMIT\nRESUME") == "ERR incomplete\nOK"
    }

    expect send("ann", "COMMIT") == rows(["bike 2027-03-01"])
    expect send("ann", "PARTS") == parts_with_rivet
  })
}

test "when a part is removed and put to use at once, just one of those succeeds" {
  with_bike(() => {
    send_all("ann", ["BEGIN 2027-03-01", each("SET bike 20 rivet 1", "SET rivet 10 bolt 1")])
    reads = "PARTS\nLINES bike\nLINES rivet"
    drafted = send("ann", reads)
    (committed, removed) = simulate(only: [], () => {
      tasks.all(() => send("ann", "COMMIT"), () => send("bo", "REMOVE rivet"))
    })

    if removed == "OK" {
      expect committed == "ERR no_part rivet"
      expect send("cy", "PARTS") == parts_without_rivet
      expect send("cy", "LINES bike 10") == "OK 0"
    } else {
      expect committed.starts_with("OK") and removed == "ERR in_use rivet"
      expect send("cy", reads) == drafted
    }
  })
}

test "whatever fails, a confirmed REMOVE is kept, and a refused one removes nothing" {
  with_bike(() => {
    reply = simulate(() => send("ann", "REMOVE rivet"))
    listed = send("bo", "PARTS")
    expect (listed == parts_without_rivet and reply != "ERR not_saved")
      or (listed == parts_with_rivet and reply != "OK")
  })
}

test "a part that a cancel would bring back is in use, so the change can still be cancelled" {
  with_bike(() => {
    (name, change) =
      each(("bolt", "REPLACE bolt rivet"), ("bolt", "CLEAR wheel 10"), ("bike", "CLEAR bike 10"))
    original = send("ann", "LINES bike\nLINES wheel")
    send_all("ann", ["BEGIN 2027-01-01", "NAME ECO-1", change, "COMMIT"])
    expect send("bo", "REMOVE {name}") == "ERR in_use {name}"

    send_all("ann", ["BEGIN 2027-12-01", "CANCEL ECO-1", "COMMIT"])
    expect send("ann", "LINES bike\nLINES wheel") == original

    // A cancelled record keeps nothing.
    send_all("ann", ["BEGIN 2027-01-01", change, "COMMIT"])
    expect send("bo", "REMOVE {name}") == "OK"
  })
}

test "a part that only a cancelled change used can be removed, and its record stays as it was" {
  with_bike(() => {
    send_all("ann", ["BEGIN 2027-03-01", "NAME ECO-1", "SET bike 20 rivet 1", "COMMIT"])
    send_all("ann", ["BEGIN 2027-12-01", "CANCEL ECO-1"])
    expect send("bo", "REMOVE rivet") == "ERR in_use rivet"
    send_all("ann", ["COMMIT"])
    expect send("bo", "REMOVE rivet") == "OK"
    expect send("bo", "SHOW ECO-1") == rows(["bike 20 - 0 rivet 1 2027-03-01 9999-12-31"])
  })
}

test "a record keeps a part in use, even if cancelling it would meet a conflict" {
  with_bike(() => {
    send_all("ann", ["BEGIN 2027-01-01", "NAME F", "REPLACE bolt rivet", "COMMIT"])
    send_all("ann", ["BEGIN 2027-01-01", "CLEAR wheel 10", "COMMIT"])
    expect send("ann", "PRODUCTS bolt 2027-01-01") == "OK 0"
    expect send("ann", "REMOVE bolt") == "ERR in_use bolt"
    send_all("ann", ["BEGIN 2027-01-01"])
    expect send("ann", "CANCEL F") == "ERR conflict wheel 10 2027-01-01"
  })
}
