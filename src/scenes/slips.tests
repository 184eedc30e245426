// Refused lines, and which of them hold up a commit until RESUME.
import tasks
import server/scenarios { set_disk_fault, write_bytes }
import ./fixtures { original_hub, rows, send, send_all, with_bike, with_two_products }

with scenarios

// ## Mistyped commands

test "a mistyped command keeps the draft and the cursors, and holds up the commit until RESUME" {
  with_bike(() => {
    send_all("ann", ["BEGIN 2027-03-01", "SET bike 10 rivet 6", "EXPAND bike 2027-03-01"])
    expect send("ann", "STE bike 20 bolt 1") == "ERR unknown"
    expect send("ann", "NEXT 1") == rows(["1 10 rivet 6 6 leaf"])
    expect send("ann", "CHECK") == "ERR incomplete"
    expect send("ann", "COMMIT") == "ERR incomplete"

    expect send("ann", "SET bike 20 bolt 1") == "OK 0"
    expect send("ann", "RESUME") == "OK"
    expect send("ann", "COMMIT") == rows(["bike 2027-03-01"])
    expect send("ann", "TOTALS bike 2027-03-01") == rows(["bolt 1", "rivet 6"])
    expect send("ann", "TOTALS bike 2027-02-28") == rows(["bolt 8", "wheel 2"])
  })
}

test "a script with a mistyped DATES can't commit its edits on the wrong days" {
  with_bike(() => {
    expect send("ann", "BEGIN 2027-03-01\nDATSE 2027-06-01\nSET bike 10 rivet 6\nCOMMIT")
      == "OK\nERR unknown\nOK 1\nbike 10 wheel 2 2027-03-01 9999-12-31\nERR incomplete"
    send_all("ann", ["ABORT"])
    expect send("ann", "TOTALS bike 2027-03-01") == rows(["bolt 8", "wheel 2"])
  })
}

test "a mistyped COMMIT doesn't let its change be saved with the next one" {
  with_bike(() => {
    send_all("ann", ["BEGIN 2027-03-01", "SET bike 10 rivet 6"])
    expect send("ann", "COMIT") == "ERR unknown"
    expect send("ann", "BEGIN 2027-06-01") == "ERR in_session"
    expect send("ann", "SET bike 20 bolt 1") == "OK 0"
    expect send("ann", "COMMIT") == "ERR incomplete"
    send_all("ann", ["ABORT"])
    expect send("ann", "TOTALS bike 2027-06-01") == rows(["bolt 8", "wheel 2"])
  })
}

test "a mistyped command outside a session keeps the cursors, and doesn't hold up a later one" {
  with_bike(() => {
    expect send("ann", "EXPAND bike 2027-01-01") == "OK 1"
    expect send("ann", "NXET 1") == "ERR unknown"
    expect send("ann", "NEXT 1") == rows(["1 10 wheel 2 2 branch", "2 10 bolt 4 8 leaf"])
    send_all("ann", ["BEGIN 2027-03-01", "SET bike 10 rivet 6"])
    expect send("ann", "COMMIT") == rows(["bike 2027-03-01"])
  })
}

test "only a RESUME that's accepted after the slip, on its own connection, releases the commit" {
  with_bike(() => {
    send_all("ann", ["BEGIN 2027-03-01", "SET bike 10 rivet 6", "RESUME"])
    send_all("bo", ["BEGIN 2027-03-01", "SET bike 20 bolt 1"])
    expect send("ann", "RESMUE\nRESUME now") == "ERR unknown\nERR usage RESUME"
    if each(true, false) { send_all("bo", ["RESUME"]) }

    replies = simulate(only: [], () => tasks.map(["ann", "bo"], name => send(name, "COMMIT")))
    expect replies == ["ERR incomplete", rows(["bike 2027-03-01"])]
    expect send("cy", "TOTALS bike 2027-03-01") == rows(["bolt 9", "wheel 2"])
  })
}

test "a slip in an aborted session doesn't hold up the next one" {
  with_bike(() => {
    expect send("ann", "BEGIN 2027-03-01\nSTE bike 20 bolt 1\nABORT") == "OK\nERR unknown\nOK"
    send_all("ann", ["BEGIN 2027-03-01", "SET bike 10 rivet 6", "COMMIT"])
  })
}

// ## Bad arguments

test "an argument that isn't UTF-8 is refused like any other, and the change is kept" {
  with_two_products(() => {
    send_all("ann", ["BEGIN 2027-01-01", "CLEAR hub 10"])
    var request = copy "SET hub 20 wh".bytes
    request.push(0xe9)  // An é in Latin-1.
    request.extend("el 1\n")
    expect write_bytes("ann", request, 10s).bytes() == "ERR bad name\n"
    expect send("ann", "COMMIT") == "ERR incomplete"

    send_all("ann", ["RESUME", "COMMIT"])
    expect send("bo", "LINES hub") == "OK 0"
  })
}

test "a script that doesn't read its replies can't commit half of a change" {
  with_two_products(() => {
    mistake = each("SET hub 20 scerw 4", "SET hub 20 screw", "DATES soon", "BEGIN 2028-01-01")
    replies = send("ann", "BEGIN 2027-03-01\nCLEAR hub 10\n{mistake}\nCOMMIT\nCOMMIT")
    expect replies.ends_with("ERR incomplete\nERR incomplete")
    expect send("bo", "LINES hub") == original_hub
  })
}

test "a refused read or CLOSE holds up nothing, and only a command may be in either case" {
  with_bike(() => {
    send_all("ann", ["BEGIN 2027-03-01", "SET bike 20 rivet 3"])
    expect send("ann", "CLOSE wheel 10") == "ERR usage CLOSE cursor"
    expect send("ann", "CLOSE wheel") == "ERR bad cursor"
    expect send("ann", "lines Bike") == "ERR no_part Bike"
    expect send("ann", "commit") == rows(["bike 2027-03-01"])
  })
}

// ## ADD and MARK

test "a script whose new name is taken can't commit its edits to someone else's part" {
  with_bike(() => {
    send_all("ann", ["BEGIN 2027-03-01"])
    expect send("ann", "ADD bolt part") == "ERR exists bolt"
    expect send("ann", "SET bolt 10 rivet 2") == "OK 0"
    expect send("ann", "COMMIT") == "ERR incomplete"
    send_all("ann", ["ABORT"])
    expect send("ann", "TOTALS bike 2027-03-01") == rows(["bolt 8", "wheel 2"])
  })
}

test "a refused MARK holds up the commit until RESUME, and a refused read doesn't" {
  with_bike(() => {
    send_all("ann", ["BEGIN 2027-03-01"])
    expect send("ann", "MARK trike product") == "ERR no_part trike"
    send_all("ann", ["SET bike 10 rivet 6"])
    expect send("ann", "CHECK") == "ERR incomplete"
    expect send("ann", "RESUME") == "OK"
    expect send("ann", "TOTALS trike 2027-03-01") == "ERR no_part trike"
    expect send("ann", "COMMIT") == rows(["bike 2027-03-01"])
  })
}

test "an ADD that's refused before BEGIN holds up nothing" {
  with_bike(() => {
    expect send("ann", "ADD bolt part") == "ERR exists bolt"
    send_all("ann", ["BEGIN 2027-03-01", "SET bike 10 rivet 6"])
    expect send("ann", "COMMIT") == rows(["bike 2027-03-01"])
  })
}

test "an ADD or a MARK that can't be saved holds up the commit, even after it's sent again" {
  with_bike(() => {
    request = each("ADD nut part", "MARK rivet product")
    send_all("ann", ["BEGIN 2027-03-01", "SET bike 10 rivet 6"])
    set_disk_fault(:full)
    expect send("ann", request) == "ERR not_saved"

    set_disk_fault(:ok)
    expect send("ann", request) == "OK"
    expect send("ann", "COMMIT") == "ERR incomplete"
    expect send("bo", "TOTALS bike 2027-03-01") == rows(["bolt 8", "wheel 2"])
    send_all("ann", ["RESUME", "COMMIT"])
  })
}

test "an ADD or a MARK that succeeds is saved at once, even if the change is held up and aborted" {
  with_bike(() => {
    expect send("ann", "BEGIN 2027-03-01\nADD nut") == "OK\nERR usage ADD name product|part"
    send_all("ann", ["ADD nut part", "MARK rivet product", "ABORT"])
    expect send("bo", "PARTS")
      == rows(["bike product", "bolt part", "nut part", "rivet product", "wheel part"])
  })
}

test "when scripts add and fill the same new assembly at once, only the one that added it commits" {
  with_bike(() => {
    for at in 1..=3 { send_all("script-{at}", ["BEGIN 2027-03-01"]) }
    replies = simulate(only: [], () => tasks.map([1, 2, 3], at => {
      script = ["ADD rack part", "SET rack {at} bolt 2", "COMMIT"]
      script.map(request => send("script-{at}", request)).join("\n")
    }))

    expect replies.count(reply => reply == "ERR exists rack\nOK 0\nERR incomplete") == 2
    winner = replies.find("OK\nOK 0\nOK 0") else panic("one of them commits")
    expect send("cy", "LINES rack") == rows(["rack {winner + 1} bolt 2 2027-03-01 9999-12-31"])
  })
}

test "whatever fails, a script's edits aren't saved without its ADD" {
  with_bike(() => {
    send_all("ann", ["BEGIN 2027-03-01", "SET bike 10 rivet 6"])
    _ = simulate(() => send("ann", "ADD nut part\nCOMMIT"))

    is_unchanged = send("bo", "TOTALS bike 2027-03-01") == rows(["bolt 8", "wheel 2"])
    has_nut = send("bo", "PARTS bolt") == rows(["nut part", "rivet part", "wheel part"])
    expect is_unchanged or has_nut
  })
}
