// These tests run the real main on a simulated network, disk and clock.
import tasks
import server/scenarios {
  checkpoint, close, power_loss, send_sigterm, set_disk_fault, start, write_bytes,
}
import ./scenes/fixtures {
  original_hub, rivets_from, rows, send, send_all, with_bike, with_named_change, with_server,
  with_two_products,
}

with scenarios

// ## Connections and parts

test "parts are shared, listed by name, and survive a power failure" {
  with_server(() => {
    expect send("ann", "ADD wheel part\r\n\nadd  bike part") == "OK\nOK"
    expect send("bo", "MARK bike product") == "OK"
    expect send("bo", "MARK trike product") == "ERR no_part trike"

    power_loss()
    start([])
    expect send("cy", "PARTS") == "OK 2\nbike product\nwheel part"
    expect send("cy", "PARTS bike") == "OK 1\nwheel part"
  })
}

test "a bad argument is explained, and the connection stays open" {
  with_server(() => {
    expect send("ann", "ADD wheel") == "ERR usage ADD name product|part"
    expect send("ann", "ADD whéel part") == "ERR bad name"
    expect send("ann", "ADD {"x".repeat(41)} part") == "ERR bad name"
    expect send("ann", "ADD wheel round") == "ERR bad kind"
    expect send("ann", "BEGIN") == "ERR usage BEGIN first [last]"
    expect send("ann", "BEGIN 2027-02-29") == "ERR bad date"
    expect send("ann", "BEGIN 2027-03-02 2027-03-01") == "ERR bad period"
    expect send("ann", "SET hub 10000 bolt 1") == "ERR bad position"
    for quantity in ["0", "-1", "1.5", "1000000001", "99999999999999999999"] {
      expect send("ann", "SET hub 10 bolt {quantity}") == "ERR bad quantity"
    }
  })
}

test "a line that isn't a command closes a new connection, and the lines after it aren't run" {
  with_server(() => {
    (line, error) = each(("HELLO", "ERR unknown\n"), ("x".repeat(2_000), "ERR too_long\n"))
    reply = write_bytes("stranger", "{line}\nADD wheel part\n", 5s)
    expect reply.bytes() == error
    expect reply.is_closed()
    expect send("ann", "PARTS") == "OK 0"
  })
}

test "a confirmation doesn't wait for the requests behind it" {
  with_server(() => {
    set_disk_fault(:slow(1s))
    expect send("ann", "ADD bolt part\nADD nut part\nADD screw part") == "OK"
    set_disk_fault(:ok)
  })
}

test "when clients add the same name at once, only one succeeds" {
  with_server(() => {
    replies = simulate(only: [], () => tasks.map_index(2, i => send("client-{i}", "ADD bolt part")))
    expect replies.sorted() == ["ERR exists bolt", "OK"]
  })
}

test "a shutdown doesn't wait for an idle client" {
  with_server(() => {
    expect send("ann", "PARTS") == "OK 0"
    since = checkpoint()
    send_sigterm()
    expect since.exit_codes() == [0]
    elapsed_ms = checkpoint().at - since.at
    expect elapsed_ms < 1000
  })
}

// ## Change sessions

test "a change is private until its commit, and covers just its own days" {
  with_two_products(() => {
    send_all("ann", ["BEGIN 2027-03-01 2027-03-31"])
    expect send("ann", "SET hub 10 screw 6") == rows(["hub 10 bolt 4 2027-03-01 2027-03-31"])
    send_all("ann", ["DATES 2028-03-01", "CLEAR hub 10"])

    changed = rows([
      "hub 10 bolt 4 2027-01-01 2027-02-28",
      "hub 10 screw 6 2027-03-01 2027-03-31",
      "hub 10 bolt 4 2027-04-01 2028-02-29",
    ])
    expect send("ann", "LINES hub") == changed
    expect send("bo", "LINES hub") == original_hub

    send_all("ann", ["COMMIT"])
    expect send("bo", "LINES hub") == changed
    expect send("bo", "LINES wheel 10") == rows(["wheel 20 spoke 32 2027-01-01 9999-12-31"])
  })
}

test "a session can use a part that was added after it began" {
  with_two_products(() => {
    send_all("ann", ["BEGIN 2027-03-01"])
    send_all(each("ann", "bo"), ["ADD nut part"])
    send_all("ann", ["SET hub 10 nut 4", "USED nut 2027-03-01", "COMMIT"])
  })
}

test "an abort or a lost connection discards the change" {
  with_two_products(() => {
    send_all("ann", ["BEGIN 2027-03-01", "CLEAR hub 10"])
    if each(true, false) { send_all("ann", ["ABORT"]) } else { close("ann") }
    for request in ["COMMIT", "ABORT", "RESUME", "CLEAR hub 10"] {
      expect send("ann", request) == "ERR no_session"
    }

    expect send("ann", "LINES hub") == original_hub
  })
}

test "an argument that isn't UTF-8 is refused like any other, and the change is kept" {
  with_two_products(() => {
    send_all("ann", ["BEGIN 2027-01-01", "CLEAR hub 10"])
    var request = copy "SET hub 20 wh".bytes
    request.push(0xe9)  // An é in Latin-1.
    request.extend("el 1\n")
    expect write_bytes("ann", request, 10s).bytes() == "ERR bad name\n"
    expect send("ann", "COMMIT") == "ERR incomplete"

    send_all("ann", ["RESUME", "COMMIT"])
    expect send("bo", "LINES hub") == "OK 0"
  })
}

test "a change can't run over one that's scheduled later, but can stop short of it" {
  with_two_products(() => {
    send_all("bo", ["BEGIN 2031-06-01", "SET hub 10 bolt 8", "COMMIT"])
    send_all("ann", ["BEGIN 2027-03-01 2031-06-01"])
    expect send("ann", "SET hub 10 screw 4") == "ERR conflict hub 10 2031-06-01"
    send_all("ann", ["RESUME", "DATES 2027-03-01 2031-05-31", "SET hub 10 screw 4", "COMMIT"])
  })
}

test "a commit is refused whole if another has changed even one of its days" {
  with_two_products(() => {
    send_all("ann", ["BEGIN 2027-03-01", "SET hub 10 screw 4", "SET wheel 20 spoke 36"])
    send_all("bo", ["BEGIN 9999-12-31", "CLEAR wheel 20", "COMMIT"])
    expect send("ann", "COMMIT") == "ERR conflict wheel 20 9999-12-31"
    expect send("bo", "LINES hub") == original_hub
  })
}

test "changes to one position on different days don't conflict" {
  with_two_products(() => {
    send_all("ann", ["BEGIN 2027-01-01 2027-03-31", "SET hub 10 screw 4"])
    send_all("bo", ["BEGIN 2027-04-01", "SET hub 10 bolt 8", "COMMIT"])
    send_all("ann", ["COMMIT"])
    expect send("ann", "LINES hub")
      == rows(["hub 10 screw 4 2027-01-01 2027-03-31", "hub 10 bolt 8 2027-04-01 9999-12-31"])
  })
}

test "a script that doesn't read its replies can't commit half of a change" {
  with_two_products(() => {
    mistake = each("SET hub 20 scerw 4", "SET hub 20 screw", "DATES soon", "BEGIN 2028-01-01")
    replies = send("ann", "BEGIN 2027-03-01\nCLEAR hub 10\n{mistake}\nCOMMIT\nCOMMIT")
    expect replies.ends_with("ERR incomplete\nERR incomplete")
    expect send("bo", "LINES hub") == original_hub
  })
}

test "when two engineers fill one position at once, only one succeeds" {
  with_two_products(() => {
    for part in ["bolt", "screw"] { send_all(part, ["BEGIN 2027-03-01", "SET hub 20 {part} 1"]) }
    replies = simulate(only: [], () => tasks.map(["bolt", "screw"], part => send(part, "COMMIT")))

    expect replies.count(reply => reply == "ERR conflict hub 20 2027-03-01") == 1
    winner = if replies[0].starts_with("OK") { "bolt" } else { "screw" }
    expect send("cy", "LINES hub 10") == rows(["hub 20 {winner} 1 2027-03-01 9999-12-31"])
  })
}

test "a commit that can't be saved isn't seen, and can be sent again" {
  with_two_products(() => {
    send_all("ann", ["BEGIN 2027-01-01", "CLEAR hub 10"])
    set_disk_fault(:full)
    expect send("ann", "COMMIT") == "ERR not_saved"
    expect send("bo", "LINES hub") == original_hub

    set_disk_fault(:ok)
    send_all("ann", ["COMMIT"])
    expect send("bo", "LINES hub") == "OK 0"
  })
}

test "whatever fails, a change is saved whole or not at all, and a confirmed one is kept" {
  with_two_products(() => {
    send_all("ann", ["BEGIN 2027-01-01", "CLEAR hub 10", "SET spoke 10 screw 1"])
    reply = simulate(() => send("ann", "COMMIT"))

    (hub, spoke) = (send("bo", "LINES hub"), send("bo", "LINES spoke"))
    was_saved = hub == "OK 0" and spoke == rows(["spoke 10 screw 1 2027-01-01 9999-12-31"])
    was_dropped = hub == original_hub and spoke == "OK 0"
    expect (was_saved and reply != "ERR not_saved") or (was_dropped and not reply.starts_with("OK"))
  })
}

// ## Slips

test "a mistyped command keeps the draft and the cursors, and holds up the commit until RESUME" {
  with_bike(() => {
    send_all("ann", ["BEGIN 2027-03-01", "SET bike 10 rivet 6", "EXPAND bike 2027-03-01"])
    expect send("ann", "STE bike 20 bolt 1") == "ERR unknown"
    expect send("ann", "NEXT 1") == rows(["1 10 rivet 6 6 leaf"])
    expect send("ann", "CHECK") == "ERR incomplete"
    expect send("ann", "COMMIT") == "ERR incomplete"

    expect send("ann", "SET bike 20 bolt 1") == "OK 0"
    expect send("ann", "RESUME") == "OK"
    expect send("ann", "COMMIT") == rows(["bike 2027-03-01"])
    expect send("ann", "TOTALS bike 2027-03-01") == rows(["bolt 1", "rivet 6"])
    expect send("ann", "TOTALS bike 2027-02-28") == rows(["bolt 8", "wheel 2"])
  })
}

test "a script with a mistyped DATES can't commit its edits on the wrong days" {
  with_bike(() => {
    expect send("ann", "BEGIN 2027-03-01\nDATSE 2027-06-01\nSET bike 10 rivet 6\nCOMMIT")
      == "OK\nERR unknown\nOK 1\nbike 10 wheel 2 2027-03-01 9999-12-31\nERR incomplete"
    send_all("ann", ["ABORT"])
    expect send("ann", "TOTALS bike 2027-03-01") == rows(["bolt 8", "wheel 2"])
  })
}

test "a mistyped COMMIT doesn't let its change be saved with the next one" {
  with_bike(() => {
    send_all("ann", ["BEGIN 2027-03-01", "SET bike 10 rivet 6"])
    expect send("ann", "COMIT") == "ERR unknown"
    expect send("ann", "BEGIN 2027-06-01") == "ERR in_session"
    expect send("ann", "SET bike 20 bolt 1") == "OK 0"
    expect send("ann", "COMMIT") == "ERR incomplete"
    send_all("ann", ["ABORT"])
    expect send("ann", "TOTALS bike 2027-06-01") == rows(["bolt 8", "wheel 2"])
  })
}

test "a mistyped command outside a session keeps the cursors, and doesn't hold up a later one" {
  with_bike(() => {
    expect send("ann", "EXPAND bike 2027-01-01") == "OK 1"
    expect send("ann", "NXET 1") == "ERR unknown"
    expect send("ann", "NEXT 1") == rows(["1 10 wheel 2 2 branch", "2 10 bolt 4 8 leaf"])
    send_all("ann", ["BEGIN 2027-03-01", "SET bike 10 rivet 6"])
    expect send("ann", "COMMIT") == rows(["bike 2027-03-01"])
  })
}

test "a client of another protocol is closed, even if its first word is one of our commands" {
  with_bike(() => {
    for (lines, errors) in [
      ("HELLO", "ERR unknown\n"),
      ("SET key value\nPING", "ERR usage SET assembly position part quantity\nERR unknown\n"),
    ] {
      reply = write_bytes("stranger", "{lines}\nADD stray part\n", 5s)
      expect reply.bytes() == errors
      expect reply.is_closed()
      close("stranger")
    }

    expect send("ann", "PARTS") == rows(["bike product", "bolt part", "rivet part", "wheel part"])
  })
}

test "after one OK, no unknown line closes the connection, but one that's too long does" {
  with_server(() => {
    expect send("ann", "PARTS") == "OK 0"
    for line in ["HELLO", "POST / HTTP/1.1", "Host: bom", "SÉT", "x".repeat(1_024)] {
      expect send("ann", line) == "ERR unknown"
    }

    expect write_bytes("ann", [0xff, 0, '\n'], 5s).bytes() == "ERR unknown\n"

    reply = write_bytes("ann", "{"x".repeat(1_025)}\nADD wheel part\n", 5s)
    expect reply.bytes() == "ERR too_long\n"
    expect reply.is_closed()
    expect send("bo", "PARTS") == "OK 0"
  })
}

test "only a RESUME that's accepted after the slip, on its own connection, releases the commit" {
  with_bike(() => {
    send_all("ann", ["BEGIN 2027-03-01", "SET bike 10 rivet 6", "RESUME"])
    send_all("bo", ["BEGIN 2027-03-01", "SET bike 20 bolt 1"])
    expect send("ann", "RESMUE\nRESUME now") == "ERR unknown\nERR usage RESUME"
    if each(true, false) { send_all("bo", ["RESUME"]) }

    replies = simulate(only: [], () => tasks.map(["ann", "bo"], name => send(name, "COMMIT")))
    expect replies == ["ERR incomplete", rows(["bike 2027-03-01"])]
    expect send("cy", "TOTALS bike 2027-03-01") == rows(["bolt 9", "wheel 2"])
  })
}

test "a slip in an aborted session doesn't hold up the next one" {
  with_bike(() => {
    expect send("ann", "BEGIN 2027-03-01\nSTE bike 20 bolt 1\nABORT") == "OK\nERR unknown\nOK"
    send_all("ann", ["BEGIN 2027-03-01", "SET bike 10 rivet 6", "COMMIT"])
  })
}

test "a script whose new name is taken can't commit its edits to someone else's part" {
  with_bike(() => {
    send_all("ann", ["BEGIN 2027-03-01"])
    expect send("ann", "ADD bolt part") == "ERR exists bolt"
    expect send("ann", "SET bolt 10 rivet 2") == "OK 0"
    expect send("ann", "COMMIT") == "ERR incomplete"
    send_all("ann", ["ABORT"])
    expect send("ann", "TOTALS bike 2027-03-01") == rows(["bolt 8", "wheel 2"])
  })
}

test "a refused MARK holds up the commit until RESUME, and a refused read doesn't" {
  with_bike(() => {
    send_all("ann", ["BEGIN 2027-03-01"])
    expect send("ann", "MARK trike product") == "ERR no_part trike"
    send_all("ann", ["SET bike 10 rivet 6"])
    expect send("ann", "CHECK") == "ERR incomplete"
    expect send("ann", "RESUME") == "OK"
    expect send("ann", "TOTALS trike 2027-03-01") == "ERR no_part trike"
    expect send("ann", "COMMIT") == rows(["bike 2027-03-01"])
  })
}

test "an ADD that's refused before BEGIN holds up nothing" {
  with_bike(() => {
    expect send("ann", "ADD bolt part") == "ERR exists bolt"
    send_all("ann", ["BEGIN 2027-03-01", "SET bike 10 rivet 6"])
    expect send("ann", "COMMIT") == rows(["bike 2027-03-01"])
  })
}

test "an ADD or a MARK that can't be saved holds up the commit, even after it's sent again" {
  with_bike(() => {
    request = each("ADD nut part", "MARK rivet product")
    send_all("ann", ["BEGIN 2027-03-01", "SET bike 10 rivet 6"])
    set_disk_fault(:full)
    expect send("ann", request) == "ERR not_saved"

    set_disk_fault(:ok)
    expect send("ann", request) == "OK"
    expect send("ann", "COMMIT") == "ERR incomplete"
    expect send("bo", "TOTALS bike 2027-03-01") == rows(["bolt 8", "wheel 2"])
    send_all("ann", ["RESUME", "COMMIT"])
  })
}

test "an ADD or a MARK that succeeds is saved at once, even if the change is held up and aborted" {
  with_bike(() => {
    expect send("ann", "BEGIN 2027-03-01\nADD nut") == "OK\nERR usage ADD name product|part"
    send_all("ann", ["ADD nut part", "MARK rivet product", "ABORT"])
    expect send("bo", "PARTS")
      == rows(["bike product", "bolt part", "nut part", "rivet product", "wheel part"])
  })
}

test "when scripts add and fill the same new assembly at once, only the one that added it commits" {
  with_bike(() => {
    for at in 1..=3 { send_all("script-{at}", ["BEGIN 2027-03-01"]) }
    replies = simulate(only: [], () => tasks.map([1, 2, 3], at => {
      script = ["ADD rack part", "SET rack {at} bolt 2", "COMMIT"]
      script.map(request => send("script-{at}", request)).join("\n")
    }))

    expect replies.count(reply => reply == "ERR exists rack\nOK 0\nERR incomplete") == 2
    winner = replies.find("OK\nOK 0\nOK 0") else panic("one of them commits")
    expect send("cy", "LINES rack") == rows(["rack {winner + 1} bolt 2 2027-03-01 9999-12-31"])
  })
}

test "whatever fails, a script's edits aren't saved without its ADD" {
  with_bike(() => {
    send_all("ann", ["BEGIN 2027-03-01", "SET bike 10 rivet 6"])
    _ = simulate(() => send("ann", "ADD nut part\nCOMMIT"))

    is_unchanged = send("bo", "TOTALS bike 2027-03-01") == rows(["bolt 8", "wheel 2"])
    has_nut = send("bo", "PARTS bolt") == rows(["nut part", "rivet part", "wheel part"])
    expect is_unchanged or has_nut
  })
}

// ## Cycles

test "an assembly can't contain itself, directly or through others" {
  with_two_products(() => {
    send_all("ann", ["BEGIN 2027-03-01", "SET hub 20 hub 1"])
    expect send("ann", "COMMIT") == "ERR cycle 2027-03-01 hub"
    send_all("ann", ["SET hub 20 bike 1"])
    expect send("ann", "COMMIT") == "ERR cycle 2027-03-01 hub bike wheel"
    expect send("bo", "LINES hub") == original_hub
  })
}

test "a cycle with a change that's scheduled for years later is refused, and can be mended" {
  with_two_products(() => {
    send_all("bo", ["BEGIN 2040-02-29 2040-02-29", "SET hub 20 screw 1", "COMMIT"])
    send_all("ann", ["BEGIN 2027-03-01", "SET screw 10 wheel 1"])
    expect send("ann", "COMMIT") == "ERR cycle 2040-02-29 wheel hub screw"
    send_all("ann", ["DATES 2040-02-29 2040-02-29", "CLEAR screw 10", "COMMIT"])
  })
}

test "one change can turn an assembly inside out" {
  with_two_products(() => {
    send_all("ann", ["BEGIN 2027-03-01", "SET hub 20 wheel 1", "CLEAR wheel 10", "COMMIT"])
  })
}

test "when three engineers each commit a third of a cycle at once, one is refused" {
  with_two_products(() => {
    ring = ["bolt", "screw", "spoke"]
    for at, part in ring {
      send_all(part, ["BEGIN 203{at}-01-01", "SET {part} 10 {ring[(at + 1) % 3]} 1"])
    }

    replies = simulate(only: [], () => tasks.map(ring, part => send(part, "COMMIT")))
    expect replies.count(reply => reply.starts_with("OK")) == 2
    expect replies.count(reply => reply.starts_with("ERR cycle 2032-01-01")) == 1
  })
}

// ## Replacing a part everywhere

test "a replacement reaches every use in its period, and keeps scheduled quantities" {
  with_two_products(() => {
    send_all("bo", ["BEGIN 2027-06-01", "SET hub 10 bolt 8", "COMMIT"])
    send_all("ann", ["BEGIN 2027-03-01 2027-12-31"])
    expect send("ann", "REPLACE bolt screw") == rows([
      "bike 20 bolt 5 2027-03-01 2027-12-31",
      "hub 10 bolt 4 2027-03-01 2027-05-31",
      "hub 10 bolt 8 2027-06-01 2027-12-31",
    ])

    send_all("ann", ["COMMIT"])
    expect send("bo", "LINES hub") == rows([
      "hub 10 bolt 4 2027-01-01 2027-02-28",
      "hub 10 screw 4 2027-03-01 2027-05-31",
      "hub 10 screw 8 2027-06-01 2027-12-31",
      "hub 10 bolt 8 2028-01-01 9999-12-31",
    ])
  })
}

test "a replacement is refused if someone has used the old part meanwhile" {
  with_two_products(() => {
    send_all("ann", ["BEGIN 2027-03-01", "REPLACE bolt screw"])
    send_all("bo", ["BEGIN 2029-01-01", "SET trike 20 bolt 7", "COMMIT"])
    expect send("ann", "COMMIT") == "ERR conflict trike 20 2029-01-01"
  })
}

test "a change can make an exception to its own replacement" {
  with_two_products(() => {
    send_all("ann", ["BEGIN 2027-03-01", "REPLACE bolt screw", "SET hub 10 bolt 4", "COMMIT"])
    expect send("ann", "LINES hub") == original_hub
  })
}

test "a replacement that a quota refuses partway leaves the draft as it was" {
  with_two_products(() => {
    fill_hub = List.filled_by(199, n => "DATES {2100 + n}-01-01\nSET hub 10 bolt {n + 10}")
    expect not send("ann", "BEGIN 2027-03-01\n{fill_hub.join("\n")}").contains("ERR")
    send_all("ann", ["DATES 2027-03-01"])
    expect send("ann", "REPLACE bolt screw") == "ERR full position"
    expect send("ann", "LINES bike 10") == rows(["bike 20 bolt 5 2027-01-01 9999-12-31"])
  })
}

test "a replacement that wouldn't fit partway is refused at once, and not by its commit" {
  with_two_products(() => {
    // The position is full. Splitting its first line takes an entry, and its last line frees one.
    fill_hub = List.filled_by(198, n => "DATES {2100 + n}-01-01\nSET hub 10 screw {n + 10}")
    expect not send("bo", "BEGIN 2027-03-01\n{fill_hub.join("\n")}").contains("ERR")
    send_all("bo", ["DATES 2400-01-01", "SET hub 10 bolt 207", "COMMIT"])

    send_all("ann", ["BEGIN 2027-03-01"])
    expect send("ann", "REPLACE bolt screw") == "ERR full position"
    expect send("ann", "SHOW") == "OK 0"
  })
}

test "a replacement can change every line of a position that's full" {
  with_two_products(() => {
    fill_hub = List.filled_by(199, n => "DATES {2100 + n}-01-01\nSET hub 10 bolt {n + 10}")
    expect not send("bo", "BEGIN 2027-03-01\n{fill_hub.join("\n")}\nCOMMIT").contains("ERR")
    original = send("bo", "LINES hub")

    send_all("ann", ["BEGIN 2027-01-01", "REPLACE bolt screw", "COMMIT"])
    expect send("bo", "LINES hub") == original.replace("bolt", "screw")
  })
}

test "a replacement needs two different parts that exist" {
  with_two_products(() => {
    send_all("ann", ["BEGIN 2027-03-01"])
    expect send("ann", "REPLACE blot screw") == "ERR no_part blot"
    expect send("ann", "REPLACE screw blot") == "ERR no_part blot"
    expect send("ann", "REPLACE bolt bolt") == "ERR usage REPLACE old-part new-part"
  })
}

// ## Totals

test "totals add up a shared part, as of the build date" {
  with_two_products(() => {
    send_all("ann", ["BEGIN 2027-03-01", "SET hub 10 screw 6", "COMMIT"])
    expect send("bo", "TOTALS bike 2026-12-31") == "OK 0"
    expect send("bo", "TOTALS bike 2027-02-28") == rows(["bolt 13", "hub 2", "spoke 64", "wheel 2"])
    expect send("bo", "TOTALS bike 2027-03-01 10")
      == rows(["bolt 50", "hub 20", "screw 120", "spoke 640", "wheel 20"])
    expect send("bo", "TOTALS car 2027-03-01") == "ERR no_part car"
  })
}

test "a draft with a cycle has no totals" {
  with_two_products(() => {
    send_all("ann", ["BEGIN 2027-03-01", "SET hub 20 wheel 1"])
    expect send("ann", "TOTALS bike 2027-04-01") == "ERR cycle 2027-04-01 wheel hub"
  })
}

// ## Cursors

test "an expansion multiplies quantities down each path" {
  with_two_products(() => {
    expect send("ann", "EXPAND bike 2027-01-01 10") == "OK 1"
    expect send("ann", "NEXT 1 2") == rows(["1 10 wheel 2 20 branch", "2 10 hub 1 20 branch"])
    expect send("ann", "NEXT 1")
      == rows(["3 10 bolt 4 80 leaf", "2 20 spoke 32 640 leaf", "1 20 bolt 5 50 leaf"])
    expect send("ann", "NEXT 1") == "OK 0"
  })
}

test "a where-used cursor climbs every path" {
  with_two_products(() => {
    expect send("ann", "USED bolt 2027-01-01") == "OK 1"
    expect send("ann", "NEXT 1") == rows([
      "1 20 bike 5 5 leaf",
      "1 10 hub 4 4 branch",
      "2 10 wheel 1 4 branch",
      "3 10 bike 2 8 leaf",
      "3 10 trike 3 12 leaf",
    ])
  })
}

test "a skip leaves out one branch, even if it's sent twice" {
  with_two_products(() => {
    (rows_read, skip, rest) = each(
      (1, "SKIP 1", rows(["1 20 bolt 5 5 leaf"])),
      (2, "SKIP 1", rows(["2 20 spoke 32 64 leaf", "1 20 bolt 5 5 leaf"])),
      (3, "SKIP 1", rows(["2 20 spoke 32 64 leaf", "1 20 bolt 5 5 leaf"])),
      (3, "SKIP 1 1", rows(["1 20 bolt 5 5 leaf"])),
    )
    send_all("ann", ["EXPAND bike 2027-01-01", "NEXT 1 {rows_read}", skip, skip])
    expect send("ann", "SKIP 1 4") == "ERR bad level"
    expect send("ann", "NEXT 1") == rest
  })
}

test "a cursor doesn't see a change that's committed while it's open" {
  with_two_products(() => {
    send_all("ann", ["EXPAND bike 2027-06-01", "NEXT 1 1"])
    send_all(each("ann", "bo"), ["BEGIN 2027-03-01", "REPLACE bolt screw", "COMMIT"])
    expect send("ann", "NEXT 1 2") == rows(["2 10 hub 1 2 branch", "3 10 bolt 4 8 leaf"])
  })
}

test "a cursor in a session shows the draft as it was, and stops at a cycle" {
  with_two_products(() => {
    send_all("ann", ["BEGIN 2027-03-01", "SET hub 10 wheel 1", "EXPAND wheel 2027-03-01"])
    send_all("ann", ["CLEAR hub 10", "ABORT"])
    expect send("ann", "NEXT 1")
      == rows(["1 10 hub 1 1 branch", "2 10 wheel 1 1 cycle", "1 20 spoke 32 32 leaf"])
  })
}

test "each cursor keeps the draft as it was, however many edits come before and after it" {
  with_two_products(() => {
    send_all("ann", ["BEGIN 2027-03-01"])
    sizes = [150, 300, 301, 600]
    for size in sizes {
      edits = List.filled_by(size, n => "SET spoke {n + 1} screw {size}")
      expect not send("ann", "{edits.join("\n")}\nEXPAND spoke 2027-03-01").contains("ERR")
    }

    send_all("ann", ["REPLACE screw bolt", "COMMIT"])
    for at, size in sizes {
      listed = List.filled_by(size, n => "1 {n + 1} screw {size} {size} leaf")
      expect send("ann", "NEXT {at + 1} 1000") == "OK {size}\n{listed.join("\n")}"
    }
  })
}

test "a connection has its own cursors, and only so many" {
  with_two_products(() => {
    expect send("ann", "USED nut 2027-01-01") == "ERR no_part nut"
    for id in 1..=16 { expect send("ann", "USED bolt 2027-01-01") == "OK {id}" }
    expect send("ann", "USED bolt 2027-01-01") == "ERR full cursors"
    expect send("ann", "NEXT 1 {each(0, 1001)}") == "ERR bad rows"
    expect send("bo", "NEXT 1") == "ERR no_cursor"

    expect send("ann", "CLOSE 1\nCLOSE 1") == "OK\nERR no_cursor"
    expect send("ann", "USED bolt 2027-01-01") == "OK 17"
  })
}

test "a quantity that's too large is reported, and never shown wrong" {
  with_two_products(() => {
    send_all("ann", ["BEGIN 2027-01-01"])
    for line in ["trike 10 wheel", "wheel 10 hub", "hub 10 bolt", "bolt 10 screw"] {
      send_all("ann", ["SET {line} 1000000000"])
    }

    expect send("ann", "TOTALS trike 2027-01-01 171") == "ERR overflow"
    expect send("ann", "TOTALS trike 2027-01-01 170").contains("\nscrew 170{"0".repeat(36)}\n")
    send_all("ann", ["EXPAND trike 2027-01-01 171", "NEXT 1 3"])
    expect send("ann", "NEXT 1")
      == rows(["4 10 screw 1000000000 overflow leaf", "2 20 spoke 32 5472000000000 leaf"])
  })
}

// ## Affected products

test "CHECK saves nothing, and COMMIT names the products that are affected by then" {
  with_two_products(() => {
    send_all("ann", ["BEGIN 2027-03-01", "SET hub 10 screw 4"])
    expect send("ann", "CHECK") == rows(["bike 2027-03-01", "trike 2027-03-01"])
    expect send("bo", "LINES hub") == original_hub

    send_all("bo", ["ADD cart product", "BEGIN 2030-01-01", "SET cart 10 wheel 4", "COMMIT"])
    expect send("ann", "COMMIT") == rows(["bike 2027-03-01", "cart 2030-01-01", "trike 2027-03-01"])
  })
}

test "a product isn't affected unless its whole path is in effect on one day" {
  with_two_products(() => {
    send_all("ann", ["BEGIN 2027-06-01", "CLEAR trike 10", "SET hub 20 screw 1", "COMMIT"])
    expect send("ann", "PRODUCTS screw 2027-01-01") == rows(["bike 2027-06-01"])
    expect send("ann", "PRODUCTS screw 2027-01-01 2027-05-31") == "OK 0"
  })
}

test "a product inside another is affected, and so is the outer one" {
  with_two_products(() => {
    send_all("ann", ["MARK wheel product", "BEGIN 2027-03-01", "SET wheel 20 spoke 36"])
    expect send("ann", "COMMIT")
      == rows(["bike 2027-03-01", "trike 2027-03-01", "wheel 2027-03-01"])
  })
}

test "an edit that's undone affects nothing" {
  with_two_products(() => {
    send_all("ann", ["BEGIN 2027-03-01", "CLEAR hub 10", "SET hub 10 bolt 4"])
    expect send("ann", "COMMIT") == "OK 0"
  })
}

// ## Named changes

test "a bare SHOW lists the session's net effect, in order, and joins adjoining days" {
  with_two_products(() => {
    expect send("ann", "SHOW") == "ERR no_session"
    send_all("ann", ["BEGIN 2027-03-01 2027-03-31"])
    expect send("ann", "SHOW") == "OK 0"

    send_all("ann", ["SET wheel 100 bolt 1", "CLEAR wheel 20", "SET bike 20 bolt 5"])
    send_all("ann", ["REPLACE hub screw", "DATES 2027-04-01", "CLEAR wheel 20"])
    send_all("ann", ["DATES 2027-03-10 2027-03-19", "SET wheel 10 hub 1"])
    send_all("bo", ["BEGIN 2027-03-01", "CLEAR wheel 20", "CLEAR trike 10", "COMMIT"])
    expect send("ann", "SHOW") == rows([
      "wheel 10 hub 1 screw 1 2027-03-01 2027-03-09",
      "wheel 10 hub 1 screw 1 2027-03-20 2027-03-31",
      "wheel 20 spoke 32 - 0 2027-03-01 9999-12-31",
      "wheel 100 - 0 bolt 1 2027-03-01 2027-03-31",
    ])
  })
}

test "a named change leaves a record, which survives a power failure" {
  with_named_change(() => {
    if each(true, false) {
      power_loss()
      start([])
    }

    expect send("ann", "CHANGES") == rows(["ECO-1 2027-03-01 active"])
    expect send("ann", "SHOW ECO-1") == rivets_from("2027-03-01")
    expect send("ann", "CHANGES ECO-1") == "OK 0"
    expect send("ann", "SHOW bolt") == "ERR no_change bolt"
    for request in ["SHOW", "NAME ECO-2", "CANCEL ECO-1"] {
      expect send("ann", request) == "ERR no_session"
    }
  })
}

test "the last name that's accepted counts, and it may be a part's name too" {
  with_named_change(() => {
    send_all("ann", ["BEGIN 2027-12-01", "NAME ECO-2", "CLEAR bike 30", "NAME bolt"])
    (request, refusal) = each(
      ("NAME ECO-1", "ERR exists ECO-1"),
      ("NAME ECO#3", "ERR bad name"),
      ("NAME ECO 3", "ERR usage NAME name"),
    )
    expect send("ann", request) == refusal
    expect send("ann", "COMMIT") == "ERR incomplete"
    send_all("ann", ["RESUME", "COMMIT", "ADD ECO-1 part"])
    expect send("bo", "CHANGES") == rows(["ECO-1 2027-03-01 active", "bolt 2027-12-01 active"])
  })
}

test "a named change that alters nothing is refused, and a refused read doesn't hold it up" {
  with_named_change(() => {
    send_all("ann", ["BEGIN 2027-12-01", "NAME ECO-2", "SET bike 30 rivet 1"])
    expect send("ann", "SHOW ECO-2") == "ERR no_change ECO-2"
    expect send("ann", "CHANGES ECO#2") == "ERR bad name"
    expect send("ann", "CHECK\nCOMMIT") == "ERR empty\nERR empty"
    send_all("ann", ["CLEAR bike 30", "COMMIT"])
  })
}

test "a session sees the records as at its BEGIN, so only its commit finds a name newly taken" {
  with_named_change(() => {
    send_all("bo", ["BEGIN 2027-12-01", "SET trike 40 screw 1"])
    send_all("ann", ["BEGIN 2027-12-01", "NAME ECO-2", "SET bike 40 screw 1", "COMMIT"])
    expect send("bo", "CHANGES ECO-1\nSHOW ECO-2") == "OK 0\nERR no_change ECO-2"
    expect send("bo", "NAME ECO-2") == "OK"
    expect send("bo", "CHECK\nCOMMIT") == "ERR exists ECO-2\nERR exists ECO-2"
    expect send("bo", "NAME ECO-3") == "OK"
    expect send("bo", "COMMIT") == rows(["trike 2027-12-01"])
  })
}

test "when two engineers commit under one name at once, only one succeeds" {
  with_named_change(() => {
    products = ["bike", "trike"]
    for name in products {
      send_all(name, ["BEGIN 2027-12-01", "NAME ECO-2", "SET {name} 40 screw 1"])
    }

    replies = simulate(only: [], () => tasks.map(products, name => send(name, "COMMIT")))
    loser = replies.find("ERR exists ECO-2") else panic("one of them is refused")
    winner = products[1 - loser]
    expect send("cy", "SHOW ECO-2") == rows(["{winner} 40 - 0 screw 1 2027-12-01 9999-12-31"])
    expect send("cy", "PRODUCTS screw 2027-01-01") == rows(["{winner} 2027-12-01"])
  })
}

test "whatever fails, a record and its edits are saved together" {
  with_named_change(() => {
    send_all("ann", ["BEGIN 2027-01-01", "NAME ECO-2", "CLEAR trike 10"])
    reply = simulate(() => send("ann", "COMMIT"))

    found = send("bo", "CHANGES ECO-1\nSHOW ECO-2\nLINES trike")
    was_saved = found
      == [
        rows(["ECO-2 2027-01-01 active"]),
        rows(["trike 10 wheel 3 - 0 2027-01-01 9999-12-31"]),
        "OK 0",
      ].join("\n")
    was_dropped = found == "OK 0\nERR no_change ECO-2\nOK 1\ntrike 10 wheel 3 2027-01-01 9999-12-31"
    expect (was_saved and reply != "ERR not_saved") or (was_dropped and not reply.starts_with("OK"))
  })
}

// ## Cancelling and moving

const screws_from_june: List<Str> = [
  "BEGIN 2027-06-01",
  "NAME ECO-2",
  "SET hub 10 screw 4",
  "COMMIT",
]

test "a change that a later one builds on can be cancelled only after that one is" {
  with_named_change(() => {
    send_all("bo", screws_from_june)
    send_all("ann", ["BEGIN 2027-12-01"])
    for request in ["CANCEL ECO-1", "MOVE ECO-1 2027-07-01"] {
      expect send("ann", request) == "ERR conflict hub 10 2027-06-01"
    }

    expect send("ann", "SHOW") == "OK 0"

    expect send("ann", "CANCEL ECO-2") == rows(["hub 10 screw 4 2027-06-01 9999-12-31"])
    expect send("ann", "CANCEL ECO-1")
      == rows(["bike 20 rivet 5 2027-03-01 9999-12-31", "hub 10 rivet 4 2027-03-01 9999-12-31"])
    expect send("ann", "SHOW") == rows([
      "bike 20 rivet 5 bolt 5 2027-03-01 9999-12-31",
      "hub 10 rivet 4 bolt 4 2027-03-01 2027-05-31",
      "hub 10 screw 4 bolt 4 2027-06-01 9999-12-31",
    ])
    expect send("ann", "COMMIT") == "ERR incomplete"
    send_all("ann", ["RESUME", "COMMIT"])

    expect send("ann", "LINES hub") == rows(["hub 10 bolt 4 2027-01-01 9999-12-31"])
    expect send("ann", "CHANGES")
      == rows(["ECO-1 2027-03-01 cancelled", "ECO-2 2027-06-01 cancelled"])
    expect send("ann", "SHOW ECO-1") == rivets_from("2027-03-01")

    send_all("ann", ["BEGIN 2027-12-01"])
    expect send("ann", "CANCEL ECO-1") == "ERR cancelled ECO-1"
    expect send("ann", "MOVE ECO-1 2027-04-01") == "ERR cancelled ECO-1"
    expect send("ann", "CANCEL ECO-3") == "ERR no_change ECO-3"
    expect send("ann", "NAME ECO-1") == "ERR exists ECO-1"
  })
}

test "a cancel that would make a cycle is refused, and the change stays active" {
  with_named_change(() => {
    send_all("bo", ["BEGIN 2027-05-01", "NAME ECO-2", "CLEAR trike 10", "COMMIT"])
    expect send("bo", "SHOW ECO-2") == rows(["trike 10 wheel 3 - 0 2027-05-01 9999-12-31"])
    send_all("bo", ["BEGIN 2027-08-01", "SET wheel 30 trike 1", "COMMIT"])

    send_all("ann", ["BEGIN 2027-12-01"])
    expect send("ann", "CANCEL ECO-2") == "OK 0"
    expect send("ann", "COMMIT") == "ERR cycle 2027-08-01 wheel trike"
    send_all("ann", ["ABORT"])
    expect send("ann", "CHANGES ECO-1") == rows(["ECO-2 2027-05-01 active"])
  })
}

test "a cancel takes out the change's contents whoever put them there, and nothing else" {
  with_named_change(() => {
    send_all("ann", ["BEGIN 2027-12-01", "CANCEL ECO-1"])
    send_all("bo", ["BEGIN 2030-01-01", "SET hub 10 rivet 5", "COMMIT"])
    expect send("ann", "COMMIT") == "ERR conflict hub 10 2030-01-01"

    send_all("bo", ["BEGIN 2030-01-01", "SET hub 10 rivet 4", "COMMIT"])
    expect send("ann", "COMMIT") == rows(["bike 2027-03-01", "trike 2027-03-01"])
    expect send("ann", "TOTALS bike 2030-01-01")
      == rows(["bolt 13", "hub 2", "rivet 1", "spoke 64", "wheel 2"])
  })
}

test "a session can't both have a name and cancel or move, even to the same day" {
  with_named_change(() => {
    send_all("ann", ["BEGIN 2027-12-01", "NAME ECO-2", "SET bike 30 rivet 1"])
    expect send("ann", "SHOW ECO-2\nCOMMIT") == "ERR no_change ECO-2\nERR empty"
    expect send("ann", each("CANCEL ECO-1", "MOVE ECO-1 2027-03-01")) == "ERR mixed"
    expect send("ann", "COMMIT") == "ERR incomplete"

    send_all("ann", ["ABORT", "BEGIN 2027-12-01"])
    expect send("ann", "MOVE ECO-1 2027-03-01") == "OK 0"
    expect send("ann", "NAME ECO-2") == "ERR mixed"

    send_all("ann", ["ABORT", "BEGIN 2027-12-01", "CANCEL ECO-1"])
    expect send("ann", "NAME ECO-2") == "ERR mixed"
    expect send("ann", "COMMIT") == "ERR incomplete"
  })
}

test "when two engineers cancel one change at once, the second is told that it's stale" {
  with_named_change(() => {
    for name in ["ann", "bo"] { send_all(name, ["BEGIN 2027-12-01", "CANCEL ECO-1"]) }
    replies = simulate(only: [], () => tasks.map(["ann", "bo"], name => send(name, "COMMIT")))
    expect replies.sorted() == ["ERR stale ECO-1", rows(["bike 2027-03-01", "trike 2027-03-01"])]
  })
}

test "a change can be moved later, and then earlier" {
  with_named_change(() => {
    send_all("ann", ["BEGIN 2027-12-01"])
    expect send("ann", "MOVE ECO-1 2027-04-01")
      == rows(["bike 20 rivet 5 2027-03-01 2027-03-31", "hub 10 rivet 4 2027-03-01 2027-03-31"])
    expect send("ann", "CHANGES") == rows(["ECO-1 2027-04-01 active"])
    expect send("bo", "CHANGES") == rows(["ECO-1 2027-03-01 active"])
    expect send("ann", "COMMIT") == rows(["bike 2027-03-01", "trike 2027-03-01"])
    expect send("ann", "TOTALS bike 2027-03-31")
      == rows(["bolt 13", "hub 2", "rivet 1", "spoke 64", "wheel 2"])
    expect send("ann", "TOTALS bike 2027-04-01")
      == rows(["hub 2", "rivet 14", "spoke 64", "wheel 2"])

    send_all("ann", ["BEGIN 2027-12-01"])
    expect send("ann", "MOVE ECO-1 2026-12-01") == "ERR conflict bike 20 2026-12-01"
    expect send("ann", "MOVE ECO-1 2027-02-01")
      == rows(["bike 20 bolt 5 2027-02-01 2027-03-31", "hub 10 bolt 4 2027-02-01 2027-03-31"])
    expect send("ann", "COMMIT") == "ERR incomplete"
    send_all("ann", ["RESUME"])
    expect send("ann", "COMMIT") == rows(["bike 2027-02-01", "trike 2027-02-01"])
    expect send("ann", "SHOW ECO-1") == rivets_from("2027-02-01")
  })
}

test "a move leaves a later change to the same position alone" {
  with_named_change(() => {
    send_all("bo", screws_from_june)
    send_all("ann", ["BEGIN 2027-12-01", "MOVE ECO-1 2027-04-01", "COMMIT"])
    expect send("ann", "LINES hub") == rows([
      "hub 10 bolt 4 2027-01-01 2027-03-31",
      "hub 10 rivet 4 2027-04-01 2027-05-31",
      "hub 10 screw 4 2027-06-01 9999-12-31",
    ])
    expect send("ann", "SHOW ECO-1") == rivets_from("2027-04-01")
  })
}

test "a move extends just the rows on the first day, and drops whole rows that it passes" {
  with_named_change(() => {
    send_all("ann", ["BEGIN 2027-05-01 2027-05-15", "NAME DEV-1", "SET bike 40 screw 2"])
    send_all("ann", ["SET bike 30 rivet 1", "DATES 2027-05-16 2027-05-31", "SET bike 40 screw 2"])
    send_all("ann", ["DATES 2027-07-01 2027-07-31", "SET bike 40 screw 3", "COMMIT"])
    july = "bike 40 - 0 screw 3 2027-07-01 2027-07-31"
    expect send("ann", "SHOW DEV-1") == rows(["bike 40 - 0 screw 2 2027-05-01 2027-05-31", july])

    send_all("ann", ["BEGIN 2027-12-01"])
    expect send("ann", "MOVE DEV-1 2027-08-01") == "ERR bad date"
    expect send("ann", "MOVE DEV-1 2027-04-20") == "OK 0"
    expect send("ann", "SHOW") == rows(["bike 40 - 0 screw 2 2027-04-20 2027-04-30"])
    expect send("ann", "MOVE DEV-1 2027-06-15") == rows(["bike 40 screw 2 2027-04-20 2027-05-31"])
    send_all("ann", ["RESUME"])
    expect send("ann", "COMMIT") == rows(["bike 2027-05-01"])
    expect send("ann", "CHANGES") == rows(["DEV-1 2027-07-01 active", "ECO-1 2027-03-01 active"])
    expect send("ann", "SHOW DEV-1") == rows([july])
  })
}

test "a change can be moved to either end of the calendar, and still be cancelled" {
  with_named_change(() => {
    send_all("ann", ["BEGIN 2027-05-01", "NAME ECO-2", "SET trike 20 screw 1", "COMMIT"])
    for date in ["0000-01-01", "9999-12-31", "0000-01-01"] {
      send_all("ann", ["BEGIN 2027-12-01", "MOVE ECO-2 {date}", "COMMIT"])
      expect send("ann", "LINES trike 10") == rows(["trike 20 screw 1 {date} 9999-12-31"])
    }

    send_all("ann", ["BEGIN 2027-12-01", "CANCEL ECO-2", "COMMIT"])
    expect send("ann", "LINES trike 10") == "OK 0"
  })
}

test "a commit is refused if its record has been moved, or its name taken, since it began" {
  with_named_change(() => {
    send_all("ann", ["BEGIN 2027-12-01", "CANCEL ECO-1"])
    send_all("bo", ["BEGIN 2027-12-01", "MOVE ECO-1 2027-02-01", "COMMIT"])
    expect send("ann", "CHECK\nCOMMIT") == "ERR stale ECO-1\nERR stale ECO-1"
    send_all("ann", ["ABORT"])
    expect send("ann", "CHANGES") == rows(["ECO-1 2027-02-01 active"])

    send_all("ann", ["BEGIN 2027-12-01", "NAME ECO-2", "SET bike 40 screw 1"])
    send_all("bo", ["BEGIN 2027-12-01", "NAME ECO-2", "SET trike 40 screw 1"])
    send_all("ann", ["COMMIT"])
    expect send("bo", "COMMIT\nNAME ECO-3") == "ERR exists ECO-2\nOK"
    expect send("bo", "COMMIT") == rows(["trike 2027-12-01"])
  })
}

test "a record is stale after any commit that altered it, even if another has moved it back" {
  with_named_change(() => {
    send_all("ann", ["BEGIN 2027-12-01", each("CANCEL ECO-1", "MOVE ECO-1 2027-03-01")])
    send_all("bo", ["BEGIN 2027-12-01", "MOVE ECO-1 2027-03-01", "COMMIT"])
    send_all("bo", ["BEGIN 2027-12-01", "MOVE ECO-1 2027-04-01", "MOVE ECO-1 2027-03-01", "COMMIT"])
    send_all("ann", ["CHECK"])

    for date in ["2027-04-01", "2027-03-01"] {
      send_all("bo", ["BEGIN 2027-12-01", "MOVE ECO-1 {date}", "COMMIT"])
      expect send("ann", "COMMIT") == "ERR stale ECO-1"
    }
  })
}

test "a record is stale if a commit has dropped a row, even though its first day is the same" {
  with_named_change(() => {
    send_all("bo", ["BEGIN 2027-05-01 2027-05-31", "NAME DEV-1", "SET bike 40 screw 2"])
    send_all("bo", ["DATES 2027-05-01", "SET trike 40 screw 2", "COMMIT"])
    send_all("ann", ["BEGIN 2027-12-01", "CANCEL DEV-1"])
    send_all("bo", ["BEGIN 2027-12-01", "MOVE DEV-1 2027-06-01", "MOVE DEV-1 2027-05-01", "COMMIT"])
    expect send("ann", "COMMIT") == "ERR stale DEV-1"
  })
}

test "whatever fails, a move or a cancel is saved together with its record" {
  with_named_change(() => {
    request = each("MOVE ECO-1 2027-04-01", "CANCEL ECO-1")
    reads = "CHANGES\nSHOW ECO-1\nLINES bike\nLINES hub"
    send_all("ann", ["BEGIN 2027-12-01", request])
    (saved, drafted) = (send("cy", reads), send("ann", reads))
    reply = simulate(() => send("ann", "COMMIT"))

    found = send("bo", reads)
    expect (found == drafted and reply != "ERR not_saved")
      or (found == saved and not reply.starts_with("OK"))
  })
}

test "a change to a full position can be cancelled, though its first row alone wouldn't fit" {
  with_named_change(() => {
    fill = List.filled_by(200, n => "DATES {2100 + n}-01-01\nSET trike 20 bolt {n + 1}")
    expect not send("ann", "BEGIN 2027-03-01\n{fill.join("\n")}\nCOMMIT").contains("ERR")
    original = send("ann", "LINES trike")

    // This frees one entry, and uses it again on a later day.
    send_all("ann", ["BEGIN 2101-01-01 2101-12-31", "NAME ECO-2", "SET trike 20 bolt 1"])
    send_all("ann", ["DATES 2400-01-01", "CLEAR trike 20", "COMMIT"])

    send_all("ann", ["BEGIN 2027-12-01"])
    expect send("ann", "MOVE ECO-2 2102-01-01") == "ERR full position"
    expect send("ann", "SHOW") == "OK 0"
    send_all("ann", ["RESUME", "CANCEL ECO-2", "COMMIT"])
    expect send("bo", "LINES trike") == original
  })
}

// ## Removing a part

const parts_with_rivet = "OK 4\nbike product\nbolt part\nrivet part\nwheel part"
const parts_without_rivet = "OK 3\nbike product\nbolt part\nwheel part"

test "a removed part stays gone after a power failure, and its name can be taken again" {
  with_bike(() => {
    expect send("ann", "REMOVE rivet") == "OK"
    expect send("ann", "PARTS") == parts_without_rivet

    power_loss()
    start([])
    expect send("bo", "PARTS") == parts_without_rivet
    for request in ["REMOVE rivet", "LINES rivet", "MARK rivet product"] {
      expect send("bo", request) == "ERR no_part rivet"
    }

    expect send("bo", "ADD rivet product") == "OK"
    expect send("bo", "LINES rivet") == "OK 0"
    expect send("bo", "REMOVE rivet") == "OK"
  })
}

test "a REMOVE that's refused removes nothing" {
  with_bike(() => {
    for name in ["bolt", "wheel", "bike"] {
      expect send("ann", "REMOVE {name}") == "ERR in_use {name}"
    }

    for request in ["REMOVE", "REMOVE rivet part"] {
      expect send("ann", request) == "ERR usage REMOVE name"
    }

    expect send("ann", "REMOVE rivét") == "ERR bad name"
    expect send("ann", "PARTS") == parts_with_rivet
    expect send("ann", "TOTALS bike 2027-01-01") == rows(["bolt 8", "wheel 2"])
  })
}

test "a part is in use while it's on a parts list for even one day" {
  with_bike(() => {
    send_all("ann", ["BEGIN 2030-01-01 2030-01-31", "SET bike 20 rivet 1", "COMMIT"])
    expect send("ann", "REMOVE rivet") == "ERR in_use rivet"
    send_all("ann", ["BEGIN 2030-01-02 2030-01-31", "CLEAR bike 20", "COMMIT"])
    expect send("ann", "REMOVE rivet") == "ERR in_use rivet"
    send_all("ann", ["BEGIN 2030-01-01 2030-01-01", "CLEAR bike 20", "COMMIT"])
    expect send("ann", "REMOVE rivet") == "OK"
  })
}

test "a part is in use while it has a parts list, even one that has ended" {
  with_bike(() => {
    send_all("ann", ["BEGIN 2020-01-01 2020-12-31", "SET rivet 10 bolt 1", "COMMIT"])
    expect send("ann", "REMOVE rivet") == "ERR in_use rivet"
    send_all("ann", ["BEGIN 2020-01-01 2020-12-31", "CLEAR rivet 10", "COMMIT"])
    expect send("ann", "REMOVE rivet") == "OK"
  })
}

test "a REMOVE in a session is refused, and holds up the commit until RESUME" {
  with_bike(() => {
    send_all("ann", ["BEGIN 2027-03-01", "SET bike 20 bolt 1"])
    for (request, refusal) in [
      ("REMOVE rivet", "ERR in_session"),
      ("REMOVE nothing", "ERR in_session"),
      ("REMOVE bolt", "ERR in_session"),
      ("REMOVE bike 10", "ERR usage REMOVE name"),
    ] {
      expect send("ann", request) == refusal
      expect send("ann", "COMMIT\nRESUME") == "ERR incomplete\nOK"
    }

    expect send("ann", "COMMIT") == rows(["bike 2027-03-01"])
    expect send("ann", "PARTS") == parts_with_rivet
  })
}

test "another's draft and cursor don't keep a part, and that draft can't be committed without it" {
  with_bike(() => {
    send_all("ann", ["BEGIN 2027-03-01", "SET bike 20 bolt 1", "SET bike 30 rivet 1"])
    send_all("ann", ["EXPAND bike 2027-03-01"])
    expect send("bo", "REMOVE rivet") == "OK"
    expect send("ann", "CHECK\nCOMMIT") == "ERR no_part rivet\nERR no_part rivet"
    expect send("ann", "NEXT 1") == rows([
      "1 10 wheel 2 2 branch",
      "2 10 bolt 4 8 leaf",
      "1 20 bolt 1 1 leaf",
      "1 30 rivet 1 1 leaf",
    ])

    send_all("ann", ["ABORT"])
    expect send("ann", "LINES bike") == rows(["bike 10 wheel 2 2027-01-01 9999-12-31"])
  })
}

test "a draft that needs a removed part can be committed once its own session adds the name again" {
  with_bike(() => {
    send_all("ann", ["BEGIN 2027-03-01"])
    send_all("ann", [each("SET rivet 10 bolt 1", "CLEAR rivet 10", "REPLACE bolt rivet")])
    send_all("bo", ["REMOVE rivet"])
    expect send("ann", "LINES rivet\nCOMMIT") == "ERR no_part rivet\nERR no_part rivet"
    send_all("bo", ["ADD rivet product"])
    expect send("ann", "COMMIT") == "ERR removed rivet"
    send_all("bo", ["REMOVE rivet"])
    send_all("ann", ["ADD rivet product", "COMMIT"])
  })
}

test "when a part is removed and put to use at once, just one of those succeeds" {
  with_bike(() => {
    send_all("ann", ["BEGIN 2027-03-01", each("SET bike 20 rivet 1", "SET rivet 10 bolt 1")])
    reads = "PARTS\nLINES bike\nLINES rivet"
    drafted = send("ann", reads)
    (committed, removed) = simulate(only: [], () => {
      tasks.all(() => send("ann", "COMMIT"), () => send("bo", "REMOVE rivet"))
    })

    if removed == "OK" {
      expect committed == "ERR no_part rivet"
      expect send("cy", "PARTS") == parts_without_rivet
      expect send("cy", "LINES bike 10") == "OK 0"
    } else {
      expect committed.starts_with("OK") and removed == "ERR in_use rivet"
      expect send("cy", reads) == drafted
    }
  })
}

test "whatever fails, a confirmed REMOVE is kept, and a refused one removes nothing" {
  with_bike(() => {
    reply = simulate(() => send("ann", "REMOVE rivet"))
    listed = send("bo", "PARTS")
    expect (listed == parts_without_rivet and reply != "ERR not_saved")
      or (listed == parts_with_rivet and reply != "OK")
  })
}

test "a part that a cancel would bring back is in use, so the change can still be cancelled" {
  with_bike(() => {
    (name, change) =
      each(("bolt", "REPLACE bolt rivet"), ("bolt", "CLEAR wheel 10"), ("bike", "CLEAR bike 10"))
    original = send("ann", "LINES bike\nLINES wheel")
    send_all("ann", ["BEGIN 2027-01-01", "NAME ECO-1", change, "COMMIT"])
    expect send("bo", "REMOVE {name}") == "ERR in_use {name}"

    send_all("ann", ["BEGIN 2027-12-01", "CANCEL ECO-1", "COMMIT"])
    expect send("ann", "LINES bike\nLINES wheel") == original

    // A cancelled record keeps nothing.
    send_all("ann", ["BEGIN 2027-01-01", change, "COMMIT"])
    expect send("bo", "REMOVE {name}") == "OK"
  })
}

test "a part that only a cancelled change used can be removed, and its record stays as it was" {
  with_bike(() => {
    send_all("ann", ["BEGIN 2027-03-01", "NAME ECO-1", "SET bike 20 rivet 1", "COMMIT"])
    send_all("ann", ["BEGIN 2027-12-01", "CANCEL ECO-1"])
    expect send("bo", "REMOVE rivet") == "ERR in_use rivet"
    send_all("ann", ["COMMIT"])
    expect send("bo", "REMOVE rivet") == "OK"
    expect send("bo", "SHOW ECO-1") == rows(["bike 20 - 0 rivet 1 2027-03-01 9999-12-31"])
  })
}

test "a move can't bring back a part that was taken off its list and then removed" {
  with_bike(() => {
    (slot, part) = each(("bike 20", "rivet"), ("rivet 10", "bolt"))
    send_all("bo", ["BEGIN 2027-03-01", "NAME ECO-1", "SET {slot} {part} 1", "COMMIT"])
    send_all("bo", ["BEGIN 2027-03-01", "CLEAR {slot}", "COMMIT"])
    send_all("ann", ["BEGIN 2027-12-01", "MOVE ECO-1 2027-02-01"])

    expect send("bo", "REMOVE rivet") == "OK"
    expect send("ann", "CHECK\nCOMMIT") == "ERR no_part rivet\nERR no_part rivet"
    expect send("bo", "BEGIN 2027-12-01\nMOVE ECO-1 2027-02-01") == "OK\nERR no_part rivet"
    expect send("bo", "CHANGES") == rows(["ECO-1 2027-03-01 active"])
  })
}

// ## A part in another's place

test "a draft can't fill a part that someone else has added in place of its own" {
  with_bike(() => {
    send_all("ann", ["BEGIN 2027-03-01", "ADD bracket part", "SET bracket 10 rivet 8"])
    send_all("bo", ["REMOVE bracket", "ADD bracket part"])
    send_all("bo", ["BEGIN 2027-01-01", "SET bike 20 bracket 1", "COMMIT"])
    expect send("ann", "CHECK\nCOMMIT") == "ERR removed bracket\nERR removed bracket"
    expect send("ann", "RESUME\nCOMMIT") == "OK\nERR removed bracket"
    send_all("ann", ["ABORT"])
    expect send("ann", "TOTALS bike 2027-03-01") == rows(["bolt 8", "bracket 1", "wheel 2"])
  })
}

test "a draft can't put in a part that someone else has added in place of the one it meant" {
  with_bike(() => {
    send_all("ann", ["BEGIN 2027-03-01", "SET bike 20 rivet 3"])
    send_all("bo", ["REMOVE rivet"])
    expect send("ann", "COMMIT") == "ERR no_part rivet"
    send_all("bo", ["ADD rivet part"])
    expect send("ann", "COMMIT") == "ERR removed rivet"
    send_all("bo", ["REMOVE rivet"])
    send_all("ann", ["ADD rivet part"])
    expect send("ann", "COMMIT") == rows(["bike 2027-03-01"])
  })
}

test "an edit means the part that had the name when it was made, even if that's then marked" {
  with_bike(() => {
    send_all("ann", ["BEGIN 2027-03-01"])
    send_all("bo", ["REMOVE rivet", "ADD rivet part"])
    send_all("ann", ["SET bike 20 rivet 3"])
    send_all("bo", ["MARK rivet product"])
    expect send("ann", "COMMIT") == rows(["bike 2027-03-01"])
  })
}

test "`removed` comes in its edit's turn, even among the rows of a move" {
  with_bike(() => {
    (position, refusal) = each((20, "ERR conflict bike 20 2027-02-01"), (40, "ERR removed rivet"))
    send_all("bo", ["BEGIN 2027-03-01", "NAME ECO-1", "SET bike 30 rivet 1"])
    send_all("bo", ["SET bike {position} bolt 1", "COMMIT"])
    send_all("ann", ["BEGIN 2027-12-01", "MOVE ECO-1 2027-02-01"])

    send_all("bo", ["BEGIN 2027-03-01", "CLEAR bike 30", "DATES 2027-02-01 2027-02-01"])
    send_all("bo", ["SET bike {position} bolt 2", "COMMIT", "REMOVE rivet", "ADD rivet part"])
    expect send("ann", "COMMIT") == refusal
  })
}

test "when two sessions add a removed part again at once, only the one that added it commits" {
  with_bike(() => {
    for at in 1..=2 {
      send_all("script-{at}", ["BEGIN 2027-03-01", "SET rivet {at} bolt 1"])
    }

    send_all("bo", ["REMOVE rivet"])
    replies = simulate(only: [], () => tasks.map([1, 2], at => {
      ["ADD rivet part", "RESUME", "COMMIT"].map(request => send("script-{at}", request)).join("\n")
    }))

    expect replies.sorted() == ["ERR exists rivet\nOK\nERR removed rivet", "OK\nOK\nOK 0"]
  })
}

test "a draft doesn't need a part that it only takes out" {
  with_bike(() => {
    send_all("ann", ["BEGIN 2027-03-01", "REPLACE bolt rivet"])
    send_all("bo", ["BEGIN 2027-01-01", "CLEAR wheel 10", "COMMIT", "REMOVE bolt", "ADD bolt part"])
    send_all("bo", ["BEGIN 2027-01-01", "SET wheel 10 bolt 4", "COMMIT"])
    expect send("ann", "COMMIT") == rows(["bike 2027-03-01"])
    expect send("ann", "TOTALS bike 2027-03-01") == rows(["rivet 8", "wheel 2"])
  })
}

test "a draft needs a part that it has put in, even if a later edit takes that out again" {
  with_bike(() => {
    send_all("ann", ["BEGIN 2027-03-01", "SET bike 20 rivet 3", "CLEAR bike 20"])
    expect send("ann", "SHOW") == "OK 0"
    send_all("bo", ["REMOVE rivet"])
    expect send("ann", "COMMIT") == "ERR no_part rivet"
    send_all("ann", ["ADD rivet part"])
    expect send("ann", "COMMIT") == "OK 0"
  })
}

test "a replacement that changed no line needs neither of its parts" {
  with_bike(() => {
    send_all("ann", ["BEGIN 2027-03-01"])
    expect send("ann", "REPLACE rivet bolt") == "OK 0"
    send_all("ann", ["SET bike 20 bolt 1"])
    send_all("bo", ["REMOVE rivet"])
    expect send("ann", "COMMIT") == rows(["bike 2027-03-01"])

    send_all("ann", ["ADD nut part", "ADD pin part", "BEGIN 2027-03-01", "REPLACE nut pin"])
    send_all("bo", ["REMOVE pin"])
    expect send("ann", "COMMIT") == "OK 0"
  })
}

test "moving a change later and then back doesn't restore the rows that were dropped" {
  with_bike(() => {
    send_all("ann", ["BEGIN 2027-05-01 2027-05-31", "NAME M", "SET bike 50 bolt 1"])
    send_all("ann", ["DATES 2027-07-01", "SET bike 60 rivet 1", "COMMIT", "BEGIN 2027-01-01"])
    expect send("ann", "MOVE M 2027-06-15") == rows(["bike 50 bolt 1 2027-05-01 2027-05-31"])
    expect send("ann", "MOVE M 2027-05-01") == "OK 0"
    expect send("ann", "COMMIT") == rows(["bike 2027-05-01"])
    expect send("ann", "SHOW M") == rows(["bike 60 - 0 rivet 1 2027-05-01 9999-12-31"])
  })
}

test "a record keeps a part in use, even if cancelling it would meet a conflict" {
  with_bike(() => {
    send_all("ann", ["BEGIN 2027-01-01", "NAME F", "REPLACE bolt rivet", "COMMIT"])
    send_all("ann", ["BEGIN 2027-01-01", "CLEAR wheel 10", "COMMIT"])
    expect send("ann", "PRODUCTS bolt 2027-01-01") == "OK 0"
    expect send("ann", "REMOVE bolt") == "ERR in_use bolt"
    send_all("ann", ["BEGIN 2027-01-01"])
    expect send("ann", "CANCEL F") == "ERR conflict wheel 10 2027-01-01"
  })
}

test "`stale` names the record that the session came to first, and `mixed` comes before `exists`" {
  with_bike(() => {
    send_all("ann", ["BEGIN 2027-03-01", "NAME E1", "SET bike 20 rivet 1", "COMMIT"])
    send_all("ann", ["BEGIN 2027-03-01", "NAME E2", "SET bike 30 rivet 1", "COMMIT"])
    send_all("ann", ["BEGIN 2027-01-01", "CANCEL E2", "CANCEL E1"])
    send_all("bo", ["BEGIN 2027-01-01", "MOVE E1 2027-04-01", "MOVE E2 2027-04-01", "COMMIT"])
    expect send("ann", "COMMIT") == "ERR stale E2"
    expect send("ann", "NAME E1") == "ERR mixed"
    expect send("ann", "COMMIT") == "ERR incomplete"
  })
}

test "a refused read or CLOSE holds up nothing, and only a command may be in either case" {
  with_bike(() => {
    send_all("ann", ["BEGIN 2027-03-01", "SET bike 20 rivet 3"])
    expect send("ann", "CLOSE wheel 10") == "ERR usage CLOSE cursor"
    expect send("ann", "CLOSE wheel") == "ERR bad cursor"
    expect send("ann", "lines Bike") == "ERR no_part Bike"
    expect send("ann", "commit") == rows(["bike 2027-03-01"])
  })
}
