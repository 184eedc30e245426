// Opening and closing connections, with the real main. The other scenes are in scenes/.
import server/scenarios { checkpoint, close, send_sigterm, set_disk_fault, write_bytes }
import ./scenes/fixtures { rows, send, with_bike, with_server }

with scenarios

test "a bad argument is explained, and the connection stays open" {
  with_server(() => {
    expect send("ann", "ADD wheel") == "ERR usage ADD name product|part"
    expect send("ann", "ADD whéel part") == "ERR bad name"
    expect send("ann", "ADD {"x".repeat(41)} part") == "ERR bad name"
    expect send("ann", "ADD wheel round") == "ERR bad kind"
    expect send("ann", "BEGIN") == "ERR usage BEGIN first [last]"
    expect send("ann", "BEGIN 2027-02-29") == "ERR bad date"
    expect send("ann", "BEGIN 2027-03-02 2027-03-01") == "ERR bad period"
    expect send("ann", "SET hub 10000 bolt 1") == "ERR bad position"
    for quantity in ["0", "-1", "1.5", "1000000001", "99999999999999999999"] {
      expect send("ann", "SET hub 10 bolt {quantity}") == "ERR bad quantity"
    }
  })
}

test "a line that isn't a command closes a new connection, and the lines after it aren't run" {
  with_server(() => {
    (line, error) = each(("HELLO", "ERR unknown\n"), ("x".repeat(2_000), "ERR too_long\n"))
    reply = write_bytes("stranger", "{line}\nADD wheel part\n", 5s)
    expect reply.bytes() == error
    expect reply.is_closed()
    expect send("ann", "PARTS") == "OK 0"
  })
}

test "a client of another protocol is closed, even if its first word is one of our commands" {
  with_bike(() => {
    for (lines, errors) in [
      ("HELLO", "ERR unknown\n"),
      ("SET key value\nPING", "ERR usage SET assembly position part quantity\nERR unknown\n"),
    ] {
      reply = write_bytes("stranger", "{lines}\nADD stray part\n", 5s)
      expect reply.bytes() == errors
      expect reply.is_closed()
      close("stranger")
    }

    expect send("ann", "PARTS") == rows(["bike product", "bolt part", "rivet part", "wheel part"])
  })
}

test "after one OK, no unknown line closes the connection, but one that's too long does" {
  with_server(() => {
    expect send("ann", "PARTS") == "OK 0"
    for line in ["HELLO", "POST / HTTP/1.1", "Host: bom", "SÉT", "x".repeat(1_024)] {
      expect send("ann", line) == "ERR unknown"
    }

    expect write_bytes("ann", [0xff, 0, '\n'], 5s).bytes() == "ERR unknown\n"

    reply = write_bytes("ann", "{"x".repeat(1_025)}\nADD wheel part\n", 5s)
    expect reply.bytes() == "ERR too_long\n"
    expect reply.is_closed()
    expect send("bo", "PARTS") == "OK 0"
  })
}

test "a confirmation doesn't wait for the requests behind it" {
  with_server(() => {
    set_disk_fault(:slow(1s))
    expect send("ann", "ADD bolt part\nADD nut part\nADD screw part") == "OK"
    set_disk_fault(:ok)
  })
}

test "a shutdown doesn't wait for an idle client" {
  with_server(() => {
    expect send("ann", "PARTS") == "OK 0"
    since = checkpoint()
    send_sigterm()
    expect since.exit_codes() == [0]
    elapsed_ms = checkpoint().at - since.at
    expect elapsed_ms < 1000
  })
}
