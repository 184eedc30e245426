// Clients that are slow to send or to read. These run the real main on a simulated clock.
import server/scenarios { checkpoint, send_sigterm, wait }
import ./days
import ./scenes/fixtures { server_port, with_server }

with scenarios

fn connect() -> net.Conn { net.connect("127.0.0.1", server_port) }

// Reads until the server falls silent.
fn read_all(client: net.Conn) -> Text {
  var received = List<u8>()
  while tasks.limit_waits(1s, () => Net.read(client, edit received, 1 << 16)) is :ok(_) {}
  received.utf8_lossy()
}

fn lines(each: [Text]) -> Text { "{each.join("\n")}\n" }

fn with_setup(setup: [Text], scenario: fn()) {
  with_server(() => {
    client = connect()
    client.add(lines(setup))
    replies = read_all(client)
    expect replies.count("OK") == setup.size
    scenario()
  })
}

// Starts the server with a bike that has one of each of 1,000 parts, and passes on its TOTALS.
fn with_long_list(scenario: fn(Str)) {
  parts = List.filled_by(1_000, n => "part-{n + 1}")
  var setup: List<Text> = ["ADD bike product", "BEGIN 2027-01-01"]
  for at, part in parts {
    setup.append(["ADD {part} part", "SET bike {at + 1} {part} 1"])
  }

  setup.push("COMMIT")

  totals = "OK 1000\n{lines(parts.map(part => "{part} 1").sorted())}"
  with_setup(setup, () => scenario(totals))
}

const displaced = "OK 1\nbike 1 part-1 1 2027-03-01 9999-12-31\n"
const committed = "OK 1\nbike 2027-03-01\n"

test "a client that pauses before it reads its replies keeps them, and its draft" {
  with_long_list(totals => {
    client = connect()
    client.add("BEGIN 2027-03-01\nSET bike 1 part-1 2\n")
    for n in 0..365 { client.add("TOTALS bike {days.show(20_819 + n)}\n") }
    wait(2m)
    client.add("COMMIT\n")

    later = totals.replace("part-1 1\n", "part-1 2\n")
    expect read_all(client) == "OK\n{displaced}{totals.repeat(59)}{later.repeat(306)}{committed}"
  })
}

test "a client that pauses partway through a line keeps its draft" {
  with_long_list(_ => {
    client = connect()
    client.add("BEGIN 2027-03-01\nSET bike 1 pa")
    wait(2m)
    client.add("rt-1 2\nCOMMIT\n")
    expect read_all(client) == "OK\n{displaced}{committed}"
  })
}

// slow/pauses.py does this with 1,000 positions in each product.
test "an import that sends a change each second may leave its replies until the end" {
  var setup: List<Text> = ["ADD bolt part", "ADD rivet part", "BEGIN 2027-01-01"]
  for i in 0..200 {
    setup.push("ADD asm-{i} product")
    for at in 1..=20 { setup.push("SET asm-{i} {at} bolt 1") }
  }

  with_setup(setup + ["COMMIT"], () => {
    client = connect()
    var expected = ""
    for i in 0..200 {
      client.add("BEGIN 2027-01-01 2027-01-01\nNAME E{i}\n")
      expected.add("OK\nOK\n")
      for at in 1..=20 {
        client.add("SET asm-{i} {at} rivet 1\n")
        expected.add("OK 1\nasm-{i} {at} bolt 1 2027-01-01 2027-01-01\n")
      }

      client.add("COMMIT\n")
      expected.add("OK 1\nasm-{i} 2027-01-01\n")
      wait(1s)
    }

    expect read_all(client) == expected
    client.add("CHANGES\n")
    expect read_all(client).starts_with("OK 200\n")
  })
}

// Sends some more of a script, pauses, and then reads what has been answered.
type Bytes = Int where 1 <= it <= 120
type Minutes = Int where 0 <= it < 60
data Burst { size: Bytes, pause: Minutes }

test "wherever a client pauses, and however often, it gets the same replies" (bursts: [Burst; 5]) {
  set_time_limit(120s)
  with_long_list(totals => {
    reads = "TOTALS bike 2027-02-01\n".repeat(15)
    script =
      "BEGIN 2027-03-01\nSET bike 1 part-1 2\nUSED part-1 2027-03-01\n{reads}NEXT 1\nCOMMIT\n"
    client = connect()
    var sent = 0, received = ""
    for Burst { size, pause } in bursts {
      // A long burst asks for more than the network can hold.
      piece = script[sent..].first_bytes(if size > 80 { size * 3 } else { size })
      if sent + piece.size == script.size { break }
      client.add(piece)
      sent += piece.size
      wait(1m * pause, jumps: 5)
      received.add(read_all(client))
    }

    client.add(script[sent..])
    received.add(read_all(client))
    expect received
      == "OK\n{displaced}OK 1\n{totals.repeat(15)}OK 1\n1 1 bike 2 2 leaf\n{committed}"
  })
}

// Each leaves the server waiting for something else.
fn stall(client: net.Conn) {
  client.add(each("BEGIN 2027-03-01\n", "BEGIN 2027-", "TOTALS bike 2027-02-01\n".repeat(20)))
}

test "a client that has stalled is kept for an hour, and no longer" {
  with_long_list(_ => {
    client = connect()
    stall(client)
    wait(59m + 50s, jumps: 5)
    is_late = each(false, true)
    if is_late { wait(5m, jumps: 5) }

    _ = Net.write(client, "\nPARTS part-999\n")
    expect read_all(client).ends_with("OK 0\n") == not is_late
  })
}

test "a shutdown doesn't wait long for a client that has stalled" {
  with_long_list(_ => {
    client = connect()
    stall(client)
    wait(2m)
    since = checkpoint()
    send_sigterm()
    expect since.exit_codes() == [0]
    elapsed_ms = checkpoint().at - since.at
    expect elapsed_ms <= 4_000
  })
}

test "a client that closes its sending side gets every reply, and its unfinished line is ignored" {
  with_long_list(totals => {
    client = connect()
    count = each(1, 20)
    client.add("{"TOTALS bike 2027-02-01\n".repeat(count)}ADD stray part")
    Net.shutdown(client)
    wait(59m, jumps: 5)
    expect read_all(client) == totals.repeat(count)

    other = connect()
    other.add("LINES stray\n")
    expect read_all(other) == "ERR no_part stray\n"
  })
}
