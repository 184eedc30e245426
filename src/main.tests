// These tests run the real main on a simulated network, disk and clock.
import tasks
import server/scenarios { checkpoint, power_loss, send_sigterm, start, write_bytes }

with scenarios

fn with_server(scenario: fn()) {
  scenarios.run(main, settings: ["--listen", "127.0.0.1:8090"], scenario)
}

// Sends a request on the named connection, which stays open. Returns the reply, which is empty if
// there wasn't one.
fn send(connection: Str, request: Str) -> Text {
  write_bytes(connection, "{request}\n", 10s).bytes().utf8_lossy().trim_end()
}

// ## Connections and parts

test "parts are shared, listed by name, and survive a power failure" {
  with_server(() => {
    expect send("ann", "ADD wheel part\r\n\nadd  bike part") == "OK\nOK"
    expect send("bo", "MARK bike product") == "OK"
    expect send("bo", "MARK trike product") == "ERR no_part trike"

    power_loss()
    start([])
    expect send("cy", "PARTS") == "OK 2\nbike product\nwheel part"
    expect send("cy", "PARTS bike") == "OK 1\nwheel part"
  })
}

test "a bad argument is explained, and the connection stays open" {
  with_server(() => {
    expect send("ann", "ADD wheel") == "ERR usage ADD name product|part"
    expect send("ann", "ADD whéel part") == "ERR bad name"
    expect send("ann", "ADD {"x".repeat(41)} part") == "ERR bad name"
    expect send("ann", "ADD wheel round") == "ERR bad kind"
  })
}

test "a line that isn't a command closes the connection, and the lines after it aren't run" {
  with_server(() => {
    (line, error) = each(("HELLO", "ERR unknown\n"), ("x".repeat(2_000), "ERR too_long\n"))
    reply = write_bytes("stranger", "{line}\nADD wheel part\n", 5s)
    expect reply.bytes() == error
    expect reply.is_closed()
    expect send("ann", "PARTS") == "OK 0"
  })
}

test "when clients add the same name at once, only one succeeds" {
  with_server(() => {
    replies = simulate(only: [], () => tasks.map_index(2, i => send("client-{i}", "ADD bolt part")))
    expect replies.sorted() == ["ERR exists bolt", "OK"]
  })
}

test "a shutdown doesn't wait for an idle client" {
  with_server(() => {
    expect send("ann", "PARTS") == "OK 0"
    since = checkpoint()
    send_sigterm()
    expect since.exit_codes() == [0]
    elapsed_ms = checkpoint().at - since.at
    expect elapsed_ms < 1000
  })
}
