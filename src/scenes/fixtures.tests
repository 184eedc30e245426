// What the scenes share. A scene runs the real main on a simulated network, disk and clock.
import server/scenarios { write_bytes }
import ../main as program

// Sends a request on the named connection, which stays open. Returns the reply, which is empty if
// there wasn't one.
pub fn send(connection: Str, request: Str) -> Text {
  write_bytes(connection, "{request}\n", 10s).bytes().utf8_lossy().trim_end()
}

// Each of them has to succeed.
pub fn send_all(connection: Str, requests: [Str]) {
  for request in requests { expect send(connection, request).starts_with("OK") }
}

// The reply that lists these rows.
pub fn rows(lines: [Text]) -> Text { (["OK {lines.size}"] + lines).join("\n") }

// ## Fixtures
// Each adds to the one before it.

pub const server_port = 8090

pub fn with_server(scene: fn()) {
  scenarios.run(program.main, settings: ["--listen", "127.0.0.1:{server_port}"], scene)
}

// A bike whose wheels have bolts, from the start of 2027, and a rivet that isn't used yet.
pub fn with_bike(scene: fn()) {
  with_server(() => {
    send_all("setup", ["ADD bike product", "ADD wheel part", "ADD bolt part", "ADD rivet part"])
    send_all("setup", ["BEGIN 2027-01-01", "SET bike 10 wheel 2", "SET wheel 10 bolt 4", "COMMIT"])
    scene()
  })
}

// A trike shares the wheel, whose bolts are now in a hub. The bike has bolts of its own too.
pub fn with_two_products(scene: fn()) {
  with_bike(() => {
    send_all("setup", ["ADD trike product", "ADD hub part", "ADD spoke part", "ADD screw part"])
    send_all("setup", [
      "BEGIN 2027-01-01",
      "SET bike 20 bolt 5",
      "SET trike 10 wheel 3",
      "SET wheel 10 hub 1",
      "SET wheel 20 spoke 32",
      "SET hub 10 bolt 4",
      "COMMIT",
    ])
    scene()
  })
}

// What `LINES hub` then gets.
pub const original_hub = "OK 1\nhub 10 bolt 4 2027-01-01 9999-12-31"

// The change ECO-1 has put rivets in place of the bolts from March. The bike had one rivet already.
pub fn with_named_change(scene: fn()) {
  with_two_products(() => {
    send_all("setup", ["BEGIN 2027-01-01", "SET bike 30 rivet 1", "COMMIT"])
    send_all("setup", ["BEGIN 2027-03-01", "NAME ECO-1", "REPLACE bolt rivet", "COMMIT"])
    scene()
  })
}

// What `SHOW ECO-1` gets, when that begins on this day.
pub fn rivets_from(day: Str) -> Text {
  rows(["bike 20 bolt 5 rivet 5 {day} 9999-12-31", "hub 10 bolt 4 rivet 4 {day} 9999-12-31"])
}
