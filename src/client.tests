// Work takes no time on a simulated clock, so a request only runs out of it here because the test
// cuts it short.
import system { FakeDisk }
import tasks
import server/saved_state

with Fs, Disk, FileInfo, FileControl = FakeDisk.new()

fn Client.ask(edit self, request: Str) -> Text {
  @respond(protocol.split(request) else panic("it's a command"))
}

// A client that's partway through a change, and through a cursor.
fn client_at_work() -> Client {
  var client = Client()
  for request in [
    "ADD bike product",
    "ADD bolt part",
    "ADD screw part",
    "BEGIN 2027-01-01",
    "SET bike 1 bolt 4",
    "SET bike 2 bolt 5",
    "EXPAND bike 2027-01-01",
    "NEXT 1 1",
  ] {
    reply = client.ask(request)
    expect reply.starts_with("OK")
  }

  client
}

test "a request that runs out of time is refused as busy, and changes nothing" {
  with saved_state.Store = database.open_in("data") {
    var client = client_at_work()
    request = each(
      "REPLACE bolt screw",
      "NEXT 1",
      "CHECK",
      "SHOW",
      "TOTALS bike 2027-01-01",
      "USED bolt 2027-01-01",
    )

    // Either its deadline has passed already, or it's canceled when it first waits.
    reply = if each(true, false) {
      tasks.limit_waits(0s, () => client.ask(request))
    } else {
      tasks.cancel_when(() => client.ask(request), () => {})
    }

    expect reply == "ERR busy"

    // A REPLACE that was refused is missing from the change, like any other refused edit.
    if request.starts_with("REPLACE") {
      refused = ["COMMIT", "RESUME"].map(next => client.ask(next))
      expect refused == ["ERR incomplete", "OK"]
    }

    lines = "OK 2\nbike 1 bolt 4 2027-01-01 9999-12-31\nbike 2 bolt 5 2027-01-01 9999-12-31"
    afterward = ["NEXT 1", "LINES bike", "COMMIT", "LINES bike"].map(next => client.ask(next))
    expect afterward == ["OK 1\n1 2 bolt 5 5 leaf", lines, "OK 1\nbike 2027-01-01", lines]
  }
}

test "an ADD or a MARK that runs out of time holds up the commit" {
  with saved_state.Store = database.open_in("data") {
    var client = client_at_work()
    request = each("ADD nut part", "MARK bolt product")
    reply = tasks.limit_waits(0s, () => client.ask(request))
    expect reply == "ERR not_saved"
    afterward = ["COMMIT", "RESUME", "COMMIT"].map(next => client.ask(next))
    expect afterward == ["ERR incomplete", "OK", "OK 1\nbike 2027-01-01"]
  }
}

test "a cancel or a move that runs out of time changes nothing, and holds up the commit" {
  with saved_state.Store = database.open_in("data") {
    var client = client_at_work()
    for request in ["NAME ECO-1", "COMMIT", "BEGIN 2027-01-01"] { _ = client.ask(request) }
    request = each("CANCEL ECO-1", "MOVE ECO-1 2027-02-01")
    reply = if each(true, false) {
      tasks.limit_waits(0s, () => client.ask(request))
    } else {
      tasks.cancel_when(() => client.ask(request), () => {})
    }

    expect reply == "ERR busy"
    afterward = ["SHOW", "CHANGES", "COMMIT", "NAME ECO-2"].map(next => client.ask(next))
    expect afterward == ["OK 0", "OK 1\nECO-1 2027-01-01 active", "ERR incomplete", "OK"]
  }
}
