// Handles one connection: it reads each line, and sends the reply.
import net
import tasks
import server/listener
import ./client { Client }
import ./protocol

const max_line_size = 1_024

// A script that fills the store's quotas, with a DATES for each edit, has about 72 MB.
const max_read_ahead = 80_000_000

pub const options: listener.Options = listener.Options {
  idle_timeout: 1h,  // An engineer may think for a long time in the middle of a change.
  request_read_timeout: 30s,
  shutdown_timeout: 4s,
  memory_per_connection: 1 << 20,  // A usual session, with its cursors.

  // Passing one of these ends the connection and loses its session, so they're only for a bug. It's
  // the quotas that bound what a client may hold.
  limits: tasks.Limits { cpu: :per_slice(10s), memory: 2 << 30 },
}

pub fn handle_connection(edit connection: listener.Connection) {
  var caller = Client(), has_had_ok = false
  loop {
    connection.mark_idle()  // A shutdown doesn't wait for a connection that is between requests.
    line = connection.read_line(max_line_size)
    if line.trim().is_empty() { continue }

    command = protocol.split(line)

    // allow(lost-edit): A session's draft is never saved. Its commit makes the edits again.
    reply = caller.respond(command) catch failure {
      Log.line("can't save a change: {failure}")
      if not failure.had_no_effect() { return send_reply(edit connection, "ERR unconfirmed") }
      "ERR not_saved"
    }

    send_reply(edit connection, reply)
    if reply.starts_with("OK") { has_had_ok = true }

    // The client may be speaking some other protocol, so its later lines mustn't run as commands.
    if command is none and not has_had_ok { return }
  }
}

// The next request may be slow, so a reply goes at once. A script may not read it until it has sent
// all its requests, so those have to be taken in meanwhile.
fn send_reply(edit connection: listener.Connection, reply: Str) {
  connection.send_while_reading("{reply}\n", max_read_ahead)
}

pub fn send_goodbye(socket: net.Conn, reason: listener.EndReason) {
  match reason {
    :full => _ = Net.write(socket, "ERR full connections\n")
    :too_long => _ = Net.write(socket, "ERR too_long\n")
    :draining | :idle | :stopped(_) | :closed | :aborted => {}
  }
}
