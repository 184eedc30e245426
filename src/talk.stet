// Handles one connection: it reads each line, and sends the reply.
import net
import tasks
import server/listener
import ./client { Client }
import ./memory
import ./protocol
import ./saving { Unconfirmed }

const max_line_size = 1_024

// A script that fills the store's quotas, with a DATES for each edit, has about 72 MB.
const max_read_ahead = 80_000_000

// An engineer may think for a long time in the middle of a change, a line or a reply.
const max_pause = 1h

pub const options: listener.Options = listener.Options {
  idle_timeout: max_pause,
  write_timeout: max_pause,
  evict_when_full: :never,
  shutdown_timeout: 4s,
  memory_per_connection: 1 << 20,  // A usual session, with its cursors.

  // Passing one of these ends the connection and loses its session, so they're only for a bug. It's
  // the quotas that bound what a client may hold.
  limits: tasks.Limits { cpu: :per_slice(10s), memory: memory.max_per_connection },
}

pub fn handle_connection(edit connection: listener.Connection) {
  answer_requests(edit connection) catch :closed { wait_for_delivery(connection.socket) }
}

fn answer_requests(edit connection: listener.Connection) {
  var caller = Client(), has_had_ok = false
  loop {
    connection.mark_idle()  // A shutdown doesn't wait for a connection that is between requests.
    line = connection.read_line(max_line_size)
    if line.trim().is_empty() { continue }

    command = protocol.split(line)

    // allow(lost-edit): A session's draft is never saved. Its commit makes the edits again.
    reply = caller.respond(command) catch Unconfirmed(_) {
      return send_reply(edit connection, "ERR unconfirmed")
    }

    send_reply(edit connection, reply)
    if reply.starts_with("OK") { has_had_ok = true }

    // The client may be speaking some other protocol, so its later lines mustn't run as commands.
    if command is none and not has_had_ok { return }
  }
}

// The next request may be slow, so a reply goes at once. A script may not read it until it has sent
// all its requests, so those have to be taken in meanwhile.
fn send_reply(edit connection: listener.Connection, reply: Str) {
  connection.send_while_reading("{reply}\n", max_read_ahead)
}

// A client that has closed its sending side may not have read its replies yet. If its socket were
// closed, the system would keep them for only a few minutes.
fn wait_for_delivery(socket: net.Conn) {
  Net.shutdown(socket)
  tasks.limit_waits(max_pause, () => {
    var delay = 1ms
    while Net.unacked_bytes(socket) > 0 and Net.peek(socket) is not :broken {
      if tasks.sleep(delay) is not :woke { return }
      delay = min(delay * 2, 1s)
    }
  })
}

pub fn send_goodbye(socket: net.Conn, reason: listener.EndReason) {
  match reason {
    :full => _ = Net.write(socket, "ERR full connections\n")
    :too_long => _ = Net.write(socket, "ERR too_long\n")
    :draining | :idle | :stopped(_) | :closed | :aborted => {}
  }
}
