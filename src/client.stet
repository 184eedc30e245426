// Carries out one client's requests. A write gets its reply only once it's on disk.
import server/rules
import ./protocol { Command, Request }
import ./queries
import ./refusal { Refusal }
import ./state { database }

// What the server remembers about a connection.
pub type Client {}

pub fn Client.new() -> Client { Client {} }

// Returns the reply, without its last newline. It only fails if the store does.
pub fn Client.respond(self, command: Command) -> Text {
  @run(protocol.parse(command)) catch Refusal(refusal) { "ERR {refusal.words()}" }
}

fn Client.run(self, request: Request) -> Text {
  match request {
    :add(name, kind) => database.change(rules.no_caller(), (state, _) => state.add_part(name, kind))
    :mark(name, kind) =>
      database.change(rules.no_caller(), (state, _) => state.mark_part(name, kind))
    :query(query) => return queries.answer(database.state(), query)
  }

  "OK"
}
