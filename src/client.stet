// Carries out one client's requests. A write gets its reply only once it's on disk.
import cores
import server/rules
import ./changes { Session }
import ./protocol { Command, Edit, Request }
import ./queries
import ./refusal { Refusal }
import ./replies
import ./state { State, database }

// What the server remembers about a connection.
pub type Client {
  session: Session? = none,

  // A script may send a whole change without reading the replies. If one of its edits was refused,
  // its COMMIT mustn't save the rest.
  has_refused_edit: Bool = false,
}

pub fn Client.new() -> Client { Client {} }

// Returns the reply, without its last newline. It only fails if the store does.
pub fn Client.respond(edit self, command: Command) -> Text {
  @run(protocol.parse(command)) catch Refusal(refusal) {
    if command.verb.shapes_change { @has_refused_edit = true }
    "ERR {refusal.words()}"
  }
}

fn Client.run(edit self, request: Request) -> Text {
  match request {
    :add(name, kind) => database.change(rules.no_caller(), (state, _) => state.add_part(name, kind))
    :mark(name, kind) =>
      database.change(rules.no_caller(), (state, _) => state.mark_part(name, kind))
    :query(query) => {
      view = @view()
      return cores.compute(() => queries.answer(view, query)) else fail Refusal.busy
    }
    :begin(period) => {
      if @session is not none { fail Refusal.in_session }
      @session = Session(database.state(), period)
      @has_refused_edit = false
    }
    :draft(wanted) => return @draft(wanted)
    :resume => {
      if @session is none { fail Refusal.no_session }
      @has_refused_edit = false
    }
    :commit => return @commit()
    :abort => if @session.take() is none { fail Refusal.no_session }
  }

  "OK"
}

// What this client's reads see. A copy of a State shares its rows, and never sees a later change.
fn Client.view(self) -> State {
  if @session is some(session) { copy session.draft } else { copy database.state().value }
}

fn Client.draft(edit self, wanted: Edit) -> Text {
  edit session = @session else fail Refusal.no_session
  match wanted {
    :dates(period) => {
      session.period = period
      "OK"
    }
    :set(slot, usage) => replies.displaced([session.set(slot, usage)])
    :replace(outgoing, incoming) => replies.displaced(session.replace(outgoing, incoming))
  }
}

// A commit that's refused leaves the session open, so that the engineer can mend it.
fn Client.commit(edit self) -> Text {
  change = @session?.change else fail Refusal.no_session
  if @has_refused_edit { fail Refusal.incomplete }
  database.change(rules.no_caller(), (state, _) => change.apply(edit state))
  @session = none
  "OK"
}
