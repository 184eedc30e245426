// Carries out one client's requests. A write gets its reply only once it's on disk.
import ./changes { Change, PlannedEdit, Session }
import ./cursors { Cursor, Snapshot, Start }
import ./memory
import ./protocol { Browse, Command, CursorId, Edit, Request }
import ./queries
import ./refusal { Refusal }
import ./replies
import ./saving { save, save_with_receipt }
import ./state { State, database }
import ./work { offload }

const max_cursors = 16

// What the server remembers about a connection.
pub type Client {
  cursors: Map<CursorId, Cursor> = Map(),
  cursors_opened: Int = 0,
  session: Session? = none,

  // A script may send a whole change without reading the replies. If one of its edits was refused,
  // its COMMIT mustn't save the rest. BEGIN clears this, so it means nothing outside a session.
  has_refused_edit: Bool = false,
}

pub fn Client.new() -> Client { Client {} }

// Returns the reply, without its last newline. `sent` is none for a line that isn't a command. It
// only fails if a write may or may not have been saved.
pub fn Client.respond(edit self, sent: Command?) -> Text {
  // **A mistyped command loses nothing.**
  claim if sent is none {
    succeeds
      and result == "ERR unknown"
      and identical(self, Client { ..old self, has_refused_edit: true })
  }

  // **A refused edit holds up the commit,** whatever the reason was, and nothing else does.
  spec is_refused = fails or not result.starts_with("OK")
  claim if old @session is not none and may_be_edit(sent) and is_refused { @is_held_up() }
  claim if @is_held_up() {
    (old self).is_held_up() or (old @session is not none and may_be_edit(sent) and is_refused)
  }

  // **A change that's held up isn't saved.** It stays so until it's resumed or discarded.
  claim if (old self).is_held_up() { Change.apply never called }
  claim if (old self).is_held_up() and not @is_held_up() {
    not is_refused and (sent?.verb == :resume or (sent?.verb == :abort and @session is none))
  }

  // **No part is removed from within a session.**
  claim if old @session is not none { State.remove_part never called }

  command = sent else {
    @has_refused_edit = true  // It may have been meant as an edit.
    return "ERR unknown"
  }

  if edit @session is some(session) { session.adopt_parts(database.state()) }
  @run(protocol.parse(command)) catch failure {
    // This includes an ADD or a MARK that the store couldn't save.
    if command.verb.shapes_change { @has_refused_edit = true }
    match failure {
      Refusal(refusal) => "ERR {refusal.words()}"
      saving.Unconfirmed(doubt) => fail doubt
    }
  }
}

spec fn Client.is_held_up(self) -> Bool { @session is not none and @has_refused_edit }

// Whether a line was, or may have been, a part of the change. This checks `Verb.shapes_change`.
spec fn may_be_edit(sent: Command?) -> Bool {
  command = sent else return true
  command.verb is :add | :mark | :remove | :begin | :dates | :set | :clear | :replace | :name
    | :cancel | :move
}

fn Client.run(edit self, request: Request) -> Text {
  // An edit is only refused by failing, so `respond` can't miss it.
  claim if succeeds and request is :add(_, _) | :mark(_, _) | :remove(_) | :begin(_) | :draft(_) {
    result.starts_with("OK")
  }

  match request {
    :add(name, kind) => {
      serial = save(state => state.add_part(name, kind))
      if edit @session is some(session) { session.note_added(name, serial) }
    }
    :mark(name, kind) => save(state => state.mark_part(name, kind))
    :remove(name) => {
      if @session is not none { fail Refusal.in_session }
      save(state => state.remove_part(name))
    }
    :query(query) => {
      if @session is some(session) { return offload(() => queries.answer(session.draft, query)) }
      saved = database.state()
      return offload(() => queries.answer(saved, query))
    }
    :browse(wanted) => return @browse(wanted)
    :begin(period) => {
      if @session is not none { fail Refusal.in_session }
      @session = Session(database.state(), period)
      @has_refused_edit = false
    }
    :draft(wanted) => return @draft(wanted)
    :show_draft => {
      session = @session else fail Refusal.no_session
      return offload(() => replies.effect(session.net_effect()))
    }
    :resume => {
      if @session is none { fail Refusal.no_session }
      @has_refused_edit = false
    }
    :check => return @check()
    :commit => return @commit()
    :abort => if @session.take() is none { fail Refusal.no_session }
  }

  "OK"
}

fn Client.browse(edit self, wanted: Browse) -> Text {
  match wanted {
    :open(start) => {
      if @cursors.size >= max_cursors { fail Refusal.full("cursors") }
      cursor = @open_cursor(start)
      @cursors_opened += 1
      @cursors[CursorId(@cursors_opened)] = cursor
      return "OK {@cursors_opened}"
    }
    :next(id, count) => return read_on(edit @cursor(id), count)
    :skip(id, level) => @cursor(id).skip(level)
    :close(id) => if @cursors.swap_remove(id) is none { fail Refusal.no_cursor }
  }

  "OK"
}

fn Client.open_cursor(edit self, start: Start) -> Cursor {
  edit session = @session else {
    saved = database.state()
    return offload(() => Cursor(saved, Snapshot(saved), start))
  }

  if session.snapshot.is_far_behind() { session.snapshot = offload(() => session.freeze()) }
  offload(() => Cursor(session.draft, session.snapshot, start))
}

// This moves a copy, so that a request that's cut short leaves the cursor where it was.
fn read_on(edit cursor: Cursor, count: Int) -> Text {
  (reply, moved) = offload(() => {
    var scratch = copy cursor
    rows = scratch.next_rows(count)
    (replies.tree(rows), scratch)
  })

  cursor = moved
  reply
}

fn Client.cursor(edit self, id: CursorId) -> edit Cursor fails Refusal {
  edit cursor = @cursors.get(id) else fail Refusal.no_cursor
  cursor
}

fn Client.draft(edit self, wanted: Edit) -> Text {
  edit session = @session else fail Refusal.no_session
  planned = match wanted {
    :dates(period) => {
      session.period = period
      return "OK"
    }
    :name(name) => {
      session.name(name)
      return "OK"
    }
    :set(slot, usage) => {
      memory.check_before_small_edit()
      session.plan_set(slot, usage)
    }
    :replace(outgoing, incoming) => plan_large(() => session.plan_replacement(outgoing, incoming))
    :revise(name, action) => plan_large(() => session.plan_revision(name, action))
  }

  replies.displaced(session.add_edit(planned))
}

fn plan_large(plan: pure fn() -> PlannedEdit fails Refusal) -> PlannedEdit {
  planned = offload(plan)
  memory.check_before_large_edit()
  planned
}

fn Client.whole_change(self) -> read Change {
  session = @session else fail Refusal.no_session
  if @has_refused_edit { fail Refusal.incomplete }
  session.change
}

fn Client.check(self) -> Text {
  change = @whole_change()
  saved = database.state()
  offload(() => replies.products(change.rehearse(saved)))
}

// A commit that's refused leaves the session open, so that the engineer can mend it.
fn Client.commit(edit self) -> Text {
  change = @whole_change()
  reply = save_with_receipt(state => replies.products(change.apply(edit state)))
  @session = none
  reply
}
