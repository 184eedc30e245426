// Compares the whole server with the model, on generated work by several engineers.
import server/scenarios { close, power_loss, start }
import ../scenes/fixtures { send }
import ./drafts { Action }
import ./driver {
  Edit, Revision, Session, add_again, begin, change_kind, compare_lines, compare_parts,
  compare_reads, compare_records, remove, with_model,
}
import ./model { CursorStep, Date, Label, Model, Part, net_swaps, part_count, show, show_reply }

with scenarios

// ## Edits and reads

// Two engineers draft their changes from the same state. A part may then change its kind, and they
// both commit.
data Round { anns: [Edit; 4], bos: [Edit; 2], marked: Part?, steps: [CursorStep; 5] }

fn draft_edits(connection: Str, saved: Model, edits: [Edit]) -> Session {
  var session = begin(connection, saved)
  for wanted in edits { session.make_edit(wanted) }
  session
}

fn play_round(edit saved: Model, round: Round) {
  sessions = [draft_edits("ann", saved, round.anns), draft_edits("bo", saved, round.bos)]
  if round.marked is some(part) { change_kind(edit saved, part) }

  // Bo reads after Ann's commit, and mustn't see it. Both see the latest kinds.
  for session in sessions {
    Session { connection, draft } = session
    compare_reads(connection, Model { ..draft.model, is_product: saved.is_product }, round.steps)
    if draft.is_held_up or round.steps.has(:mistype) {
      expect send(connection, "CHECK\nCOMMIT\nRESUME") == "ERR incomplete\nERR incomplete\nOK"
    }

    session.commit(edit saved)
    close(connection)
  }
}

test "the server agrees with the model" (rounds: [Round; 5], last_steps: [CursorStep; 5]) {
  set_time_limit(120s)
  with_model(saved => {
    for round in rounds { play_round(edit saved, round) }

    // The where-used index has to come back with the parts lists.
    power_loss()
    start([])
    compare_reads("latecomer", saved, last_steps)
  })
}

// ## Named changes

// A session that's mostly about making a record, or about revising them.
type Job =
  | author(label: Label, edits: [Edit; 3], last: Revision?)
  | revise(first: [Revision; 2], between: Edit?, last: Revision?, label: Label?)

fn draft_job(connection: Str, saved: Model, job: Job) -> Session {
  var session = begin(connection, saved)
  match job {
    :author(label, edits, last) => {
      session.name(label)
      for wanted in edits { session.make_edit(wanted) }
      if last is some(revision) { session.revise(revision) }
    }
    :revise(first, between, last, label) => {
      for revision in first { session.revise(revision) }
      if between is some(wanted) { session.make_edit(wanted) }
      if last is some(revision) { session.revise(revision) }
      if label is some(name) { session.name(name) }
    }
  }

  session
}

test "named changes agree with the model" (rounds: [(Job, Job); 6]) {
  set_time_limit(120s)
  with_model(saved => {
    for (anns, bos) in rounds {
      base = copy saved
      for session in [draft_job("ann", base, anns), draft_job("bo", base, bos)] {
        Session { connection, draft } = session
        compare_records(connection, draft.model)
        expect send(connection, "SHOW") == show_reply(net_swaps(base, draft.model))
        if draft.is_held_up {
          expect send(connection, "COMMIT\nRESUME") == "ERR incomplete\nOK"
        }

        session.commit(edit saved)
      }
    }

    power_loss()
    start([])
    compare_records("latecomer", saved)
  })
}

fn commit_edits(edit saved: Model, edits: [Edit], label: Label?) {
  var session = draft_edits("cy", saved, edits)
  if label is some(name) { session.name(name) }
  session.resume()
  session.commit(edit saved)
}

test "however a change has been moved, cancelling it puts back all that was there" (
  earlier: [Edit; 6],
  edits: [Edit; 4],
  dates: [Date; 4],
) {
  set_time_limit(120s)
  with_model(saved => {
    for wanted in earlier { commit_edits(edit saved, [wanted], none) }
    original = copy saved
    commit_edits(edit saved, edits, 0)
    if saved.records.is_empty() { return }

    // A move may be refused, and then the rest of its session does nothing.
    for date in dates {
      _ = send("ann", "BEGIN {show(1)}\nMOVE c0 {show(date)}\nCOMMIT\nABORT")
    }

    expect not send("ann", "BEGIN {show(1)}\nCANCEL c0\nCOMMIT").contains("ERR")
    compare_lines("bo", original)
  })
}

// ## Removing parts

type Engineer = Int where 0 <= it < 2

// What may happen while two engineers have drafts. An `engineer` of none is outside both sessions.
// A part is wiped before it's removed, perhaps by a named change, but `others` are tried as they
// are.
type Event =
  | act(Engineer, Action, one_end: Date, other_end: Date)
  | revise(Engineer, Revision)
  | remove(wiped: Part, label: Label?, others: [Part; 3])
  | add(Part, engineer: Engineer?)
  | remove_and_add(Part, engineer: Engineer?)
  | mark(Part)

// Takes the part off every list, and empties its own.
fn wipe(edit saved: Model, part: Part, label: Label?) {
  clears = saved.cells_naming(part).map(cell => Edit {
    action: :clear(cell.assembly, cell.place),
    one_end: cell.date,
    other_end: cell.date,
    slip: none,
    resumes: false,
  })

  commit_edits(edit saved, clears, label)
}

fn play_event(edit saved: Model, edit sessions: [Session], event: Event) {
  // A session sees the latest parts.
  for edit session in sessions { session.draft.model.removed = saved.removed }

  match event {
    :act(at, action, one_end, other_end) => sessions[at].act(action, one_end, other_end)
    :revise(at, revision) => sessions[at].revise(revision)
    :remove(wiped, label, others) => {
      wipe(edit saved, wiped, label)
      for part in [wiped] + others[..] { remove(edit saved, edit sessions, part) }
    }
    :add(part, none) => add_again(edit saved, part)
    :add(part, some(at)) => if saved.removed.has(part) {
      add_again(edit saved, part, sessions[at].connection)
      sessions[at].draft.note_own_add(part)
    }
    :remove_and_add(part, engineer) => {
      wipe(edit saved, part, none)
      remove(edit saved, edit sessions, part)
      play_event(edit saved, edit sessions, :add(part, engineer))
    }
    :mark(part) => change_kind(edit saved, part)
  }
}

test "removals agree with the model, and a draft is saved only against the parts that it meant" (
  rounds: [(Job, Job, [Event; 6]); 11],
) {
  set_time_limit(120s)
  with_model(saved => {
    for (anns, bos, events) in rounds {
      var sessions = [draft_job("ann", saved, anns), draft_job("bo", saved, bos)]
      for event in events { play_event(edit saved, edit sessions, event) }
      for edit session in sessions {
        compare_parts(session.connection, saved)
        session.resume()
        session.commit(edit saved)
      }

      for part in 0..part_count { add_again(edit saved, part) }
      compare_records("reader", saved)
    }
  })
}
