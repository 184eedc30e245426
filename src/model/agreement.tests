// Compares the whole server with the model, on generated work by several engineers.
import server/scenarios { close, power_loss, start }
import ../scenes/fixtures { send }
import ./drafts { Action }
import ./driver {
  Edit, Revision, Session, add_again, begin, change_kind, compare_lines, compare_parts,
  compare_reads, compare_records, remove, with_model,
}
import ./model { CursorStep, Date, Label, Model, Part, net_swaps, part_count, show, show_reply }

with scenarios

// ## Edits and reads

// Two engineers draft their changes from the same state. A part may then change its kind, and they
// both commit.
data Round { anns: [Edit; 4], bos: [Edit; 2], marked: Part?, steps: [CursorStep; 5] }

fn draft_edits(connection: Str, saved: Model, edits: [Edit]) -> Session {
  var session = begin(connection, saved)
  for wanted in edits { session.make_edit(wanted) }
  session
}

fn play_round(edit saved: Model, round: Round) {
  sessions = [draft_edits("ann", saved, round.anns), draft_edits("bo", saved, round.bos)]
  if round.marked is some(part) { change_kind(edit saved, part) }

  // Bo reads after Ann's commit, and mustn't see it. Both see the latest kinds.
  for session in sessions {
    Session { connection, draft } = session
    compare_reads(connection, Model { ..draft.model, is_product: saved.is_product }, round.steps)
    if draft.is_held_up or round.steps.has(:mistype) {
      expect send(connection, "CHECK\nCOMMIT\nRESUME") == "ERR incomplete\nERR incomplete\nOK"
    }

    session.commit(edit saved)
    close(connection)
  }
}

test "the server agrees with the model" (rounds: [Round; 5], last_steps: [CursorStep; 5]) {
  set_time_limit(120s)
  with_model(saved => {
    for round in rounds { play_round(edit saved, round) }

    // The where-used index has to come back with the parts lists.
    power_loss()
    start([])
    compare_reads("latecomer", saved, last_steps)
  })
}

// ## Named changes

// A session that's mostly about making a record, or about revising them.
type Job =
  | author(label: Label, edits: [Edit; 3], last: Revision?)
  | revise(first: [Revision; 2], between: Edit?, last: Revision?, label: Label?)

fn draft_job(connection: Str, saved: Model, job: Job) -> Session {
  var session = begin(connection, saved)
  match job {
    :author(label, edits, last) => {
      session.name(label)
      for wanted in edits { session.make_edit(wanted) }
      if last is some(revision) { session.revise(revision) }
    }
    :revise(first, between, last, label) => {
      for revision in first { session.revise(revision) }
      if between is some(wanted) { session.make_edit(wanted) }
      if last is some(revision) { session.revise(revision) }
      if label is some(name) { session.name(name) }
    }
  }

  session
}

test "named changes agree with the model" (rounds: [(Job, Job); 6]) {
  set_time_limit(120s)
  with_model(saved => {
    for (anns, bos) in rounds {
      base = copy saved
      for session in [draft_job("ann", base, anns), draft_job("bo", base, bos)] {
        Session { connection, draft } = session
        compare_records(connection, draft.model)
        expect send(connection, "SHOW") == show_reply(net_swaps(base, draft.model))
        if draft.is_held_up {
          expect send(connection, "COMMIT\nRESUME") == "ERR incomplete\nOK"
        }

        session.commit(edit saved)
      }
    }

    power_loss()
    start([])
    compare_records("latecomer", saved)
  })
}

fn commit_edits(edit saved: Model, edits: [Edit], label: Label?) {
  var session = draft_edits("cy", saved, edits)
  if label is some(name) { session.name(name) }
  session.resume()
  session.commit(edit saved)
}

test "however a change has been moved, cancelling it puts back all that was there" (
  earlier: [Edit; 6],
  edits: [Edit; 4],
  dates: [Date; 4],
) {
  set_time_limit(120s)
  with_model(saved => {
    for wanted in earlier { commit_edits(edit saved, [wanted], none) }
    original = copy saved
    commit_edits(edit saved, edits, 0)
    if saved.records.is_empty() { return }

    // A move may be refused, and then the rest of its session does nothing.
    for date in dates {
      _ = send("ann", "BEGIN {show(1)}\nMOVE c0 {show(date)}\nCOMMIT\nABORT")
    }

    expect not send("ann", "BEGIN {show(1)}\nCANCEL c0\nCOMMIT").contains("ERR")
    compare_lines("bo", original)
  })
}

// ## Removing parts

// What may happen while two engineers have drafts. An `engineer` of none is outside both sessions.
type Engineer = Int where 0 <= it < 2

type Event =
  | act(Engineer, Action, one_end: Date, other_end: Date)
  | revise(Engineer, Revision)
  | remove(Part)
  | wipe_and_remove(Part, Label?)
  | add(Part, engineer: Engineer?)
  | remove_and_add(Part, engineer: Engineer?)
  | mark(Part)

// Takes the part off every list, and empties its own.
fn wipe(edit saved: Model, part: Part, label: Label?) {
  clears = saved.cells_naming(part).map(cell => Edit {
    action: :clear(cell.assembly, cell.place),
    one_end: cell.date,
    other_end: cell.date,
    slip: none,
    resumes: false,
  })

  commit_edits(edit saved, clears, label)
}

fn play_event(edit saved: Model, edit sessions: [Session], event: Event) {
  // A session sees the latest parts.
  for edit session in sessions { session.draft.model.removed = saved.removed }

  match event {
    :act(at, action, one_end, other_end) => sessions[at].act(action, one_end, other_end)
    :revise(at, revision) => sessions[at].revise(revision)
    :remove(part) => remove(edit saved, edit sessions, part)
    :wipe_and_remove(part, label) => {
      wipe(edit saved, part, label)
      remove(edit saved, edit sessions, part)
    }
    :add(part, none) => add_again(edit saved, part)
    :add(part, some(at)) => if saved.removed.has(part) {
      add_again(edit saved, part, sessions[at].connection)
      sessions[at].draft.note_own_add(part)
    }
    :remove_and_add(part, engineer) => {
      play_event(edit saved, edit sessions, :wipe_and_remove(part, none))
      play_event(edit saved, edit sessions, :add(part, engineer))
    }
    :mark(part) => change_kind(edit saved, part)
  }
}

// The events come between two engineers' drafts and their commits.
fn play_events(edit saved: Model, anns: Job, bos: Job, events: [Event]) {
  var sessions = [draft_job("ann", saved, anns), draft_job("bo", saved, bos)]
  for event in events { play_event(edit saved, edit sessions, event) }
  for edit session in sessions {
    compare_parts(session.connection, saved)
    session.resume()
    session.commit(edit saved)
  }

  for part in 0..part_count { add_again(edit saved, part) }
  compare_records("reader", saved)
}

// While two engineers have drafts, a part is taken off every list, perhaps by a named change. Some
// parts are then removed, and one may be added again before they commit.
data Tidying { jobs: (Job, Job), wiped: Part, label: Label?, removed: [Part; 3], added: Part? }

test "removing parts agrees with the model" (rounds: [Tidying; 5]) {
  set_time_limit(120s)
  with_model(saved => {
    for round in rounds {
      var events: List<Event> = [:wipe_and_remove(round.wiped, round.label)]
      for part in round.removed { events.push(:remove(part)) }
      if round.added is some(part) { events.push(:add(part, none)) }
      play_events(edit saved, round.jobs.0, round.jobs.1, events)
    }
  })
}

test "a draft is saved only against the parts that its edits meant, or its session added" (
  rounds: [(Job, Job, [Event; 6]); 6],
) {
  set_time_limit(120s)
  with_model(saved => {
    for (anns, bos, events) in rounds { play_events(edit saved, anns, bos, events) }
  })
}
