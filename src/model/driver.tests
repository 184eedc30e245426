// Sends requests to the server, and expects the replies that the model gives.
import ../scenes/fixtures { send, with_server }
import ./drafts { Action, Draft, target }
import ./model {
  CursorStep, Date, Exchange, Label, Model, Part, browse, day_count, part_count, show, show_last,
  show_period, show_reply,
}

// Starts the server, and adds the parts.
pub fn with_model(scene: fn(edit Model)) {
  with_server(() => {
    var saved = Model { is_product: [true, true, true, false, false] }
    for part in 0..part_count {
      expect send("reader", "ADD p{part} {saved.kind(part)}") == "OK"
    }

    scene(edit saved)
  })
}

// ## Parts

// Does nothing if the part has been removed.
pub fn change_kind(edit saved: Model, part: Part) {
  if saved.removed.has(part) { return }
  saved.change_kind(part)
  expect send("reader", "MARK p{part} {saved.kind(part)}") == "OK"
}

pub fn remove(edit saved: Model, edit sessions: [Session], part: Part) {
  reply = saved.remove(part)
  expect send("reader", "REMOVE p{part}") == reply
  if reply != "OK" { return }
  for edit session in sessions { session.draft.note_removed(part) }
}

// Does nothing unless the part has been removed.
pub fn add_again(edit saved: Model, part: Part, connection: Str = "reader") {
  if not saved.removed.has(part) { return }
  saved.add_again(part)
  expect send(connection, "ADD p{part} {saved.kind(part)}") == "OK"
}

// ## Sessions

// A session on the server, and the model of it.
pub data Session { connection: Text, draft: Draft }

// A line that's always refused. If it may have been a part of the change, it holds up the commit.
pub table Slip | request: Str         | reply: Str       | holds_up: Bool {
  typo         | "STE p0 1 p1 2"      | "ERR unknown"    | true
  taken_name   | "ADD p4 part"        | "ERR exists p4"  | true
  bad_add      | "ADD p9 round"       | "ERR bad kind"   | true
  bad_mark     | "MARK p9 part"       | "ERR no_part p9" | true
  remove       | "REMOVE p4"          | "ERR in_session" | true
  bad_dates    | "DATES soon"         | "ERR bad date"   | true
  second_begin | "BEGIN 2027-01-02"   | "ERR in_session" | true
  bad_read     | "LINES p9"           | "ERR no_part p9" | false
  bad_open     | "USED p9 2027-01-01" | "ERR no_part p9" | false
  bad_next     | "NEXT 0"             | "ERR no_cursor"  | false
}

// An edit may be followed by a slip, and then by a RESUME.
pub data Edit { action: Action, one_end: Date, other_end: Date, slip: Slip?, resumes: Bool }

// A CANCEL, or with a date a MOVE. `choice` picks one of the records, so it's seldom `no_change`.
pub data Revision { choice: Label, date: Date? }

pub fn begin(connection: Str, saved: Model) -> Session {
  expect send(connection, "BEGIN {show(1)}") == "OK"
  Session { connection, draft: Draft { model: saved } }
}

pub fn Session.make_edit(edit self, wanted: Edit) {
  @act(wanted.action, wanted.one_end, wanted.other_end)
  if wanted.slip is some(slip) {
    expect send(@connection, slip.request) == slip.reply
    if slip.holds_up { @draft.is_held_up = true }
  }

  if wanted.resumes { @resume() }
}

pub fn Session.act(edit self, action: Action, one_end: Date, other_end: Date) {
  if action is :replace(outgoing, incoming) and outgoing == incoming { return }
  (first, last) = (min(one_end, other_end), max(one_end, other_end))
  reply = @draft.act(action, first, last)
  @expect_reply("DATES {show_period(first, last)}\n{request_for(action)}", "OK\n{reply}")
}

fn request_for(action: Action) -> Text {
  if action is :replace(outgoing, incoming) { return "REPLACE p{outgoing} p{incoming}" }
  match target(action) {
    (assembly, place, some(held)) => "SET p{assembly} {place} p{held.part} {held.count}"
    (assembly, place, none) => "CLEAR p{assembly} {place}"
  }
}

pub fn Session.name(edit self, label: Label) {
  reply = @draft.name(label)
  @expect_reply("NAME c{label}", reply)
}

pub fn Session.revise(edit self, revision: Revision) {
  labels = @draft.model.records.keys()
  label = if labels.is_empty() { revision.choice } else { labels[revision.choice % labels.size] }
  request = revision.date.map(date => "MOVE c{label} {show(date)}") else "CANCEL c{label}"
  reply = @draft.revise(label, revision.date)
  @expect_reply(request, reply)
}

fn Session.expect_reply(edit self, request: Str, reply: Str) {
  expect send(@connection, request) == reply
  if reply.contains("ERR") { @draft.is_held_up = true }
}

pub fn Session.resume(edit self) {
  expect send(@connection, "RESUME") == "OK"
  @draft.is_held_up = false
}

// It mustn't be held up. If it's refused, it's aborted.
pub fn Session.commit(self, edit saved: Model) {
  reply = send(@connection, "CHECK")
  expect send(@connection, "COMMIT") == reply
  if not reply.starts_with("OK") { expect send(@connection, "ABORT") == "OK" }

  match @draft.commit_to(edit saved) {
    :reply(expected) => { expect reply == expected }
    :cycle(outcome, date) => { expect outcome.is_cycle_reply(reply, date) }
  }
}

// ## Reads

pub fn compare_parts(connection: Str, seen: Model) {
  expect send(connection, "PARTS") == seen.parts_reply()
}

pub fn compare_lines(connection: Str, seen: Model) {
  var exchanges = List<Exchange>()
  for part in 0..part_count {
    exchanges.push(("LINES p{part}", seen.list_reply(part, after_place: 0)))
    exchanges.push(("LINES p{part} 1", seen.list_reply(part, after_place: 1)))
  }

  expect_replies(connection, exchanges)
}

pub fn compare_records(connection: Str, seen: Model) {
  for label, record in seen.records {
    expect send(connection, "SHOW c{label}") == show_reply(record.swaps)
  }

  expect send(connection, "CHANGES") == seen.changes_reply()
  compare_lines(connection, seen)
}

// Every read but those of records. This has to open the connection's first cursors.
pub fn compare_reads(connection: Str, seen: Model, steps: [CursorStep]) {
  compare_parts(connection, seen)
  compare_lines(connection, seen)

  var exchanges = List<Exchange>(), cursor = 0
  for part in 0..part_count {
    for (first, last) in [(1, 3), (2, day_count), (4, 4)] {
      products = seen.products_reply((product, date) => {
        first <= date <= last and (product == part or seen.contains(product, part, date))
      })

      exchanges.push(("PRODUCTS p{part} {show_period(first, last)}", products))
    }

    for date in 1..=day_count {
      if seen.walk(part, date, is_up: false).any(visit => visit.shape == "cycle") {
        expect seen.is_cycle_reply(send(connection, "TOTALS p{part} {show(date)}"), date)
      } else {
        exchanges.push(("TOTALS p{part} {show_last(date)}", seen.totals_reply(part, date)))
      }

      for verb in ["EXPAND", "USED"] {
        tree = seen.walk(part, date, is_up: verb == "USED")
        for taken in [steps[..0], steps] {
          cursor += 1
          exchanges.push(("{verb} p{part} {show_last(date)}", "OK {cursor}"))
          exchanges.append(browse(cursor, tree, taken))
        }
      }
    }
  }

  expect_replies(connection, exchanges)
}

fn expect_replies(connection: Str, exchanges: [Exchange]) {
  expect send(connection, exchanges.map(exchange => exchange.0).join("\n"))
    == exchanges.map(exchange => exchange.1).join("\n")
}
