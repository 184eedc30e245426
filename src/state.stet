// The saved data, and the rules that every change to it has to follow.
import server/saved_state
import server/store
import ./amending { finds_as_reported, outcome }
import ./days { Day, Period }
import ./parts { ChangeName, Kind, PartName, Position, Quantity, Slot, Usage }
import ./paths
import ./refusal { Refusal }
import ./schedules { Schedule, Span }

const max_parts = 100_000

// An entry is a day on which a position changes.
const max_entries = 500_000
const max_entries_per_position = 200

const max_records = 100_000
const max_record_rows = 500_000

const receipts_kept = 10_000

// Tells a part from any other that has had its name. Parts that an older build added all have 0.
pub type Serial = Int

data Part { kind: Kind, serial: Serial = 0 }

// The part that each of some names stands for. Any other name stands for whichever part has it.
pub type Meant = Map<PartName, Serial>

// What an edit means when it's drafted: the parts that have its names now.
pub const current_parts: Meant = Map()

// One line of a parts list: what a position holds, and when.
pub data Line { slot: Slot, period: Period, usage: Usage }

// Down is from an assembly to its parts, and up is from a part to the assemblies that use it.
pub type Direction = down | up

pub fn Line.far_end(self, direction: Direction) -> PartName {
  match direction {
    :down => @usage.part
    :up => @slot.0
  }
}

pub spec fn near_end(slot: Slot, usage: Usage, direction: Direction) -> PartName {
  match direction {
    :down => slot.0
    :up => usage.part
  }
}

// No two of these lines are for the same position on the same day.
pub spec fn has_no_repeats(lines: [Line]) -> Bool {
  every j in 0..lines.size {
    every i in 0..j {
      lines[i].slot != lines[j].slot or not lines[i].period.overlaps(lines[j].period)
    }
  }
}

// Changes what a position holds from `before` to `after`, on every day of a period.
pub data Amendment { slot: Slot, period: Period, before: Usage?, after: Usage? }

// The parts that have to exist for it to be made.
pub fn Amendment.needs(self) -> List<PartName> {
  if @after is some(usage) { [@slot.0, usage.part] } else { [@slot.0] }
}

// A whole line, with its part first: (part, assembly, position, first day, last day, quantity). So
// finding where a part is used doesn't read what else those positions have held.
type UseKey = (PartName, PartName, Position, Day, Day, Quantity)

data ScheduleIndexes { where_used: store.Index<UseKey> }

ScheduleIndexes is store.Indexes<Slot, Schedule> {
  fn add_keys(edit self, slot: Slot, schedule: Schedule) {
    // The index is given a key for each of the position's lines, and no other key.
    claim every key: UseKey {
      @where_used.has(key)
        == ((old @where_used).has(key) or schedule.spans().any(span => is_key_of(key, slot, span)))
    }

    for span in schedule.spans() {
      Span { period, usage } = span
      @where_used.add((usage.part, slot.0, slot.1, period.first, period.last, usage.quantity))
    }
  }
}

// Whether `line_for` reads the key as this line.
spec fn is_key_of(key: UseKey, slot: Slot, span: Span) -> Bool {
  key.3 <= key.4 and line_for(key) == Line { slot, period: span.period, usage: span.usage }
}

// What's known of a named change, apart from its rows. Each commit that alters the record or its
// rows adds one to `version`.
pub data Record { first_day: Day, is_cancelled: Bool = false, version: Int = 0 }

// A record's rows are Amendments. Each is saved by itself, under (change, assembly, position, last
// day), so that moving the first day of a large record writes only the rows that it alters.
type RowKey = (ChangeName, PartName, Position, Day)
data SavedRow { first: Day, before: Usage?, after: Usage? }

pub type State {
  parts: store.Table<PartName, Part> = store.Table(max_rows: max_parts),
  last_serial: Serial = 0,
  schedules: store.Table<Slot, Schedule, store.InMemory, ScheduleIndexes> =
    store.Table(max_rows: max_entries),
  entry_count: Int = 0,
  records: store.Table<ChangeName, Record> = store.Table(max_rows: max_records),
  record_rows: store.Table<RowKey, SavedRow> = store.Table(max_rows: max_record_rows),

  // A random number from each of the latest commits, which are numbered from 1 at each startup.
  receipts: store.Table<Int, Int, store.Unsaved> = store.Table(),
}

pub State is store.Tables

pub const database = saved_state.Database<State>.new()

pub fn State.new() -> State { State {} }

pub State is saved_state.Stored {
  fn rules(before: State, after: State, edit tx: saved_state.Tx) {
    used_parts_stay = after.parts.all_changes(before.parts, (name, _, part) => {
      part is not none or not after.is_in_use(name)
    })

    tx.guard_rule("a part that's in use is never removed", used_parts_stay)

    serials_are_new = after.parts.all_changes(before.parts, (_, earlier, later) => {
      part = later else return true
      if earlier is some(same) { return part.serial == same.serial }
      before.last_serial < part.serial <= after.last_serial
    })

    tx.guard_rule(
      "a part keeps its serial, and a new part gets a new one",
      serials_are_new and before.last_serial <= after.last_serial,
    )

    parts_exist = after.schedules.all_changes(before.schedules, (slot, _, _) => {
      after.parts.has(slot.0)
        and after.schedule(slot).spans().all(span => after.parts.has(span.usage.part))
    })

    tx.guard_rule("a parts list only names parts that exist", parts_exist)

    added = after.schedules.total_change(before.schedules, schedule => schedule.size())
    tx.guard_rule("every entry is counted", added == after.entry_count - before.entry_count)

    records_stay = after.records.all_changes(before.records, (_, _, record) => record is not none)
    tx.guard_rule("a record is never removed", records_stay)

    rows_belong =
      after.record_rows.all_changes(before.record_rows, (key, _, _) => after.records.has(key.0))
    tx.guard_rule("every row belongs to a record", rows_belong)

    // **No assembly contains itself on any date.** This never runs. It's proved of every write,
    // including any that's added later, and only tests may skip the proof (package.stet).
    if not tx.skips_proof {
      proved require if paths.has_no_cycle(before) { paths.has_no_cycle(after) }
    }
  }
}

pub proof fn new_state_has_no_cycle() {
  claim paths.has_no_cycle(State {})

  prove every path: [PartName] {
    every day: Day {
      if path.size > 1 { not paths.has_part(State {}, path[0], path[1], day) }
    }
  }
}

// ## Parts

pub fn State.check_part(self, name: PartName) {
  if not @parts.has(name) { fail Refusal.no_part(name) }
}

pub fn State.serial_of(self, name: PartName) -> Serial? { @parts.get(name)?.serial }

pub fn State.is_product(self, name: PartName) -> Bool { @parts.get(name)?.kind == :product }

pub fn State.add_part(edit self, name: PartName, kind: Kind) -> ignorable Serial {
  if @parts.has(name) { fail Refusal.exists(name) }
  if @parts.size() >= max_parts { fail Refusal.full("parts") }
  @last_serial += 1
  @parts.insert(name, Part { kind, serial: @last_serial })
  @last_serial
}

pub fn State.mark_part(edit self, name: PartName, kind: Kind) {
  if not @parts.update(name, part => { part.kind = kind }) { fail Refusal.no_part(name) }
}

pub fn State.remove_part(edit self, name: PartName) {
  // **Just that part.** No parts list or record is altered, and a refusal removes nothing.
  claim identical(self, State { ..old self, parts: @parts })
  claim every other: PartName {
    @parts.row(other) == if succeeds and other == name { none } else { (old @parts).row(other) }
  }

  // **No parts list is left naming it,** on any date.
  claim if succeeds and (old self).is_index_right() { not (old self).is_ever_listed(name) }

  // **No change that can still be cancelled needs it** to put its old contents back.
  claim if succeeds { not (old self).is_needed_to_cancel(name) }

  // It isn't refused without a reason.
  claim if fails and (old self).is_index_right() {
    not (old @parts).has(name)
      or (old self).is_ever_listed(name)
      or (old self).is_needed_to_cancel(name)
  }

  @check_part(name)
  if @is_in_use(name) { fail Refusal.in_use(name) }
  @parts.remove(name)
}

// On some day, the part has a parts list or is on one.
spec fn State.is_ever_listed(self, name: PartName) -> Bool {
  any slot: Slot {
    any day: Day {
      @on(slot, day) is some(usage) and (slot.0 == name or usage.part == name)
    }
  }
}

// An active record has a row whose old contents would name the part, if they were put back.
spec fn State.is_needed_to_cancel(self, name: PartName) -> Bool {
  any key: RowKey {
    @record_named(key.0) is some(record)
      and not record.is_cancelled
      and @record_rows.row(key)?.before is some(usage)
      and (key.1 == name or usage.part == name)
  }
}

fn State.is_in_use(self, name: PartName) -> Bool {
  claim if @is_index_right() {
    result == (@is_ever_listed(name) or @is_needed_to_cancel(name))
  }

  claim if @is_needed_to_cancel(name) { result }

  not @lines_in(name).is_empty() or not @lines_using(name).is_empty() or @is_kept_for_cancel(name)
}

// Whether cancelling some change would put the part back on a parts list, or give it one again.
// This reads every record's rows. A REMOVE is rare, and an index would slow each named commit.
fn State.is_kept_for_cancel(self, name: PartName) -> Bool {
  claim result == @is_needed_to_cancel(name)

  for row in @record_rows.all() {
    (change, assembly, _, _) = row.key()
    displaced = row.value().before else continue
    if assembly != name and displaced.part != name { continue }
    if @records.get(change)?.is_cancelled == false { return true }
  }

  false
}

// For a draft, whose lines may then name a part that has been removed. Its commit checks for that.
pub fn State.adopt_parts(edit self, latest: State) { @parts = copy latest.parts }

pub fn State.parts_after(self, after: PartName?, count: Int) -> List<(PartName, Kind)> {
  @parts.all().after(after).limit(count).map(row => (row.key(), row.value().kind))
}

// ## Parts lists

pub fn State.schedule(self, slot: Slot) -> Schedule { @schedules.get(slot) else Schedule() }

// What a position holds on a day. The claims about the parts lists all come down to this.
pub spec fn State.on(self, slot: Slot, day: Day) -> Usage? { @schedule(slot).on(day) }

// Each position that ever holds a part, once.
pub spec fn State.slots(self) -> [Slot] {
  claim result.all_distinct(slot => slot)
  claim every slot: Slot {
    every day: Day { @on(slot, day) is none or result.has(slot) }
  }

  @schedules.contents().keys()
}

pub spec fn State.has_line(self, line: Line) -> Bool {
  every day: Day {
    if line.period.has(day) { @on(line.slot, day) == line.usage }
  }
}

// These are the lines that lead on from a part, with none made up, missed or repeated.
pub spec fn State.are_lines_from(
  self,
  part: PartName,
  direction: Direction,
  lines: [Line],
) -> Bool {
  are_real = every line in lines {
    @has_line(line) and near_end(line.slot, line.usage, direction) == part
  }

  are_all = every slot: Slot {
    every day: Day {
      if @on(slot, day) is some(usage) and near_end(slot, usage, direction) == part {
        any line in lines { line.slot == slot and line.period.has(day) }
      }
    }
  }

  are_real and are_all and has_no_repeats(lines)
}

// An assembly's lines for all dates, by position and then by date.
pub fn State.lines_in(self, assembly: PartName) -> List<Line> {
  claim @are_lines_from(assembly, :down, result)

  var lines = List<Line>()
  for row in @schedules.all().under(assembly) {
    invariant every line in lines {
      @has_line(line) and line.slot.0 == assembly and not _rest.rows_left().has(line.slot)
    }

    invariant every slot: Slot {
      if slot.0 == assembly and not _rest.rows_left().has(slot) { @is_listed(slot, lines) }
    }

    invariant has_no_repeats(lines)

    lines.append(lines_of(row.key(), row.value()))
  }

  lines
}

spec fn State.is_listed(self, slot: Slot, lines: [Line]) -> Bool {
  every day: Day {
    if @on(slot, day) is not none {
      any line in lines { line.slot == slot and line.period.has(day) }
    }
  }
}

fn lines_of(slot: Slot, schedule: Schedule) -> List<Line> {
  claim has_no_repeats(result)
  claim every line in result {
    line.slot == slot and every day: Day {
      if line.period.has(day) { schedule.on(day) == line.usage }
    }
  }

  claim every day: Day {
    if schedule.on(day) is not none {
      any line in result { line.period.has(day) }
    }
  }

  schedule.spans().map(span => Line { slot, period: span.period, usage: span.usage })
}

// The lines that use a part on any date, by assembly, then by position and then by date.
pub fn State.lines_using(self, part: PartName) -> List<Line> {
  // The prover doesn't know what a walk of an index gives, if a row can have many keys in it.
  tested claim @are_lines_from(part, :up, result)

  @schedules.all_by(it => it.where_used).under(part).map(row => line_for(row.walk_key()))
}

// The claim on `lines_using`, which is only tested. A proof that needs it has this as a condition.
pub spec fn State.is_index_right(self) -> Bool {
  every part: PartName {
    if @lines_using(part) returns lines { @are_lines_from(part, :up, lines) }
  }
}

fn line_for(key: UseKey) -> Line {
  (part, assembly, position, first, last, quantity) = key
  Line {
    slot: (assembly, position),
    period: Period { first, last },
    usage: Usage { part, quantity },
  }
}

pub data Search { found: Line?, lines_read: Int }

// The first line that leads on from a part on this day, among those whose slots come after `after`.
pub fn State.next_line(
  self,
  direction: Direction,
  part: PartName,
  day: Day,
  after: Slot?,
) -> Search {
  var lines_read = 0
  match direction {
    :down => for row in @schedules.all().under(part).after(after) {
      lines = lines_of(row.key(), row.value())
      lines_read += lines.size
      if lines.first_where(line => line.period.has(day)) is some(line) {
        return Search { found: line, lines_read }
      }
    }
    :up => {
      passed = after.map(slot => (part, slot.0, slot.1))
      for row in @schedules.all_by(it => it.where_used).under(part).after(passed) {
        line = line_for(row.walk_key())
        lines_read += 1
        if line.period.has(day) { return Search { found: line, lines_read } }
      }
    }
  }

  Search { found: none, lines_read }
}

fn State.check_parts_for(self, amendment: Amendment, meant: Meant) {
  claim succeeds == @has_parts_for(amendment, meant)

  for name in amendment.needs() {
    serial = @serial_of(name) else fail Refusal.no_part(name)
    if meant.get(name) is some(wanted) and wanted != serial { fail Refusal.removed(name) }
  }
}

// Its assembly and any part that it puts in exist, and are the ones that were meant.
pub spec fn State.has_parts_for(self, amendment: Amendment, meant: Meant) -> Bool {
  @has_part(amendment.slot.0, meant)
    and (if amendment.after is some(usage) { @has_part(usage.part, meant) } else { true })
}

pub spec fn State.has_parts_for_all(self, amendments: [Amendment], meant: Meant) -> Bool {
  every each in amendments { @has_parts_for(each, meant) }
}

spec fn State.has_part(self, name: PartName, meant: Meant) -> Bool {
  @parts.row(name) is some(part) and (meant.get(name) else part.serial) == part.serial
}

// What some amendments would leave in their positions. Working that out only reads the state, so it
// can be refused or cut short at no cost. Each method has to be given the same parts lists.
pub type Rewrite {
  schedules: Map<Slot, Schedule> = Map(),
  entry_count: Int,
  pub readonly amendments: ProofOnly<List<Amendment>> = proof_only([]),
}

pub fn Rewrite.new(state: State) -> Rewrite { Rewrite { entry_count: state.entry_count } }

// Adds a group of amendments. Only their outcome has to fit the quotas on entries, so one may use
// the room that a later one frees. If this fails, discard the rewrite.
pub fn Rewrite.add(edit self, state: State, group: [Amendment], meant: Meant) {
  claim if succeeds {
    @amendments == old @amendments + group and @grew_by(old self, state, group)
  }

  claim if succeeds { state.has_parts_for_all(group, meant) }
  claim if succeeds and (old self).is_right_for(state) { @is_right_for(state) }

  // **A valid edit is accepted,** however many came before it, if it has room in its turn.
  claim if (old self).is_right_for(state)
      and state.has_parts_for_all(group, meant)
      and finds_as_reported(state, old @amendments + group)
      and (old self).has_room_for(state, group) {
    succeeds
  }

  for at, amendment in group {
    invariant @amendments == old @amendments + group[..at]
    invariant @grew_by(old self, state, group[..at])
    invariant if (old self).is_right_for(state) { @is_right_for(state) }

    proof amending.so_do_the_first(state, old @amendments + group, (old @amendments).size + at + 1)

    @amend(state, amendment, meant)
  }

  for amendment in group { @check_quotas(amendment.slot) }
}

// One test finds both kinds of conflict: a later change that's scheduled within the period, and a
// change that someone committed after the amendment was drafted.
fn Rewrite.amend(edit self, state: State, amendment: Amendment, meant: Meant) {
  // **Nothing is overwritten unseen.** It only takes out what the amendment says is there.
  spec is_as_expected = every day: Day {
    if amendment.period.has(day) {
      (old self).on(state, amendment.slot, day) == amendment.before
    }
  }

  claim succeeds == (state.has_parts_for(amendment, meant) and is_as_expected)

  // Every other day and position is left alone.
  claim every slot: Slot {
    every day: Day {
      is_edited = succeeds and slot == amendment.slot and amendment.period.has(day)
      @on(state, slot, day)
        == if is_edited { amendment.after } else { (old self).on(state, slot, day) }
    }
  }

  Amendment { slot, period, before, after } = amendment
  state.check_parts_for(amendment, meant)

  edit schedule = @schedules.get_or_insert_by(slot, () => state.schedule(slot))
  if schedule.first_difference(period, before) is some(day) { fail Refusal.conflict(slot, day) }

  @entry_count -= schedule.size()
  schedule.set(period, after)
  @entry_count += schedule.size()
  @amendments = proof_only(@amendments + [amendment])
}

fn Rewrite.check_quotas(self, slot: Slot) {
  schedule = @schedules.get(slot) else panic("the position has been amended")
  if schedule.size() > max_entries_per_position { fail Refusal.full("position") }
  if @entry_count > max_entries { fail Refusal.full("entries") }
}

// This is the only function that alters a parts list.
pub fn State.write(edit self, take rewrite: Rewrite) {
  claim every slot: Slot {
    every day: Day { @on(slot, day) == (old rewrite).on(old self, slot, day) }
  }

  @entry_count = rewrite.entry_count
  spec slots = rewrite.schedules.keys()
  for at, (slot, schedule) in (take rewrite.schedules).into_list() {
    invariant every other: Slot {
      written = if slots[..at].has(other) { (old rewrite).schedules.get(other) } else { none }
      every day: Day {
        @on(other, day) == (written else (old self).schedule(other)).on(day)
      }
    }

    if schedule.size() == 0 { @schedules.remove(slot) } else { @schedules.put(slot, schedule) }
  }
}

// What a position would hold on a day.
spec fn Rewrite.on(self, state: State, slot: Slot, day: Day) -> Usage? {
  if @schedules.get(slot) is some(schedule) { schedule.on(day) } else { state.on(slot, day) }
}

spec fn Rewrite.entries_in(self, state: State, slot: Slot) -> Int {
  if @schedules.get(slot) is some(schedule) { schedule.size() } else { state.schedule(slot).size() }
}

// It holds the outcome of its amendments, each of which found what it reported.
pub spec fn Rewrite.is_right_for(self, state: State) -> Bool {
  finds_as_reported(state, @amendments) and every slot: Slot {
    every day: Day {
      @on(state, slot, day) == outcome(state.on(slot, day), @amendments, slot, day)
    }
  }
}

// Each amendment has room for two more entries, in its own position and in the whole store.
pub spec fn Rewrite.has_room_for(self, state: State, group: [Amendment]) -> Bool {
  @entry_count + 2 * group.size <= max_entries and every each in group {
    @entries_in(state, each.slot) + 2 * count_in(group, each.slot) <= max_entries_per_position
  }
}

// No amendment took more than that.
pub spec fn Rewrite.grew_by(self, earlier: Rewrite, state: State, group: [Amendment]) -> Bool {
  @entry_count <= earlier.entry_count + 2 * group.size and every slot: Slot {
    @entries_in(state, slot) <= earlier.entries_in(state, slot) + 2 * count_in(group, slot)
  }
}

spec fn count_in(group: [Amendment], slot: Slot) -> Int { group.count(each => each.slot == slot) }

// ## Records

pub fn State.record(self, name: ChangeName) -> Record {
  @records.get(name) else fail Refusal.no_change(name)
}

pub fn State.check_name_is_free(self, name: ChangeName) {
  if @records.has(name) { fail Refusal.exists(name) }
}

pub fn State.records_after(self, after: ChangeName?, count: Int) -> List<(ChangeName, Record)> {
  @records.all().after(after).limit(count).to_list()
}

pub spec fn State.record_named(self, name: ChangeName) -> Record? { @records.row(name) }

// The claims about a record's rows all come down to this.
pub spec fn State.has_row(self, name: ChangeName, row: Amendment) -> Bool {
  @record_rows.row(key_for(name, row)) is some(saved)
    and saved.first == row.period.first
    and saved.before == row.before
    and saved.after == row.after
}

pub spec fn share_a_key(one: Amendment, other: Amendment) -> Bool {
  one.slot == other.slot and one.period.last == other.period.last
}

pub spec fn has_one_for_each_key(rows: [Amendment]) -> Bool {
  every one in rows {
    every other in rows { one == other or not share_a_key(one, other) }
  }
}

// A record's rows, by assembly, then by position and then by date.
pub fn State.rows_of(self, name: ChangeName) -> List<Amendment> {
  claim every row: Amendment { result.has(row) == @has_row(name, row) }

  @record_rows.all().under(name).to_list().map(((key, saved)) => row_for(key, saved))
}

fn row_for(key: RowKey, saved: SavedRow) -> Amendment {
  Amendment {
    slot: (key.1, key.2),
    period: Period { first: saved.first, last: key.3 },
    before: saved.before,
    after: saved.after,
  }
}

fn key_for(name: ChangeName, row: Amendment) -> RowKey {
  (name, row.slot.0, row.slot.1, row.period.last)
}

// Each replaces any row for the same position that ends on the same day.
pub fn State.put_rows(edit self, name: ChangeName, rows: [Amendment]) {
  claim if has_one_for_each_key(rows) { @has_rows_from(old self, name, rows, rows) }

  for at, row in rows {
    invariant if has_one_for_each_key(rows) {
      @has_rows_from(old self, name, rows[..at], rows[..at])
    }

    saved = SavedRow { first: row.period.first, before: row.before, after: row.after }
    @record_rows.put(key_for(name, row), saved)
  }
}

pub fn State.drop_rows(edit self, name: ChangeName, rows: [Amendment]) {
  claim @has_rows_from(old self, name, rows, [])

  for row in rows { @record_rows.remove(key_for(name, row)) }
}

// The record has the rows that it had, less those with the keys of `removed`, and those of `added`.
pub spec fn State.has_rows_from(
  self,
  earlier: State,
  name: ChangeName,
  removed: [Amendment],
  added: [Amendment],
) -> Bool {
  every row: Amendment {
    is_left = earlier.has_row(name, row) and not removed.any(each => share_a_key(each, row))
    @has_row(name, row) == (is_left or added.has(row))
  }
}

// The name has to be free.
pub fn State.add_record(edit self, name: ChangeName, rows: [Amendment]) {
  require @record_rows.count_under(name) == 0
  claim if succeeds and has_one_for_each_key(rows) {
    every row: Amendment { @has_row(name, row) == rows.has(row) }
  }

  claim if succeeds {
    @record_named(name) is some(record)
      and every row in rows { record.first_day <= row.period.first }
  }

  first_day = rows.map(row => row.period.first).min() else fail Refusal.empty
  if @records.size() >= max_records or @record_rows.size() + rows.size > max_record_rows {
    fail Refusal.full("changes")
  }

  @records.insert(name, Record { first_day })
  @put_rows(name, rows)
}

pub fn State.put_record(edit self, name: ChangeName, record: Record) { @records.put(name, record) }

// Gives the record a new version, unless it's just as it was before this commit.
pub fn State.count_version(edit self, name: ChangeName, before: State) {
  record = @record(name)
  if record != before.record(name) or @rows_of(name) != before.rows_of(name) {
    @records.put(name, Record { ..record, version: record.version + 1 })
  }
}

// ## Receipts

pub fn State.commit_count(self) -> Int { @receipts.all().reversed().limit(1).keys().first() else 0 }

pub fn State.add_receipt(edit self, receipt: Int) {
  number = @commit_count() + 1
  @receipts.insert(number, receipt)
  @receipts.remove(number - receipts_kept)
}

// Whether it's certain that no commit after the first `commits_before` had this receipt.
pub fn State.lacks_receipt(self, receipt: Int, commits_before: Int) -> Bool {
  later = @receipts.all().after(commits_before).values()
  later.size == @commit_count() - commits_before and not later.has(receipt)
}
