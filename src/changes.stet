// An engineering change, from the session in which it's drafted to its commit.
import ./amending { covers, finds_as_reported, is_amended }
import ./budget { Budget }
import ./cursors { Snapshot }
import ./cycles
import ./days { Day, Period }
import ./impact { Affected, Source }
import ./parts { ChangeName, PartName, Slot, Usage }
import ./paths
import ./records { Action, Revision }
import ./refusal { Refusal }
import ./state { Amendment, Meant, Rewrite, Serial, State, current_parts }
import ./steps { Step, amendments_of }
import ./structures

const max_edits = 20_000

pub type Session {
  pub period: Period,         // The days that the next edit covers.
  base: Frozen<State>,        // The state when the session began.
  pub readonly draft: State,  // The same, with its edits made.
  pub snapshot: Snapshot,     // An earlier version of the draft, for cursors to share.
  pub readonly change: Change = Change {},
}

pub type Change {
  steps: List<Step> = [],
  edits_used: Int = 0,
  name: ChangeName? = none,
  revised: Map<ChangeName, Int> = Map(),  // The records that it revises, and the version of each.

  // Each part that its edits need, as the first of them found it. If a later edit found another
  // part with that name, the first edit is refused anyway.
  meant: Meant = Map(),
}

pub fn Session.new(saved: Frozen<State>, period: Period) -> Session {
  Session { period, base: saved, draft: copy saved.value, snapshot: Snapshot(saved) }
}

// This copies every position that the session has edited.
pub fn Session.freeze(self) -> Snapshot { Snapshot(Frozen.of(copy @draft)) }

// A session keeps the parts lists that it began with, but can use parts that were added since.
pub fn Session.adopt_parts(edit self, latest: State) { @draft.adopt_parts(latest) }

// The session has added a part itself, so its edits mean that one in place of any that was removed.
pub fn Session.note_added(edit self, name: PartName, serial: Serial) {
  if @change.meant.has(name) { @change.meant[name] = serial }
}

pub fn Session.name(edit self, name: ChangeName) {
  if not @change.revised.is_empty() { fail Refusal.mixed }
  @draft.check_name_is_free(name)
  @change.name = name
}

// What its edits come to so far, by assembly, then by position and then by date.
pub fn Session.net_effect(self) -> List<Amendment> {
  slots = @change.steps.flat_map(step => step.amendments().map(each => each.slot))
  records.net_effect(@base, @draft, slots.sorted())
}

// ## Drafting an edit

// An edit that has passed every check, against the draft as it is now. Planning is the slow part,
// and may be refused or cut short. It only reads the session, so it needs no copy of the draft.
pub type PlannedEdit { step: Step, rewrite: Rewrite }

// Plans to put a part in a position, or to empty it.
pub fn Session.plan_set(self, slot: Slot, usage: Usage?) -> PlannedEdit {
  // It's just the edit that was asked for.
  claim if succeeds {
    result.step is :set(amendment)
      and amendment.slot == slot
      and amendment.period == @period
      and amendment.after == usage
  }

  before = @draft.schedule(slot).on(@period.first)
  @plan_step(:set(Amendment { slot, period: @period, before, after: usage }))
}

// Plans to put one part in place of another, wherever and whenever that's used in the period.
pub fn Session.plan_replacement(self, outgoing: PartName, incoming: PartName) -> PlannedEdit {
  // Each edit is such a swap.
  claim if succeeds and @draft.is_index_right() {
    every each in amendments_of(result.step) { is_swap(each, outgoing, incoming, @period) }
  }

  // No use that the draft has in the period is passed over.
  claim if succeeds and @draft.is_index_right() {
    every slot: Slot {
      every day: Day {
        if @period.has(day) and @draft.on(slot, day)?.part == outgoing {
          covers(amendments_of(result.step), slot, day)
        }
      }
    }
  }

  @draft.check_part(outgoing)
  @draft.check_part(incoming)
  amendments = @draft.lines_using(outgoing).filter_map(line => Amendment {
    slot: line.slot,
    period: try line.period.intersection(@period),
    before: line.usage,
    after: Usage { part: incoming, quantity: line.usage.quantity },
  })

  @plan_step(:replace(amendments, outgoing, @period))
}

spec fn is_swap(
  amendment: Amendment,
  outgoing: PartName,
  incoming: PartName,
  limits: Period,
) -> Bool {
  amendment.before is some(usage)
    and usage.part == outgoing
    and amendment.after == Usage { part: incoming, quantity: usage.quantity }
    and limits.has(amendment.period.first)
    and limits.has(amendment.period.last)
}

// Plans a cancel or a move, whatever the session's period is.
pub fn Session.plan_revision(self, name: ChangeName, action: Action) -> PlannedEdit {
  if @change.name is not none { fail Refusal.mixed }
  @plan_step(:revise(records.revision_for(@draft, name, action)))
}

fn Session.plan_step(self, take step: Step) -> PlannedEdit {
  if @change.edits_used + quota_used_by(step) > max_edits { fail Refusal.full("edits") }
  rewrite = step.work_out(@draft, current_parts)
  PlannedEdit { step, rewrite }
}

fn quota_used_by(step: Step) -> Int {
  match step {
    :set(_) => 1
    :replace(amendments, _, _) => amendments.size + 1
    :revise(revision) => revision.amendments.size
  }
}

// Writes the edit in the draft, and adds it to the change.
pub fn Session.add_edit(edit self, take planned: PlannedEdit) -> List<Amendment> {
  // The change gains just the amendments that were planned, which are the ones that are reported.
  claim result == amendments_of(old planned.step)
  claim amendments_in(@change.steps) == amendments_in(old @change.steps) + result
  claim @remembers(old @change.meant, result)

  PlannedEdit { step, rewrite } = take planned
  step.write(edit @draft, rewrite)
  amendments = step.amendments()
  for amendment in amendments { @snapshot.note_edit(amendment.slot) }
  @remember_parts(amendments)
  if step is :revise(revision) { @change.revised[revision.name] = revision.record.version }

  // A move to the same day uses none of the quota, so it mustn't take up a step.
  used = quota_used_by(step)
  @change.edits_used += used
  if used > 0 { @change.steps.push(step) }
  amendments
}

fn Session.remember_parts(edit self, amendments: [Amendment]) {
  claim @remembers(old @change.meant, amendments)

  for at, amendment in amendments {
    invariant @remembers(old @change.meant, amendments[..at])

    @remember_part(amendment.slot.0)
    if amendment.after is some(usage) { @remember_part(usage.part) }
  }
}

fn Session.remember_part(edit self, name: PartName) {
  if @change.meant.has(name) { return }
  @change.meant[name] = @draft.serial_of(name) else panic("an edit's parts have been checked")
}

// The change remembers each part that the amendments need, and goes on meaning those that it did.
spec fn Session.remembers(self, earlier: Meant, amendments: [Amendment]) -> Bool {
  every name: PartName {
    if earlier.has(name) {
      @change.meant.get(name) == earlier.get(name)
    } else if amendments.any(each => each.needs(name)) {
      @change.meant.has(name) and @change.meant.get(name) == @draft.serial_of(name)
    } else {
      not @change.meant.has(name)
    }
  }
}

// ## Committing

// Makes the change in the latest state, which may have other people's changes that the session
// never saw, and returns the products that it affects there. If this fails, discard the state.
pub fn Change.apply(self, edit state: State) -> List<Affected> {
  // **The whole change, and nothing else.**
  claim if succeeds { is_amended(old state, state, amendments_in(@steps)) }

  // **It displaces only what was reported,** whatever has been committed since.
  claim if succeeds { finds_as_reported(old state, amendments_in(@steps)) }

  // **It's made only with the parts that its edits meant.**
  claim if succeeds { (old state).has_parts_for_all(amendments_in(@steps), @meant) }

  // **No assembly comes to contain itself.**
  claim if succeeds and paths.has_no_cycle(old state) { paths.has_no_cycle(state) }

  // **Every product that it affects, and no others.**
  claim if succeeds and state.is_index_right() { are_the_changed(result, old state, state) }

  // **Its record says exactly what it altered.**
  claim if succeeds and @name is some(name) { records.is_exact(state, name, old state) }

  @check_records(state)
  before = copy state
  var budget = Budget()
  amendments = @make_edits(edit state, edit budget)
  for name, _ in @revised { state.count_version(name, before) }
  effect = records.net_effect(before, state, amendments.map(amendment => amendment.slot))
  if @name is some(name) { state.add_record(name, effect) }

  // Only the outcome has to be free of cycles, so the order of the edits doesn't matter.
  check_for_cycles(state, amendments, edit budget)
  prove if paths.has_no_cycle(before) { paths.has_no_cycle(state) } by {
    stays_free_of_cycles(before, state, amendments)
  }

  sources = effect.map(row => Source { part: row.slot.0, period: row.period })
  affected = impact.products(state, sources, edit budget)
  proof sources_are_the_changes(sources, effect, before, state)
  affected
}

spec fn are_the_changed(listed: [Affected], before: State, after: State) -> Bool {
  impact.lists_just(listed, after, (product, day) => paths.is_changed(before, after, product, day))
}

// The records that the session relied on have to be as it saw them.
fn Change.check_records(self, state: State) {
  if @name is some(name) { state.check_name_is_free(name) }
  for name, version in @revised {
    if state.record(name).version != version { fail Refusal.stale(name) }
  }
}

fn Change.make_edits(self, edit state: State, edit budget: Budget) -> List<Amendment> {
  claim if succeeds {
    result == amendments_in(@steps) and is_amended(old state, state, result)
  }

  claim if succeeds { finds_as_reported(old state, result) }
  claim if succeeds { (old state).has_parts_for_all(result, @meant) }

  var amendments = List<Amendment>()
  for step in @steps {
    proof amending.one_after_another(old state, state, amendments, amendments_of(step))
    step.work_out_and_write(edit state, @meant)
    amendments.append(step.amendments())

    // Someone may have found a new use for the old part since the session began.
    if step is :replace(_, outgoing, period) { check_unused(state, outgoing, period, edit budget) }
  }

  amendments
}

spec fn amendments_in(made: [Step]) -> [Amendment] { made.flat_map(step => amendments_of(step)) }

// What `apply` would do now.
pub fn Change.rehearse(self, saved: State) -> List<Affected> {
  var scratch = copy saved

  // allow(lost-edit): This is a dry run.
  @apply(edit scratch)
}

fn check_unused(state: State, part: PartName, period: Period, edit budget: Budget) {
  lines = state.lines_using(part)
  budget.spend(lines.size)
  for line in lines {
    if line.period.intersection(period) is some(used) {
      fail Refusal.conflict(line.slot, used.first)
    }
  }
}

fn check_for_cycles(state: State, amendments: [Amendment], edit budget: Budget) {
  claim if succeeds { closes_no_cycle(state, amendments) }

  period = days.hull(amendments.map(amendment => amendment.period)) else return
  below = structures.gather(
    state,
    :down,
    amendments.filter_map(amendment => amendment.after?.part),
    period,
  )
  cycles.refuse_any(below, period, edit budget)

  prove every path: [PartName] {
    every day: Day {
      if period.has(day) and paths.is_cycle(state, path, day) {
        every part in path { not below.has(part) }
      }
    }
  } by {
    cycles.none_through(below, state, period, path, day)
  }
}

// ## The proof

// No cycle passes through a part that an amendment puts in, on one of that amendment's days.
spec fn closes_no_cycle(state: State, amendments: [Amendment]) -> Bool {
  every path: [PartName] {
    every day: Day {
      if paths.is_cycle(state, path, day) {
        every part in path { not puts_in(amendments, part, day) }
      }
    }
  }
}

spec fn puts_in(amendments: [Amendment], part: PartName, day: Day) -> Bool {
  any each in amendments { each.period.has(day) and each.after?.part == part }
}

// Any other cycle is made of lines that were there before, and so was a cycle before.
proof fn stays_free_of_cycles(before: State, after: State, amendments: [Amendment]) {
  require paths.has_no_cycle(before), is_amended(before, after, amendments)
  require closes_no_cycle(after, amendments)
  claim paths.has_no_cycle(after)

  prove every path: [PartName] {
    every day: Day {
      if paths.is_cycle(after, path, day) { paths.is_cycle(before, path, day) }
    }
  } by {
    prove every i in 1..path.size { paths.has_part(before, path[i - 1], path[i], day) }
  }
}

proof fn sources_are_the_changes(
  sources: [Source],
  effect: [Amendment],
  before: State,
  after: State,
) {
  require sources == effect.map(row => Source { part: row.slot.0, period: row.period })
  require every slot: Slot {
    every day: Day {
      covers(effect, slot, day) == (before.on(slot, day) != after.on(slot, day))
    }
  }

  claim every part: PartName {
    every day: Day {
      impact.is_affected(after, sources, part, day) == paths.is_changed(before, after, part, day)
    }
  }
}
