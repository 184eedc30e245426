// Writes to the store. A write that fails is a Refusal if it surely saved nothing, and the client
// can then carry on. Otherwise it's Unconfirmed, which costs the client its connection and its
// draft.
//
// Each write has a task of its own, which the runtime may stop for lack of memory
// (src/memory.stet). The runtime can't say whether a write that had begun was saved. So that a
// large draft isn't lost to that doubt, each commit leaves a receipt, and one that's stopped looks
// for its own.
import error
import tasks
import server/rules
import server/store
import ./memory
import ./refusal { Refusal }
import ./state { State, database }

// The write may or may not have been saved.
pub data Unconfirmed {}

// Returns once the write is on the disk. If `write` fails, none of it is saved.
pub fn save<T: Copy + Owned>(write: concurrent fn(edit State) -> T fails Refusal) -> T {
  save_apart(write, is_unsaved: () => false)
}

// The same, but it's seldom Unconfirmed just because it was stopped.
pub fn save_with_receipt<T: Copy + Owned>(
  write: concurrent fn(edit State) -> T fails Refusal,
) -> T {
  receipt = Random.below(Int.max_value())
  commits_before = commit_count(database.state().receipts)
  save_apart(
    state => {
      add_receipt(edit state.receipts, receipt)
      write(edit state)
    },

    // Unlike a read, a change sees all that's on its way to the disk.
    is_unsaved: () => database.change(
      rules.no_caller(),
      (state, _) => lacks_receipt(state.receipts, receipt, commits_before),
    ),
  )
}

// `is_unsaved` is asked only if the write is stopped once it has begun.
fn save_apart<T: Copy + Owned>(
  write: concurrent fn(edit State) -> T fails Refusal,
  is_unsaved: concurrent fn() -> Bool fails error.Error,
) -> T {
  tasks.isolated(
    () => database.change(rules.no_caller(), (state, _) => write(edit state))
  ) catch failure {
    match failure {
      Refusal(refusal) => fail refusal
      error.Error(problem) => {
        Log.line("can't save a change: {problem}")
        if problem.had_no_effect() { fail Refusal.not_saved }
      }
      tasks.StopReport(report) => {
        is_sure = not report.had_side_effect or (tasks.isolated(is_unsaved) catch _ { false })
        if is_sure { fail memory.refusal_for(report) }
        Log.line("can't save a change: it was stopped while it was being saved")
      }
    }

    fail Unconfirmed {}
  }
}

// ## Receipts

// A random number from each of the latest commits, which are numbered from 1 at each startup.
pub type Receipts = store.Table<Int, Int, store.Unsaved>

const receipts_kept = 10_000

fn commit_count(receipts: Receipts) -> Int {
  receipts.all().reversed().limit(1).keys().first() else 0
}

fn add_receipt(edit receipts: Receipts, receipt: Int) {
  number = commit_count(receipts) + 1
  receipts.insert(number, receipt)
  receipts.remove(number - receipts_kept)
}

// Whether it's certain that no commit after the first `commits_before` had this receipt.
fn lacks_receipt(receipts: Receipts, receipt: Int, commits_before: Int) -> Bool {
  later = receipts.all().after(commits_before).values()
  later.size == commit_count(receipts) - commits_before and not later.has(receipt)
}
