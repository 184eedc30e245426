// Keeps a shortage of memory from costing a client its draft. The runtime stops a task that asks
// for more memory than it may have, and a session lives in its connection's task. So heavy work
// gets a task of its own, and the connection asks before it grows.
import runtime
import serving
import tasks
import ./refusal { Refusal }

pub const max_per_connection = 2 << 30

// An answer of this size fits in the memory that a connection has already.
const small_answer = 4_096

// Runs work that saves nothing. It's refused if there's no memory for it, or for its answer.
pub fn isolate<T: Copy + Owned>(work: concurrent fn() -> T fails Refusal) -> T {
  tasks.isolated(() => {
    before = bytes_held()
    answer = work()

    // The connection is about to get a copy.
    size = bytes_held() - before
    if size > small_answer { check_growth(size) }
    answer
  }) catch tasks.StopReport(report) {
    fail refusal_for(report)
  }
}

// What to tell a client whose request was stopped, and changed nothing.
pub fn refusal_for(report: tasks.StopReport) -> Refusal {
  match report.reason {
    :memory => :not_saved
    :canceled | :shutdown => :busy
    :panic | :cpu => panic("a request's work doesn't panic, or keep its core")
  }
}

// A SET or a CLEAR is small, but may double a list that's full.
pub fn check_before_small_edit() { check_growth(bytes_held() / 2) }

// Once a larger edit is planned, adding it to the draft takes about as much again.
pub fn check_before_large_edit() { check_growth(bytes_held()) }

// The bytes that this connection holds, or 0 outside a server.
fn bytes_held() -> Int {
  max(max_per_connection - (runtime.read(:memory_left) else return 0), 0)
}

// Refuses the request if the runtime would be likely to stop this connection for growing by that
// many bytes. It's an estimate, from samples. test/memory.py tries it from both sides.
fn check_growth(growth: Int) {
  limit = runtime.read(:memory_limit) else return
  in_use = runtime.read(:memory) else return
  lasting = runtime.read(:memory_long_lived) else return
  held = bytes_held()

  // A task that holds more than all the others together is let go further. The rest are stopped
  // about a sixteenth of the limit sooner than `may_hold` says, so a twelfth leaves some to spare.
  has_room = if 2 * held > in_use - lasting {
    in_use + growth <= serving.Split.calls.of(limit)
  } else {
    held + growth <= serving.may_hold(in_use + growth + limit / 12, limit)
  }

  if not has_room { fail Refusal.not_saved }
}
