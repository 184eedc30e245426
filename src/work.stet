// Keeps a request from taking its connection down with it. The runtime stops a task that asks for
// more memory than it may have, and a session lives in its connection's task. So heavy work gets a
// task of its own, and the connection asks before it grows.
import cores
import error
import runtime
import serving
import tasks
import ./refusal { Refusal }

const read_time_limit = 30s

pub const max_connection_memory = 2 << 30

// An answer of this size fits in the memory that a connection has already.
const small_answer = 4_096

// Other clients are served while this runs.
pub fn long_read<T: Copy + Owned>(work: pure fn() -> T fails Refusal) -> T {
  tasks.isolated(() => {
    before = memory_held()
    answer = tasks.limit_waits(read_time_limit, () => cores.compute(work)) else fail Refusal.busy

    // The connection is about to get a copy.
    size = memory_held() - before
    if size > small_answer { check_room(size) }
    answer
  }) catch tasks.StopReport(report) {
    fail refusal_for(report)
  }
}

// Runs `change`, which makes one change to the store. If that's stopped once it has begun, the
// runtime can't say whether it was saved, so it's unconfirmed unless `is_unsaved` returns true.
pub fn save<T: Copy + Owned>(
  change: concurrent fn() -> T fails Refusal | error.Error,
  is_unsaved: concurrent fn() -> Bool fails error.Error = cannot_tell,
) -> T {
  tasks.isolated(change) catch tasks.StopReport(report) {
    is_sure = not report.had_side_effect or (tasks.isolated(is_unsaved) catch _ { false })
    if is_sure { fail refusal_for(report) }
    fail error.outcome_unknown("it was stopped while it was being saved", :unknown, :store)
  }
}

pub fn cannot_tell() -> Bool { false }

fn refusal_for(report: tasks.StopReport) -> Refusal {
  match report.reason {
    :memory => :no_memory
    :canceled | :shutdown => :busy
    :panic | :cpu => panic("a request's work doesn't panic, or keep its core")
  }
}

// The bytes that this connection holds, or 0 outside a server.
pub fn memory_held() -> Int {
  max(max_connection_memory - (runtime.read(:memory_left) else return 0), 0)
}

// Refuses the request if the runtime would be likely to stop this connection for growing by that
// many bytes. It's an estimate, from samples. test/memory.py tries it from both sides.
pub fn check_room(growth: Int) {
  limit = runtime.read(:memory_limit) else return
  in_use = runtime.read(:memory) else return
  lasting = runtime.read(:memory_long_lived) else return
  held = memory_held()

  // A task that holds more than all the others together is let go further. The rest are stopped
  // about a sixteenth of the limit sooner than `may_hold` says, so a twelfth leaves some to spare.
  has_room = if 2 * held > in_use - lasting {
    in_use + growth <= serving.Split.calls.of(limit)
  } else {
    held + growth <= serving.may_hold(in_use + growth + limit / 12, limit)
  }

  if not has_room { fail Refusal.no_memory }
}
