// Work that may be slow or large, which mustn't hold up other clients or end its own connection.
import cores
import tasks
import ./memory
import ./refusal { Refusal }

const time_limit = 30s

// Runs it on another core. It's refused if it runs out of time or of memory.
pub fn offload<T: Copy + Owned>(work: pure fn() -> T fails Refusal) -> T {
  memory.isolate(
    () => tasks.limit_waits(time_limit, () => cores.compute(work)) else fail Refusal.busy
  )
}
