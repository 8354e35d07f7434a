// What's known of a computer's memory: where it ends, or its whole map.
import ./memory_map { MemoryMap }

pub type Memory = up_to(last_address: u64) | mapped(MemoryMap)

pub const unbounded = Memory.up_to(u64.max_value())

// These are the pages that are counted.
pub spec fn Memory.is_usable(self, page: u64) -> Bool {
  match self {
    :up_to(last_address) => page <= last_address / 4096
    :mapped(map) => memory_map.is_usable(map.entries, page)
  }
}
