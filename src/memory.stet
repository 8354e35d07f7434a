// What's known of a computer's memory: where it ends, or its whole map.
import ./memory_map { MemoryMap }
import ./pattern { page_of }

pub type Memory = up_to(last_address: u64) | mapped(MemoryMap)

pub const unbounded = Memory.up_to(u64.max_value())

// These are the pages that are counted.
pub spec fn Memory.is_usable(self, page: u64) -> Bool {
  match self {
    :up_to(last_address) => page <= last_address / 4096
    :mapped(map) => memory_map.is_usable(map.entries, page)
  }
}

// A failure anywhere else is bad input.
pub spec fn Memory.includes(self, address: u64) -> Bool {
  match self {
    :up_to(last_address) => address <= last_address
    :mapped(map) => memory_map.is_mapped(map.entries, address / 4096)
  }
}

pub fn Memory.has(self, address: u64) -> Bool {
  claim result == @includes(address)

  match self {
    :up_to(last_address) => address <= last_address
    :mapped(map) => not map.unmapped.has(page_of(address))
  }
}
