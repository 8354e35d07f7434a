// What's known of a computer's memory: nothing, where it ends, or its whole map.
import ./memory_map { MemoryMap }
import ./pattern { all_pages, page_of }

pub type Memory =
  | unbounded  // The user didn't describe it, so any 64-bit address may be in it.
  | up_to(last_address: u64)
  | mapped(MemoryMap)

// These are the pages that are counted.
pub spec fn Memory.is_usable(self, page: u64) -> Bool {
  match self {
    :unbounded => page < all_pages
    :up_to(last_address) => page <= last_address / 4096
    :mapped(map) => memory_map.is_usable(map.entries, page)
  }
}

// A failure anywhere else is bad input.
pub spec fn Memory.includes(self, address: u64) -> Bool {
  match self {
    :unbounded => true
    :up_to(last_address) => address <= last_address
    :mapped(map) => memory_map.is_mapped(map.entries, address / 4096)
  }
}

pub fn Memory.has(self, address: u64) -> Bool {
  claim result == @includes(address)

  match self {
    :unbounded => true
    :up_to(last_address) => address <= last_address
    :mapped(map) => not map.unmapped.has(page_of(address))
  }
}
