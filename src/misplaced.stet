// Finds the failures that rule out any plan. The first in the log is the one that's reported.
import ./essential { Essential, PageRange, is_marked }
import ./memory { Memory }
import ./pattern { page_of }

pub data Misplaced { outside_memory: u64? = none, in_essential_page: u64? = none }

pub spec fn Misplaced.describes(
  self,
  addresses: [u64],
  memory: Memory,
  essential: [PageRange],
) -> Bool {
  @outside_memory == addresses.first_where(address => not memory.includes(address))
    and @in_essential_page == addresses.first_where(address => is_marked(essential, address / 4096))
}

pub simd fn Misplaced.new(addresses: [u64], memory: Memory, essential: Essential) -> Misplaced {
  claim result.describes(addresses, memory, essential.ranges)

  var lowest = u64.max_value(), highest: u64 = 0, found = Misplaced {}
  for at, address in addresses {
    invariant every earlier in addresses[..at] { lowest <= earlier <= highest }

    (lowest, highest) = (min(lowest, address), max(highest, address))
  }

  if memory is :mapped(_) or not memory.has(highest) {
    found.outside_memory = addresses.first_where(address => not memory.has(address))
  }

  if essential.has_any(page_of(lowest), page_of(highest)) {
    found.in_essential_page =
      addresses.first_where(address => essential.has_any(page_of(address), page_of(address)))
  }

  found
}

pub fn Misplaced.followed_by(self, later: Misplaced) -> Misplaced {
  Misplaced {
    outside_memory: @outside_memory else later.outside_memory,
    in_essential_page: @in_essential_page else later.in_essential_page,
  }
}
