// Finds the failures that rule out any plan. The first in the log is the one that's reported.
import ./essential { Essential, PageRange, is_marked }
import ./pattern { page_of }

pub data Misplaced { past_the_end: u64? = none, in_essential_page: u64? = none }

pub spec fn Misplaced.describes(
  self,
  addresses: [u64],
  last_address: u64,
  essential: [PageRange],
) -> Bool {
  @past_the_end == addresses.first_where(address => address > last_address)
    and @in_essential_page == addresses.first_where(address => is_marked(essential, address / 4096))
}

pub simd fn Misplaced.new(addresses: [u64], last_address: u64, essential: Essential) -> Misplaced {
  claim result.describes(addresses, last_address, essential.ranges)

  var lowest = u64.max_value(), highest: u64 = 0, found = Misplaced {}
  for at, address in addresses {
    invariant every earlier in addresses[..at] { lowest <= earlier <= highest }

    (lowest, highest) = (min(lowest, address), max(highest, address))
  }

  if highest > last_address {
    found.past_the_end = addresses.first_where(address => address > last_address)
  }

  if essential.has_any(page_of(lowest), page_of(highest)) {
    found.in_essential_page =
      addresses.first_where(address => essential.has_any(page_of(address), page_of(address)))
  }

  found
}

pub fn Misplaced.followed_by(self, later: Misplaced) -> Misplaced {
  Misplaced {
    past_the_end: @past_the_end else later.past_the_end,
    in_essential_page: @in_essential_page else later.in_essential_page,
  }
}
