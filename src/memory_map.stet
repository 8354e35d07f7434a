// What a computer's memory map says of each page.
import ./block_index { BlockIndex }
import ./blocks { Blocks, is_among }
import ./essential { PageRange, is_marked }
import ./pattern { Page, page_of }

// A run of addresses, which includes both of its ends.
pub data AddressRange { first: u64, last: u64 } where first <= last

pub spec fn AddressRange.has(self, address: u64) -> Bool { @first <= address <= @last }

pub spec fn AddressRange.touches(self, page: u64) -> Bool { @first / 4096 <= page <= @last / 4096 }

// Returns every page that the range touches.
pub fn AddressRange.pages(self) -> PageRange {
  PageRange { first: page_of(@first), last: page_of(@last) }
}

pub table Kind | label: Str  | is_essential: Bool {
  usable       | "usable"    | false
  reserved     | "reserved"  | false
  unusable     | "unusable"  | false
  essential    | "essential" | true
  acpi_data    | "ACPI data" | true
  acpi_nvs     | "ACPI NVS"  | true
}

pub data Entry { range: AddressRange, kind: Kind }

pub spec fn is_mapped(entries: [Entry], page: u64) -> Bool {
  any entry in entries { entry.range.touches(page) }
}

// The usable ranges together hold all of the page, and no range of another kind touches it.
pub spec fn is_usable(entries: [Entry], page: u64) -> Bool {
  (every address: u64 {
    if address / 4096 == page {
      any entry in entries { entry.kind is :usable and entry.range.has(address) }
    }
  }) and not any entry in entries { entry.kind is not :usable and entry.range.touches(page) }
}

pub spec fn is_essential(entries: [Entry], page: u64) -> Bool {
  any entry in entries {
    entry.kind is :essential | :acpi_data | :acpi_nvs and entry.range.touches(page)
  }
}

pub type MemoryMap {
  pub readonly entries: List<Entry>,
  pub readonly usable: Blocks,
  pub readonly usable_index: BlockIndex,
  pub readonly unmapped: Blocks,
}
  claim every page: Page { is_among(@usable.list, page) == is_usable(@entries, page) }
  claim every page: Page {
    is_among(@unmapped.list, page) == not is_mapped(@entries, page)
  }

pub fn MemoryMap.new(entries: [Entry]) -> MemoryMap {
  claim result.entries == entries

  offered = entries.filter(entry => entry.kind is :usable).map(entry => entry.range)
  withheld = entries.filter(entry => entry.kind is not :usable).map(entry => entry.range)
  usable = whole_pages(offered, withheld)
  MemoryMap {
    entries,
    usable,
    usable_index: BlockIndex(usable),
    unmapped: untouched_by(entries.map(entry => entry.range)),
  }
}

pub fn MemoryMap.essential(self) -> List<PageRange> {
  claim every page: u64 { is_marked(result, page) == is_essential(@entries, page) }

  @entries.filter(entry => entry.kind.is_essential).map(entry => entry.range.pages())
}

fn whole_pages(offered: [AddressRange], withheld: [AddressRange]) -> Blocks {
  claim every page: Page {
    is_among(result.list, page) == (holds_page(offered, page) and not is_touched(withheld, page))
  }

  missing = gaps(offered)
  prove every page: Page { is_touched(missing, page) == not holds_page(offered, page) } by {
    prove every gap in missing {
      if gap.touches(page) { is_held(missing, max(gap.first, u64(page * 4096))) }
    }
  }

  untouched_by(missing + withheld)
}

spec fn holds_page(ranges: [AddressRange], page: u64) -> Bool {
  every address: u64 {
    if address / 4096 == page { is_held(ranges, address) }
  }
}

spec fn is_touched(ranges: [AddressRange], page: u64) -> Bool {
  any range in ranges { range.touches(page) }
}

fn untouched_by(ranges: [AddressRange]) -> Blocks {
  claim every page: Page { is_among(result.list, page) == not is_touched(ranges, page) }

  Blocks.outside(ranges.map(range => range.pages()))
}

spec fn is_held(ranges: [AddressRange], address: u64) -> Bool {
  any range in ranges { range.has(address) }
}

// Returns the addresses that are in none of the ranges.
fn gaps(ranges: [AddressRange]) -> List<AddressRange> {
  claim every address: u64 { is_held(result, address) == not is_held(ranges, address) }

  var found = List<AddressRange>(), next: u64 = 0
  in_order = ranges.sorted_by(range => range.first)
  for at, range in in_order {
    invariant every earlier in in_order[..at] { earlier.last < next }
    invariant every address: u64 {
      is_held(found, address) == (address < next and not is_held(in_order, address))
    }

    if next < range.first {
      found.push(AddressRange { first: next, last: range.first - 1 })
    }

    if range.last == u64.max_value() { return found }
    next = max(next, range.last + 1)
  }

  found.push(AddressRange { first: next, last: u64.max_value() })
  found
}
