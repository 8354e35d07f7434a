import random
import ./helpers { drawn, entry, is_plainly_usable, kinds_in, random_entries }
import ./pattern { Pattern, all_pages }

test "usable ranges have to hold every byte of a page between them" {
  low = entry(0x800, 0x17ff, :usable)
  expect MemoryMap([entry(0x1800, 0x2ffe, :usable), low]).usable.list == [drawn("1")]
  expect MemoryMap([entry(0x1801, 0x2ffe, :usable), low]).usable.list == []
}

test "one byte of another kind spoils a page" {
  (kind, byte) = (each(Kind.all[1..]), u64(each(0x1000, 0x1fff)))
  expect MemoryMap([entry(0, 0x2fff, :usable), entry(byte, byte, kind)]).usable.list
    == [drawn("00"), drawn("10")]
}

test "a map may reach the last address" {
  map = MemoryMap([entry(0, u64.max_value(), :usable), entry(5, 9, :usable)])
  expect map.usable.list == [Pattern { first: 0, last: all_pages - 1 }] and map.unmapped.list == []
}

test "it agrees with trying every page, in whatever order the ranges come" (seed: u16) {
  var rng = random.new(seed), entries = random_entries(32, edit rng)
  map = MemoryMap(entries)
  for page in u64(0)..34 {
    kinds = kinds_in(entries, page)
    expect map.usable.has(page) == is_plainly_usable(entries, page)
    expect map.unmapped.has(page) == kinds.is_empty()
    expect map.essential().any(range => range.has(page))
      == kinds.any(kind => kind is :essential | :acpi_data | :acpi_nvs)
  }

  rng.shuffle(edit entries)
  expect MemoryMap(entries).usable == map.usable
}
