import random
import ./helpers { kinds_in, random_entries, small_range }
import ./memory_map { MemoryMap }

test "it finds the first of each kind, wherever the log is cut" (
  places: List<u8>,
  shapes: List<(u8, u8)>,
  last_place: u8,
  cut: u8,
) {
  addresses = places.map(place => u64(place) * 3000)
  (marked, last) = (shapes.map(small_range), u64(last_place) * 3000)
  (essential, middle) = (Essential(marked), Int(cut) % (addresses.size + 1))
  found = Misplaced(addresses[..middle], :up_to(last), essential)
    .followed_by(Misplaced(addresses[middle..], :up_to(last), essential))
  expect found.outside_memory == addresses.first_where(address => address > last)
  expect found.in_essential_page
    == addresses.first_where(address => marked.any(range => range.has(address / 4096)))
}

test "with a map, it finds the first failure in a page that no range touches" (
  places: List<u8>,
  seed: u16,
) {
  var rng = random.new(seed)
  (addresses, entries) = (places.map(place => u64(place) * 300), random_entries(20, edit rng))
  expect Misplaced(addresses, :mapped(MemoryMap(entries)), Essential([])).outside_memory
    == addresses.first_where(address => kinds_in(entries, address / 4096).is_empty())
}
