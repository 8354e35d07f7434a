import ./helpers { small_range }

test "it finds the first of each kind, wherever the log is cut" (
  places: List<u8>,
  shapes: List<(u8, u8)>,
  last_place: u8,
  cut: u8,
) {
  addresses = places.map(place => u64(place) * 3000)
  (marked, last) = (shapes.map(small_range), u64(last_place) * 3000)
  (essential, middle) = (Essential(marked), Int(cut) % (addresses.size + 1))
  found = Misplaced(addresses[..middle], last, essential)
    .followed_by(Misplaced(addresses[middle..], last, essential))
  expect found.past_the_end == addresses.first_where(address => address > last)
  expect found.in_essential_page
    == addresses.first_where(address => marked.any(range => range.has(address / 4096)))
}
