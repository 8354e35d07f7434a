import random
import ./counting { PageCount }
import ./essential { Essential, PageRange }
import ./fitting
import ./helpers { around, drawn, entry, is_masked, masked_pages, random_essential }
import ./ladder { first_rung, last_rung }
import ./memory { Memory }
import ./memory_map { MemoryMap }
import ./page_set { PageSet }
import ./pattern { Page, all_pages }
import ./sample { capacity }
import ./terms { Terms }

// The plain version tries every way to share out the pages, which are below 64, among 3 patterns.
// `usable` has a bit for each page that counts.
fn least_loss(pages: [Page], essential_pages: [Page], usable: u64 = u64.max_value()) -> Int? {
  covered_by_group = List.filled_by(1 << pages.size, group => {
    var ones: u64 = 0, zeros: u64 = 0, covered: u64 = 0
    for i, page in pages {
      if (group >> i) & 1 == 1 { (ones, zeros) = (ones | page, zeros | ~page) }
    }

    for page in u64(0)..64 {
      if page & ~ones == 0 and ~page & ~zeros == 0 { covered |= u64(1) << page }
    }

    covered
  })

  var losses = List<Int>()
  everyone = covered_by_group.size - 1
  for a in 0..=everyone {
    for b in 0..=a {
      if a & b != 0 { continue }
      covered = covered_by_group[a] | covered_by_group[b] | covered_by_group[everyone - a - b]
      if essential_pages.all(page => (covered >> page) & 1 == 0) {
        losses.push((covered & usable).count_ones())
      }
    }
  }

  losses.min()
}

test "on small cases it finds the least loss, or that there's no set" {
  var rng = random.new(each(0..6))
  chosen = rng.sample(List.filled_by(64, page => Page(page)), 8 + each(0, 7))
  (pages, essential_pages) = (chosen[..8].sorted(), chosen[8..])
  essential = Essential(essential_pages.map(page => PageRange { first: page, last: page }))
  failing = PageSet(pages)
  found = find(Goal { pages: failing, terms: Terms { essential, memory: :unbounded, limit: 3 } }, 1)
  expect found.map(patterns => masked_pages(patterns).size) == least_loss(pages, essential_pages)
}

test "with holes, it loses the fewest usable pages, and no pattern is larger than it has to be" {
  var rng = random.new(each(0..10)), usable: u64 = 0
  all = List.filled_by(64, page => Page(page))
  runs = rng.sample(all, 6).sorted().chunks(2).map(ends => (ends[0], ends[1]))
  for (start, end) in runs { usable |= (u64(1) << Int(end)) - (u64(1) << Int(start)) }
  map = MemoryMap(runs.map(((start, end)) => entry(start * 4096, end * 4096 - 1, :usable)))
  pages = rng.sample(all, 8).sorted()
  (failing, essential, memory) = (PageSet(pages), Essential([]), Memory.mapped(map))
  found = find(Goal { pages: failing, terms: Terms { essential, memory, limit: 3 } }, 1) else []
  expect masked_pages(found).count(page => (usable >> page) & 1 == 1)
    == least_loss(pages, [], usable)
  expect found.all(pattern => around(pages.filter(page => pattern.has(page))) == pattern)
}

test "with kept pairs, it loses the fewest other pages" {
  var rng = random.new(each(0..10)), usable: u64 = 0
  kept = [drawn("1xx0xx"), drawn("x1xxx1")]
  others = List.filled_by(64, page => Page(page)).filter(page => not is_masked(kept, page * 4096))
  for page in others { usable |= u64(1) << page }
  pages = rng.sample(others, 8).sorted()
  (failing, essential) = (PageSet(pages), Essential([]))
  found = find(
    Goal { pages: failing, terms: Terms { essential, memory: :unbounded, limit: 3, kept } },
    1,
  ) else []
  expect others.count(page => is_masked(found, page * 4096)) == least_loss(pages, [], usable)
  expect found.all(pattern => around(pages.filter(page => pattern.has(page))) == pattern)
}

test "it finds three thin faults and a stray page, among more pages than the sample holds" {
  faults = [
    "0x1xx0xxx1xxx0xxxx", "xx0x1xxx0xx1xxx1xx", "1xxxx1x0xxx0xxxxx1", "011011110110110010",
  ].map(drawn)
  var rng = random.new(1), failing = Set<Page>()
  for fault in faults {
    for _ in 0..800 { failing.add(fault.first | (rng.next() & fault.wildcards())) }
  }

  (pages, essential) = (PageSet(failing.keys().sorted()), Essential([]))
  goal = Goal { pages, terms: Terms { essential, memory: :unbounded, limit: 4 } }
  expect pages.size > capacity
  expect Set.of(find(goal, 0) else []) != Set.of(faults)
  expect Set.of(find(goal, 1) else []) == Set.of(faults)
}

test "on the ladder, a larger limit keeps the set, and loses no more at all" {
  set_time_limit(120s)
  var rng = random.new(1)
  essential = random_essential(14, 6, edit rng)
  (memory, kept): (Memory, List<Pattern>) = match each(0..3) {
    0 => (:unbounded, [])
    1 => (:mapped(MemoryMap([entry(0x10_0000, 0x2ff_ffff, :usable)])), [])
    else => (:unbounded, [drawn("x1xxx0xxxx1xxx")])
  }

  // Bit 3 is stuck, and there are some weak cells.
  failing = List
    .filled_by(4000, k => Page(rng.below(1 << 14) | (Int(k >= 60) << 3)))
    .filter(page => essential.allows(Pattern.only(page)) and not is_masked(kept, page * 4096))
  (pages, effort) = (PageSet(failing.sorted()), each(u32(0), 1))
  expect pages.size > capacity

  var least: PageCount? = none
  for limit in [first_rung, 21, 32, 33, 35, 36, 37, 65, last_rung, last_rung + 1] {
    goal = Goal { pages, terms: Terms { essential, memory, limit, kept } }
    found = find(goal, effort) else {
      expect least is none
      continue
    }

    expect found.size <= limit and pages.is_covered_by(found)
    expect found.all(pattern => essential.allows(pattern))
    expect found.all(pattern => around(failing.filter(page => pattern.has(page))) == pattern)
    lost = counting.lost_pages(kept + found, memory)
    expect lost <= (least else all_pages)
    least = lost
  }

  expect least is not none
}

// Pages all over the address space give wide patterns that nearly all overlap.
test "the search ends soon even if its patterns are slow to count" {
  var rng = random.new(1)
  pages = PageSet(List.filled_by(600, _ => Page(rng.below(all_pages))).sorted())
  essential = Essential([])
  expect find(Goal { pages, terms: Terms { essential, memory: :unbounded, limit: 56 } }, 1)
      is some(patterns)
    and fitting.missed_pages(pages, patterns).size == 0
}
