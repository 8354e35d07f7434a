import random
import ./helpers { drawn, small_pattern }

fn Sample.list(self, subset: Subset) -> List<Page> {
  List.filled_by(subset.count(), rank => @pages[subset.select(rank)])
}

// Compares the columns' answers with those of a plain loop over the pages.
fn check_against_plain(pages: [Page], pattern: Pattern) {
  inside = pages.filter(page => pattern.has(page))
  var smallest: Pattern? = none
  for page in inside {
    smallest = (smallest else Pattern.only(page)).merged(Pattern.only(page))
  }

  sample = Sample(pages)
  expect sample.list(sample.members(pattern)) == inside
  expect sample.enclose(sample.members(pattern), pattern) == smallest
}

type SmallPages = List<u8> where 1 <= it.size <= capacity

test "a small sample agrees with a plain loop" (pages: SmallPages, ends: (u8, u8)) {
  check_against_plain(pages.map(page => Page(page)), small_pattern(ends))
}

test "so does a full one" {
  var rng = random.new(1)
  pages = List.filled_by(capacity, _ => Page(rng.below(4096)))
  check_against_plain(pages, drawn(each("xxxxxxxxxxxxx", "x1x0xx1x0xx11", "x010x1101x001")))
}

test "subsets combine as sets do" {
  sample = Sample([0, 1, 2, 3])
  (odd, high) = (sample.members(drawn("x1")), sample.members(drawn("1x")))
  expect sample.list(odd.shared(high)) == [3]
  expect sample.list(odd.without(high)) == [1]

  var either = odd.union(high)
  either.remove(2)
  expect sample.list(either) == [1, 3]
}
