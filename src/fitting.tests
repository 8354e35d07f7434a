import random
import ./essential { PageRange }
import ./helpers { drawn, is_masked, masked_pages, random_pattern, small_pattern }
import ./pattern { Page }
import ./plain_fitting

test "a pattern gives up what others cover, and one that isn't needed is dropped" {
  pages: List<Page> = [0b000, 0b001, 0b010, 0b011, 0b111]
  expect tightened(PageSet(pages), [drawn("xxx"), drawn("0xx"), drawn("100")])
    == [drawn("111"), drawn("0xx")]
}

test "tightening keeps the same failures covered, and covers no new page" (
  failing: List<u8>,
  ends: List<(u8, u8)>,
) {
  pages = Set.of(failing).map(page => Page(page)).sorted()
  patterns = ends.map(small_pattern)
  tight = tightened(PageSet(pages), patterns)
  missed = pages.filter(page => not is_masked(patterns, page * 4096))
  expect missed_pages(PageSet(pages), patterns).list() == missed
  expect missed_pages(PageSet(pages), tight).list() == missed
  expect Set.of(masked_pages(patterns)).has_all(Set.of(masked_pages(tight)))
}

test "it agrees with visiting every page" (seed: u16) {
  var rng = random.new(seed)
  bits = rng.between(1, 15)
  pages = PageSet(List.filled_by(rng.below(400), _ => Page(rng.below(1 << bits))).sorted())
  patterns = List.filled_by(rng.below(8), _ => random_pattern(bits, edit rng))
  avoided = Page(rng.below(1 << bits))
  essential = Essential([PageRange { first: avoided, last: avoided }])
  limit = patterns.size + rng.below(3)

  missed = missed_pages(pages, patterns)
  expect missed.list() == plain_fitting.missed_pages(pages.list(), patterns)
  expect tightened(pages, patterns) == plain_fitting.tightened(pages.list(), patterns)
  expect grown(patterns, missed, limit, essential, :unbounded)
    == plain_fitting.grown(patterns, missed.list(), limit, essential, :unbounded)
}
