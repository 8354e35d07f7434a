import random
import ./helpers { is_masked, masked_pages, small_pattern }
import ./pattern { all_pages }

test "it holds the pages that it was given, once each" (numbers: List<u16>) {
  pages = (numbers.map(number => Page(number)) + [all_pages - 1]).sorted()
  distinct = Set.of(pages).keys()
  expect PageSet(pages).list() == distinct
  expect PageSet(pages).size == distinct.size
}

test "taking patterns out leaves the pages that they don't mask" (
  numbers: List<u8>,
  ends: List<(u8, u8)>,
) {
  set = PageSet(numbers.map(number => Page(number)).sorted())
  patterns = ends.map(small_pattern)
  rest = set.list().filter(page => not is_masked(patterns, page * 4096))
  expect set.without(patterns) == PageSet(rest)
  expect set.is_covered_by(patterns) == rest.is_empty()
}

test "a sample is the one that a list gives" (numbers: List<u8>, count: u8, seed: u8) {
  set = PageSet(numbers.map(number => Page(number)).sorted())
  var rng = random.new(seed), plain_rng = random.new(seed)
  expect set.sample(count, edit rng) == plain_rng.sample(set.list(), count)
  expect rng.next() == plain_rng.next()
}

test "so is a large one, whatever share of the pages it takes" {
  set = PageSet(List.filled_by(each(1, 48, 49, 512, 2049, 30_000), i => Page(3 * i)))
  count = each(48, 512)
  var rng = random.new(1), plain_rng = random.new(1)
  expect set.sample(count, edit rng) == plain_rng.sample(set.list(), count)
  expect rng.next() == plain_rng.next()
}

test "a stencil covers its pattern's pages" (ends: (u8, u8)) {
  var pages = List<Page>()
  for group in u64(0)..8 {
    covered = Stencil(small_pattern(ends)).covered(group)
    each_bit(covered, place => pages.push(page_at(group, place)))
  }

  expect pages == masked_pages([small_pattern(ends)])
}

test "enclosing two pages of a group merges them" {
  (a, b) = (each(0, 21, 63), each(0..64))
  expect enclose(5, (u64(1) << a) | (u64(1) << b))
    == Pattern.only(page_at(5, a)).merged(Pattern.only(page_at(5, b)))
}
