// Visits and picks the set bits of a word.
import masks

pub spec fn has_bit(word: u64, bit: Int) -> Bool { 0 <= bit < 64 and (word >> bit) & 1 == 1 }

pub inline fn each_bit(word: u64, visit: fn(Int)) {
  var rest = word
  while rest != 0 {
    visit(rest.trailing_zeros())
    rest &= rest - 1
  }
}

// Returns the position of the set bit that has `rank` others below it.
pub fn select_bit(word: u64, rank: Size) -> Int {
  require rank < word.count_ones()

  var rest = word
  for _ in 0..rank { rest = masks.clear_first_set_bit(rest) }
  rest.trailing_zeros()
}

expect select_bit(0b10110, 2) == 4
