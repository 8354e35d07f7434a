// A sample of up to 32 * w failing pages.
import /src/pattern { Page }
import /src/sample as general
import ./rows {
  ByDigit, Narrow, digit, digit_bits, digit_count, digit_values, has_bit, lanes_where, narrow_pages,
}
import ./subset { Subset, common }

pub const capacity = general.capacity

// A row with a lane for each bit of a page's number.
pub type ByBit = [u32; 32]

pub type Sample<w> {
  pub readonly everything: Subset<w>,

  // For each digit of a pattern's first and last pages, these have the pages that it allows.
  by_first: ByDigit<Subset<w>>,
  by_last: ByDigit<Subset<w>>,
  by_bit: [[Subset<w>; 2]; 32],
  columns: [ByBit; w],  // For each word, a bit's lane has the pages in which that bit is 1.
  pub readonly pages: [u32; 32 * w],
  word_count: Int where 0 <= it <= w,
}

pub inline fn of<w>(pages: [Page]) -> Sample<w> {
  require pages.size <= 32 * w <= capacity, pages.all(page => page < narrow_pages)

  var sample = Sample {
    everything: subset.empty<w>(),
    by_first: [[[0; w]; digit_values]; digit_count],
    by_last: [[[0; w]; digit_values]; digit_count],
    by_bit: [[[0; w]; 2]; 32],
    columns: [[0; 32]; w],
    pages: [0; 32 * w],
    word_count: pages.size.ceil_div(32),
  }

  sample.fill(pages)
  sample
}

simd fn Sample.fill<w>(edit self, pages: [Page]) {
  for at, page in pages {
    flag = u32(1) << (at % 32)
    @pages[at] = u32(page)
    @everything[at / 32] |= flag
    for bit in 0..32 {
      @columns[at / 32][bit] |= if has_bit(u32(page), bit) { flag } else { 0 }
    }
  }

  for bit in 0..32 {
    for k in 0..w {
      @by_bit[bit][0][k] = @everything[k] & ~@columns[k][bit]
      @by_bit[bit][1][k] = @columns[k][bit]
    }
  }

  for place in 0..digit_count {
    (@by_first[place][0], @by_last[place][digit_values - 1]) = (@everything, @everything)
    for fixed in 1..digit_values {
      (bit, others) = (digit_bits * place + fixed.trailing_zeros(), fixed & (fixed - 1))
      @by_first[place][fixed] = common(@by_first[place][others], @having(bit, true))
      @by_last[place][digit_values - 1 - fixed] =
        common(@by_last[place][digit_values - 1 - others], @having(bit, false))
    }
  }
}

pub inline fn Sample.members<w>(self, pattern: Narrow) -> Subset<w> {
  rows.look_up(@by_first, @by_last, pattern)
}

// Counts the subset's pages in which each bit is 1.
pub inline fn Sample.count_ones<w>(self, pages: Subset<w>) -> ByBit {
  var counts = [u32(0); 32]
  for at in 0..@word_count {
    word = pages[at]
    for bit in 0..32 { counts[bit] +%= u32((@columns[at][bit] & word).count_ones()) }
  }

  counts
}

// Returns the smallest pattern that covers the subset, which can't be empty.
pub inline fn Sample.enclose<w>(self, pages: Subset<w>) -> Narrow {
  var ones = [u32(0); 32], zeros = [u32(0); 32]
  for at in 0..@word_count {
    word = pages[at]
    for bit in 0..32 {
      ones[bit] |= word & @columns[at][bit]
      zeros[bit] |= word & ~@columns[at][bit]
    }
  }

  Narrow {
    first: u32(lanes_where<32>(bit => zeros[bit] == 0)),
    last: u32(lanes_where<32>(bit => ones[bit] != 0)),
  }
}

// Returns the pages in which the bit has this value.
pub inline fn Sample.having<w>(self, bit: Int, is_one: Bool) -> Subset<w> {
  @by_bit[bit][Int(is_one)]
}
