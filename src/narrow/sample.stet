// A sample of up to 32 * w failing pages.
import /src/bit_tricks { each_bit }
import /src/pattern { Page }
import /src/sample as general
import ./rows { Narrow, Patterns, has_bit, lanes_where, narrow_pages }
import ./subset { Subset }

pub const capacity = general.capacity

// A row with a lane for each bit of a page's number.
pub type ByBit = [u32; 32]

// A pattern is looked up by octal digits. Each of a digit's bits is 0, a wildcard or 1.
const digit_count = 9
const digit_forms = 27

pub type Sample<w> {
  pub readonly everything: Subset<w>,
  matches: [[Subset<w>; digit_forms]; digit_count],
  columns: [ByBit; w],  // For each word, a bit's lane has the pages in which that bit is 1.
  pub readonly pages: [u32; 32 * w],
  word_count: Int where 0 <= it <= w,
}

pub inline fn of<w>(pages: [Page]) -> Sample<w> {
  require pages.size <= 32 * w <= capacity, pages.all(page => page < narrow_pages)

  var sample = Sample {
    everything: subset.empty<w>(),
    matches: [[subset.empty<w>(); digit_forms]; digit_count],
    columns: [[0; 32]; w],
    pages: [0; 32 * w],
    word_count: pages.size.ceil_div(32),
  }

  sample.fill(pages)
  sample
}

simd fn Sample.fill<w>(edit self, pages: [Page]) {
  for at, page in pages {
    flag = u32(1) << (at % 32)
    @pages[at] = u32(page)
    @everything.words[at / 32] |= flag
    for bit in 0..32 {
      @columns[at / 32][bit] |= if has_bit(u32(page), bit) { flag } else { 0 }
    }
  }

  for place in 0..digit_count {
    for form in 0..digit_forms {
      var matching = copy @everything, rest = form
      for bit in 3 * place..3 * place + 3 {
        for k in 0..@word_count {
          if rest % 3 == 0 { matching.words[k] &= ~@columns[k][bit] }
          if rest % 3 == 2 { matching.words[k] &= @columns[k][bit] }
        }

        rest /= 3
      }

      @matches[place][form] = matching
    }
  }
}

pub inline fn Sample.members<w>(self, pattern: Narrow) -> Subset<w> {
  forms = in_base_three(pattern.first) + in_base_three(pattern.last)
  var words = [u32.max_value(); w]
  for place in 0..digit_count {
    form = Int((forms >> (3 * place + 27 * (place % 2))) % 32)
    for k in 0..w { words[k] &= @matches[place][form].words[k] }
  }

  Subset { words }
}

// Reads each octal digit's bits as a number in base three. To give each digit six bits of room, the
// odd ones move 27 bits up.
inline fn in_base_three(page: u32) -> u64 {
  spread = u64(page) | (u64(page) << 27)
  lowest: u64 = 0x1_0410_4104_1041
  (spread & lowest) + 3 * ((spread >> 1) & lowest) + 9 * ((spread >> 2) & lowest)
}

// Counts the subset's pages in which each bit is 1.
pub inline fn Sample.count_ones<w>(self, pages: Subset<w>) -> ByBit {
  var counts = [u32(0); 32]
  for at in 0..@word_count {
    word = pages.words[at]
    for bit in 0..32 { counts[bit] +%= u32((@columns[at][bit] & word).count_ones()) }
  }

  counts
}

// Returns the smallest pattern that covers the subset, which can't be empty.
pub inline fn Sample.enclose<w>(self, pages: Subset<w>) -> Narrow {
  var ones = [u32(0); 32], zeros = [u32(0); 32]
  for at in 0..@word_count {
    word = pages.words[at]
    for bit in 0..32 {
      ones[bit] |= word & @columns[at][bit]
      zeros[bit] |= word & ~@columns[at][bit]
    }
  }

  Narrow {
    first: u32(lanes_where<32>(bit => zeros[bit] == 0)),
    last: u32(lanes_where<32>(bit => ones[bit] != 0)),
  }
}

// Splits the subset by every bit at once. A bit's lane encloses the pages in which it's 0, and then
// those in which it's 1. The lane means nothing unless there are some of each.
pub inline fn Sample.enclose_halves<w>(self, pages: Subset<w>) -> (Patterns<32>, Patterns<32>) {
  var low_firsts = [u32.max_value(); 32], low_lasts = [u32(0); 32]
  var high_firsts = [u32.max_value(); 32], high_lasts = [u32(0); 32]
  each_bit(lanes_where<w>(k => pages.words[k] != 0), at => {
    each_bit(pages.words[at], place => {
      page = @pages[32 * at + place]
      for bit in 0..32 {
        is_high = has_bit(page, bit)
        low_firsts[bit] = if is_high { low_firsts[bit] } else { low_firsts[bit] & page }
        low_lasts[bit] = if is_high { low_lasts[bit] } else { low_lasts[bit] | page }
        high_firsts[bit] = if is_high { high_firsts[bit] & page } else { high_firsts[bit] }
        high_lasts[bit] = if is_high { high_lasts[bit] | page } else { high_lasts[bit] }
      }
    })
  })

  (
    Patterns { firsts: low_firsts, lasts: low_lasts, size: 32 },
    Patterns { firsts: high_firsts, lasts: high_lasts, size: 32 },
  )
}

// Returns the pages in which the bit has this value.
pub inline fn Sample.having<w>(self, bit: Int, is_one: Bool) -> Subset<w> {
  @matches[bit / 3][digit_forms / 2 + (2 * Int(is_one) - 1) * [1, 3, 9][bit % 3]]
}
