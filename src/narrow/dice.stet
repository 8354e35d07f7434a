// Gives an Rng's numbers from a block that's drawn ahead, so that a row of them can be read at
// once.
import random { Rng }

const block_size = 512
pub const lookahead = 32

// This many of a draw's top bits are kept as its rough value.
pub const rough_bits = 25

// An Rng is xoshiro256**, and promises the same numbers in every release.
type State = (u64, u64, u64, u64)

pub type Dice {
  draws: [u64; block_size + lookahead],
  rough: [u32; block_size + lookahead],
  at: Int where 0 <= it < block_size,
  before_block: State,
  after_block: State,
}

pub fn Dice.new(rng: Rng) -> Dice {
  var dice = Dice {
    draws: [0; block_size + lookahead],
    rough: [0; block_size + lookahead],
    at: 0,
    before_block: rng.stand_in(),
    after_block: rng.stand_in(),
  }

  dice.draw_block()
  dice
}

// Each state needs the one before, but the numbers can then be made from them by rows.
simd fn Dice.draw_block(edit self) {
  @before_block = @after_block
  @after_block = step_through(@before_block, edit @draws[..block_size])
  _ = step_through(@after_block, edit @draws[block_size..])
  for start in 0..block_size + lookahead by 16 {
    var row = [u64(0); 16]
    for k in 0..16 { row[k] = @draws[start + k] }
    for k in 0..16 { row[k] = (row[k] +% (row[k] <<% 2)).rotate_left(7) }
    for k in 0..16 { row[k] +%= row[k] <<% 3 }
    for k in 0..16 { @draws[start + k] = row[k] }
    for k in 0..16 { @rough[start + k] = u32(row[k] >> (64 - rough_bits)) }
  }
}

// Saves the second word of each state, and returns the state that follows them.
inline fn step_through(start: State, edit seconds: [u64]) -> State {
  var (a, b, c, d) = start
  for edit second in seconds {
    second = b
    (a, b, c, d) = (a ^ (b ^ d), b ^ (a ^ c), (a ^ c) ^ (b <<% 17), (b ^ d).rotate_left(45))
  }

  (a, b, c, d)
}

// Returns an Rng that carries on from here.
pub fn Dice.rng(self) -> Rng {
  var rng = Rng.from_stand_in(@before_block) else panic("the state came from an Rng")
  for _ in 0..@at { _ = rng.next() }
  rng
}

pub inline fn Dice.peek(self, ahead: Int) -> u64 {
  require 0 <= ahead < lookahead

  @draws[@at + ahead]
}

pub inline fn Dice.peek_rough(self) -> [u32; lookahead] {
  var row = [u32(0); lookahead]
  for k in 0..lookahead { row[k] = @rough[@at + k] }
  row
}

pub inline fn Dice.skip(edit self, count: Int) {
  require 0 <= count <= lookahead

  next = @at + count
  if next >= block_size { @draw_block() }

  @at = next % block_size
}

// The rest give what Rng's methods of the same names do.
pub inline fn Dice.next(edit self) -> u64 {
  draw = @peek(0)
  @skip(1)
  draw
}

pub inline fn Dice.float(edit self) -> F64 { F64(Int(@next() >> 11)) / F64(1 << 53) }

// This is Lemire's method, which draws again in the rare cases that would favor some answers.
pub inline fn Dice.below(edit self, end: Int) -> Int {
  require end >= 1

  range = u64(end)
  draw = @next()
  if draw *% range >= range { Int(draw.mul_high(range)) } else { @below_or_redraw(draw, range) }
}

fn Dice.below_or_redraw(edit self, first_draw: u64, range: u64) -> Int {
  var draw = first_draw
  while draw *% range < (0 -% range) % range { draw = @next() }
  Int(draw.mul_high(range))
}
