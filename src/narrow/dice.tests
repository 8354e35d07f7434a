test "dice give an Rng's numbers across several blocks, and hand it back" (seed: u16) {
  var rng = random.new(seed), dice = Dice(rng)
  for turn in 0..Int(seed) % 100 {
    expect dice.below(turn + 1) == rng.below(turn + 1)
    expect 1 + dice.below(3) == rng.between(1, 3)
    expect dice.below(3 << 61) == rng.below(3 << 61)  // A quarter of these draws are rejected.
    expect dice.float() == rng.float()

    count = turn % (lookahead + 1)
    for ahead in 0..count {
      draw = rng.next()
      expect dice.peek(ahead) == draw
      expect dice.peek_rough()[ahead] == draw >> (64 - rough_bits)
    }

    dice.skip(count)
  }

  var resumed = dice.rng()
  expect resumed.next() == rng.next()
}
