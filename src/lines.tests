import random

fn plain_lines(text: [u8]) -> Lines {
  var lines = Lines {}, at = 0
  while at < text.size and not lines.has_bad_line { at += lines.add_first(text[at..]) }
  lines
}

test "every byte has the value that the plain parser gives it" {
  for byte in u8(0)..=255 {
    expect Int(digit_value(byte)) == Int(byte.to_digit(16) else not_a_digit)
  }
}

test "a run is read up to a line with another layout" {
  layout = Layout.of(" 0x1f00 # bad\r\n") else panic("the line has an address")
  var addresses = List<u64>()
  text = " 0xAb09 # bad\r\n".repeat(200) + "0x10\n".repeat(20)
  expect layout.read_run(text, edit addresses) == 200
  expect addresses == List.filled(200, u64(0xab09))
}

test "runs of any layout read as they do one by one, even if a byte is damaged" (seed: u16) {
  var rng = random.new(seed), text = List<u8>()
  for _ in 0..rng.between(1, 3) {
    before = ["", "0x", "0X", " \t", "  0x", "#"][rng.below(6)]
    after = ["\n", "\r\n", " \n", " # 1f\n", "#\n", "\n\n"][rng.below(6)]
    (bits, width) = (rng.between(1, 64), rng.between(1, if rng.chance(0.9) { 18 } else { 64 }))
    for _ in 0..rng.between(1, 50) {
      digits = (rng.next() >> (64 - bits)).hex(width)
      text.extend("{before}{if rng.chance(0.2) { digits.upper_ascii() } else { digits }}{after}")
    }
  }

  expect Lines(text) == plain_lines(text)
  text[rng.below(text.size)] = rng.choice("\n\r #0xXfg".bytes + rng.bytes(4)) else 0
  expect Lines(text) == plain_lines(text)
}
