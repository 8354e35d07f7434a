import random
import system { FakeDisk, FakeStdin }
import ./essential { PageRange }
import ./misplaced { Misplaced }
import ./parsing
import ./tester_log { BadLine, byte_order_mark }
import ./word_set { WordSet }

with Fs, Disk, FileInfo, FileControl = FakeDisk.new()

// The parts of a TesterLog that exist when the program runs.
data Kept { failures: WordSet, misplaced: Misplaced, line_count: Int }

fn kept(log: TesterLog) -> Kept {
  Kept { failures: log.failures, misplaced: log.misplaced, line_count: log.line_count }
}

// The plain version takes one line at a time.
fn plain_log(memory: Memory, essential: Essential) -> Kept {
  var addresses = List<u64>(), number = 0
  text = io.read("log")
  body = text.strip_prefix(byte_order_mark) else text
  ended_lines = body.count(byte => byte == '\n')
  io.reader("log").each_line(line => {
    number += 1
    if number > ended_lines and not body.is_empty() {
      fail BadLine { number, problem: :no_line_feed }
    }

    unreadable = BadLine { number, problem: :not_an_address }
    content = parsing.content(line) else fail unreadable
    if not content.is_empty() {
      addresses.push(parsing.address(content) else fail unreadable)
    }
  })

  misplaced = Misplaced(addresses, memory, essential)
  Kept { failures: WordSet(addresses), misplaced, line_count: number }
}

type Outcome = good(Kept) | bad(BadLine)

fn outcome(read_all: fn() -> Kept fails BadLine | io.Error) -> Outcome {
  Outcome.good(read_all()) catch BadLine(line) { :bad(line) }
}

test "a file and a stream read as they do by lines, wherever the pieces end" (seed: u16) {
  var rng = random.new(seed), text = List<u8>()
  for line in 0..rng.below(30) {
    if rng.chance(if line == 0 { 0.3 } else { 0.01 }) { text.extend(byte_order_mark) }
    if rng.chance(0.8) { text.extend(rng.below(1 << 16).hex(1)) }
    if rng.chance(0.02) { text.extend("?") }
    if rng.chance(0.1) { text.extend(" #{"-".repeat(rng.below(3 * overhang))}") }
    text.extend(if rng.chance(0.2) { "\r\n" } else { "\n" })
  }

  if rng.chance(0.3) { text.truncate(max(text.size - rng.between(1, 6), 0)) }
  io.save("log", text)
  (memory, essential) = (Memory.up_to(0xf000), Essential([PageRange { first: 3, last: 4 }]))
  piece_size = rng.between(1, 40)
  expected = outcome(() => plain_log(memory, essential))
  expect outcome(() => kept(read_log("log", memory, essential, piece_size))) == expected
  expect outcome(() => kept(read_stream(io.reader("log"), memory, essential, piece_size)))
    == expected
}

test "a file that has become shorter isn't taken for a whole one" {
  io.save("log", "1000\n2000\n")
  expect lines_starting_in(io.open("log"), 15, 5, 15) fails io.Error { reason: :busy, .. }
}

test "a byte-order mark by itself is one blank line" {
  io.save("log", byte_order_mark)
  expect kept(read_log("log", :up_to(0), Essential([]), each(1, 40)))
    == plain_log(:up_to(0), Essential([]))
}

test "part of a byte-order mark, or a second one, is a line that was cut short" {
  (text, number) = each(
    (copy byte_order_mark[..1], 1),
    (copy byte_order_mark[..2], 1),
    (concat([byte_order_mark, byte_order_mark]), 1),
    (concat(["1\n", byte_order_mark]), 2),
  )
  io.save("log", text)
  piece_size = each(1, 2, 40)
  expect outcome(() => kept(read_log("log", :up_to(0), Essential([]), piece_size)))
    == :bad(BadLine { number, problem: :no_line_feed })
}

test "a line that arrives in parts is one line" with Stdin = FakeStdin.new([]) {
  text = byte_order_mark + "1000\r\n# 2000\n\n3008{each("\n", "")}".bytes
  io.save("log", text)
  for at, part in text.chunks(each(1, 2, 5)).list() { Stdin.after(1s * at, part) }
  piece_size = each(1, 40)
  expect outcome(() => kept(read_log(none, :up_to(0xffff), Essential([]), piece_size)))
    == outcome(() => plain_log(:up_to(0xffff), Essential([])))
}

test "a read that fails is never taken for the end of the log" {
  io.save("log", "1000\n2000\n3000\n4000\n")
  expected = plain_log(:up_to(0xffff), Essential([]))
  piece_size = each(7, 40)
  simulate(() => {
    log = read_log("log", :up_to(0xffff), Essential([]), piece_size) catch io.Error(_) { return }
    expect kept(log) == expected
  })
}
