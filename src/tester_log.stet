// What's kept of a tester's log, which is put together from pieces.
import ./essential { Essential }
import ./lines { Lines, addresses_on, are_good, lines_of }
import ./memory { Memory }
import ./misplaced { Misplaced }
import ./word_set { Batch, WordSet, lists_word }

pub const byte_order_mark: [u8; 3] = [0xef, 0xbb, 0xbf]

// The lines of a log, or of a piece of one. Only the first piece can have a byte-order mark.
pub spec fn lines_in(text: [u8], is_first: Bool) -> List<List<u8>> {
  lines_of(if is_first and byte_order_mark.is_prefix_of(text) { text[3..] } else { text })
}

// After any byte-order mark, the text is empty or ends with a line feed.
pub spec fn is_whole(text: [u8], is_first: Bool) -> Bool {
  text.is_empty() or text[text.size - 1] == '\n' or (is_first and text == byte_order_mark)
}

pub type LineProblem = not_an_address | no_line_feed

// What some lines hold. If one has a problem, the count ends with it.
pub type Piece {
  failures: Batch,
  pub readonly misplaced: Misplaced,
  line_count: Int,
  pub readonly problem: LineProblem?,
  pub readonly lines: ProofOnly<List<List<u8>>>,
  pub readonly addresses: ProofOnly<List<u64>>,
}
  claim every address: u64 { @failures.has(address) == lists_word(@addresses, address) }
  claim if @problem is none { are_good(@lines) and @addresses == addresses_on(@lines) }

pub fn Piece.new(text: [u8], is_first: Bool, memory: Memory, essential: Essential) -> Piece {
  claim result.misplaced.describes(result.addresses, memory, essential.ranges)
  claim result.lines == lines_in(text, is_first)
  claim (result.problem is none) == (are_good(result.lines) and is_whole(text, is_first))

  body = if is_first { text.strip_prefix(byte_order_mark) else text } else { text }
  end = if body.find_last('\n') is some(at) { at + 1 } else { 0 }
  lines = Lines(body[..end])
  (line_count, problem): (Int, LineProblem?) = if lines.has_bad_line {
    (lines.count, :not_an_address)
  } else if end < body.size {
    (lines.count + 1, :no_line_feed)
  } else {
    (max(lines.count, Int(not text.is_empty())), none)  // A lone byte-order mark is a line.
  }

  Piece {
    failures: Batch(lines.addresses),
    misplaced: Misplaced(lines.addresses, memory, essential),
    line_count,
    problem,
    lines: proof_only(lines_in(text, is_first)),
    addresses: proof_only(lines.addresses),
  }
}

// Each word is kept once, so only proofs have the whole list of addresses.
pub type TesterLog {
  pub readonly failures: WordSet,
  pub readonly misplaced: Misplaced,
  pub readonly line_count: Int,
  pub readonly lines: ProofOnly<List<List<u8>>>,
  pub readonly addresses: ProofOnly<List<u64>>,
}
  claim every address: u64 { @failures.has(address) == lists_word(@addresses, address) }
  claim are_good(@lines) and @addresses == addresses_on(@lines)

pub data BadLine { number: Int, problem: LineProblem }

pub fn TesterLog.new() -> TesterLog {
  claim result.lines.is_empty() and result.addresses.is_empty() and result.misplaced == Misplaced {}

  TesterLog {
    failures: WordSet([]),
    misplaced: Misplaced {},
    line_count: 0,
    lines: proof_only([]),
    addresses: proof_only([]),
  }
}

pub fn TesterLog.add(edit self, piece: Piece) {
  claim succeeds == (piece.problem is none)
  claim if succeeds { @lines == old @lines + piece.lines }
  claim if succeeds { @addresses == old @addresses + piece.addresses }
  claim if succeeds { @misplaced == (old @misplaced).followed_by(piece.misplaced) }

  @line_count += piece.line_count
  if piece.problem is some(problem) { fail BadLine { number: @line_count, problem } }
  @failures.add(piece.failures)
  @misplaced = @misplaced.followed_by(piece.misplaced)
  @lines = proof_only(@lines + piece.lines)
  @addresses = proof_only(@addresses + piece.addresses)
}
