// badmask [OPTIONS] [FILE]
//
// This reads the options, and prints the report or the reason for none. Only it and reading.stet
// use ports.
import cli
import io
import system
import ./essential { Essential, PageRange }
import ./parsing
import ./plan { NoPlan, PatternLimit, Request }
import ./reading
import ./report
import ./stuck { StuckBit }
import ./tester_log

// Condenses failing memory addresses into a few address and mask pairs. All addresses are
// hexadecimal.
data Options {
  file: cli.FileOrDash?,  // the failing addresses, one to a line; standard input if left out
  patterns: PatternLimit = 5,  // the most patterns that the boot setting accepts
  essential: List<Text>,  // an address, or FIRST-LAST, whose pages no pattern may cover
  essential_file: List<cli.File>,  // a file of essential addresses or ranges, one to a line
  last_address: Text?,  // the last address in memory, so that no page past it counts as lost
  effort: u32 = 100,  // how long to search for a better set; 0 only merges
}

Options is cli.Cli {
  file as "FILE",
  patterns as "-n --patterns N",
  essential as "-e --essential RANGE",
  last_address as "--last-address ADDRESS"
}

type BadInput { message: Text }

fn main() -> u8 {
  options = cli.read<Options>("badmask") catch e { return cli.report(e) }
  (request, stuck_bits) = read_input(options) catch e {
    return match e {
      BadInput(bad) => stop(2, bad.message)
      tester_log.BadLine(line) => stop(2, not_an_address("line {line.number}").message)
      io.Error(error) => stop(2, "{error}")
    }
  }

  found = plan.make(request) catch reason { return refuse(reason, request.max_patterns) }
  io.write_stdout(report.text(found, stuck_bits)) catch e {
    return stop(3, "the output is incomplete: {e}")
  }

  0
}

// The stuck bits are found here, so that the failing words can be freed before the search.
fn read_input(options: Options) -> (Request, List<StuckBit>) {
  var last_address: u64? = none
  if options.last_address is some(text) {
    last_address = parsing.address(text) else fail not_an_address("--last-address")
  }

  essential = read_essential(options)
  end = last_address else u64.max_value()
  log = reading.read_log(options.file?.path(), end, Essential(essential))
  request = Request(log, essential, options.patterns, end, options.effort)
  (request, stuck.likely_bits(log.failures, last_address))
}

fn read_essential(options: Options) -> List<PageRange> {
  var ranges = List<PageRange>()
  for text in options.essential {
    ranges.push(parsing.page_range(text) else fail not_a_range("--essential {text}"))
  }

  for file in options.essential_file {
    each_entry(io.reader(file.path()), (number, entry) => {
      ranges.push(parsing.page_range(entry) else fail not_a_range("line {number} of {file}"))
    })
  }

  ranges
}

// Passes on each line that has more than a comment, with its line number.
fn each_entry(take input: io.Reader, handle: fn(Int, [u8]) fails BadInput) {
  var number = 0
  input.each_line(line => {
    number += 1
    entry = parsing.without_comment(line)
    if not entry.is_empty() { handle(number, entry) }
  })
}

fn not_an_address(place: Str) -> BadInput {
  BadInput { message: "{place}: expected a hexadecimal address of up to 64 bits" }
}

fn not_a_range(place: Str) -> BadInput {
  BadInput {
    message: "{place}: expected a hexadecimal address, or FIRST-LAST with the lower first",
  }
}

fn refuse(reason: NoPlan, max_patterns: PatternLimit) -> u8 {
  match reason {
    :past_the_end(address) => stop(2, "the failure at 0x{address.hex(1)} is past --last-address")
    :essential_page_fails(address) => {
      stop(
        1,
        "no set of patterns exists: the failure at 0x{address.hex(1)} is in an essential page",
      )
    }
    :not_found => {
      limit = max_patterns.with_noun("pattern", "patterns")
      stop(1, "found no set of at most {limit} that covers every failure and no essential page")
    }
  }
}

// Prints the message on standard error, with any control characters escaped, and returns the code.
fn stop(exit_code: u8, message: Str) -> u8 {
  io.report(exit_code, "badmask: {system.unquoted_line(message)}")
}
