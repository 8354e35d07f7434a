// badmask [OPTIONS] [FILE]
//
// This reads the options, and prints the report or the reason for none. Only it and reading.stet
// use ports.
import cli
import io
import system
import ./essential { Essential, PageRange, is_marked }
import ./lines
import ./memory { Memory }
import ./parsing { entry_of }
import ./plan { NoPlan, PatternLimit, Request }
import ./reading
import ./report
import ./stuck { StuckBit }
import ./tester_log

// Condenses failing memory addresses into a few address and mask pairs. All addresses are
// hexadecimal.
data Options {
  file: cli.FileOrDash?,  // the failing addresses, one to a line; standard input if left out
  patterns: PatternLimit = 5,  // the most patterns that the boot setting accepts
  essential: List<Text>,  // an address, or FIRST-LAST, whose pages no pattern may cover
  essential_file: List<cli.File>,  // a file of essential addresses or ranges, one to a line
  last_address: Text?,  // the last address in memory, so that no page past it counts as lost
  effort: u32 = 100,  // how long to search for a better set; 0 only merges
}

Options is cli.Cli {
  file as "FILE",
  patterns as "-n --patterns N",
  essential as "-e --essential RANGE",
  last_address as "--last-address ADDRESS"
}

type BadInput { message: Text }

// Rule 1: the printed setting avoids every address on the log's lines.
claim before io.write_stdout(printed) {
  last reading.read_log returned log
    and every address in lines.addresses_on(log.lines) { report.avoids(printed, address) }
}

// Rule 2: it has no more pairs than were allowed.
claim before io.write_stdout(printed) {
  last cli.read<Options> returned options
    and report.setting_in(printed).size <= 2 * options.patterns
}

// Rule 3: it avoids no address in an essential page.
claim before io.write_stdout(printed) {
  last read_essential returned ranges and every address: u64 {
    if is_marked(ranges, address / 4096) { not report.avoids(printed, address) }
  }
}

// Rule 4: its counts are those of the plan whose pairs it holds.
claim before io.write_stdout(printed) {
  last plan.make returned found
    and report.are_pairs(report.setting_in(printed), found.patterns)
    and (found.patterns.is_empty() or report.has_counts(printed, found))
}

// Rules 5 and 6: nothing else is printed on standard output, but for --help.
claim never uses Stdout except [io.write_stdout, cli.read, cli.report]

// Rule 7: like a setting, a verdict on the computer needs a log that was accepted.
claim before refuse(_, _) { last reading.read_log returned _ }

fn main() -> u8 {
  claim io.write_stdout.calls.size <= 1
  claim before io.write_stdout(_) { read_input never failed and plan.make never failed }
  claim io.write_stdout returned _ or io.report called or cli.report called
  claim if result == 0 { io.write_stdout returned _ or cli.read<Options> failed _ }

  options = cli.read<Options>("badmask") catch e { return cli.report(e) }
  (request, stuck_bits) = read_input(options) catch e {
    return match e {
      BadInput(bad) => stop(2, bad.message)
      tester_log.BadLine(line) => stop(2, unreadable(line).message)
      io.Error(error) => stop(2, "{error}")
    }
  }

  found = plan.make(request) catch reason { return refuse(reason, request.max_patterns) }
  text = report.text(found, stuck_bits)
  proof report.setting_avoids_the_same(text, found.patterns)
  io.write_stdout(text) catch e { return stop(3, "the output is incomplete: {e}") }

  0
}

// The stuck bits are found here, so that the failing words can be freed before the search.
fn read_input(options: Options) -> (Request, List<StuckBit>) {
  claim if succeeds {
    result.0.memory is :up_to(last)
      and last
        == if options.last_address is some(text) {
          parsing.address_in(text)
        } else {
          u64.max_value()
        }
  }

  var last_address: u64? = none
  if options.last_address is some(text) {
    last_address = parsing.address(text) else fail not_an_address("--last-address")
  }

  check_inputs_differ(options)
  essential = read_essential(options)
  memory = Memory.up_to(last_address else u64.max_value())
  log = reading.read_log(options.file?.path(), memory, Essential(essential))
  request = Request(log, essential, options.patterns, memory, options.effort)
  (request, stuck.likely_bits(log.failures, last_address))
}

// A pipe can only be read once, so one that gave the essential ranges would look like an empty log.
fn check_inputs_differ(options: Options) {
  log: Path = options.file?.path() else "/dev/stdin"
  for file in options.essential_file {
    if io.is_same_file(file.path(), log) {
      fail BadInput { message: "--essential-file {file} is also the log of failures" }
    }
  }
}

fn read_essential(options: Options) -> List<PageRange> {
  claim if succeeds {
    every text in options.essential { lists_range(result, text) }
  }

  claim if succeeds {
    read_essential_file.calls.size == options.essential_file.size
      and every read_essential_file(_) returned some_ranges {
        every range in some_ranges { result.has(range) }
      }
  }

  var ranges = List<PageRange>()
  for text in options.essential {
    ranges.push(parsing.page_range(text) else fail not_a_range("--essential {text}"))
  }

  for file in options.essential_file { ranges.append(read_essential_file(file)) }
  ranges
}

spec fn lists_range(ranges: [PageRange], text: [u8]) -> Bool {
  parsing.range_in(text) is some(range) and ranges.has(range)
}

fn read_essential_file(file: cli.File) -> List<PageRange> {
  claim if succeeds {
    last io.Reader.read_all returned contents
      and every line in tester_log.lines_in(contents, true) {
        entry_of(line).is_empty() or lists_range(result, entry_of(line))
      }
  }

  contents = io.reader(file.path()).read_all()
  var ranges = List<PageRange>(), number = 0
  var rest = contents.strip_prefix(tester_log.byte_order_mark) else contents
  spec all = lines.lines_of(rest)
  while not rest.is_empty() {
    invariant 0 <= number <= all.size and all[number..] == lines.lines_of(rest)
    invariant every line in all[..number] {
      entry_of(line).is_empty() or lists_range(ranges, entry_of(line))
    }

    end = rest.find_or_end('\n')
    entry = parsing.without_comment(rest[..end])
    (rest, number) = (rest[min(end + 1, rest.size)..], number + 1)
    if entry.is_empty() { continue }
    ranges.push(parsing.page_range(entry) else fail not_a_range("line {number} of {file}"))
  }

  ranges
}

fn unreadable(line: tester_log.BadLine) -> BadInput {
  place = "line {line.number}"
  match line.problem {
    :not_an_address => not_an_address(place)
    :no_line_feed => {
      reason = "no line feed ends it, so the log may have been cut short"
      BadInput { message: "{place}: {reason}; if the log is whole, add one" }
    }
  }
}

fn not_an_address(place: Str) -> BadInput {
  BadInput { message: "{place}: expected a hexadecimal address of up to 64 bits" }
}

fn not_a_range(place: Str) -> BadInput {
  BadInput {
    message: "{place}: expected a hexadecimal address, or FIRST-LAST with the lower first",
  }
}

fn refuse(reason: NoPlan, max_patterns: PatternLimit) -> u8 {
  match reason {
    :outside_memory(address) => stop(2, "the failure at 0x{address.hex(1)} is past --last-address")
    :essential_page_fails(address) => {
      stop(
        1,
        "no set of patterns exists: the failure at 0x{address.hex(1)} is in an essential page",
      )
    }
    :not_found => {
      limit = max_patterns.with_noun("pattern", "patterns")
      stop(1, "found no set of at most {limit} that covers every failure and no essential page")
    }
  }
}

// Prints the message on standard error, with any control characters escaped, and returns the code.
fn stop(exit_code: u8, message: Str) -> u8 {
  io.report(exit_code, "badmask: {system.unquoted_line(message)}")
}
