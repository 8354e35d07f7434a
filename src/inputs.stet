// The command line, and how its options and the files that they name become a request.
import cli
import io
import ./essential { Essential, PageRange, is_marked }
import ./memory { Memory }
import ./memory_map
import ./messages { BadInput, not_a_range, not_an_address, not_pairs }
import ./need { Need, no_need }
import ./parsing
import ./pattern { Pattern }
import ./plan { PatternLimit, Request }
import ./range_files { lists_range, read_essential_file, read_map }
import ./reading
import ./stuck { StuckBit }

// Condenses failing memory addresses into a few address and mask pairs. All addresses are
// hexadecimal.
pub data Options {
  file: cli.FileOrDash?,  // the failing addresses, one to a line; standard input if left out
  patterns: PatternLimit = 5,  // the most patterns that the boot setting accepts
  keep: List<Text>,  // ADDRESS,MASK,... of an old setting to keep; they count toward --patterns
  essential: List<Text>,  // an address, or FIRST-LAST, whose pages no pattern may cover
  essential_file: List<cli.File>,  // a file of essential addresses or ranges, one to a line
  last_address: Text?,  // the last address in memory, so that no page past it counts as lost
  memory_map: List<cli.File>,  // a file of FIRST-LAST KIND lines, or the kernel's BIOS-e820 lines
  need: Text?,  // the least memory that has to be left, such as 3500M or 3G; only with a map
  effort: u32 = 100,  // how long to search for a better set; 0 only merges
}

pub Options is cli.Cli {
  file as "FILE",
  patterns as "-n --patterns N",
  keep as "--keep PAIRS",
  essential as "-e --essential RANGE",
  last_address as "--last-address ADDRESS",
  need as "--need SIZE"
}

// The stuck bits are found here, so that the failing words can be freed before the search.
pub fn read_request(options: Options) -> (Request, List<StuckBit>) {
  claim if succeeds {
    last read_memory returned described and result.0.memory == described
  }

  claim if succeeds {
    every text in options.keep { lists_pairs(result.0.kept, text) }
  }

  kept = read_kept(options)
  needed = read_need(options)
  memory = read_memory(options)
  for file in options.essential_file { check_is_not_log("--essential-file", file, options) }
  essential = read_essential(options, memory)
  log = reading.read_log(options.file?.path(), memory, Essential(essential))
  request = Request(log, essential, kept, options.patterns, memory, needed, options.effort)
  (request, stuck.likely_bits(log.failures, memory))
}

fn read_kept(options: Options) -> List<Pattern> {
  claim if succeeds {
    every text in options.keep { lists_pairs(result, text) }
  }

  var kept = List<Pattern>()
  for text in options.keep {
    kept.append(parsing.pairs(text) else fail not_pairs("--keep {text}"))
  }

  kept
}

pub spec fn lists_pairs(patterns: [Pattern], text: [u8]) -> Bool {
  numbers = parsing.numbers_in(text)
  every k in 0..numbers.size / 2 {
    any pattern in patterns {
      parsing.address_in(numbers[2 * k]) == pattern.address()
        and parsing.address_in(numbers[2 * k + 1]) == pattern.mask()
    }
  }
}

fn read_need(options: Options) -> Need {
  size = options.need else return no_need
  if options.memory_map.is_empty() {
    fail BadInput { message: "--need can't be used without --memory-map" }
  }

  Need.parse(size)
    else fail BadInput { message: "--need {size}: expected a whole number and then M or G" }
}

fn read_memory(options: Options) -> Memory {
  claim if succeeds {
    if options.last_address is some(text) {
      result is :up_to(last) and last == parsing.address_in(text)
    } else if options.memory_map.is_empty() {
      result is :unbounded
    } else {
      last read_map returned map and result == Memory.mapped(map)
    }
  }

  if options.last_address is some(text) {
    if not options.memory_map.is_empty() {
      fail BadInput { message: "--memory-map and --last-address can't be used together" }
    }

    return Memory.up_to(parsing.address(text) else fail not_an_address("--last-address"))
  }

  if options.memory_map.size > 1 {
    fail BadInput { message: "--memory-map can only be given once" }
  }

  file = options.memory_map.first() else return :unbounded
  check_is_not_log("--memory-map", file, options)
  for other in options.essential_file {
    check_differs("--memory-map", file, other.path(), "an essential file")
  }

  Memory.mapped(read_map(file))
}

fn read_essential(options: Options, memory: Memory) -> List<PageRange> {
  claim if succeeds and memory is :mapped(map) {
    every page: u64 {
      if memory_map.is_essential(map.entries, page) { is_marked(result, page) }
    }
  }

  claim if succeeds {
    every text in options.essential { lists_range(result, text) }
  }

  claim if succeeds {
    read_essential_file.calls.size == options.essential_file.size
      and every read_essential_file(_) returned some_ranges {
        every range in some_ranges { result.has(range) }
      }
  }

  var ranges: List<PageRange> = if memory is :mapped(map) { map.essential() } else { [] }
  for text in options.essential {
    ranges.push(parsing.essential_pages(text) else fail not_a_range("--essential {text}"))
  }

  for file in options.essential_file { ranges.append(read_essential_file(file)) }
  ranges
}

fn check_is_not_log(option: Str, file: cli.File, options: Options) {
  check_differs(option, file, options.file?.path() else "/dev/stdin", "the log of failures")
}

// A pipe can only be read once, so the second input that it gave would look empty.
fn check_differs(option: Str, file: cli.File, other: Path, other_role: Str) {
  if io.is_same_file(file.path(), other) {
    fail BadInput { message: "{option} {file} is also {other_role}" }
  }
}
