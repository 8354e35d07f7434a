// badmask [OPTIONS] [FILE]
//
// This reads the options, and prints the report or the reason for none. Only it and reading.stet
// use ports.
import cli
import io
import system
import ./counting
import ./essential { Essential, PageRange, is_marked }
import ./lines
import ./memory { Memory }
import ./memory_map { Entry, MemoryMap }
import ./messages { BadInput, not_a_map_entry, not_a_range, not_an_address, not_pairs }
import ./need { Need, no_need }
import ./parsing { content_of }
import ./pattern { Pattern, all_pages }
import ./plan { NoPlan, PatternLimit, Request }
import ./reading
import ./report
import ./stuck { StuckBit }
import ./tester_log

// Condenses failing memory addresses into a few address and mask pairs. All addresses are
// hexadecimal.
data Options {
  file: cli.FileOrDash?,  // the failing addresses, one to a line; standard input if left out
  patterns: PatternLimit = 5,  // the most patterns that the boot setting accepts
  keep: List<Text>,  // ADDRESS,MASK,... of an old setting to keep; they count toward --patterns
  essential: List<Text>,  // an address, or FIRST-LAST, whose pages no pattern may cover
  essential_file: List<cli.File>,  // a file of essential addresses or ranges, one to a line
  last_address: Text?,  // the last address in memory, so that no page past it counts as lost
  memory_map: List<cli.File>,  // a file of FIRST-LAST KIND lines, or the kernel's BIOS-e820 lines
  need: Text?,  // the least memory that has to be left, such as 3500M or 3G; only with a map
  effort: u32 = 100,  // how long to search for a better set; 0 only merges
}

Options is cli.Cli {
  file as "FILE",
  patterns as "-n --patterns N",
  keep as "--keep PAIRS",
  essential as "-e --essential RANGE",
  last_address as "--last-address ADDRESS",
  need as "--need SIZE"
}

// Rule 1: the printed setting avoids every address on the log's lines.
claim before io.write_stdout(printed) {
  last reading.read_log returned log
    and every address in lines.addresses_on(log.lines) { report.avoids(printed, address) }
}

// Rule 2: it has no more pairs than were allowed.
claim before io.write_stdout(printed) {
  last cli.read<Options> returned options
    and report.setting_in(printed).size <= 2 * options.patterns
}

// Rule 3: it avoids no address in an essential page.
claim before io.write_stdout(printed) {
  last read_essential returned ranges and every address: u64 {
    if is_marked(ranges, address / 4096) { not report.avoids(printed, address) }
  }
}

// So it never takes away the firmware's tables, whatever else the map says of them.
claim before io.write_stdout(printed) {
  every read_map(_) returned map {
    every address: u64 {
      if memory_map.is_essential(map.entries, address / 4096) {
        not report.avoids(printed, address)
      }
    }
  }
}

// Rule 4: its counts are those of the plan whose pairs it holds.
claim before io.write_stdout(printed) {
  last plan.make returned found
    and parsing.are_pairs(report.setting_in(printed), found.patterns)
    and (found.patterns.is_empty() or report.has_counts(printed, found))
    and report.has_pages_left(printed, found)
}

// Rule 4: the pages lost and left are those of the map that was read.
claim before io.write_stdout(_) {
  last plan.make returned found and every read_map(_) returned map {
    found.lost_pages == counting.covered_below(found.patterns, :mapped(map), all_pages)
      and found.left_pages is some(left)
      and left == plan.left_below(found.patterns, :mapped(map), all_pages)
  }
}

// Rules 5 and 6: nothing else is printed on standard output, but for --help.
claim never uses Stdout except [io.write_stdout, cli.read, cli.report, print_help]
claim before print_help(_) { cli.read<Options> failed _ }

// Rule 6: like a setting, a verdict on the computer needs a log that was accepted.
claim before refuse(_, _) { last reading.read_log returned _ }

// Rule 7: the printed setting leaves a usable page.
claim before io.write_stdout(printed) {
  last read_memory returned memory and any address: u64 {
    memory.is_usable(address / 4096) and not report.avoids(printed, address)
  }
}

// Rule 7: its plan leaves as many bytes as were asked for.
claim before io.write_stdout(_) {
  last cli.read<Options> returned options
    and last plan.make returned found
    and if options.need is some(size) {
      found.left_pages is some(left) and need.bytes_in(size) is some(bytes) and 4096 * left >= bytes
    }
}

// Rule 8: it has every pair that was given to --keep, unchanged.
claim before io.write_stdout(printed) {
  last cli.read<Options> returned options
    and every text in options.keep { report.has_pairs(printed, parsing.numbers_in(text)) }
}

// So no address that the old setting avoided is put back in use.
claim before io.write_stdout(printed) {
  last cli.read<Options> returned options and every text in options.keep {
    every address: u64 {
      if report.pairs_avoid(parsing.numbers_in(text), address) { report.avoids(printed, address) }
    }
  }
}

// Rule 9: every map that was given is read, so the claims above hold for each.
claim before io.write_stdout(_) {
  last cli.read<Options> returned options and read_map.calls.size == options.memory_map.size
}

fn main() -> u8 {
  claim io.write_stdout.calls.size <= 1
  claim before io.write_stdout(_) { read_input never failed and plan.make never failed }
  claim io.write_stdout returned _ or io.report called or cli.report called or print_help called
  claim if result == 0 { io.write_stdout returned _ or cli.read<Options> failed _ }

  options = cli.read<Options>("badmask", prints_help: false) catch e {
    return if e.reason is :help { print_help(e.help) } else { cli.report(e) }
  }

  (request, stuck_bits) = read_input(options) catch e {
    return match e {
      BadInput(bad) => stop(2, bad.message)
      tester_log.BadLine(line) => stop(2, messages.unreadable(line).message)
      io.Error(error) => stop(2, "{error}")
    }
  }

  found = plan.make(request) catch reason { return refuse(reason, request) }
  text = report.text(found, stuck_bits)
  proof report.setting_avoids_the_same(text, found.patterns)
  prove every given in options.keep { report.has_pairs(text, parsing.numbers_in(given)) } by {
    kept_pairs_are_printed(given, request.kept, found.patterns, text)
  }

  io.write_stdout(text) catch e { return stop(3, "the output is incomplete: {e}") }

  0
}

// The maps are only a list so that a second one can be refused.
fn print_help(help: [LogLine]) -> u8 {
  for line in help {
    text = line.unquoted()
    is_about_maps = text.trim_start().starts_with("--memory-map")
    Console.print(if is_about_maps { text.trim_suffix(" (can be repeated)") } else { text })
  }

  0
}

// The stuck bits are found here, so that the failing words can be freed before the search.
fn read_input(options: Options) -> (Request, List<StuckBit>) {
  claim if succeeds {
    last read_memory returned described and result.0.memory == described
  }

  claim if succeeds {
    every text in options.keep { lists_pairs(result.0.kept, text) }
  }

  kept = read_kept(options)
  needed = read_need(options)
  memory = read_memory(options)
  check_inputs_differ(options)
  essential = read_essential(options, memory)
  log = reading.read_log(options.file?.path(), memory, Essential(essential))
  request = Request(log, essential, kept, options.patterns, memory, needed, options.effort)
  (request, stuck.likely_bits(log.failures, memory))
}

fn read_kept(options: Options) -> List<Pattern> {
  claim if succeeds {
    every text in options.keep { lists_pairs(result, text) }
  }

  var kept = List<Pattern>()
  for text in options.keep {
    kept.append(parsing.pairs(text) else fail not_pairs("--keep {text}"))
  }

  kept
}

spec fn lists_pairs(patterns: [Pattern], text: [u8]) -> Bool {
  numbers = parsing.numbers_in(text)
  every k in 0..numbers.size / 2 {
    any pattern in patterns {
      parsing.address_in(numbers[2 * k]) == pattern.address()
        and parsing.address_in(numbers[2 * k + 1]) == pattern.mask()
    }
  }
}

proof fn kept_pairs_are_printed(given: [u8], kept: [Pattern], patterns: [Pattern], printed: [u8]) {
  require lists_pairs(kept, given), parsing.are_pairs(report.setting_in(printed), patterns)
  require every pair in kept { patterns.has(pair) }
  claim report.has_pairs(printed, parsing.numbers_in(given))
  claim every address: u64 {
    if report.pairs_avoid(parsing.numbers_in(given), address) { report.avoids(printed, address) }
  }
}

fn read_need(options: Options) -> Need {
  size = options.need else return no_need
  if options.memory_map.is_empty() {
    fail BadInput { message: "--need can't be used without --memory-map" }
  }

  Need.parse(size)
    else fail BadInput { message: "--need {size}: expected a whole number and then M or G" }
}

fn read_memory(options: Options) -> Memory {
  claim if succeeds {
    if options.last_address is some(text) {
      result is :up_to(last) and last == parsing.address_in(text)
    } else if options.memory_map.is_empty() {
      result is :unbounded
    } else {
      last read_map returned map and result == Memory.mapped(map)
    }
  }

  if options.last_address is some(text) {
    if not options.memory_map.is_empty() {
      fail BadInput { message: "--memory-map and --last-address can't be used together" }
    }

    return Memory.up_to(parsing.address(text) else fail not_an_address("--last-address"))
  }

  if options.memory_map.size > 1 {
    fail BadInput { message: "--memory-map can only be given once" }
  }

  file = options.memory_map.first() else return :unbounded
  check_map_differs(file, options)
  Memory.mapped(read_map(file))
}

fn read_map(file: cli.File) -> MemoryMap {
  claim if succeeds {
    last io.Reader.read_all returned bytes
      and are_map_lines(tester_log.lines_in(bytes, true), result.entries)
  }

  map = MemoryMap(read_items(file, parsing.map_entry, not_a_map_entry))
  if map.usable.list.is_empty() {
    fail BadInput { message: "--memory-map {file} has no usable page" }
  }

  map
}

// Each line is blank or gives one of the entries, and each entry is from a line.
spec fn are_map_lines(all: [List<u8>], entries: [Entry]) -> Bool {
  (every line in all {
    content_of(line) is some(text)
      and (text.is_empty() or (parsing.map_entry(text) is some(entry) and entries.has(entry)))
  })
    and every entry in entries {
      any line in all {
        content_of(line) is some(text) and parsing.map_entry(text) == entry
      }
    }
}

fn Options.log_path(self) -> Path { @file?.path() else "/dev/stdin" }

// A pipe can only be read once, so one that gave the essential ranges would look like an empty log.
fn check_inputs_differ(options: Options) {
  for file in options.essential_file {
    if io.is_same_file(file.path(), options.log_path()) {
      fail BadInput { message: "--essential-file {file} is also the log of failures" }
    }
  }
}

fn check_map_differs(map: cli.File, options: Options) {
  if io.is_same_file(map.path(), options.log_path()) {
    fail BadInput { message: "--memory-map {map} is also the log of failures" }
  }

  for file in options.essential_file {
    if io.is_same_file(map.path(), file.path()) {
      fail BadInput { message: "--memory-map {map} is also an essential file" }
    }
  }
}

fn read_essential(options: Options, memory: Memory) -> List<PageRange> {
  claim if succeeds and memory is :mapped(map) {
    every page: u64 {
      if memory_map.is_essential(map.entries, page) { is_marked(result, page) }
    }
  }

  claim if succeeds {
    every text in options.essential { lists_range(result, text) }
  }

  claim if succeeds {
    read_essential_file.calls.size == options.essential_file.size
      and every read_essential_file(_) returned some_ranges {
        every range in some_ranges { result.has(range) }
      }
  }

  var ranges: List<PageRange> = if memory is :mapped(map) { map.essential() } else { [] }
  for text in options.essential {
    ranges.push(parsing.essential_pages(text) else fail not_a_range("--essential {text}"))
  }

  for file in options.essential_file { ranges.append(read_essential_file(file)) }
  ranges
}

spec fn lists_range(ranges: [PageRange], text: [u8]) -> Bool {
  parsing.essential_pages_in(text) is some(range) and ranges.has(range)
}

fn read_essential_file(file: cli.File) -> List<PageRange> {
  claim if succeeds {
    last io.Reader.read_all returned bytes and every line in tester_log.lines_in(bytes, true) {
      content_of(line) is some(text) and (text.is_empty() or lists_range(result, text))
    }
  }

  read_items(file, parsing.essential_pages, not_a_range)
}

// Reads an item from each line that isn't blank or a comment. `complaint` is given the place of the
// first line that can't be read.
fn read_items<T: Owned>(
  file: cli.File,
  parse: fn([u8]) -> T?,
  complaint: fn(Str) -> BadInput,
) -> List<T> {
  bytes = io.reader(file.path()).read_all()
  var items = List<T>()
  for at, line in split_lines(bytes) {
    text = parsing.content(line) else fail complaint(place_of(at, file))
    if not text.is_empty() {
      items.push(parse(text) else fail complaint(place_of(at, file)))
    }
  }

  items
}

fn place_of(line_index: Size, file: cli.File) -> Text { "line {line_index + 1} of {file}" }

// This skips any byte-order mark at the start.
fn split_lines(bytes: [u8]) -> List<[u8]> {
  spec all = tester_log.lines_in(bytes, true)
  claim result.size == all.size and every at, line in all { result[at] == line }

  var found = List<[u8]>(), rest = bytes.strip_prefix(tester_log.byte_order_mark) else bytes
  while not rest.is_empty() {
    invariant found.size <= all.size and all[found.size..] == lines.lines_of(rest)
    invariant every at, line in found { line == all[at] }

    end = rest.find_or_end('\n')
    found.push(rest[..end])
    rest = rest[min(end + 1, rest.size)..]
  }

  found
}

fn refuse(reason: NoPlan, request: Request) -> u8 {
  is_bad_input = reason is :outside_memory(_)
  stop(if is_bad_input { 2 } else { 1 }, messages.refusal(reason, request))
}

// Prints the message on standard error, with any control characters escaped, and returns the code.
fn stop(exit_code: u8, message: Str) -> u8 {
  io.report(exit_code, "badmask: {system.unquoted_line(message)}")
}
