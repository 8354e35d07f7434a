// badmask [OPTIONS] [FILE]
//
// This prints the report, or the reason for none. The claims are those of the whole program, and
// their numbers are those of the rules in NOTES.md.
import cli
import io
import system
import ./counting
import ./essential { is_marked }
import ./inputs { Options }
import ./lines
import ./memory_map
import ./messages { BadInput }
import ./need
import ./parsing
import ./pattern { Pattern, all_pages }
import ./plan { NoPlan, Request }
import ./range_files { read_map }
import ./reading
import ./report
import ./tester_log

// Rule 1: the printed setting avoids every address on the log's lines.
claim before io.write_stdout(printed) {
  last reading.read_log returned log
    and every address in lines.addresses_on(log.lines) { report.avoids(printed, address) }
}

// Rule 2: it has no more pairs than were allowed.
claim before io.write_stdout(printed) {
  last cli.read<Options> returned options
    and report.setting_in(printed).size <= 2 * options.patterns
}

// Rule 3: it avoids no address in an essential page.
claim before io.write_stdout(printed) {
  last inputs.read_essential returned ranges and every address: u64 {
    if is_marked(ranges, address / 4096) { not report.avoids(printed, address) }
  }
}

// So it never takes away the firmware's tables, whatever else the map says of them.
claim before io.write_stdout(printed) {
  every read_map(_) returned map {
    every address: u64 {
      if memory_map.is_essential(map.entries, address / 4096) {
        not report.avoids(printed, address)
      }
    }
  }
}

// Rule 4: its counts are those of the plan whose pairs it holds.
claim before io.write_stdout(printed) {
  last plan.make returned found
    and parsing.are_pairs(report.setting_in(printed), found.patterns)
    and (found.patterns.is_empty() or report.has_counts(printed, found))
    and report.has_pages_left(printed, found)
}

// Rule 4: the pages lost and left are those of the map that was read.
claim before io.write_stdout(_) {
  last plan.make returned found and every read_map(_) returned map {
    found.lost_pages == counting.covered_below(found.patterns, :mapped(map), all_pages)
      and found.left_pages is some(left)
      and left == plan.left_below(found.patterns, :mapped(map), all_pages)
  }
}

// Rules 5 and 6: nothing else is printed on standard output, but for --help.
claim never uses Stdout except [io.write_stdout, cli.read, cli.report, print_help]
claim before print_help(_) { cli.read<Options> failed _ }

// Rule 6: like a setting, a verdict on the computer needs a log that was accepted.
claim before refuse(_, _) { last reading.read_log returned _ }

// Rule 7: the printed setting leaves a usable page.
claim before io.write_stdout(printed) {
  last inputs.read_memory returned memory and any address: u64 {
    memory.is_usable(address / 4096) and not report.avoids(printed, address)
  }
}

// Rule 7: its plan leaves as many bytes as were asked for.
claim before io.write_stdout(_) {
  last cli.read<Options> returned options
    and last plan.make returned found
    and if options.need is some(size) {
      found.left_pages is some(left) and need.bytes_in(size) is some(bytes) and 4096 * left >= bytes
    }
}

// Rule 8: it has every pair that was given to --keep, unchanged.
claim before io.write_stdout(printed) {
  last cli.read<Options> returned options
    and every text in options.keep { report.has_pairs(printed, parsing.numbers_in(text)) }
}

// So no address that the old setting avoided is put back in use.
claim before io.write_stdout(printed) {
  last cli.read<Options> returned options and every text in options.keep {
    every address: u64 {
      if report.pairs_avoid(parsing.numbers_in(text), address) { report.avoids(printed, address) }
    }
  }
}

// Rule 9: every map that was given is read, so the claims above hold for each.
claim before io.write_stdout(_) {
  last cli.read<Options> returned options and read_map.calls.size == options.memory_map.size
}

fn main() -> u8 {
  claim io.write_stdout.calls.size <= 1
  claim before io.write_stdout(_) { inputs.read_request never failed and plan.make never failed }
  claim io.write_stdout returned _ or io.report called or cli.report called or print_help called
  claim if result == 0 { io.write_stdout returned _ or cli.read<Options> failed _ }

  options = cli.read<Options>("badmask", prints_help: false) catch e {
    return if e.reason is :help { print_help(e.help) } else { cli.report(e) }
  }

  (request, stuck_bits) = inputs.read_request(options) catch e {
    return match e {
      BadInput(bad) => stop(2, bad.message)
      tester_log.BadLine(line) => stop(2, messages.unreadable(line).message)
      io.Error(error) => stop(2, "{error}")
    }
  }

  found = plan.make(request) catch reason { return refuse(reason, request) }
  text = report.text(found, stuck_bits)
  proof report.setting_avoids_the_same(text, found.patterns)
  prove every given in options.keep { report.has_pairs(text, parsing.numbers_in(given)) } by {
    kept_pairs_are_printed(given, request.kept, found.patterns, text)
  }

  io.write_stdout(text) catch e { return stop(3, "the output is incomplete: {e}") }

  0
}

// Options only has a list of maps so that a second one can be refused.
fn print_help(help: [LogLine]) -> u8 {
  for line in help {
    text = line.unquoted()
    is_about_maps = text.trim_start().starts_with("--memory-map")
    Console.print(if is_about_maps { text.trim_suffix(" (can be repeated)") } else { text })
  }

  0
}

fn refuse(reason: NoPlan, request: Request) -> u8 {
  is_bad_input = reason is :outside_memory(_)
  stop(if is_bad_input { 2 } else { 1 }, messages.refusal(reason, request))
}

// Prints the message on standard error, with any control characters escaped, and returns the code.
fn stop(exit_code: u8, message: Str) -> u8 {
  io.report(exit_code, "badmask: {system.unquoted_line(message)}")
}

proof fn kept_pairs_are_printed(given: [u8], kept: [Pattern], patterns: [Pattern], printed: [u8]) {
  require inputs.lists_pairs(kept, given), parsing.are_pairs(report.setting_in(printed), patterns)
  require every pair in kept { patterns.has(pair) }
  claim report.has_pairs(printed, parsing.numbers_in(given))
  claim every address: u64 {
    if report.pairs_avoid(parsing.numbers_in(given), address) { report.avoids(printed, address) }
  }
}
