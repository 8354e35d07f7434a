// What the tests expect of a run that's refused. The messages are written out here, and not taken
// from the program, so that a change to one is noticed.
import server/scenarios { CommandResult }

fn refusal(exit_code: u8, message: Str) -> CommandResult {
  CommandResult { exit_code, stderr: "badmask: {message}\n" }
}

pub fn bad_input(message: Str) -> CommandResult { refusal(2, message) }

pub fn bad_address(place: Str) -> CommandResult {
  bad_input("{place}: expected a hexadecimal address of up to 64 bits")
}

pub fn bad_range(place: Str) -> CommandResult {
  bad_input("{place}: expected a hexadecimal address, or FIRST-LAST with the lower first")
}

pub fn cut_short(line_number: Int) -> CommandResult {
  reason = "no line feed ends it, so the log may have been cut short"
  bad_input("line {line_number}: {reason}; if the log is whole, add one")
}

pub fn no_usable_page() -> CommandResult { bad_input("--memory-map map has no usable page") }

pub fn past_last_address(address: u64) -> CommandResult {
  bad_input("the failure at 0x{address.hex(1)} is past --last-address")
}

pub fn outside_map(address: u64) -> CommandResult {
  bad_input("the failure at 0x{address.hex(1)} is outside the memory map")
}

pub fn no_set(reason: Str) -> CommandResult { refusal(1, "no set of patterns exists: {reason}") }

pub fn in_essential_page(address: u64) -> CommandResult {
  no_set("the failure at 0x{address.hex(1)} is in an essential page")
}

pub fn too_few_healthy(counts: Str) -> CommandResult {
  no_set("at most {counts} pages needed can be left")
}

pub fn not_found(limit: Str) -> CommandResult {
  refusal(1, "found no set of at most {limit} that covers every failure and no essential page")
}

pub fn too_few_left(counts: Str) -> CommandResult {
  refusal(1, "found no set that leaves enough: the best leaves {counts} pages needed")
}

pub fn nothing_left() -> CommandResult { refusal(1, "found no set that leaves any memory") }
