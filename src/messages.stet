// Says why a run was refused: the form that its input should have had, or why there's no plan.
import ./memory_map { Kind }
import ./need { Need }
import ./plan { NoPlan, Request }
import ./report
import ./tester_log

pub data BadInput { message: Text }

pub fn unreadable(line: tester_log.BadLine) -> BadInput {
  place = "line {line.number}"
  match line.problem {
    :not_an_address => not_an_address(place)
    :no_line_feed => {
      reason = "no line feed ends it, so the log may have been cut short"
      BadInput { message: "{place}: {reason}; if the log is whole, add one" }
    }
  }
}

pub fn not_an_address(place: Str) -> BadInput {
  BadInput { message: "{place}: expected a hexadecimal address of up to 64 bits" }
}

pub fn not_a_range(place: Str) -> BadInput {
  BadInput {
    message: "{place}: expected a hexadecimal address, or FIRST-LAST with the lower first",
  }
}

pub fn not_pairs(place: Str) -> BadInput {
  rules = "each mask ending in 000, and each address 0 wherever its mask is"
  BadInput { message: "{place}: expected hexadecimal ADDRESS,MASK pairs, with {rules}" }
}

pub fn not_a_map_entry(place: Str) -> BadInput {
  forms = "FIRST-LAST or BIOS-e820: [mem FIRST-LAST]"
  kinds = Kind.all.map(kind => kind.label).join(", ")
  BadInput { message: "{place}: expected {forms}, and then one of {kinds}" }
}

pub fn refusal(reason: NoPlan, request: Request) -> Text {
  match reason {
    :outside_memory(address) => match request.memory {
      :unbounded | :up_to(_) => "{failure_at(address)} is past --last-address"
      :mapped(_) => "{failure_at(address)} is outside the memory map"
    }
    :essential_page_fails(address) => none_exists("{failure_at(address)} is in an essential page")
    :too_few_healthy(pages) => none_exists("at most {share_of(request.need, pages)} can be left")
    :kept_covers_essential(pair) =>
      none_exists("--keep {report.pair(pair)} covers an essential page")
    :too_many_kept => none_exists(room_in(request))
    :no_room => none_exists("{room_in(request)}, but a failure needs one more")
    :not_found => {
      limit = request.max_patterns.with_noun("pattern", "patterns")
      "found no set of at most {limit} that covers every failure and no essential page"
    }
    :too_few_left(pages) =>
      "found no set that leaves enough: the best leaves {share_of(request.need, pages)}"
    :nothing_left => "found no set that leaves any memory"
  }
}

// This is only for a refusal that no better search could avoid.
fn none_exists(reason: Str) -> Text { "no set of patterns exists: {reason}" }

fn failure_at(address: u64) -> Text { "the failure at 0x{address.hex(1)}" }

fn room_in(request: Request) -> Text {
  pairs = request.kept.size.with_noun("pair", "pairs")
  "--patterns allows {request.max_patterns} and --keep gives {pairs}"
}

fn share_of(needed: Need, pages: Int) -> Text {
  "{pages.with_commas()} of the {needed.with_commas()} pages needed"
}
