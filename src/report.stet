// Writes a plan out for the person who will set up the computer.
import ./counting { PageCount }
import ./parsing { address_in, are_pairs }
import ./pattern { Pattern }
import ./plan { Plan }
import ./stuck { StuckBit }

part proofs/report

// The numbers in the boot setting, which is the report's first line. It may have no setting.
pub spec fn setting_in(report: [u8]) -> List<List<u8>> {
  if report.starts_with("badmem=") { report[7..report.find_or_end('\n')].parts(',') } else { [] }
}

// This is the startup code's test, on the text that's printed.
pub spec fn avoids(report: [u8], address: u64) -> Bool { pairs_avoid(setting_in(report), address) }

pub spec fn pairs_avoid(numbers: [List<u8>], address: u64) -> Bool {
  any k in 0..numbers.size / 2 {
    address_in(numbers[2 * k]) is some(first)
      and address_in(numbers[2 * k + 1]) is some(mask)
      and address & mask == first
  }
}

pub spec fn has_pairs(report: [u8], wanted: [List<u8>]) -> Bool {
  numbers = setting_in(report)
  every j in 0..wanted.size / 2 {
    any k in 0..numbers.size / 2 {
      address_in(numbers[2 * k]) == address_in(wanted[2 * j])
        and address_in(numbers[2 * k + 1]) == address_in(wanted[2 * j + 1])
    }
  }
}

pub spec fn has_counts(report: [u8], plan: Plan) -> Bool {
  has_count(report, "Memory lost: ", plan.lost_pages)
    and has_count(report, "  failing:   ", plan.failing_pages)
    and has_count(report, "  good:      ", plan.lost_pages - plan.failing_pages)
}

pub spec fn has_pages_left(report: [u8], plan: Plan) -> Bool {
  if plan.left_pages is some(left) { has_count(report, "Memory left: ", left) } else { true }
}

// The report has a line that starts with the label, and goes on with this number of pages.
spec fn has_count(report: [u8], label: [u8], pages: Int) -> Bool {
  report.contains("\n" + label + decimal_with_commas(pages) + " page")
}

pub proof fn setting_avoids_the_same(report: [u8], patterns: [Pattern]) {
  require are_pairs(setting_in(report), patterns)
  claim every address: u64 {
    avoids(report, address) == plan.is_avoided(patterns, address)
  }
}

pub fn text(plan: Plan, stuck_bits: [StuckBit]) -> Text {
  claim are_pairs(setting_in(result), plan.patterns)
  claim plan.patterns.is_empty() or has_counts(result, plan)
  claim has_pages_left(result, plan)

  if plan.patterns.is_empty() {
    var out = "No failing addresses were given, so no memory is lost."
    add_pages_left(edit out, plan)
    return "{out}\n"
  }

  setting = boot_setting(plan.patterns)
  var out = "{setting}\n\nAddress             Mask\n"
  for pattern in plan.patterns {
    out.add("0x{pattern.address().hex(16)}  0x{pattern.mask().hex(16)}\n")
  }

  add_count(edit out, "Memory lost: ", plan.lost_pages)
  add_count(edit out, "  failing:   ", plan.failing_pages)
  add_count(edit out, "  good:      ", plan.lost_pages - plan.failing_pages)
  add_pages_left(edit out, plan)
  out.add("\n\nLikely stuck address bits: {stuck_list(stuck_bits)}\n")
  prove out.starts_with(setting + "\n") and out.find_or_end('\n') == setting.size
  out
}

fn add_pages_left(edit out: Text, plan: Plan) {
  claim out.starts_with(old out) and has_pages_left(out, plan)

  if plan.left_pages is some(left) { add_count(edit out, "Memory left: ", left) }
}

fn add_count(edit out: Text, label: Str, pages: PageCount) {
  claim out.starts_with(old out) and has_count(out, label, pages)

  out.add("\n{label}{amount(pages)}")
  prove appears_at(out, "\n" + label + decimal_with_commas(pages) + " page", old out.size)
}

fn stuck_list(bits: [StuckBit]) -> Text {
  if bits.is_empty() { return "none" }
  bits.map(found => "bit {found.bit} (fails when {found.value})").join(", ")
}

fn boot_setting(patterns: [Pattern]) -> Text {
  require not patterns.is_empty()
  claim result.starts_with("badmem=")
    and not result.has('\n')
    and are_pairs(result[7..].parts(','), patterns)

  pairs = patterns.map(pair)
  proof pairs_read_back(pairs, patterns)
  "badmem={pairs.join(",")}"
}

pub fn pair(pattern: Pattern) -> Text {
  claim not result.has('\n') and are_pairs(result.parts(','), [pattern])

  (address, mask) = (number(pattern.address()), number(pattern.mask()))
  "{address},{mask}"
}

fn number(value: u64) -> Text {
  claim address_in(result) == value and not result.has(',') and not result.has('\n')

  digits = value.hex(1)
  "0x{digits}"
}

const kib_per_page = 4
const units: List<Text> = ["KiB", "MiB", "GiB", "TiB", "PiB", "EiB"]

// The count of pages is exact, and the size beside it is rounded.
fn amount(pages: PageCount) -> Text {
  claim result.starts_with(decimal_with_commas(pages) + " page")

  var size = F64(pages * kib_per_page), unit = 0
  while size >= 1024.0 {
    size /= 1024.0
    unit += 1
  }

  noun = if pages == 1 { "page" } else { "pages" }
  "{pages.with_commas()} {noun} ({size.to_fixed(1).trim_suffix(".0")} {units[unit]})"
}

expect amount(0) == "0 pages (0 KiB)"
expect amount(1) == "1 page (4 KiB)"
expect amount(384) == "384 pages (1.5 MiB)"
expect amount(1 << 52) == "4,503,599,627,370,496 pages (16 EiB)"
