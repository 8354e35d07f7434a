// Writes a plan out for the person who will set up the computer.
import ./counting { PageCount }
import ./pattern { Pattern }
import ./plan { Plan }
import ./stuck { StuckBit }

pub fn text(plan: Plan, stuck_bits: [StuckBit]) -> Text {
  if plan.patterns.is_empty() {
    return "No failing addresses were given, so no memory is lost.\n"
  }

  var out = "{boot_setting(plan.patterns)}\n\nAddress             Mask\n"
  for pattern in plan.patterns {
    out.add("0x{pattern.address().hex(16)}  0x{pattern.mask().hex(16)}\n")
  }

  out.add("\nMemory lost: {amount(plan.lost_pages)}\n")
  out.add("  failing:   {amount(plan.failing_pages)}\n")
  out.add("  good:      {amount(plan.lost_pages - plan.failing_pages)}\n")
  out.add("\nLikely stuck address bits: {stuck_list(stuck_bits)}\n")
  out
}

fn stuck_list(bits: [StuckBit]) -> Text {
  if bits.is_empty() { return "none" }
  bits.map(found => "bit {found.bit} (fails when {found.value})").join(", ")
}

fn boot_setting(patterns: [Pattern]) -> Text {
  pairs = patterns.map(pattern => "0x{pattern.address().hex(1)},0x{pattern.mask().hex(1)}")
  "badmem={pairs.join(",")}"
}

const kib_per_page = 4
const units: List<Text> = ["KiB", "MiB", "GiB", "TiB", "PiB", "EiB"]

// The count of pages is exact, and the size beside it is rounded.
fn amount(pages: PageCount) -> Text {
  var size = F64(pages * kib_per_page), unit = 0
  while size >= 1024.0 {
    size /= 1024.0
    unit += 1
  }

  noun = if pages == 1 { "page" } else { "pages" }
  "{pages.with_commas()} {noun} ({size.to_fixed(1).trim_suffix(".0")} {units[unit]})"
}

expect amount(0) == "0 pages (0 KiB)"
expect amount(1) == "1 page (4 KiB)"
expect amount(384) == "384 pages (1.5 MiB)"
expect amount(1 << 52) == "4,503,599,627,370,496 pages (16 EiB)"
