// The least memory that has to be left. Any whole number of MiB or GiB can be asked for, even one
// that no computer has.
import big { Nat }
import system
import ./counting { PageCount }

pub data Need { pages: Nat }

pub const no_need = Need { pages: Nat.zero() }

// The meaning of a size, in bytes.
pub spec fn bytes_in(size: [u8]) -> Int? {
  unit = try size.last()
  digits = size[..size.size - 1]
  if digits.is_empty() or any digit in digits { digit is not '0'..='9' } { return none }
  match unit {
    'M' => value_of_digits(digits, 10) * 1024 * 1024
    'G' => value_of_digits(digits, 10) * 1024 * 1024 * 1024
    else => none
  }
}

pub fn Need.parse(size: Str) -> Need? {
  claim if result is some(need) {
    bytes_in(size) == 4096 * need.pages.value()
  } else {
    bytes_in(size) is none
  }

  pages_per_unit: u64 = match try size.bytes.last() {
    'M' => 256
    'G' => 256 * 1024
    else => return none
  }

  count = try Nat.parse_decimal(size[..size.size - 1], system.no_limit)
  Need { pages: count.mul(Nat.from_u64(pages_per_unit)) }
}

pub fn Need.is_met_by(self, pages: PageCount) -> Bool {
  claim result == (pages >= @pages.value())

  Nat.from_u64(u64(pages)).compare(@pages) >= 0
}

// Writes the number of pages.
pub fn Need.with_commas(self) -> Text {
  digits = @pages.decimal()
  var text = ""
  for at, digit in digits.bytes {
    if at > 0 and (digits.size - at) % 3 == 0 { text.push(',') }
    text.push(digit)
  }

  text
}
