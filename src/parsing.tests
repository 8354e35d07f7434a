import ./helpers { entry }

test "an address reads back, however it's written" (value: u64) {
  expect address(value.hex(1)) == value
  expect address("0x{value.hex(20)}") == value
  expect address("0X{value.hex(1).upper_ascii()}") == value
}

expect address("ffffffffffffffff") == u64.max_value()

test "anything else isn't an address" {
  expect address(each("", "0x", "-1", "+1", "1 2", "12g", "0x0x1", "10000000000000000")) is none
}

test "a range has every page that it touches" {
  expect essential_pages("0-fffff") == PageRange { first: 0, last: 255 }
  expect essential_pages("0x1fff - 0x2000") == PageRange { first: 1, last: 2 }
  expect essential_pages("5123") == PageRange { first: 5, last: 5 }
}

test "a range needs both ends, in order" {
  expect essential_pages(each("", "-", "1-", "-1", "2-1", "1-2-3")) is none
}

test "pairs read back, however they're written" (a: u64, b: u64) {
  wide = Pattern.only(a >> 12).merged(Pattern.only(b >> 12))
  everything = Pattern { first: 0, last: (1 << 52) - 1 }
  (name, prefix, width) = (each("", "badmem="), each("", "0x", "0X"), each(1, 20))
  pair = "{prefix}{wide.address().hex(width)},{prefix}{wide.mask().hex(width)}"
  expect pairs("{name}{pair}") == [wide]
  expect pairs("{name}{pair},0,0,{pair}") == [wide, everything, wide]
}

test "anything else isn't a list of pairs" {
  text = each(
    "",
    ",",
    "badmem=",
    "1000",
    "1000,",
    "1000,f000,",
    ",1000,f000",
    "1000,f000,2000",
    "1000,f000,,",
    "1000, f000",
    "1000,f000\n",
    "1000,g000",
    "1000,1fffffffffffff000",
    "BADMEM=1000,f000",
    "badmem=badmem=1000,f000",
    "1000,f000,badmem=2000,f000",
    "1000,f800",
    "1000,f001",
    "1000,e000",
    "1001,f000",
    "11000,f000",
    "1000,f000,1000,e000",
  )
  expect pairs(text) is none
}

expect content(" 1a\t# pass 2") == "1a".bytes

test "a line of a map reads back, in either form" (a: u64, b: u64) {
  (first, last, kind) = (min(a, b), max(a, b), each(Kind.all))
  kernel = "BIOS-e820: [mem 0x{first.hex(16)}-0x{last.hex(16)}]"
  ranges: List<Text> = [
    "{first.hex(1)}-{last.hex(1)}",
    "0X{first.hex(1)} - {last.hex(1)}\t",
    kernel,
    "[    0.000000] {kernel}",
    "[12345.678901]\t {kernel}",
  ]
  for range in ranges {
    expect map_entry("{range} {kind.label}") == entry(first, last, kind)
  }
}

expect map_entry("ac ACPI data") == entry(0xac, 0xac, :acpi_data)

test "anything else isn't a line of a map" {
  line = each(
    "0-fff",
    "usable",
    "0-fffusable",
    "0-fffessential",
    "0-fff Usable",
    "0-fff ACPI",
    "0-fff persistent",
    "0-fff soft reserved",
    "0-fff usable reserved",
    "0-fff un usable",
    "fff-0 usable",
    "0-10000000000000000 usable",
    "[0.0] 0-fff usable",
    "[mem 0-fff] usable",
    "BIOS-e820: 0-fff usable",
    "BIOS-e820: [mem 0-fff usable",
    "BIOS-e820: [mem0-fff] usable",
    "user: [mem 0-fff] usable",
    "[] BIOS-e820: [mem 0-fff] usable",
    "[soon] BIOS-e820: [mem 0-fff] usable",
    "[0.0] [0.0] BIOS-e820: [mem 0-fff] usable",
    "[0.0] e820: update [mem 0x0-0xfff] usable ==> reserved",
  )
  expect map_entry(line) is none
}
