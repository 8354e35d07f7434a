test "an address reads back, however it's written" (value: u64) {
  expect address(value.hex(1)) == value
  expect address("0x{value.hex(20)}") == value
  expect address("0X{value.hex(1).upper_ascii()}") == value
}

expect address("ffffffffffffffff") == u64.max_value()

test "anything else isn't an address" {
  expect address(each("", "0x", "-1", "+1", "1 2", "12g", "0x0x1", "10000000000000000")) is none
}

test "a range has every page that it touches" {
  expect page_range("0-fffff") == PageRange { first: 0, last: 255 }
  expect page_range("0x1fff - 0x2000") == PageRange { first: 1, last: 2 }
  expect page_range("5123") == PageRange { first: 5, last: 5 }
}

test "a range needs both ends, in order" {
  expect page_range(each("", "-", "1-", "-1", "2-1", "1-2-3")) is none
}

expect without_comment(" 1a\t# pass 2") == "1a".bytes
