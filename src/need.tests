test "a size is met by just as many pages, and no fewer" (count: u32) {
  (unit, bytes) = each(("M", 1 << 20), ("G", 1 << 30))
  pages = Int(count) * bytes / 4096
  need = Need.parse("{each("", "00")}{count}{unit}") else panic("the size was refused")
  expect need.is_met_by(pages) and (pages == 0 or not need.is_met_by(pages - 1))
  expect need.with_commas() == pages.with_commas()
}

test "a size may be more than any computer has" {
  expect Need.parse("18446744073709551616G") is some(need)
    and not need.is_met_by(1 << 52)
    and need.with_commas() == "4,835,703,278,458,516,698,824,704"
}

test "anything else isn't a size" {
  expect Need.parse(each("", "M", "4", "4g", "4K", "4GiB", "4MG", "4é")) is none
  expect Need.parse(each("1.5G", "+4G", "-4G", "4 G", " 4G", "4G ", "0x4G", "1,024M")) is none
}
