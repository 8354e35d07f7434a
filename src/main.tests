// These are whole runs of the command. src/runs/ has more, by subject.
import random
import server/scenarios { CommandResult, run_command }
import ./runs/refusals {
  bad_address, bad_input, bad_range, cut_short, in_essential_page, no_set, no_usable_page,
  not_found, nothing_left, outside_map, past_last_address, too_few_healthy, too_few_left,
}
import ./runs/tool { log_of_stuck_bits, printed_pairs, run_with_map, with_tool }

test "it prints the setting, the patterns and the memory lost" with scenarios {
  stdout = """
    badmem=0x0,0xffffffffffffc000

    Address             Mask
    0x0000000000000000  0xffffffffffffc000

    Memory lost: 4 pages (16 KiB)
      failing:   2 pages (8 KiB)
      good:      2 pages (8 KiB)

    Likely stuck address bits: none

    """
  with_tool(() => {
    expect run_command("failures -n 1") == CommandResult { stdout }
    expect run_command("-n 1", input: "3ff0\n8\n") == CommandResult { stdout }
  })
}

test "stuck bits are named, and one pattern covers their failures" with scenarios {
  with_tool(() => {
    printed = run_command("--effort 1", input: log_of_stuck_bits()).stdout
    expect printed.starts_with("badmem=0x2000,0xfffffffffff03000\n")
    expect printed.ends_with("address bits: bit 12 (fails when 0), bit 13 (fails when 1)\n")
  })
}

test "bits below a page or a cache line aren't named if the tester never sets them" with scenarios {
  cache_lines = """
    000 640 d00 440 b00 140 800 f40 600 c40 300 a40 100 740 e00 540
    c00 240 900 040 700 d40 400 b40 200 840 f00 640 d00 340 a00 140
    """
  words = """
    000 5a0 b50 0f0 6a0 c40 1f0 790 d40 2e0 890 e30 3e0 980 f30 4d0
    a80 020 5d0 b70 120 6c0 c70 210 7c0 d60 310 8b0 e60 400 9b0 f50
    """
  (offsets, named) = each(
    ("000 ".repeat(32), "none"),
    (cache_lines, "bit 7 (fails when 0)"),
    (words, "bit 3 (fails when 0)"),
  )

  var input = ""
  for at, offset in offsets.words().list() { input.add("{(0x100 + at).hex(1)}{offset}\n") }
  stdout = """
    badmem=0x100000,0xfffffffffffe0000

    Address             Mask
    0x0000000000100000  0xfffffffffffe0000

    Memory lost: 32 pages (128 KiB)
      failing:   32 pages (128 KiB)
      good:      0 pages (0 KiB)

    Likely stuck address bits: {named}

    """
  with_tool(() => {
    expect run_command("-n 1", input: input) == CommandResult { stdout }
  })
}

test "no failures print no setting" with scenarios {
  with_tool(() => {
    expect run_command("", input: each("# all passed\n", "", "\u{feff}"))
      == CommandResult { stdout: "No failing addresses were given, so no memory is lost.\n" }
  })
}

test "pages past the last address aren't lost, and failures there are refused" with scenarios {
  with_tool(() => {
    printed = run_command("-n 1 --last-address 6fff", input: "5000\n6000\n").stdout
    expect printed.contains("Memory lost: 3 pages")
    expect run_command("failures --last-address 2fff") == past_last_address(0x3ff0)
  })
}

test "it says when essential pages leave no set, and prints no patterns" with scenarios {
  with_tool(() => {
    expect run_command("failures -n 1 -e 9000 -e 2abc") == not_found("1 pattern")
    expect run_command("failures -n 1 --essential-file firmware") == not_found("1 pattern")
    expect run_command("failures -n 2 --essential-file firmware").exit_code == 0
    expect run_command("failures -e 2000-3000") == in_essential_page(0x3ff0)
  })
}

test "input that can't be read stops the run" with scenarios {
  with_tool(() => {
    scenarios.write_file("bad", "1000\n\n12 34\n")
    expect run_command("bad") == bad_address("line 3")
    expect run_command("failures --last-address 4G") == bad_address("--last-address")
    expect run_command("failures -e 2-1") == bad_range("--essential 2-1")
    expect run_command("failures --essential-file bad") == bad_range("line 3 of bad")
    expect run_command("missing") == bad_input("\"missing\": no such file or folder")
    expect run_command("failures -n 0").exit_code == 2
  })
}

test "a log that stops partway through a line is refused" with scenarios {
  with_tool(() => {
    options = each("", "-e 0-fffff", "--last-address fffff")
    expect run_command(options, input: "0x0731e2c8\n0x2a5c") == cut_short(2)
    expect run_command(options, input: "# pass 1 of") == cut_short(1)
    expect run_command(options, input: "1000\n12 34\n2a5c") == bad_address("line 2")

    scenarios.write_file("log", "0x00002000\r\n0x0731e2c8\r\n0x")
    expect run_command("log {options}") == cut_short(3)
  })
}

test "wherever a log is cut, it's refused or gives only failures that the tester found" (seed: u16)
    with scenarios {
  var rng = random.new(seed), log = List<u8>(), pages = List<u64>()
  if rng.chance(0.3) { log.extend(tester_log.byte_order_mark) }
  start = log.size
  for _ in 0..rng.between(1, 4) {
    before = ["", "0x", "  ", "# pass "][rng.below(4)]
    after = ["\n", "\r\n", "  \n", " # é\n", "\n \n"][rng.below(5)]

    // A long run of like lines takes the fast path.
    for _ in 0..[1, 2, 30][rng.below(3)] {
      address = u64(rng.between(0x10_0000, 0xfff_ffff))
      log.extend("{before}{address.hex(7)}{after}")
      pages.push(address / 4096)
    }
  }

  kept = log[..rng.between(0, log.size)]
  with_tool(() => {
    scenarios.write_file("log", kept)
    ran = run_command("log -n 100 -e 0-fffff")
    if kept.is_empty() or kept.size == start or kept.ends_with("\n") {
      expect ran.exit_code == 0
      if ran.stdout.starts_with("badmem=") {
        expect printed_pairs(ran.stdout).all(((address, _)) => pages.has(address / 4096))
      }
    } else {
      expect ran == cut_short(kept.count(byte => byte == '\n') + 1)
    }
  })
}

test "an essential file needs no last line feed" with scenarios {
  stdout = """
    badmem=0x731a000,0xfffffffffff7b000

    Address             Mask
    0x000000000731a000  0xfffffffffff7b000

    Memory lost: 4 pages (16 KiB)
      failing:   2 pages (8 KiB)
      good:      2 pages (8 KiB)

    Likely stuck address bits: none

    """
  with_tool(() => {
    scenarios.write_file("keep", "# firmware\n0-fffff")
    expect run_command("-n 1 --essential-file keep", input: "0x0731e2c8\r\n0x0739a150\r\n")
      == CommandResult { stdout }
  })
}

test "every line of every essential file counts, however it begins and ends" with scenarios {
  line = each("\u{feff}3000", "# tables\r\n\r\n 2fff - 3000 # last\r\n", "9000\n3fff")
  with_tool(() => {
    scenarios.write_file("more", line)
    files = each("more --essential-file firmware", "firmware --essential-file more")
    expect run_command("failures --essential-file {files}") == in_essential_page(0x3ff0)
  })
}

test "a comment doesn't hide what follows a carriage return" with scenarios {
  with_tool(() => {
    log = each("# pass 1\r1000\r5000\r", "1000 # a\r5000 # b\r", "# 10%\r# 20%\r5000\n9000\n")
    expect run_command("", input: "{log}\n") == bad_address("line 1")
    expect run_command("", input: "# pass 1\r1000\r5000\r") == cut_short(1)

    scenarios.write_file("bad", "# tables\r1000-1fff\r")
    expect run_command("failures -n 1 --essential-file bad") == bad_range("line 1 of bad")
  })
}

test "a carriage return isn't a space in a range, or before a comment" with scenarios {
  with_tool(() => {
    line = each("1000\r-2000", "1000-\r2000", "1000\r# tables", "1000-2000 \r #")
    scenarios.write_file("ranges", "# firmware\r\n{line}\r\n")
    expect run_command("--essential-file ranges", input: "5008\n") == bad_range("line 2 of ranges")
    expect run_command("", input: "1008\r\n5008\r# pass 2\n") == bad_address("line 2")
  })
}

test "wherever a carriage return is put, it's refused just if there's text on both sides"
    with scenarios {
  (file, line) = each(
    ("log", " 0x5008 # a b "),
    ("log", " # a"),
    ("ranges", " 1000 - 2000 # a "),
    ("ranges", "1000-2000"),
    ("map", " 0 - ffff usable # a "),
    ("map", "[ 0.0] BIOS-e820: [mem 0-ffff] usable#"),
  )

  command = "log --essential-file ranges --memory-map map --effort 0"
  with_tool(() => {
    scenarios.write_file("log", "9000\n")
    scenarios.write_file("ranges", "")
    scenarios.write_file("map", "0-ffff usable")
    scenarios.write_file(file, "\n{line}\n")
    expected = run_command(command)
    expect expected.exit_code == 0
    for at in 0..=line.size {
      scenarios.write_file(file, "\n{line[..at]}\r{line[at..]}\n")
      ran = run_command(command)
      if line[..at].is_blank() or line[at..].is_blank() {
        expect ran == expected
      } else {
        place = if file == "log" { "line 2:" } else { "line 2 of {file}:" }
        expect ran.exit_code == 2 and ran.stdout == "" and ran.stderr.contains(place)
      }
    }
  })
}

test "however its lines end, a file is refused or means what it does with line feeds" (seed: u16)
    with scenarios {
  var rng = random.new(seed), text = "", addresses = List<Text>()
  for _ in 0..rng.between(1, 4) {
    comment = ["", "#", " # pass 2 "][rng.below(3)]
    ending = ["\n", "\r\n", "\r", "\n\r", "\r\r\n"][rng.below(5)]
    has_address = rng.chance(0.7)

    // A long run of like lines takes the fast path.
    for _ in 0..[1, 2, 30][rng.below(3)] {
      address = if has_address { rng.below(1 << 20).hex(5) } else { "" }
      text.add("{address}{comment}{ending}")
      addresses.push(address)
    }
  }

  // Only a log needs a last line feed.
  command = each("given -n 256", "one --essential-file given")
  if command.starts_with("given") and not text.ends_with("\n") { text.add("\n") }
  with_tool(() => {
    scenarios.write_file("one", "{addresses[rng.below(addresses.size)]}\n")
    scenarios.write_file("given", text.replace("\r", "\n"))
    expected = run_command(command)
    scenarios.write_file("given", text)
    ran = run_command(command)
    if ran != expected {
      expect ran.exit_code == 2 and ran.stdout == ""
      expect text.lines().any(line => line.trim().has('\r'))
    }
  })
}

const handwritten_map =
  "# by hand\r\n1800-103bff usable\r\nBIOS-e820: [mem 0x3ff0-0x3fff] reserved\r\n"
    + "\r\n400-17ff usable # joins the first\r\n2000-4fff usable\r\n200000-200fff usable"

test "with a map, it counts the usable pages alone, and says how many are left" with scenarios {
  stdout = """
    badmem=0x0,0xffffffffffffc000

    Address             Mask
    0x0000000000000000  0xffffffffffffc000

    Memory lost: 2 pages (8 KiB)
      failing:   1 page (4 KiB)
      good:      1 page (4 KiB)
    Memory left: 256 pages (1 MiB)

    Likely stuck address bits: none

    """
  healthy =
    "No failing addresses were given, so no memory is lost.\nMemory left: 258 pages (1 MiB)\n"
  map = "{each("", "\u{feff}")}{handwritten_map}"
  with_tool(() => {
    options = each("-n 1", "-n 1 -e 200000", "-n 1 --need 1M")
    expect run_with_map(map, options, "0x8\n0x1010\n0x3018\n") == CommandResult { stdout }
    expect run_with_map(map, options, "") == CommandResult { stdout: healthy }
  })
}

test "a failure outside the map ranks after a bad line, and before an essential page"
    with scenarios {
  map = """
    0-9fbff usable
    9fc00-9ffff reserved
    f0000-fffff reserved
    100000-7fefffff usable
    7ff00000-7fffffff ACPI NVS
    fec00000-ffffffff reserved
    100000000-17fffffff usable
    """
  log = "0x7ff00010\n0x80000008\n0x180000000\n"
  with_tool(() => {
    expect run_with_map(map, "", "{log}1") == cut_short(4)
    expect run_with_map(map, "", log) == outside_map(0x80000008)
    expect run_with_map(map, "", "0x7ff00010\n") == in_essential_page(0x7ff00010)
  })
}

test "three of a map's kinds mark essential pages" with scenarios {
  (start, log) = ("0-fffff usable\n3ff0-3fff", "0x1008\n0x2010\n")
  with_tool(() => {
    for kind in ["essential", "ACPI data", "ACPI NVS"] {
      expect run_with_map("{start} {kind}\n", "-n 1", log) == not_found("1 pattern")
    }

    for kind in ["usable", "reserved", "unusable"] {
      expect run_with_map("{start} {kind}\n", "-n 1", log).exit_code == 0
    }
  })
}

test "a map that can't be used stops the run" with scenarios {
  expected = "expected FIRST-LAST or BIOS-e820: [mem FIRST-LAST], and then one of "
    + "usable, reserved, unusable, essential, ACPI data, ACPI NVS"
  good = "0-ffff usable\n"
  with_tool(() => {
    for line in [
      "1000-1fff",
      "1000 free",
      "# tables\r1000 essential",
      "0 usable #\r1000 essential",
      "0 usable\r# by hand",
    ] {
      expect run_with_map("{good}\n{line}", "", "") == bad_input("line 3 of map: {expected}")
    }

    for map in ["", "0-ffe usable", "0-fff usable\n5 reserved"] {
      expect run_with_map(map, "", "") == no_usable_page()
    }

    expect run_with_map(good, "--last-address ffff", "")
      == bad_input("--memory-map and --last-address can't be used together")
    expect run_with_map(good, "./map", "")
      == bad_input("--memory-map map is also the log of failures")
    expect run_with_map(good, "--essential-file firmware --essential-file ./map", "")
      == bad_input("--memory-map map is also an essential file")
    expect run_command("--memory-map missing") == bad_input("\"missing\": no such file or folder")
  })
}

test "a second map is refused, even if it's the same file" with scenarios {
  with_tool(() => {
    scenarios.write_file("firmware", "0-7fefffff usable\n7ff00000-7fffffff ACPI NVS\n")
    scenarios.write_file("plain", "0-3ffffffff usable\n")
    log = "3ff01000\n40001000\n"
    expect run_command("-n 1 --memory-map firmware", input: log).exit_code == 1

    (first, second) = (each("firmware", "plain"), each("plain", "firmware"))
    expect run_command("-n 1 --memory-map {first} --memory-map {second}", input: log)
      == bad_input("--memory-map can only be given once")
  })
}

test "of two limits, last addresses, needs or efforts, the last counts" with scenarios {
  (first, last) = each(
    ("-n 1", "-n 2"),
    ("--last-address fff", "--last-address ffff"),
    ("--need 1G", "--need 1M --memory-map map"),
    ("--effort 1", "--effort 0"),
  )

  with_tool(() => {
    scenarios.write_file("map", "0-1fffff usable\n")
    ran = run_command("failures {first} {last}")
    expect ran.exit_code == 0 and ran == run_command("failures {last}")
  })
}

test "a hole from 2 to 4 GiB doesn't get bit 31 named" with scenarios {
  addresses = """
    a9e07b0 e1b9030 e7a2698 e97bbd0 f06a040 f7d9b78 1b1f2828 1b575bd0 1dba2bd8 3c729578 49066930
    4b4c7698 4bf87540 4ee207f8 5a91c898 5b3c9130 5de34120 6948a868 6cc11ab0 7b0b94f8 7e3f23d0
    109325620 10b4f2fc0 11cc9c950 1288bc780 1294365b0 12afe99a0 12b737388 12caab398 12e8d4b88
    1391751d8 13c01bfc8 13c688778 13f142108 14a2ce6b8 14cab6cc8 15986ee30 168168560 16c4c5050
    16cbe8048 16e405d90 179e1f6d0 17aa4d278 17b2147d8 17cbea970 17eac7eb0 17f0348a0 17fa9b9f0
    """
  stdout = """
    badmem=0x8000000,0xfffffffe88000000

    Address             Mask
    0x0000000008000000  0xfffffffe88000000

    Memory lost: 524,288 pages (2 GiB)
      failing:   48 pages (192 KiB)
      good:      524,240 pages (2 GiB)
    Memory left: 524,288 pages (2 GiB)

    Likely stuck address bits: bit 27 (fails when 1)

    """
  log = addresses.words().map(address => "0x{address}\n").join("")
  with_tool(() => {
    expect run_with_map("0-7fffffff usable\n100000000-17fffffff usable\n", "-n 1", log)
      == CommandResult { stdout }
  })
}

test "it says why too little is left, even with no failures" with scenarios {
  with_tool(() => {
    expect run_with_map("0-3fffff usable\n", "--need 4M", "0x5008\n0x5ff0\n")
      == too_few_healthy("1,023 of the 1,024")
    expect run_with_map("0-401fff usable\n", "-n 1 --need 4M", "0x5008\n0x6010\n")
      == too_few_left("1,022 of the 1,024")
    expect run_with_map("0-3fffff usable\n", "--need 1G", "")
      == too_few_healthy("1,024 of the 262,144")
  })
}

test "--need takes a size and a map" with scenarios {
  with_tool(() => {
    expect run_command("--need 0M {each("", "--last-address ffff")}")
      == bad_input("--need can't be used without --memory-map")
    expect run_with_map("0-fff usable", "--need 1.5G", "")
      == bad_input("--need 1.5G: expected a whole number and then M or G")
  })
}

test "--need changes nothing if enough is left, and otherwise gives the first reason" (seed: u16)
    with scenarios {
  var rng = random.new(seed)
  usable = rng.between(255, 268)
  map = "0-3fff reserved\n4000-{((4 + usable) * 4096 - 1).hex(1)} usable"
  failing = rng.sample(List.filled_by(16, page => page) + [300], rng.below(6))
  log = failing.map(page => "{(page * 4096).hex(1)}\n").join("")
  options = "-n {rng.between(1, 2)} --effort 0 -e {(rng.below(32) * 4096).hex(1)}"
  healthy = usable - failing.count(page => page >= 4)
  with_tool(() => {
    (without, ran) =
      (run_with_map(map, options, log), run_with_map(map, "{options} --need 1M", log))
    left = without.stdout.cut_text("Memory left: ").1?.cut(' ').0.to_int()
    if without.stderr.contains("the failure at") {
      expect ran == without
    } else if healthy < 256 {
      expect ran == too_few_healthy("{healthy} of the 256")
    } else if left is some(pages) and pages < 256 {
      expect ran == too_few_left("{pages} of the 256")
    } else {
      expect ran == without
    }
  })
}

test "a hole is free to cover" with scenarios {
  stdout = """
    badmem=0x0,0xffffffffffff0000,0x30000,0xfffffffffffff000

    Address             Mask
    0x0000000000000000  0xffffffffffff0000
    0x0000000000030000  0xfffffffffffff000

    Memory lost: 3 pages (12 KiB)
      failing:   3 pages (12 KiB)
      good:      0 pages (0 KiB)
    Memory left: 47 pages (188 KiB)

    Likely stuck address bits: none

    """
  options = each("-n 2", "-n 2 --effort 0")
  with_tool(() => {
    expect run_with_map("0-fff usable\nf000-3ffff usable\n", options, "0x8\n0xf010\n0x30018\n")
      == CommandResult { stdout }
  })
}

test "new patterns are only for the failures that no kept pair covers" with scenarios {
  stdout = """
    badmem=0x5000,0xfffffffffffff000,0x40000,0xffffffffffffc000,0x9a000,0xfffffffffffff000

    Address             Mask
    0x0000000000005000  0xfffffffffffff000
    0x0000000000040000  0xffffffffffffc000
    0x000000000009a000  0xfffffffffffff000

    Memory lost: 6 pages (24 KiB)
      failing:   3 pages (12 KiB)
      good:      3 pages (12 KiB)

    Likely stuck address bits: none

    """
  with_tool(() => {
    expect run_command("--keep 0x40000,0xffffffffffffc000", input: "0x5008\n0x41010\n0x9a020\n")
      == CommandResult { stdout }
  })
}

test "a kept pair isn't joined, even if that would cost nothing" with scenarios {
  stdout = """
    badmem=0x4000,0xfffffffffffff000,0x5000,0xfffffffffffff000

    Address             Mask
    0x0000000000004000  0xfffffffffffff000
    0x0000000000005000  0xfffffffffffff000

    Memory lost: 2 pages (8 KiB)
      failing:   2 pages (8 KiB)
      good:      0 pages (0 KiB)

    Likely stuck address bits: none

    """
  with_tool(() => {
    expect run_command("--keep 4000,fffffffffffff000", input: "0x4008\n0x5008\n")
      == CommandResult { stdout }
  })
}

test "kept pairs are printed once each, with the whole report, even if nothing fails"
    with scenarios {
  stdout = """
    badmem=0x40000,0xffffffffffffc000,0x731a000,0xfffffffffff7b000

    Address             Mask
    0x0000000000040000  0xffffffffffffc000
    0x000000000731a000  0xfffffffffff7b000

    Memory lost: 8 pages (32 KiB)
      failing:   0 pages (0 KiB)
      good:      8 pages (32 KiB)

    Likely stuck address bits: none

    """
  setting = "badmem=0x731a000,0xfffffffffff7b000,0x40000,0xffffffffffffc000"
  with_tool(() => {
    expect run_command("--keep {setting} --keep 40000,ffffffffffffc000") == CommandResult { stdout }
  })
}

test "kept pairs may overlap, and of two with one address, the larger mask is first"
    with scenarios {
  stdout = """
    badmem=0x40000,0xffffffffffffc000,0x40000,0xfffffffffffee000,0x41000,0xfffffffffffff000

    Address             Mask
    0x0000000000040000  0xffffffffffffc000
    0x0000000000040000  0xfffffffffffee000
    0x0000000000041000  0xfffffffffffff000

    Memory lost: 6 pages (24 KiB)
      failing:   1 page (4 KiB)
      good:      5 pages (20 KiB)

    Likely stuck address bits: none

    """
  setting = "0x40000,0xfffffffffffee000,0x40000,0xffffffffffffc000,0x41000,0xfffffffffffff000"
  with_tool(() => {
    expect run_command("--keep {setting}", input: "0x51008\n") == CommandResult { stdout }
  })
}

test "a kept pair may reach outside the map" with scenarios {
  stdout = """
    badmem=0x5000,0xffffffffff8ff000,0x9000,0xfffffffffffff000

    Address             Mask
    0x0000000000005000  0xffffffffff8ff000
    0x0000000000009000  0xfffffffffffff000

    Memory lost: 4 pages (16 KiB)
      failing:   2 pages (8 KiB)
      good:      2 pages (8 KiB)
    Memory left: 764 pages (3 MiB)

    Likely stuck address bits: none

    """
  map = "0-fffff usable\n200000-3fffff usable\n"
  with_tool(() => {
    expect run_with_map(map, "--keep 0x5000,0xffffffffff8ff000", "0x205008\n0x9010\n")
      == CommandResult { stdout }
  })
}

test "--keep takes only pairs that the boot setting could have" with scenarios {
  expected = "expected hexadecimal ADDRESS,MASK pairs, with each mask ending in 000, "
    + "and each address 0 wherever its mask is"
  bad = each(
    "0x40000,0xfffffffffffffff8",
    "0x41000,0xffffffffffffc000",
    "0x40000,0xffffffffffffc000,0x80000",
    "badmem=",
  )
  with_tool(() => {
    expect run_command("{each("", "--keep 0,0")} --keep {bad}", input: "0x5008\n")
      == bad_input("--keep {bad}: {expected}")
  })
}

test "kept pairs count toward the limit, once each" with scenarios {
  keep = "--keep 4000,fffffffffffff000,5000,fffffffffffff000 --keep 0x04000,0xFFFFFFFFFFFFF000"
  with_tool(() => {
    log = each("", "4008\n")
    expect printed_pairs(run_command("-n 2 {keep}", input: log).stdout).size == 2
    expect run_command("-n 1 {keep}", input: log)
      == no_set("--patterns allows 1 and --keep gives 2 pairs")
    expect run_command("-n 2 {keep}", input: "{log}6000\n")
      == no_set("--patterns allows 2 and --keep gives 2 pairs, but a failure needs one more")
    expect printed_pairs(run_command("-n 3 {keep}", input: "{log}6000\n9000\n").stdout).size == 3
    expect run_command("-n 1 {keep}", input: "40") == cut_short(1)
  })
}

test "a kept pair that covers an essential page is refused, however that's marked" with scenarios {
  keep = "--keep 0x0,0xffffffffffffc000"
  refused = no_set("{keep} covers an essential page")
  with_tool(() => {
    log = each("", "8\n")
    for marks in ["-e 3fff", "--essential-file firmware", "-e 2000 --last-address fff"] {
      expect run_command("{keep} {marks}", input: log) == refused
      expect run_command("{keep} {marks}", input: "8") == cut_short(1)
    }

    expect run_with_map("0-ffff usable\n2ff0-2fff ACPI NVS", keep, log) == refused
  })
}

test "a kept pair's pages count against --need" with scenarios {
  (map, log) = ("0-100fff usable", each("", "4008\n"))
  with_tool(() => {
    expect run_with_map(map, "--need 1M --keep 4000,fffffffffffff000", log).exit_code == 0
    expect run_with_map(map, "--need 1M --keep 4000,ffffffffffffe000", log)
      == too_few_left("255 of the 256")
  })
}

test "failures that a kept pair covers still have a say on stuck bits" with scenarios {
  with_tool(() => {
    ran = run_command("--keep 2000,fffffffffff03000", input: log_of_stuck_bits())
    expect ran.stdout.ends_with("address bits: bit 12 (fails when 0), bit 13 (fails when 1)\n")
  })
}

test "a set that leaves no memory is refused, however the memory's end is known" with scenarios {
  with_tool(() => {
    expect run_command("-n 1 --last-address 3fff", input: "0x8\n0x3008\n") == nothing_left()
    expect run_command("-n 1", input: "0x0\n0xfffffffffffff000\n") == nothing_left()
    expect run_command("--keep 0,0", input: each("", "8\n")) == nothing_left()

    map = "0-2fff usable\n3000-ffff reserved\n"
    options = "--keep 0x0,0xffffffffffffe000 {each("", "--need 0M")}"
    expect run_with_map(map, options, "0x2008\n") == nothing_left()
  })
}

test "one page left is enough" with scenarios {
  stdout = """
    badmem=0x0,0xffffffffffffc000

    Address             Mask
    0x0000000000000000  0xffffffffffffc000

    Memory lost: 4 pages (16 KiB)
      failing:   2 pages (8 KiB)
      good:      2 pages (8 KiB)

    Likely stuck address bits: none

    """
  with_tool(() => {
    expect run_command("-n 1 --last-address 4fff", input: "0x8\n0x3008\n")
      == CommandResult { stdout }
  })
}

test "--need's refusals come before that no memory is left" with scenarios {
  with_tool(() => {
    expect run_with_map("0-1fffff usable\n", "-n 1 --need 1M", "0x8\n0x1ff008\n")
      == too_few_left("0 of the 256")
    expect run_with_map("0-fff usable\n", "--need 1M", "0x8\n") == too_few_healthy("0 of the 256")
  })
}
