// Runs with --memory-map.
import server/scenarios { CommandResult, run_command }
import ./refusals {
  bad_input, cut_short, in_essential_page, no_usable_page, not_found, outside_map,
}
import ./tool { run_with_map, with_tool }

const handwritten_map =
  "# by hand\r\n1800-103bff usable\r\nBIOS-e820: [mem 0x3ff0-0x3fff] reserved\r\n"
    + "\r\n400-17ff usable # joins the first\r\n2000-4fff usable\r\n200000-200fff usable"

test "with a map, it counts the usable pages alone, and says how many are left" with scenarios {
  stdout = """
    badmem=0x0,0xffffffffffffc000

    Address             Mask
    0x0000000000000000  0xffffffffffffc000

    Memory lost: 2 pages (8 KiB)
      failing:   1 page (4 KiB)
      good:      1 page (4 KiB)
    Memory left: 256 pages (1 MiB)

    Likely stuck address bits: none

    """
  healthy =
    "No failing addresses were given, so no memory is lost.\nMemory left: 258 pages (1 MiB)\n"
  map = "{each("", "\u{feff}")}{handwritten_map}"
  with_tool(() => {
    options = each("-n 1", "-n 1 -e 200000", "-n 1 --need 1M")
    expect run_with_map(map, options, "0x8\n0x1010\n0x3018\n") == CommandResult { stdout }
    expect run_with_map(map, options, "") == CommandResult { stdout: healthy }
  })
}

test "a failure outside the map ranks after a bad line, and before an essential page"
    with scenarios {
  map = """
    0-9fbff usable
    9fc00-9ffff reserved
    f0000-fffff reserved
    100000-7fefffff usable
    7ff00000-7fffffff ACPI NVS
    fec00000-ffffffff reserved
    100000000-17fffffff usable
    """
  log = "0x7ff00010\n0x80000008\n0x180000000\n"
  with_tool(() => {
    expect run_with_map(map, "", "{log}1") == cut_short(4)
    expect run_with_map(map, "", log) == outside_map(0x80000008)
    expect run_with_map(map, "", "0x7ff00010\n") == in_essential_page(0x7ff00010)
  })
}

test "three of a map's kinds mark essential pages" with scenarios {
  (start, log) = ("0-fffff usable\n3ff0-3fff", "0x1008\n0x2010\n")
  with_tool(() => {
    for kind in ["essential", "ACPI data", "ACPI NVS"] {
      expect run_with_map("{start} {kind}\n", "-n 1", log) == not_found("1 pattern")
    }

    for kind in ["usable", "reserved", "unusable"] {
      expect run_with_map("{start} {kind}\n", "-n 1", log).exit_code == 0
    }
  })
}

test "a map that can't be used stops the run" with scenarios {
  expected = "expected FIRST-LAST or BIOS-e820: [mem FIRST-LAST], and then one of "
    + "usable, reserved, unusable, essential, ACPI data, ACPI NVS"
  good = "0-ffff usable\n"
  with_tool(() => {
    for line in [
      "1000-1fff",
      "1000 free",
      "0-fff\rusable",
      "0\r-fff usable",
      "# tables\r1000 essential",
      "0 usable #\r1000 essential",
      "0 usable\r# by hand",
    ] {
      expect run_with_map("{good}\n{line}", "", "") == bad_input("line 3 of map: {expected}")
    }

    for map in ["", "0-ffe usable", "0-fff usable\n5 reserved"] {
      expect run_with_map(map, "", "") == no_usable_page()
    }

    expect run_with_map(good, "--last-address ffff", "")
      == bad_input("--memory-map and --last-address can't be used together")
    expect run_with_map(good, "./map", "")
      == bad_input("--memory-map map is also the log of failures")
    expect run_with_map(good, "--essential-file firmware --essential-file ./map", "")
      == bad_input("--memory-map map is also an essential file")
    expect run_command("--memory-map firmware --essential-file ./firmware", input: "5008\n")
      == bad_input("--memory-map firmware is also an essential file")
    expect run_command("--memory-map missing") == bad_input("\"missing\": no such file or folder")
  })
}

test "a second map is refused, even if it's the same file" with scenarios {
  with_tool(() => {
    scenarios.write_file("firmware", "0-7fefffff usable\n7ff00000-7fffffff ACPI NVS\n")
    scenarios.write_file("plain", "0-3ffffffff usable\n")
    log = "3ff01000\n40001000\n"
    expect run_command("-n 1 --memory-map firmware", input: log).exit_code == 1

    (first, second) = (each("firmware", "plain"), each("plain", "firmware"))
    expect run_command("-n 1 --memory-map {first} --memory-map {second}", input: log)
      == bad_input("--memory-map can only be given once")
  })
}

test "a hole is free to cover" with scenarios {
  stdout = """
    badmem=0x0,0xffffffffffff0000,0x30000,0xfffffffffffff000

    Address             Mask
    0x0000000000000000  0xffffffffffff0000
    0x0000000000030000  0xfffffffffffff000

    Memory lost: 3 pages (12 KiB)
      failing:   3 pages (12 KiB)
      good:      0 pages (0 KiB)
    Memory left: 47 pages (188 KiB)

    Likely stuck address bits: none

    """
  options = each("-n 2", "-n 2 --effort 0")
  with_tool(() => {
    expect run_with_map("0-fff usable\nf000-3ffff usable\n", options, "0x8\n0xf010\n0x30018\n")
      == CommandResult { stdout }
  })
}
