// Runs with --keep.
import server/scenarios { CommandResult, run_command }
import ./refusals { bad_input, cut_short, no_set }
import ./tool { printed_pairs, run_with_map, with_tool }

test "new patterns are only for the failures that no kept pair covers" with scenarios {
  stdout = """
    badmem=0x5000,0xfffffffffffff000,0x40000,0xffffffffffffc000,0x9a000,0xfffffffffffff000

    Address             Mask
    0x0000000000005000  0xfffffffffffff000
    0x0000000000040000  0xffffffffffffc000
    0x000000000009a000  0xfffffffffffff000

    Memory lost: 6 pages (24 KiB)
      failing:   3 pages (12 KiB)
      good:      3 pages (12 KiB)

    Likely stuck address bits: none

    """
  with_tool(() => {
    expect run_command("--keep 0x40000,0xffffffffffffc000", input: "0x5008\n0x41010\n0x9a020\n")
      == CommandResult { stdout }
  })
}

test "a kept pair isn't joined, even if that would cost nothing" with scenarios {
  stdout = """
    badmem=0x4000,0xfffffffffffff000,0x5000,0xfffffffffffff000

    Address             Mask
    0x0000000000004000  0xfffffffffffff000
    0x0000000000005000  0xfffffffffffff000

    Memory lost: 2 pages (8 KiB)
      failing:   2 pages (8 KiB)
      good:      0 pages (0 KiB)

    Likely stuck address bits: none

    """
  with_tool(() => {
    expect run_command("--keep 4000,fffffffffffff000", input: "0x4008\n0x5008\n")
      == CommandResult { stdout }
  })
}

test "kept pairs are printed once each, with the whole report, even if nothing fails"
    with scenarios {
  stdout = """
    badmem=0x40000,0xffffffffffffc000,0x731a000,0xfffffffffff7b000

    Address             Mask
    0x0000000000040000  0xffffffffffffc000
    0x000000000731a000  0xfffffffffff7b000

    Memory lost: 8 pages (32 KiB)
      failing:   0 pages (0 KiB)
      good:      8 pages (32 KiB)

    Likely stuck address bits: none

    """
  setting = "badmem=0x731a000,0xfffffffffff7b000,0x40000,0xffffffffffffc000"
  with_tool(() => {
    expect run_command("--keep {setting} --keep 40000,ffffffffffffc000") == CommandResult { stdout }
  })
}

test "kept pairs may overlap, and of two with one address, the larger mask is first"
    with scenarios {
  stdout = """
    badmem=0x40000,0xffffffffffffc000,0x40000,0xfffffffffffee000,0x41000,0xfffffffffffff000

    Address             Mask
    0x0000000000040000  0xffffffffffffc000
    0x0000000000040000  0xfffffffffffee000
    0x0000000000041000  0xfffffffffffff000

    Memory lost: 6 pages (24 KiB)
      failing:   1 page (4 KiB)
      good:      5 pages (20 KiB)

    Likely stuck address bits: none

    """
  setting = "0x40000,0xfffffffffffee000,0x40000,0xffffffffffffc000,0x41000,0xfffffffffffff000"
  with_tool(() => {
    expect run_command("--keep {setting}", input: "0x51008\n") == CommandResult { stdout }
  })
}

test "a kept pair may reach outside the map" with scenarios {
  stdout = """
    badmem=0x5000,0xffffffffff8ff000,0x9000,0xfffffffffffff000

    Address             Mask
    0x0000000000005000  0xffffffffff8ff000
    0x0000000000009000  0xfffffffffffff000

    Memory lost: 4 pages (16 KiB)
      failing:   2 pages (8 KiB)
      good:      2 pages (8 KiB)
    Memory left: 764 pages (3 MiB)

    Likely stuck address bits: none

    """
  map = "0-fffff usable\n200000-3fffff usable\n"
  with_tool(() => {
    expect run_with_map(map, "--keep 0x5000,0xffffffffff8ff000", "0x205008\n0x9010\n")
      == CommandResult { stdout }
  })
}

test "--keep takes only pairs that the boot setting could have" with scenarios {
  expected = "expected hexadecimal ADDRESS,MASK pairs, with each mask ending in 000, "
    + "and each address 0 wherever its mask is"
  bad = each(
    "0x40000,0xfffffffffffffff8",
    "0x41000,0xffffffffffffc000",
    "0x40000,0xffffffffffffc000,0x80000",
    "badmem=",
  )
  with_tool(() => {
    expect run_command("{each("", "--keep 0,0")} --keep {bad}", input: "0x5008\n")
      == bad_input("--keep {bad}: {expected}")
  })
}

test "kept pairs count toward the limit, once each" with scenarios {
  keep = "--keep 4000,fffffffffffff000,5000,fffffffffffff000 --keep 0x04000,0xFFFFFFFFFFFFF000"
  with_tool(() => {
    log = each("", "4008\n")
    expect printed_pairs(run_command("-n 2 {keep}", input: log).stdout).size == 2
    expect run_command("-n 1 {keep}", input: log)
      == no_set("--patterns allows 1 and --keep gives 2 pairs")
    expect run_command("-n 2 {keep}", input: "{log}6000\n")
      == no_set("--patterns allows 2 and --keep gives 2 pairs, but a failure needs one more")
    expect printed_pairs(run_command("-n 3 {keep}", input: "{log}6000\n9000\n").stdout).size == 3
    expect run_command("-n 1 --keep 4000,ffffffffffffe000", input: "5008\n6008\n")
      == no_set("--patterns allows 1 and --keep gives 1 pair, but a failure needs one more")
    expect run_command("-n 1 {keep}", input: "40") == cut_short(1)
  })
}

test "a kept pair that covers an essential page is refused, however that's marked" with scenarios {
  keep = "--keep 0x0,0xffffffffffffc000"
  refused = no_set("{keep} covers an essential page")
  with_tool(() => {
    log = each("", "8\n")
    for marks in ["-e 3fff", "--essential-file firmware", "-e 2000 --last-address fff"] {
      expect run_command("{keep} {marks}", input: log) == refused
      expect run_command("{keep} {marks}", input: "8") == cut_short(1)
    }

    expect run_with_map("0-ffff usable\n2ff0-2fff ACPI NVS", keep, log) == refused
  })
}

test "the lowest kept pair over an essential page is named, even if too many are kept"
    with scenarios {
  keep = "--keep 8000,ffffffffffffe000,4000,ffffffffffffe000"
  with_tool(() => {
    expect run_command("-n 1 {keep} -e 9000 -e 5000", input: "20008\n")
      == no_set("--keep 0x4000,0xffffffffffffe000 covers an essential page")
  })
}
