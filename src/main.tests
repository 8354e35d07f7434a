// These are whole runs of the command. src/runs/ has more, by subject.
import server/scenarios { CommandResult, run_command }
import ./runs/refusals {
  bad_address, bad_input, bad_range, in_essential_page, not_found, past_last_address,
}
import ./runs/tool { with_tool }

test "it prints the setting, the patterns and the memory lost" with scenarios {
  stdout = """
    badmem=0x0,0xffffffffffffc000

    Address             Mask
    0x0000000000000000  0xffffffffffffc000

    Memory lost: 4 pages (16 KiB)
      failing:   2 pages (8 KiB)
      good:      2 pages (8 KiB)

    Likely stuck address bits: none

    """
  with_tool(() => {
    expect run_command("failures -n 1") == CommandResult { stdout }
    expect run_command("-n 1", input: "3ff0\n8\n") == CommandResult { stdout }
  })
}

test "no failures print no setting" with scenarios {
  with_tool(() => {
    expect run_command("", input: each("# all passed\n", "", "\u{feff}"))
      == CommandResult { stdout: "No failing addresses were given, so no memory is lost.\n" }
  })
}

test "pages past the last address aren't lost, and failures there are refused" with scenarios {
  with_tool(() => {
    printed = run_command("-n 1 --last-address 6fff", input: "5000\n6000\n").stdout
    expect printed.contains("Memory lost: 3 pages")
    expect run_command("failures --last-address 2fff") == past_last_address(0x3ff0)
  })
}

test "it says when essential pages leave no set, and prints no patterns" with scenarios {
  with_tool(() => {
    expect run_command("failures -n 1 -e 9000 -e 2abc") == not_found("1 pattern")
    expect run_command("failures -n 1 --essential-file firmware") == not_found("1 pattern")
    expect run_command("failures -n 2 --essential-file firmware").exit_code == 0
    expect run_command("failures -e 2000-3000") == in_essential_page(0x3ff0)
  })
}

test "input that can't be read stops the run" with scenarios {
  with_tool(() => {
    scenarios.write_file("bad", "1000\n\n12 34\n")
    expect run_command("bad") == bad_address("line 3")
    expect run_command("failures --last-address 4G") == bad_address("--last-address")
    expect run_command("failures -e 2-1") == bad_range("--essential 2-1")
    expect run_command("failures --essential-file bad") == bad_range("line 3 of bad")
    expect run_command("missing") == bad_input("\"missing\": no such file or folder")
    expect run_command("failures -n 0").exit_code == 2
  })
}

test "every line of every essential file counts, however it begins and ends" with scenarios {
  line = each("\u{feff}3000", "# tables\r\n\r\n 2fff - 3000 # last\r\n", "9000\n3fff")
  with_tool(() => {
    scenarios.write_file("more", line)
    files = each("more --essential-file firmware", "firmware --essential-file more")
    expect run_command("failures --essential-file {files}") == in_essential_page(0x3ff0)
  })
}

test "of two limits, last addresses, needs or efforts, the last counts" with scenarios {
  (first, last) = each(
    ("-n 1", "-n 2"),
    ("--last-address fff", "--last-address ffff"),
    ("--need 1G", "--need 1M --memory-map map"),
    ("--effort 1", "--effort 0"),
  )

  with_tool(() => {
    scenarios.write_file("map", "0-1fffff usable\n")
    ran = run_command("failures {first} {last}")
    expect ran.exit_code == 0 and ran == run_command("failures {last}")
  })
}

test "an earlier limit or last address has no effect" with scenarios {
  stdout = """
    badmem=0x4000,0xffffffffffffc000

    Address             Mask
    0x0000000000004000  0xffffffffffffc000

    Memory lost: 3 pages (12 KiB)
      failing:   2 pages (8 KiB)
      good:      1 page (4 KiB)

    Likely stuck address bits: none

    """
  with_tool(() => {
    expect run_command("-n 2 --last-address fff -n 1 --last-address 6fff", input: "5008\n6010\n")
      == CommandResult { stdout }
  })
}

test "failures past 128 GiB get a set that avoids an essential page" with scenarios {
  stdout = """
    badmem=0x4000000000,0xfffffffffffe3000,0x4000003000,0xfffffffffffff000

    Address             Mask
    0x0000004000000000  0xfffffffffffe3000
    0x0000004000003000  0xfffffffffffff000

    Memory lost: 9 pages (36 KiB)
      failing:   3 pages (12 KiB)
      good:      6 pages (24 KiB)

    Likely stuck address bits: none

    """
  log = "4000000008\n4000003010\n400001c018\n"
  with_tool(() => {
    expect run_command("-n 2 -e 4000001000 --effort 1", input: log) == CommandResult { stdout }
  })
}

test "--help lists every option, and doesn't call the map repeatable" with scenarios {
  stdout = """
    usage: badmask [options] [FILE]
    Condenses failing memory addresses into a few address and mask pairs. All addresses are
    hexadecimal.
      FILE                    the failing addresses, one to a line; standard input if left out
      -n, --patterns N        the most patterns that the boot setting accepts (at least 1) (5 by default)
      --keep PAIRS            ADDRESS,MASK,... of an old setting to keep; they count toward --patterns (can be repeated)
      -e, --essential RANGE   an address, or FIRST-LAST, whose pages no pattern may cover (can be repeated)
      --essential-file PATH   a file of essential addresses or ranges, one to a line (can be repeated)
      --last-address ADDRESS  the last address in memory, so that no page past it counts as lost
      --memory-map PATH       a file of FIRST-LAST KIND lines, or the kernel's BIOS-e820 lines
      --need SIZE             the least memory that has to be left, such as 3500M or 3G; only with a map
      --effort N              how long to search for a better set; 0 only merges (100 by default)
      -h, --help

    """
  with_tool(() => { expect run_command("--help") == CommandResult { stdout } })
}
