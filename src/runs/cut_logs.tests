// Runs on files whose last line has no line feed.
import random
import server/scenarios { CommandResult, run_command }
import /src/tester_log
import ./refusals { bad_address, cut_short }
import ./tool { printed_pairs, with_tool }

test "a log that stops partway through a line is refused" with scenarios {
  with_tool(() => {
    options = each("", "-e 0-fffff", "--last-address fffff")
    expect run_command(options, input: "0x0731e2c8\n0x2a5c") == cut_short(2)
    expect run_command(options, input: "# pass 1 of") == cut_short(1)
    expect run_command(options, input: "1000\n12 34\n2a5c") == bad_address("line 2")

    scenarios.write_file("log", "0x00002000\r\n0x0731e2c8\r\n0x")
    expect run_command("log {options}") == cut_short(3)
  })
}

test "wherever a log is cut, it's refused or gives only failures that the tester found" (seed: u16)
    with scenarios {
  var rng = random.new(seed), log = List<u8>(), pages = List<u64>()
  if rng.chance(0.3) { log.extend(tester_log.byte_order_mark) }
  start = log.size
  for _ in 0..rng.between(1, 4) {
    before = ["", "0x", "  ", "# pass "][rng.below(4)]
    after = ["\n", "\r\n", "  \n", " # é\n", "\n \n"][rng.below(5)]

    // A long run of like lines takes the fast path.
    for _ in 0..[1, 2, 30][rng.below(3)] {
      address = u64(rng.between(0x10_0000, 0xfff_ffff))
      log.extend("{before}{address.hex(7)}{after}")
      pages.push(address / 4096)
    }
  }

  kept = log[..rng.between(0, log.size)]
  with_tool(() => {
    scenarios.write_file("log", kept)
    ran = run_command("log -n 100 -e 0-fffff")
    if kept.is_empty() or kept.size == start or kept.ends_with("\n") {
      expect ran.exit_code == 0
      if ran.stdout.starts_with("badmem=") {
        expect printed_pairs(ran.stdout).all(((address, _)) => pages.has(address / 4096))
      }
    } else {
      expect ran == cut_short(kept.count(byte => byte == '\n') + 1)
    }
  })
}

test "an essential file needs no last line feed" with scenarios {
  stdout = """
    badmem=0x731a000,0xfffffffffff7b000

    Address             Mask
    0x000000000731a000  0xfffffffffff7b000

    Memory lost: 4 pages (16 KiB)
      failing:   2 pages (8 KiB)
      good:      2 pages (8 KiB)

    Likely stuck address bits: none

    """
  with_tool(() => {
    scenarios.write_file("keep", "# firmware\n0-fffff")
    expect run_command("-n 1 --essential-file keep", input: "0x0731e2c8\r\n0x0739a150\r\n")
      == CommandResult { stdout }
  })
}
