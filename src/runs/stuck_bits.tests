// Runs that name stuck bits, or rightly name none.
import server/scenarios { CommandResult, run_command }
import ./tool { log_of_stuck_bits, run_with_map, with_tool }

test "stuck bits are named, and one pattern covers their failures" with scenarios {
  with_tool(() => {
    printed = run_command("--effort 1", input: log_of_stuck_bits()).stdout
    expect printed.starts_with("badmem=0x2000,0xfffffffffff03000\n")
    expect printed.ends_with("address bits: bit 12 (fails when 0), bit 13 (fails when 1)\n")
  })
}

test "bits below a page or a cache line aren't named if the tester never sets them" with scenarios {
  cache_lines = """
    000 640 d00 440 b00 140 800 f40 600 c40 300 a40 100 740 e00 540
    c00 240 900 040 700 d40 400 b40 200 840 f00 640 d00 340 a00 140
    """
  words = """
    000 5a0 b50 0f0 6a0 c40 1f0 790 d40 2e0 890 e30 3e0 980 f30 4d0
    a80 020 5d0 b70 120 6c0 c70 210 7c0 d60 310 8b0 e60 400 9b0 f50
    """
  (offsets, named) = each(
    ("000 ".repeat(32), "none"),
    (cache_lines, "bit 7 (fails when 0)"),
    (words, "bit 3 (fails when 0)"),
  )

  var input = ""
  for at, offset in offsets.words().list() { input.add("{(0x100 + at).hex(1)}{offset}\n") }
  stdout = """
    badmem=0x100000,0xfffffffffffe0000

    Address             Mask
    0x0000000000100000  0xfffffffffffe0000

    Memory lost: 32 pages (128 KiB)
      failing:   32 pages (128 KiB)
      good:      0 pages (0 KiB)

    Likely stuck address bits: {named}

    """
  with_tool(() => {
    expect run_command("-n 1", input: input) == CommandResult { stdout }
  })
}

test "a hole from 2 to 4 GiB doesn't get bit 31 named" with scenarios {
  addresses = """
    a9e07b0 e1b9030 e7a2698 e97bbd0 f06a040 f7d9b78 1b1f2828 1b575bd0 1dba2bd8 3c729578 49066930
    4b4c7698 4bf87540 4ee207f8 5a91c898 5b3c9130 5de34120 6948a868 6cc11ab0 7b0b94f8 7e3f23d0
    109325620 10b4f2fc0 11cc9c950 1288bc780 1294365b0 12afe99a0 12b737388 12caab398 12e8d4b88
    1391751d8 13c01bfc8 13c688778 13f142108 14a2ce6b8 14cab6cc8 15986ee30 168168560 16c4c5050
    16cbe8048 16e405d90 179e1f6d0 17aa4d278 17b2147d8 17cbea970 17eac7eb0 17f0348a0 17fa9b9f0
    """
  stdout = """
    badmem=0x8000000,0xfffffffe88000000

    Address             Mask
    0x0000000008000000  0xfffffffe88000000

    Memory lost: 524,288 pages (2 GiB)
      failing:   48 pages (192 KiB)
      good:      524,240 pages (2 GiB)
    Memory left: 524,288 pages (2 GiB)

    Likely stuck address bits: bit 27 (fails when 1)

    """
  log = addresses.words().map(address => "0x{address}\n").join("")
  with_tool(() => {
    expect run_with_map("0-7fffffff usable\n100000000-17fffffff usable\n", "-n 1", log)
      == CommandResult { stdout }
  })
}

test "failures that a kept pair covers still have a say on stuck bits" with scenarios {
  with_tool(() => {
    ran = run_command("--keep 2000,fffffffffff03000", input: log_of_stuck_bits())
    expect ran.stdout.ends_with("address bits: bit 12 (fails when 0), bit 13 (fails when 1)\n")
  })
}

test "the highest bits only get a vote if memory is said to reach them" with scenarios {
  log = List.filled_by(32, i => "{(i << 24).hex(1)}\n").join("")
  with_tool(() => {
    expect run_command("--effort 0", input: log).stdout.ends_with("bit 23 (fails when 0)\n")
    expect run_command("--effort 0 --last-address ffffffffffffffff", input: log).stdout
      .ends_with("bit 63 (fails when 0)\n")
  })
}
