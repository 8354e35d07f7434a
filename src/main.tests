// These tests run the real main on a simulated machine.
import server/scenarios { CommandResult, run_command }

fn with_tool(scene: fn()) {
  scenarios.run(
    main,
    autostart: false,
    files: [
      ("failures", "# pass 1\r\n0x0008\r\n\r\n  3ff0  # again\n3ff0"),
      ("firmware", "# tables\n1000-1fff\n"),
    ],
    scene,
  )
}

fn refusal(exit_code: u8, message: Str) -> CommandResult {
  CommandResult { exit_code, stderr: "badmask: {message}\n" }
}

test "it prints the setting, the patterns and the memory lost" with scenarios {
  stdout = """
    badmem=0x0,0xffffffffffffc000

    Address             Mask
    0x0000000000000000  0xffffffffffffc000

    Memory lost: 4 pages (16 KiB)
      failing:   2 pages (8 KiB)
      good:      2 pages (8 KiB)

    Likely stuck address bits: none

    """
  with_tool(() => {
    expect run_command("failures -n 1") == CommandResult { stdout }
    expect run_command("-n 1", input: "3ff0\n8\n") == CommandResult { stdout }
  })
}

test "stuck bits are named, and one pattern covers their failures" with scenarios {
  input = List.filled_by(64, i => (0x4000 * i + 0x2000 + 8 * (i * 73 % 512)).hex(1)).join("\n")
  with_tool(() => {
    printed = run_command("--effort 1", input: input).stdout
    expect printed.starts_with("badmem=0x2000,0xfffffffffff03000\n")
    expect printed.ends_with("address bits: bit 12 (fails when 0), bit 13 (fails when 1)\n")
  })
}

test "no failures print no setting" with scenarios {
  with_tool(() => {
    expect run_command("", input: "# all passed\n")
      == CommandResult { stdout: "No failing addresses were given, so no memory is lost.\n" }
  })
}

test "pages past the last address aren't lost, and failures there are refused" with scenarios {
  with_tool(() => {
    printed = run_command("-n 1 --last-address 2fff", input: "1000\n2000\n").stdout
    expect printed.contains("Memory lost: 3 pages")
    expect run_command("failures --last-address 2fff")
      == refusal(2, "the failure at 0x3ff0 is past --last-address")
  })
}

test "it says when essential pages leave no set, and prints no patterns" with scenarios {
  not_found = "found no set of at most 1 pattern that covers every failure and no essential page"
  with_tool(() => {
    expect run_command("failures -n 1 -e 9000 -e 2abc") == refusal(1, not_found)
    expect run_command("failures -n 1 --essential-file firmware") == refusal(1, not_found)
    expect run_command("failures -n 2 --essential-file firmware").exit_code == 0
    expect run_command("failures -e 2000-3000")
      == refusal(1, "no set of patterns exists: the failure at 0x3ff0 is in an essential page")
  })
}

test "input that can't be read stops the run" with scenarios {
  address = "expected a hexadecimal address of up to 64 bits"
  range = "expected a hexadecimal address, or FIRST-LAST with the lower first"
  with_tool(() => {
    scenarios.write_file("bad", "1000\n\n12 34\n")
    expect run_command("bad") == refusal(2, "line 3: {address}")
    expect run_command("failures --last-address 4G") == refusal(2, "--last-address: {address}")
    expect run_command("failures -e 2-1") == refusal(2, "--essential 2-1: {range}")
    expect run_command("failures --essential-file bad") == refusal(2, "line 3 of bad: {range}")
    expect run_command("missing") == refusal(2, "\"missing\": no such file or folder")
    expect run_command("failures -n 0").exit_code == 2
  })
}

test "every line of every essential file counts, however it begins and ends" with scenarios {
  line = each("\u{feff}3000", "# tables\r\n\r\n 2fff - 3000 # last\r\n", "9000\n3fff")
  with_tool(() => {
    scenarios.write_file("more", line)
    files = each("more --essential-file firmware", "firmware --essential-file more")
    expect run_command("failures --essential-file {files}")
      == refusal(1, "no set of patterns exists: the failure at 0x3ff0 is in an essential page")
  })
}
