// The tests in this folder and in main.tests run the real main on a simulated machine.
import server/scenarios { CommandResult, run_command }
import /src/main as badmask
import /src/parsing

pub fn with_tool(scene: fn()) {
  scenarios.run(
    badmask.main,
    autostart: false,
    files: [
      ("failures", "# pass 1\r\n0x0008\r\n\r\n  3ff0  # again\n3ff0\n"),
      ("firmware", "# tables\n1000-1fff\n"),
    ],
    scene,
  )
}

pub fn run_with_map(map: Str, options: Str, log: Str) -> CommandResult {
  scenarios.write_file("map", map)
  run_command("--memory-map map {options}", input: log)
}

// In each of its addresses, bit 12 is 0 and bit 13 is 1.
pub fn log_of_stuck_bits() -> Text {
  List.filled_by(64, i => "{(0x4000 * i + 0x2000 + 8 * (i * 73 % 512)).hex(1)}\n").join("")
}

// Reads the boot setting, and expects the table below it to have the same pairs.
pub fn printed_pairs(stdout: Str) -> List<(u64, u64)> {
  rows = stdout.lines()
  numbers = rows[0].trim_prefix("badmem=").split(',').map(number => {
    parsing.address(number) else panic("the setting has something that isn't a number")
  })

  pairs = numbers.chunks(2).map(pair => (pair[0], pair[1]))
  expect rows[3..=3 + pairs.size].join("\n")
    == pairs.map(((address, mask)) => "0x{address.hex(16)}  0x{mask.hex(16)}\n").join("")
  pairs
}
