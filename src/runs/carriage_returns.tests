// Runs on input with stray carriage returns.
import random
import server/scenarios { CommandResult, run_command }
import ./refusals { bad_address, bad_range, cut_short, in_essential_page }
import ./tool { run_with_map, with_tool }

test "a comment doesn't hide what follows a carriage return" with scenarios {
  with_tool(() => {
    log = each("# pass 1\r1000\r5000\r", "1000 # a\r5000 # b\r", "# 10%\r# 20%\r5000\n9000\n")
    expect run_command("", input: "{log}\n") == bad_address("line 1")
    expect run_command("", input: "# pass 1\r1000\r5000\r") == cut_short(1)

    scenarios.write_file("bad", "# tables\r1000-1fff\r")
    expect run_command("failures -n 1 --essential-file bad") == bad_range("line 1 of bad")
  })
}

test "a carriage return isn't a space in a range, or before a comment" with scenarios {
  with_tool(() => {
    line = each("1000\r-2000", "1000-\r2000", "1000\r# tables", "1000-2000 \r #")
    scenarios.write_file("ranges", "# firmware\r\n{line}\r\n")
    expect run_command("--essential-file ranges", input: "5008\n") == bad_range("line 2 of ranges")
    expect run_command("", input: "1008\r\n5008\r# pass 2\n") == bad_address("line 2")
  })
}

test "wherever a carriage return is put, it's refused just if there's text on both sides"
    with scenarios {
  (file, line) = each(
    ("log", " 0x5008 # a b "),
    ("log", " # a"),
    ("ranges", " 1000 - 2000 # a "),
    ("ranges", "1000-2000"),
    ("map", " 0 - ffff usable # a "),
    ("map", "[ 0.0] BIOS-e820: [mem 0-ffff] usable#"),
  )

  command = "log --essential-file ranges --memory-map map --effort 0"
  with_tool(() => {
    scenarios.write_file("log", "9000\n")
    scenarios.write_file("ranges", "")
    scenarios.write_file("map", "0-ffff usable")
    scenarios.write_file(file, "\n{line}\n")
    expected = run_command(command)
    expect expected.exit_code == 0
    for at in 0..=line.size {
      scenarios.write_file(file, "\n{line[..at]}\r{line[at..]}\n")
      ran = run_command(command)
      if line[..at].is_blank() or line[at..].is_blank() {
        expect ran == expected
      } else {
        place = if file == "log" { "line 2:" } else { "line 2 of {file}:" }
        expect ran.exit_code == 2 and ran.stdout == "" and ran.stderr.contains(place)
      }
    }
  })
}

test "however its lines end, a file is refused or means what it does with line feeds" (seed: u16)
    with scenarios {
  var rng = random.new(seed), text = "", addresses = List<Text>()
  for _ in 0..rng.between(1, 4) {
    comment = ["", "#", " # pass 2 "][rng.below(3)]
    ending = ["\n", "\r\n", "\r", "\n\r", "\r\r\n"][rng.below(5)]
    has_address = rng.chance(0.7)

    // A long run of like lines takes the fast path.
    for _ in 0..[1, 2, 30][rng.below(3)] {
      address = if has_address { rng.below(1 << 20).hex(5) } else { "" }
      text.add("{address}{comment}{ending}")
      addresses.push(address)
    }
  }

  // Only a log needs a last line feed.
  command = each("given -n 256", "one --essential-file given")
  if command.starts_with("given") and not text.ends_with("\n") { text.add("\n") }
  with_tool(() => {
    scenarios.write_file("one", "{addresses[rng.below(addresses.size)]}\n")
    scenarios.write_file("given", text.replace("\r", "\n"))
    expected = run_command(command)
    scenarios.write_file("given", text)
    ran = run_command(command)
    if ran != expected {
      expect ran.exit_code == 2 and ran.stdout == ""
      expect text.lines().any(line => line.trim().has('\r'))
    }
  })
}

test "a map's line may begin and end with a carriage return" with scenarios {
  map = "\u{feff}0-180fff usable # by hand\r\n\r5000 reserved\r"
  stdout =
    "No failing addresses were given, so no memory is lost.\nMemory left: 384 pages (1.5 MiB)\n"
  with_tool(() => {
    expect run_with_map(map, "--need 1M", "\u{feff}# all passed\r\n") == CommandResult { stdout }
  })
}

test "on the command line, a carriage return in a range is a space" with scenarios {
  with_tool(() => {
    expect run_command("-e '1000\r-2000'", input: "9008\n2ff8\n1008\n") == in_essential_page(0x2ff8)
  })
}
