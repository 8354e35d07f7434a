// Runs that leave little memory or none, with and without --need.
import random
import server/scenarios { CommandResult, run_command }
import ./refusals { bad_input, nothing_left, too_few_healthy, too_few_left }
import ./tool { run_with_map, with_tool }

test "it says why too little is left, even with no failures" with scenarios {
  with_tool(() => {
    expect run_with_map("0-3fffff usable\n", "--need 4M", "0x5008\n0x5ff0\n")
      == too_few_healthy("1,023 of the 1,024")
    expect run_with_map("0-401fff usable\n", "-n 1 --need 4M", "0x5008\n0x6010\n")
      == too_few_left("1,022 of the 1,024")
    expect run_with_map("0-3fffff usable\n", "--need 1G", "")
      == too_few_healthy("1,024 of the 262,144")
  })
}

test "--need takes a size and a map" with scenarios {
  with_tool(() => {
    expect run_command("--need 0M {each("", "--last-address ffff")}")
      == bad_input("--need can't be used without --memory-map")
    expect run_with_map("0-fff usable", "--need 1.5G", "")
      == bad_input("--need 1.5G: expected a whole number and then M or G")
  })
}

test "--need changes nothing if enough is left, and otherwise gives the first reason" (seed: u16)
    with scenarios {
  var rng = random.new(seed)
  usable = rng.between(255, 268)
  map = "0-3fff reserved\n4000-{((4 + usable) * 4096 - 1).hex(1)} usable"
  failing = rng.sample(List.filled_by(16, page => page) + [300], rng.below(6))
  log = failing.map(page => "{(page * 4096).hex(1)}\n").join("")
  options = "-n {rng.between(1, 2)} --effort 0 -e {(rng.below(32) * 4096).hex(1)}"
  healthy = usable - failing.count(page => page >= 4)
  with_tool(() => {
    (without, ran) =
      (run_with_map(map, options, log), run_with_map(map, "{options} --need 1M", log))
    left = without.stdout.cut_text("Memory left: ").1?.cut(' ').0.to_int()
    if without.stderr.contains("the failure at") {
      expect ran == without
    } else if healthy < 256 {
      expect ran == too_few_healthy("{healthy} of the 256")
    } else if left is some(pages) and pages < 256 {
      expect ran == too_few_left("{pages} of the 256")
    } else {
      expect ran == without
    }
  })
}

test "a kept pair's pages count against --need" with scenarios {
  (map, log) = ("0-100fff usable", each("", "4008\n"))
  with_tool(() => {
    expect run_with_map(map, "--need 1M --keep 4000,fffffffffffff000", log).exit_code == 0
    expect run_with_map(map, "--need 1M --keep 4000,ffffffffffffe000", log)
      == too_few_left("255 of the 256")
  })
}

test "a set that leaves no memory is refused, however the memory's end is known" with scenarios {
  with_tool(() => {
    expect run_command("-n 1 --last-address 3fff", input: "0x8\n0x3008\n") == nothing_left()
    expect run_command("-n 1", input: "0x0\n0xfffffffffffff000\n") == nothing_left()
    expect run_command("--keep 0,0", input: each("", "8\n")) == nothing_left()

    map = "0-2fff usable\n3000-ffff reserved\n"
    options = "--keep 0x0,0xffffffffffffe000 {each("", "--need 0M")}"
    expect run_with_map(map, options, "0x2008\n") == nothing_left()
  })
}

test "one page left is enough" with scenarios {
  stdout = """
    badmem=0x0,0xffffffffffffc000

    Address             Mask
    0x0000000000000000  0xffffffffffffc000

    Memory lost: 4 pages (16 KiB)
      failing:   2 pages (8 KiB)
      good:      2 pages (8 KiB)

    Likely stuck address bits: none

    """
  with_tool(() => {
    expect run_command("-n 1 --last-address 4fff", input: "0x8\n0x3008\n")
      == CommandResult { stdout }
  })
}

test "--need's refusals come before that no memory is left" with scenarios {
  with_tool(() => {
    expect run_with_map("0-1fffff usable\n", "-n 1 --need 1M", "0x8\n0x1ff008\n")
      == too_few_left("0 of the 256")
    expect run_with_map("0-fff usable\n", "--need 1M", "0x8\n") == too_few_healthy("0 of the 256")
  })
}
