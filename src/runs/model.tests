// Compares drawn runs with a model that knows only README.md and NOTES.md. Every page is below 256,
// so that it can try each one.
import random { Rng }
import server/scenarios { CommandResult, run_command }
import /src/helpers { entry, is_plainly_usable, kinds_in, random_entries }
import /src/memory_map { Entry }
import ./refusals {
  bad_address, cut_short, in_essential_page, no_set, no_usable_page, not_found, nothing_left,
  outside_map, past_last_address,
}
import ./tool { printed_pairs, run_with_map, with_tool }

const pages = List.filled_by(256, page => u64(page))

type Pair = (u64, u64)  // An address and its mask.
type Computer = of_size(page_count: Int) | mapped(List<Entry>)

data Case {
  failures: List<u64>,  // These are the log's addresses, in order.
  computer: Computer,
  limit: Int,
  marked: List<u64>,  // These are the addresses for --essential.
  keep: List<Pair> = [],
}

test "what's printed keeps every rule, or the refusal is the one that's due" (seed: u16)
    with scenarios {
  var rng = random.new(seed)
  end = rng.between(100, 256)
  case = Case {
    failures: List.filled_by(
      rng.between(1, 40),
      _ => u64(rng.below(end * 4096 + 8192) % (256 * 4096)),
    ),
    computer: :of_size(end),
    limit: rng.between(1, 8),
    marked: List.filled_by(rng.below(3), _ => u64(rng.below(256 * 4096))),
  }

  var lines = case.log_lines()
  bad_line = if rng.chance(0.1) { some(rng.below(lines.size)) } else { none }
  if bad_line is some(at) { lines[at] = "0x0001g\n" }

  var damaged = lines.join("")
  is_cut = rng.chance(0.15)
  if is_cut { damaged.truncate(damaged.size - rng.between(1, 7)) }

  with_tool(() => {
    if bad_line is some(at) and not (is_cut and at == lines.size - 1) {
      expect case.run_on(damaged) == bad_address("line {at + 1}")
    } else if is_cut {
      expect case.run_on(damaged) == cut_short(lines.size)
    } else {
      case.check_run()
    }
  })
}

test "with a map, what's printed keeps every rule, or the refusal is the one that's due" (seed: u16)
    with scenarios {
  var rng = random.new(seed)
  healthy = Case {
    failures: [],
    computer: :mapped(random_entries(64, edit rng)),
    limit: rng.between(1, 5),
    marked: [start_of(pages[rng.below(64)])],
  }

  well_placed = pages.filter(page => healthy.computer.has(page) and not healthy.is_essential(page))
  may_fail: [u64] = if rng.chance(0.2) { pages[..64] } else { well_placed }
  case = Case { ..healthy, failures: rng.sample(may_fail, rng.below(12)).map(start_of) }
  with_tool(() => case.check_run())
}

test "with kept pairs, what's printed keeps every rule, or the refusal is the one that's due" (
  seed: u16,
) with scenarios {
  var rng = random.new(seed)
  end = rng.between(32, 64)
  given = List.filled_by(rng.between(1, 3), _ => random_pair(edit rng))
  case = Case {
    failures: rng.sample(pages[..end], rng.below(12)).map(start_of),
    computer: :of_size(end),
    limit: rng.between(1, 6),
    marked: rng.sample(pages[..64], rng.below(3)).map(start_of),
    keep: given + given[..1],
  }

  with_tool(() => case.check_run())
}

// Draws a pair within the first 64 pages.
fn random_pair(edit rng: Rng) -> Pair {
  wildcards = rng.next() & rng.next() & 0x3f000
  (rng.next() & 0x3f000 & ~wildcards, ~(wildcards | 0xfff))
}

fn Case.check_run(self) {
  ran = @run()
  if @certain_refusal() is some(due) {
    expect ran == due
  } else if ran == nothing_left() {
    // Without a search, memory that's far from the failures doesn't change the set. So adding some
    // shows the set that was refused.
    pairs = printed_pairs(Case { ..self, computer: @computer.enlarged() }.run().stdout)
    expect @computer.usable().all(page => is_avoided(pairs, page))
  } else if ran.exit_code != 0 {
    expect not @essential().is_empty() and @kept().size + @missed().size > @limit
    expect ran == not_found(@limit.with_noun("pattern", "patterns"))
  } else if @failures.is_empty() and @keep.is_empty() {
    @check_counts(ran.stdout, [])
  } else {
    pairs = printed_pairs(ran.stdout)
    @check_setting(pairs)
    @check_counts(ran.stdout, pairs)
  }
}

// Returns the first refusal that's due whatever the search might find.
fn Case.certain_refusal(self) -> CommandResult? {
  if @computer.usable().is_empty() { return no_usable_page() }
  if @failures.first_where(address => not @computer.has(address / 4096)) is some(address) {
    return if @computer is :mapped(_) { outside_map(address) } else { past_last_address(address) }
  }

  if @failures.first_where(address => @is_essential(address / 4096)) is some(address) {
    return in_essential_page(address)
  }

  (kept, essential) = (@kept(), @essential())
  if kept.first_where(pair => essential.any(page => is_avoided([pair], page))) is some(bad) {
    return no_set("--keep 0x{bad.0.hex(1)},0x{bad.1.hex(1)} covers an essential page")
  }

  room = "--patterns allows {@limit} and --keep gives {kept.size.with_noun("pair", "pairs")}"
  if kept.size > @limit { return no_set(room) }
  if kept.size == @limit and not @missed().is_empty() {
    return no_set("{room}, but a failure needs one more")
  }

  none
}

fn Case.check_setting(self, pairs: [Pair]) {
  (kept, missed) = (@kept(), @missed())
  expect pairs.size <= @limit and pairs == in_order(pairs)
  expect pairs.all(((_, mask)) => mask % 4096 == 0)
  expect pairs.filter(pair => kept.has(pair)) == kept
  expect pairs.all(pair => kept.has(pair) or is_smallest(pair, missed))
  expect @failing().all(page => is_avoided(pairs, page))
  expect not @essential().any(page => is_avoided(pairs, page))
}

fn Case.check_counts(self, stdout: Str, pairs: [Pair]) {
  usable = @computer.usable()
  lost = usable.count(page => is_avoided(pairs, page))
  failing = @failing().count(page => usable.has(page))
  expect lost < usable.size
  if @computer is :mapped(_) {
    expect stdout.contains("\nMemory left: {usable.size - lost} page")
  }

  if not pairs.is_empty() {
    expect stdout.contains("Memory lost: {lost} page")
    expect stdout.contains("failing:   {failing} page")
    expect stdout.contains("good:      {lost - failing} page")
  }
}

fn Case.log_lines(self) -> List<Text> { @failures.map(address => "0x{address.hex(5)}\n") }

fn Case.run(self) -> CommandResult { @run_on(@log_lines().join("")) }

fn Case.run_on(self, log: Str) -> CommandResult {
  var options = "-n {@limit} --effort 0"
  for address in @marked { options.add(" -e {address.hex(1)}") }
  for (address, mask) in @keep { options.add(" --keep {address.hex(1)},{mask.hex(1)}") }
  match @computer {
    :of_size(end) => run_command("{options} --last-address {(end * 4096 - 1).hex(1)}", input: log)
    :mapped(entries) => run_with_map(entries.map(map_line).join("\n"), options, log)
  }
}

fn map_line(given: Entry) -> Text {
  "{given.range.first.hex(1)}-{given.range.last.hex(1)} {given.kind.label}"
}

fn Case.failing(self) -> List<u64> { Set.of(@failures.map(address => address / 4096)).keys() }

fn Case.kept(self) -> List<Pair> { in_order(Set.of(@keep).keys()) }

// These failing pages need a new pattern.
fn Case.missed(self) -> List<u64> { @failing().filter(page => not is_avoided(@keep, page)) }

fn Case.essential(self) -> List<u64> { pages.filter(page => @is_essential(page)) }

fn Case.is_essential(self, page: u64) -> Bool {
  @marked.any(address => address / 4096 == page)
    or (@computer is :mapped(entries)
      and kinds_in(entries, page).any(kind => kind is :essential | :acpi_data | :acpi_nvs))
}

fn Computer.has(self, page: u64) -> Bool {
  match self {
    :of_size(end) => Int(page) < end
    :mapped(entries) => not kinds_in(entries, page).is_empty()
  }
}

fn Computer.usable(self) -> List<u64> {
  match self {
    :of_size(end) => pages[..end]
    :mapped(entries) => pages.filter(page => is_plainly_usable(entries, page))
  }
}

fn Computer.enlarged(self) -> Computer {
  match self {
    :of_size(_) => :of_size(1 << 20)
    :mapped(entries) => :mapped(entries + [entry(0xffff_f000, 0xffff_ffff, :usable)])
  }
}

fn start_of(page: u64) -> u64 { page * 4096 }

fn in_order(pairs: [Pair]) -> List<Pair> { pairs.sorted_by(((address, mask)) => (address, ~mask)) }

fn is_avoided(pairs: [Pair], page: u64) -> Bool {
  pairs.any(((address, mask)) => start_of(page) & mask == address)
}

// Says whether the failing pages that a pair covers differ in each of its wildcards.
fn is_smallest(pair: Pair, failing: [u64]) -> Bool {
  covered = failing.filter(page => is_avoided([pair], page)).map(start_of)
  var differing: u64 = 0xfff
  for address in covered { differing |= address ^ covered[0] }
  not covered.is_empty() and differing == ~pair.1
}
