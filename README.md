# badmask

Condenses failing memory addresses into a few address and mask pairs, giving up as little good memory as it can, so that a computer's startup code can avoid the bad parts.

## Running it
`stet build` writes the program to tmp/main. Give it a file, or standard input, with one failing address on each line. Every address is hexadecimal, with or without `0x`, and `#` starts a comment.

Faulty computers crash under test, so a log whose last line has no line feed is refused: it may have been cut short. If you know that it's whole, add one. A cut just after a line feed can't be seen, and an empty log means that nothing failed, so make sure that the tester finished.

    $ tmp/main example.txt --patterns 3 --essential 0-fffff
    badmem=0x731a000,0xfffffffffff7b000,0x2a5c4000,0xffffffffffffc000,0x40103000,0xfffffffffc3ff000

    Address             Mask
    0x000000000731a000  0xfffffffffff7b000
    0x000000002a5c4000  0xffffffffffffc000
    0x0000000040103000  0xfffffffffc3ff000

    Memory lost: 24 pages (96 KiB)
      failing:   10 pages (40 KiB)
      good:      14 pages (56 KiB)

    Likely stuck address bits: none

The first line is the boot setting. An address is avoided if `address & MASK == ADDRESS` for any of its pairs.

The stuck bits are a hint, and don't affect the patterns. Some testers only report cache lines or pages, so if bits 3 to 5, or 3 to 11, are all 0 in every failing address, none of them is named. Bits that really are all stuck in that way are missed. And one large fault can get healthy bits named, since its addresses agree on them.

| Option | Meaning |
|-|-|
| `-n`, `--patterns N` | The most patterns to use. The default is 5. |
| `--keep PAIRS` | Pairs from an old setting, to print unchanged. They count toward `--patterns`. It can be repeated. |
| `-e`, `--essential RANGE` | An address, or `FIRST-LAST` with both ends included, whose pages no pattern may cover. It can be repeated. |
| `--essential-file PATH` | A file of those, one to a line. |
| `--last-address ADDRESS` | The last address in memory. Without it or a map, memory ends at the last 64-bit address, so pages count as lost or left even if the computer doesn't have them. |
| `--memory-map PATH` | The computer's memory map, in place of `--last-address`. A second one is bad input. |
| `--need SIZE` | The least memory that must be left, such as `3500M` or `3G`, in MiB or GiB. It needs a map. |
| `--effort N` | How long to search. The default is 100, and 0 only merges. |

It exits with 0 for success, 1 if it finds no set within the limit that has the kept pairs, avoids the essential pages and leaves enough, 2 for bad input, and 3 if the output couldn't be written. If it finds no set, try more effort, more patterns or fewer essential pages.

It never prints a setting that leaves no page, and says "found no set that leaves any memory" instead. Give `--last-address` or a map for that to protect a real computer.

## With a memory map
Real memory has holes. Given a map, it counts only the usable pages, covers holes for free, and says how much is left.

    $ tmp/main example.txt -n 3 -e 0-fffff --memory-map example_map.txt --need 3G
    badmem=0x731a000,0xfffffffffff7b000,0x2a5c4000,0xffffffffffffc000,0x40103000,0xfffffffffc3ff000

    Address             Mask
    0x000000000731a000  0xfffffffffff7b000
    0x000000002a5c4000  0xffffffffffffc000
    0x0000000040103000  0xfffffffffc3ff000

    Memory lost: 24 pages (96 KiB)
      failing:   10 pages (40 KiB)
      good:      14 pages (56 KiB)
    Memory left: 1,048,199 pages (4 GiB)

    Likely stuck address bits: none

A map has one range to a line, in either of these forms. The second is what `dmesg | grep BIOS-e820` prints, and its time is optional.

    100000-7fffffff usable
    [    0.000000] BIOS-e820: [mem 0x000000007ff00000-0x000000007fffffff] ACPI NVS

The kinds are `usable`, `reserved`, `unusable`, `essential`, `ACPI data` and `ACPI NVS`, and the last three mark essential pages. A page is usable if the `usable` ranges together hold all of it, and no range of another kind touches it. A failure in a page that no range touches is bad input.

If less is left than `--need` asks for, it prints no setting. "No set of patterns exists" means that too few pages are free of failures, and "found no set that leaves enough" means that more patterns might help. It goes by the exact count and not the rounded size, so the run above would fail with `--need 4G`.

## Keeping an old setting
Some faults come and go, so a new log may miss one. Give `--keep` the setting that the computer boots with now, with or without `badmem=`. Here the log no longer shows the fault at 0x15c40000.

    $ tmp/main example.txt -n 4 --keep badmem=0x731a000,0xfffffffffff7b000,0x15c40000,0xffffffffffffe000
    badmem=0x731a000,0xfffffffffff7b000,0x15c40000,0xffffffffffffe000,0x2a5c4000,0xffffffffffffc000,0x40103000,0xfffffffffc3ff000

    Address             Mask
    0x000000000731a000  0xfffffffffff7b000
    0x0000000015c40000  0xffffffffffffe000
    0x000000002a5c4000  0xffffffffffffc000
    0x0000000040103000  0xfffffffffc3ff000

    Memory lost: 26 pages (104 KiB)
      failing:   10 pages (40 KiB)
      good:      16 pages (64 KiB)

    Likely stuck address bits: none

Kept pairs are never changed or dropped, and the new patterns are for the failing pages that they miss. A kept pair's pages count as lost, but only those that fail in this log count as failing.

The other rules still hold, so it prints no setting and exits with 1 if:
- there are more kept pairs than `--patterns` allows, or just as many and they miss a failure
- a kept pair covers an essential page
- less is left than `--need` asks for. More patterns can't help if the kept pairs alone take too much.

## Allowing more patterns
On logs of a few wide faults, or of a stuck bit among essential ranges, with weak cells besides, allowing more patterns shouldn't cost you the setting, or over 5% more memory than a smaller limit does. None of that is proved. Here is how far it's assured, with the other options the same, and leaving out kept pairs and their pages.

- **From 20 to 128 patterns, with over 2,048 failing pages,** it holds by design on any log, and nothing more is lost at all. A larger limit repeats a smaller one's search, and keeps its best set. A limit past 128 does at least as well as any of those.
- **Against a limit under 20, or between two past 128,** each has a search of its own, and it's only been tried. It held on 36 drawn logs of 20,000 to a million failures, at 24 limits from 5 to 600. It also held at every limit from 14 to 20 on 144 logs of a stuck bit that got a setting by then.
- **With 2,048 failing pages or fewer,** every limit has a search of its own. Of 24 such logs of a stuck bit, none lost its setting, and one lost 5.2% more with 65 patterns than with 64.

## How it works
It merges patterns greedily by their differing bits (src/merging.stet), improves them by simulated annealing on a sample of the failures (src/search.stet), and checks the answer (src/plan.stet). The search can miss a better set, or the only one.

With more failing pages than the sample's 2,048, spare patterns would be spent on fitting the sample. So a limit over 20 is reached by a ladder: it searches with 20, and then briefly at larger limits up to 128, keeping the best set so far. A limit between two rungs gets the upper one's set, merged down, if that's better than the lower one's. One past 128 gets a last search of its own.

The log is read in pieces on all cores (src/reading.stet), and only its distinct words are kept. src/narrow/ has vector versions of the merging and the annealing, for failures in the first 128 GiB, up to 30 patterns, no map and no kept pairs. They make the same moves as the general code, which handles everything else, so a change to the search has to be made in both.

A map's usable pages are kept as aligned blocks (src/blocks.stet). The search counts them by an index (src/block_index.stet), and the report by visiting them.

## Speed
These are rough times on four cores with AVX-512. With only AVX2, the first three take about half as long again.

| Failures | Patterns | Time | Memory |
|-|-|-|-|
| Ten passes over a million in 16 GiB, which is nine million lines | 5 | 0.18 s | 10 MB |
| The same | 10 | 0.12 s | 10 MB |
| The same | 20 | 0.12 s | 11 MB |
| The same | 200 | 1.5 s | 15 MB |
| A million at random in 64 GiB | 20 | 0.6 s | 30 MB |
| The same | 1,000 | 15 s | 37 MB |
| A million strewn across all 64 address bits | 5 | 3 s | 150 MB |
| The ten passes, or a million at random in 64 GiB, with a 100-line map | 20 | 2 s | 20 MB |
| The ten passes, with that map | 200 | 8 s | 20 MB |
| A million at random in 64 GiB, with ten kept pairs | 20 | 1.5 s | 30 MB |

`bench/run.sh PROGRAM...` times the first three. Merging slows down in proportion to the number of patterns, so many thousands aren't practical. Counting overlaps exactly is exponential at worst: over failures that are strewn across all 64 address bits, a hundred patterns can take half a minute, and more can take far longer.

## What's proved, checked and tested
The claims at the top of src/main.stet are about the text that's printed, and those on `plan.make` are about the counts and the refusals.

**Proved**
- **Reading.** If the log is accepted, each of its lines was blank, a comment or an address, and the failures are exactly those addresses. That holds for a file or a pipe of any size. No range from `--essential` or an essential file is left out. A line of the log, an essential file or the map that has text on both sides of a carriage return is never accepted, even if that's in a comment.
- **Cut logs.** A log that stops partway through a line, in a file or a pipe, never gives a boot setting or a verdict on the computer.
- **Gathering.** The failing pages are exactly the pages of those addresses.
- **The map.** A report is only printed if as many maps were read as were given. Only blank lines and comments are skipped. Given the ranges that were read, the usable and essential pages are exactly those described above, however the ranges overlap and in whatever order they come. Reading a line's range and kind, and refusing a line of the wrong form, are only tested. Everything that's proved of a run with a map relies on that.
- **Counting.** The counts of lost, failing and good pages are exact, however the patterns overlap. With a map they're of usable pages alone, the count of pages left is exact too, and lost and left add up to the usable pages.
- **The search's count.** Without a map, the count by which the search chooses among its finished sets is exact too. It leaves out the kept pairs' pages, which every set loses. On most runs, the trial steps that lead to those sets use a faster count, which is only tested against the proved one.
- **Kept pairs.** A printed setting has every pair that was given to `--keep`, unchanged, so it avoids every address that they do. It only says that a kept pair covers an essential page, or that the kept pairs are too many or leave no room for a failure, if that's so.
- **Enough memory.** A printed setting always leaves a usable page, and never leaves less than `--need`. It only says that its set leaves no memory if that's so. If the log has no problem and too few usable pages are free of failures, it says that no set could leave enough. It never says so otherwise.
- **Misplaced failures.** A failure past `--last-address` or outside the map stops the run, and if there's none, so does one in an essential page. The first such failure is the one that's named, and no other is ever blamed.
- **Finding a set.** The search always finds one if no page is essential, or if there are enough patterns for each kept pair and each other failing page to have its own. That set may still leave no memory, or too little for `--need`, even when another would leave enough.
- **Stuck bits.** Bits 3 to 5, or 3 to 11, are never taken to be stuck if they're all 0 in every failing address.
- **Printing.** The boot setting reads back as exactly the pairs that were checked, in order of address and then larger mask first, and the report has those counts. After a line or a range that it can't read, or a refusal, nothing is printed on standard output and the exit code isn't 0.

**Checked on every run:** the patterns cover every failing address, there are no more than allowed, and they cover no address in an essential page. It's proved that a set that passes the check keeps these three rules, from the log's lines to the printed setting. One that didn't pass would stop the program before it printed anything.

**Where the proofs stop**
- They're about runs that end without a panic. That the search ends, and that its set passes the check, is only tested.
- What's proved of a refusal is the reason that's chosen. It's only tested that the message gives that reason, and that the run was held to no more than was asked: no smaller `--patterns`, no larger `--need`, and no extra essential page or kept pair.
- They assume that the log doesn't change while it's read. A log that was cut just after a line feed looks like a whole one, and so does a pipe whose writer died there. A map or an essential file that was cut anywhere is taken as whole if what's left can be read, and the pages that it no longer marks aren't protected.
- They take the standard library on trust, including its parsing of the command line, and that work on several cores gives a plain loop's result.

**Only tested**
- That the files opened are the ones named, that the log isn't also an essential file, and that the map is neither.
- That allowing more patterns does no harm, as far as that's said above.
- That a map with no usable page is refused, and that `--need` changes nothing when enough is left.
- That a good log, range, map or list of pairs is accepted, and each message's wording, line number and exit code.
- The table below the setting, the rounded sizes, which other bits are taken to be stuck, and that those are the ones printed.
- That the search finds a good set, or any set when essential pages are in the way, and that the order of the failures doesn't change it. It's compared with trying every set on small cases, and with planted faults on large ones.
- That a kept pair is printed just once, and that each new pattern is the smallest one around the failing pages that it covers and no kept pair does.
- That the search's count is exact with a map. The printed counts don't depend on it.
- That src/narrow/ makes the same moves as the general code, on generated inputs.

src/main.tests compares whole runs with a model, test/cut_log.py cuts a log of a million lines, test/million.py checks the printed setting page by page for a million failures, with and without a map or kept pairs, test/lone_failures.py compares the loss with that of planted faults, test/larger_limits.py and test/drawn_limits.py compare limits, as slow/drawn_limits.py does at length outside the gate, and test/ten_passes.py holds the program to its recorded answers for the benchmark.
