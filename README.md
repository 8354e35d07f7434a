# badmask

A computer with faulty memory can still be used if its startup code avoids the bad parts. But a memory tester may report thousands of failing addresses, and the `badmem=` boot setting accepts only a few patterns, each an address with some of its bits marked as wildcards.

badmask reads the tester's log, and prints a setting that covers every failure while giving up as little good memory as it can. It keeps clear of any pages that you mark as essential, says exactly how much memory is lost, and handles a million failures in seconds.

## Running it
Run `stet build`, which writes the program to tmp/main. Give it a file, or standard input, with one failing address on each line. Every address is hexadecimal, with or without `0x`, and `#` starts a comment.

This run covers the eleven failures in example.txt with three patterns, and keeps them out of the first MiB.

    $ tmp/main example.txt --patterns 3 --essential 0-fffff
    badmem=0x731a000,0xfffffffffff7b000,0x2a5c4000,0xffffffffffffc000,0x40103000,0xfffffffffc3ff000

    Address             Mask
    0x000000000731a000  0xfffffffffff7b000
    0x000000002a5c4000  0xffffffffffffc000
    0x0000000040103000  0xfffffffffc3ff000

    Memory lost: 24 pages (96 KiB)
      failing:   10 pages (40 KiB)
      good:      14 pages (56 KiB)

    Likely stuck address bits: none

The first line is the boot setting, which is a list of address and mask pairs. A 1 in a mask is a bit that has to match, and a 0 is a wildcard, so an address is avoided if `address & MASK == ADDRESS` for any of the pairs. They go in order of address, and of two with the same address, the larger mask comes first.

Memory is given up in whole pages. The report says how many are lost, and how many of those were good. Its counts are exact, and the sizes beside them are rounded. The last line names any address bits that have the same value in nearly all the failures.

| Option | Meaning |
|-|-|
| `-n`, `--patterns N` | This is the most patterns to use. The default is 5. |
| `--keep PAIRS` | These pairs from an old setting are printed unchanged, and count toward `--patterns`. It can be repeated. |
| `-e`, `--essential RANGE` | No pattern may cover the pages of this address, or of `FIRST-LAST` with both ends included. It can be repeated. |
| `--essential-file PATH` | This file has an essential address or range on each line. It can be repeated. |
| `--last-address ADDRESS` | Memory ends at this address, so no page past it counts as lost. |
| `--memory-map PATH` | This file has the computer's memory map, in place of `--last-address`. A second one is bad input. |
| `--need SIZE` | At least this many MiB or GiB must be left, such as `3500M` or `3G`. It needs a map. |
| `--effort N` | This sets how long to search. The default is 100, and 0 only merges patterns, with no search. |

It exits with 0 for success, 1 if it finds no set of patterns that meets your terms, 2 for bad input, and 3 if the output couldn't be written. If it finds no set, it says why and prints no setting. More effort, more patterns or fewer essential pages may then help.

## With a memory map
Real memory has holes. Given a map, it counts only the usable pages, covers holes for free, and says how much is left.

    $ tmp/main example.txt -n 3 -e 0-fffff --memory-map example_map.txt --need 3G
    badmem=0x731a000,0xfffffffffff7b000,0x2a5c4000,0xffffffffffffc000,0x40103000,0xfffffffffc3ff000

    Address             Mask
    0x000000000731a000  0xfffffffffff7b000
    0x000000002a5c4000  0xffffffffffffc000
    0x0000000040103000  0xfffffffffc3ff000

    Memory lost: 24 pages (96 KiB)
      failing:   10 pages (40 KiB)
      good:      14 pages (56 KiB)
    Memory left: 1,048,199 pages (4 GiB)

    Likely stuck address bits: none

A map has one range to a line, in either of these forms. The second is what `dmesg | grep BIOS-e820` prints, and its time is optional.

    100000-7fffffff usable
    [    0.000000] BIOS-e820: [mem 0x000000007ff00000-0x000000007fffffff] ACPI NVS

The kinds are `usable`, `reserved`, `unusable`, `essential`, `ACPI data` and `ACPI NVS`, and the last three mark essential pages. Ranges may overlap, and come in any order. A page is usable if the `usable` ranges together hold all of it, and no range of another kind touches it. A failure in a page that no range touches is bad input.

`--need` never changes which patterns are found, but if they leave less than it asks for, no setting is printed. "No set of patterns exists" then means that too few pages are free of failures, and "found no set that leaves enough" means that more patterns might help. It goes by the exact count and not the rounded size, so the run above would fail with `--need 4G`.

## Keeping an old setting
Some faults come and go, so a new log may miss one. Give `--keep` the setting that the computer boots with now, with or without `badmem=`. Here the log no longer shows the fault at 0x15c40000.

    $ tmp/main example.txt -n 4 --keep badmem=0x731a000,0xfffffffffff7b000,0x15c40000,0xffffffffffffe000
    badmem=0x731a000,0xfffffffffff7b000,0x15c40000,0xffffffffffffe000,0x2a5c4000,0xffffffffffffc000,0x40103000,0xfffffffffc3ff000

    Address             Mask
    0x000000000731a000  0xfffffffffff7b000
    0x0000000015c40000  0xffffffffffffe000
    0x000000002a5c4000  0xffffffffffffc000
    0x0000000040103000  0xfffffffffc3ff000

    Memory lost: 26 pages (104 KiB)
      failing:   10 pages (40 KiB)
      good:      16 pages (64 KiB)

    Likely stuck address bits: none

Kept pairs are never changed or dropped. The new patterns are for the failing pages that they miss, and each is the smallest one around those that it covers. A kept pair's pages count as lost, but only those that fail in this log count as failing. The stuck bits still come from the whole log.

It prints no setting, and exits with 1, if a kept pair covers an essential page, or if there are more of them than `--patterns` allows, or just as many and they miss a failure. `--need` still applies too, and more patterns can't help if the kept pairs alone take too much.

## Limits that you should know
**Make sure that the tester finished.** Faulty computers crash under test, so a log whose last line has no line feed is refused, since it may have been cut short. If you know that it's whole, add one. But a cut just after a line feed can't be seen, in a file or a pipe, and an empty log means that nothing failed. A map or an essential file needs no last line feed. If one was cut, it's taken as whole so long as what's left can be read, and the pages that it no longer marks aren't protected.

**Say how much memory there is.** It never prints a setting that leaves no page, and says "found no set that leaves any memory" instead. But without `--last-address` or a map, it takes memory to end at the last 64-bit address, so pages count as lost or left even if the computer doesn't have them.

**The search can miss a better set, or the only one.** A refusal that begins "found no set" doesn't mean that none exists.

**The stuck bits are only a hint,** and don't affect the patterns. Some testers only report cache lines or pages, so if bits 3 to 5, or 3 to 11, are all 0 in every failing address, none of them is named. Bits that really are all stuck in that way are missed. And one large fault can get healthy bits named, since its addresses agree on them.

**Allowing more patterns can lose more memory.** Take a log with over 2,048 failing pages, from a few wide faults or a stuck bit among essential ranges, with weak cells besides. There a larger limit shouldn't cost you the setting, or over 5% more memory than a smaller one does. That isn't proved. Here is how far it's assured, with the other options the same, and leaving out kept pairs and their pages.
- From 20 to 128 patterns, it holds by design on any log of that size, and nothing more is lost at all. A larger limit repeats a smaller one's search, and keeps its best set. A limit past 128 does at least as well as any of those.
- Against a limit under 20, or between two past 128, it's only been tried, since each has a search of its own. It held on 36 drawn logs of 20,000 to a million failures, at 24 limits from 5 to 600. It also held at every limit from 14 to 20 on 144 logs of a stuck bit that got a setting by then.
- A log with 2,048 failing pages or fewer can exceed the 5%, since every limit has a search of its own. On one of about 300 failures, a larger limit lost 7.4% more.

**Very many patterns are slow.** Merging slows down in proportion to their number, so many thousands aren't practical. Counting overlaps exactly is exponential at worst. Over failures that are strewn across all 64 address bits, a hundred patterns can take half a minute, and more can take far longer.

## What's proved, and what's only tested
Three rules are **checked on every run**: the patterns cover every failing address, there are no more than you allowed, and they cover no address in an essential page. It's proved that a setting which passes the check keeps those rules, from the log's lines to the printed text. One that didn't pass would stop the program before it printed anything.

These things are **proved**, for input of any size.
- **No failure, range or kept pair is left out.** If a log is accepted, its failures are exactly the addresses on its lines, and every other line is blank or a comment. Every essential range and every map that you give is read, and only their blank lines and comments are skipped. Every kept pair is printed unchanged.
- **Damaged input gives no setting.** That goes for a line or a range that it can't read, a line with text on both sides of a carriage return, and a log that stops partway through a line. After one of those, or if it finds no set, nothing is printed on standard output, and the exit code isn't 0.
- **The counts are exact,** however patterns or ranges overlap, and they're those of the setting that's printed. With a map, the usable and essential pages are just as described above, given the ranges that were read, and the pages lost and left add up to the usable ones.
- **A setting leaves enough.** It always leaves a usable page, and never less than `--need`.
- **It blames the right thing.** The first failure outside memory stops the run, or else the first in an essential page does, and no other is ever blamed. It only concludes that the kept pairs or `--need` rule out every set, or that its own set leaves no memory, if that's so.
- **The search finds a set** if no page is essential and the kept pairs leave room, or if there are enough patterns for each kept pair and each other failing page to have its own. That set may still leave too little memory, even when another would leave enough.

These things are **only tested**.
- The search ends, its set passes the check, and it finds a good one, or any at all when essential pages are in the way. It's compared with trying every set on small cases, and with planted faults on large ones.
- Neither `--need` nor the order of the failures changes the set, each new pattern is as small as it can be, and a kept pair is printed just once.
- Good input is accepted, and the files that are opened are the ones that you named. One file in two roles is refused, and so is a map with no usable page.
- A line of the map is read as the range and kind that it gives, and one of the wrong form is refused. Everything that's proved of a run with a map relies on that.
- A refusal's message gives the reason that was found, with the right numbers and exit code, and a run is held to no stricter terms than you gave.
- The table below the setting, the rounded sizes and the stuck bits are right. Of the stuck bits, it's only proved that bits 3 to 5, or 3 to 11, are never taken to be stuck if they're 0 in every failure.

The proofs are about runs that end without a panic, on a log that doesn't change while it's read. They take the standard library on trust, including its parsing of the command line, and that work on several cores gives a plain loop's result.

## Speed
These are rough times on four cores with AVX-512. With only AVX2, the first three take about half as long again. `bench/run.sh PROGRAM...` times those three.

| Failures | Patterns | Time | Memory |
|-|-|-|-|
| Ten passes over a million in 16 GiB, which is nine million lines | 5 | 0.18 s | 10 MB |
| The same | 10 | 0.12 s | 10 MB |
| The same | 20 | 0.12 s | 11 MB |
| The same | 200 | 1.5 s | 15 MB |
| A million at random in 64 GiB | 20 | 0.6 s | 30 MB |
| The same | 1,000 | 15 s | 37 MB |
| A million strewn across all 64 address bits | 5 | 3 s | 150 MB |
| The ten passes, or a million at random in 64 GiB, with a 100-line map | 20 | 2 s | 20 MB |
| The ten passes, with that map | 200 | 8 s | 20 MB |
| A million at random in 64 GiB, with ten kept pairs | 20 | 1.5 s | 30 MB |

## Working on it
NOTES.md has the rules that must always hold, and the finer points of the program's behavior. Before a change lands, `stet prove --thorough` and `stet test --thorough --scripts` have to pass.

A run goes through these steps.
1. src/inputs.stet turns the options and their files into a request. src/reading.stet reads the log in pieces on all cores, and keeps only its distinct words.
2. src/search.stet proposes a set. It merges patterns greedily by their differing bits, and then several chains of simulated annealing improve them on a sample of 2,048 failing pages. With more pages than that, it reaches a limit over 20 by a ladder of smaller ones.
3. src/plan.stet checks the set and counts its pages. The claims on `plan.make` are about the counts and the refusals.
4. src/main.stet prints the report, or the reason for none. Its claims are about the text that's printed.

src/narrow/ has vector versions of the merging and the annealing, for failures in the first 128 GiB, up to 30 patterns, no map and no kept pairs. The general code handles everything else, and is their model. Tests check that the two make the same moves, so a change to the search has to be made in both.

The search compares its sets by quicker counts than the report's. The one for finished sets is proved exact when there's no map. The count by a map's index and the vector count are only tested, and the printed counts don't depend on either.

Each module's tests are beside it, and src/runs/ tests whole runs on a simulated machine. The scripts in test/ run the built program, mostly on large logs. slow/drawn_limits.py compares many more limits, and is run by hand.
