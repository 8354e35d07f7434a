# badmask

Condenses failing memory addresses into a few address and mask pairs, giving up as little good memory as it can, so that a computer's startup code can avoid the bad parts.

## Running it
`stet build` writes the program to tmp/main. Give it a file, or standard input, with one failing address on each line. Every address is hexadecimal, with or without `0x`, and `#` starts a comment.

    $ tmp/main example.txt --patterns 3 --essential 0-fffff
    badmem=0x731a000,0xfffffffffff7b000,0x2a5c4000,0xffffffffffffc000,0x40103000,0xfffffffffc3ff000

    Address             Mask
    0x000000000731a000  0xfffffffffff7b000
    0x000000002a5c4000  0xffffffffffffc000
    0x0000000040103000  0xfffffffffc3ff000

    Memory lost: 24 pages (96 KiB)
      failing:   10 pages (40 KiB)
      good:      14 pages (56 KiB)

    Likely stuck address bits: none

The first line is the boot setting. An address is avoided if `address & MASK == ADDRESS` for any of its pairs.

| Option | Meaning |
|-|-|
| `-n`, `--patterns N` | The most patterns to use. The default is 5. |
| `-e`, `--essential RANGE` | An address, or `FIRST-LAST` with both ends included, whose pages no pattern may cover. It can be repeated. |
| `--essential-file PATH` | A file of those, one to a line. |
| `--last-address ADDRESS` | The last address in memory. Without it, covered pages count as lost even if the computer doesn't have them. |
| `--effort N` | How long to search. The default is 100, and 0 only merges. |

It exits with 0 for success, 1 if it finds no set that avoids the essential pages, 2 for bad input, and 3 if the output couldn't be written. If it finds no set, try more effort, more patterns or fewer essential pages.

## How it works
It merges patterns greedily by their differing bits (src/merging.stet), improves them by simulated annealing on a sample of the failures (src/search.stet), and checks the answer (src/plan.stet). The search can miss a better set, or the only one.

On four cores, a million failures take 1 to 4 seconds with up to 20 patterns, and about 12 seconds with 1,000. Counting overlaps exactly is exponential at worst: hundreds of patterns over failures that are strewn across all 64 address bits can take minutes or more.

## What's proved, checked and tested
- **Proved:** the count of lost pages is exactly the number of pages that the patterns cover, however they overlap.
- **Checked on every run:** every failing address is covered, there are no more patterns than allowed, and no address in an essential page is covered. It's proved that a set that passes the check keeps these three rules. One that didn't pass would stop the program before it printed anything.
- **Only tested:** reading the input, printing the report, the split of the loss into failing and good pages, the stuck bits, and that the search finds a set and a good one. The search is compared with trying every set on small cases, and with planted faults on large ones. test/million.py checks the printed setting page by page for a million failures.
