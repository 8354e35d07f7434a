# Notes

## Open questions
None.

## Rules that must always hold
1. Every failing address is covered by one of the printed patterns.
2. There are never more patterns than I allowed.
3. No pattern covers any part of a page that I marked essential.
4. The count of lost pages is exact, even when patterns overlap.
5. If it finds no such set, it says so, and prints no patterns that I might boot with.
6. A line that it can't read stops the run, so no failure is silently left out.
7. A log whose last line has no line feed never gives a boot setting, or a verdict on the computer.
8. With a memory map, the pages lost and the pages left are exact, and add up to the usable pages, however ranges or patterns overlap.
9. A printed setting never leaves less memory than I said I need.
10. Any setting that's printed has every pair that I asked to keep, unchanged.
11. No map that I give is silently ignored.
12. A printed setting always leaves some memory.
13. On logs of a few wide faults, or of a stuck bit among essential ranges, with weak cells besides, allowing more patterns never costs me the setting, or over 5% more lost memory than a smaller limit does.

## Other rules
- The boot setting is `badmem=ADDRESS,MASK,...`, in hexadecimal. A 1 in a mask is a bit that has to match, and a 0 is a wildcard.
- Five patterns are allowed unless the user gives another number, and `--patterns` has no upper limit.
- A page is 4 KiB. It's given up whole, so the low 12 bits of every pattern are wildcards.
- If an essential page fails, no set can keep both rule 1 and rule 3, so the command names the address and prints no patterns.
- The search needn't find the best set.
- If the set that it finds, with any kept pairs, leaves no page, it prints nothing on standard output and exits with 1. With a map, only usable pages count. Every other refusal comes first, including those of `--need`.
- The same failures and options give the same patterns, in whatever order the failures come and on any number of cores.
- A byte-order mark is skipped at the start of the log, an essential file or the map.
- Only a line feed ends a line. A line with text on both sides of a carriage return stops the run, even if that's in a comment, in the log, an essential file or the map. `tr '\r' '\n'` converts such a file.
- After any byte-order mark, a log must be empty or end with a line feed. Otherwise its last line is unreadable, even if it's a comment or spaces, and the message says that the log may have been cut short, whatever else is wrong with that line. An essential file or a map needs no last line feed.
- One file or pipe can't be both the log and an essential file, or both the map and either of those, by any name. That's bad input.
- An address that's listed twice counts once.
- With no failures, as in an empty log, and no kept pair, it says so, prints no boot setting and exits with 0.
- A failure past `--last-address` is bad input. An essential range past it is still kept clear.
- If the log has several problems, the one that's reported is its first unreadable line, or else its first failure past `--last-address` or outside the map, or else its first in an essential page.
- An address bit is "likely stuck" when at least 16 blocks of memory have failures, and the bit has the same value in 95% of them. A block is a run of addresses over which the bit doesn't change, of at most 16 MiB. So one bad row names no bits, and nor do several large faults that disagree. Bits 0 to 2 are never named, since testers report whole words.
- If bits 3 to 5 are all 0 in every failing address, none of them is named as stuck, since the tester may only report cache lines. The same goes for bits 3 to 11, and pages.
- A block has no say on a stuck bit if flipping that bit would lead out of memory. With a map, that means to a block with no address in a usable page. Without one, memory ends at the highest failure unless `--last-address` is given.
- Patterns are printed in order of address, and of two with the same address, the larger mask comes first. Counts of pages are exact, and the sizes beside them are rounded.

### With a memory map
- A line of the map is `RANGE KIND` or `[TIME] BIOS-e820: [mem RANGE] KIND`, and any other is bad input. The time is optional, and is seconds with a fraction, as plain `dmesg` prints it. Spaces or tabs separate the parts, and a kind is spelled exactly.
- Ranges may overlap, and their order changes nothing. `essential`, `ACPI data` and `ACPI NVS` mark essential pages.
- A page is usable if the `usable` ranges together hold all of it, and no range of another kind touches it. `--essential` and essential files don't change that.
- Giving `--memory-map` twice is bad input, even for the same file. If `--need` is given twice, the last one counts, as for `--patterns`.
- A map with no usable page, or one that comes with `--last-address`, is bad input.
- A failure in a page that no range touches is bad input. One in any other page that's neither usable nor essential is still covered.
- The lost, failing, good and left counts are of usable pages alone. The search aims to lose the fewest of those, so it joins two patterns across a hole if that loses no more. Each pattern is the smallest one around the failing pages that it covers, apart from kept pairs and their pages.
- `Memory left:` follows the `good:` line, or the sentence that no memory is lost.
- `--need` takes a whole decimal number of any size and then `M` or `G`. Any other form, or `--need` without a map, is bad input. It never changes which patterns are found.
- If less is left than is needed, it prints nothing on standard output and exits with 1, even with no failures. The log's problems come first, then that too few usable pages are free of failures, then that no set avoids the essential pages, and then that its set leaves too few.

### With kept pairs
- `--keep` takes `ADDRESS,MASK,...` with no spaces, with or without `badmem=`. Any other form, a mask with a 1 in its low 12 bits, or an address with a 1 where its mask has a 0, is bad input. A mask has 64 bits, so the top 32 of `fffff000` are wildcards.
- `--keep` can be repeated, and a pair that's given twice counts once, however it's spelled.
- `--keep` never outranks rule 2 or 3.
- A kept pair is never widened, narrowed, joined or dropped, even if it covers no failure, lies inside another pair or reaches outside memory.
- The new patterns are for the failing pages that no kept pair covers, and each is the smallest one around those of them that it covers. A kept pair's pages are already lost, so the search doesn't count them against a set.
- A kept pair's pages are counted like any other pattern's, for `--need` too. Only those that fail in this log count as failing, and the rest are still "free of failures".
- With a kept pair and no failures, it prints the setting and the whole report.
- The stuck bits come from the whole log.
- It prints no setting and exits with 1 if a kept pair covers an essential page, naming the lowest such pair, or else if more pairs are kept than `--patterns` allows, or just as many and they miss a failure. The log's problems come before these, and so does that too few usable pages are free of failures.
