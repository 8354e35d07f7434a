# Notes

## Rules that must always hold
1. Every failing address is covered by one of the printed patterns.
2. There are never more patterns than I allowed.
3. No pattern covers any part of a page that I marked essential.
4. The count of lost pages is exact, however patterns or ranges overlap. With a memory map, so is the count of pages left, and the two add up to the usable pages.
5. If it finds no set that keeps these rules, it says so, and prints no patterns that I might boot with.
6. A line that it can't read stops the run, with no boot setting and no verdict on the computer, so no failure is silently left out. A log's last line is unreadable if it has no line feed.
7. A printed setting always leaves some memory, and never less than I said I need.
8. A printed setting has every pair that I asked to keep, unchanged.
9. No map that I give is silently ignored.
10. On logs with over 2,048 failing pages, from a few wide faults or a stuck bit among essential ranges, with weak cells besides, allowing more patterns never costs me the setting, or over 5% more lost memory than a smaller limit does.

## Other rules
These are the ones that neither SPEC.md nor README.md gives.

### Options
- `--patterns` is at least 1, and has no upper limit.
- If `--patterns`, `--last-address`, `--need` or `--effort` is given twice, the last one counts.
- `--memory-map` with `--last-address` is bad input.
- `--need` takes a whole decimal number of any size and then `M` or `G`. Any other form is bad input.
- `--keep` takes `ADDRESS,MASK,...` with no spaces. Any other form, a mask with a 1 in its low 12 bits, or an address with a 1 where its mask has a 0, is bad input. A mask has 64 bits, so the top 32 of `fffff000` are wildcards.
- A failing address or a kept pair that's given twice counts once, however it's spelled.

### The log, essential files and the map
- A byte-order mark is skipped at the start of each.
- Only a line feed ends a line. A line with text on both sides of a carriage return is unreadable, even if that's in a comment, and `tr '\r' '\n'` converts such a file. On the command line, `--essential` takes a carriage return as a space.
- A log's last line needs its line feed even if it's a comment or spaces. Without one, the message says that the log may have been cut short, whatever else is wrong with that line.
- One file or pipe can't be both the log and an essential file, or both the map and either of those, by any name. That's bad input.
- In a line of the map, spaces or tabs separate the parts, a kind is spelled exactly, and a time is seconds with a fraction, as plain `dmesg` prints it. A line of any other form is bad input, and so is a map with no usable page.

### Patterns and counts
- A page is 4 KiB. It's given up whole, so the low 12 bits of every pattern are wildcards.
- The same failures and options give the same patterns, in whatever order the failures come and on any number of cores.
- An essential range past `--last-address` is still kept clear. A usable page that `--essential` or an essential file marks still counts as usable.
- A failure in a page that the map has, but that's neither usable nor essential, is still covered.
- The search aims to lose the fewest usable pages that no kept pair covers. So it joins two new patterns across a hole if that loses no more.
- A kept pair is printed even if it covers no failure, lies inside another pair or reaches outside memory. For `--need`, its pages that don't fail in this log are still "free of failures".
- With no failures and no kept pair, it says that no memory is lost, prints no boot setting and exits with 0. With a map, `Memory left:` follows that sentence. With a kept pair, it prints the setting and the whole report.

### Refusals
A run that has several of these problems reports the first. The first two are bad input, and the others exit with 1. Those that don't name a failure apply to an empty log too.
- A line of the log is unreadable. The first is named.
- A failure is past `--last-address` or outside the map.
- A failure is in an essential page, so that no set can keep both rule 1 and rule 3.
- Too few usable pages are free of failures for `--need`.
- A kept pair covers an essential page. The lowest such pair is named.
- More pairs are kept than `--patterns` allows, or just as many and they miss a failure.
- The search finds no set that avoids the essential pages.
- Its set leaves less than `--need` asks for.
- Its set leaves no usable page.

### Stuck bits
- An address bit is "likely stuck" when at least 16 blocks of memory have failures, and the bit has the same value in 95% of them. A block is a run of addresses over which the bit doesn't change, of at most 16 MiB. So one bad row names no bits, and nor do several large faults that disagree. Bits 0 to 2 are never named, since testers report whole words.
- A block has no say on a bit if flipping that bit would lead out of memory. With a map, that means to a block with no address in a usable page. Without one, memory ends at the highest failure unless `--last-address` is given.
