# Reviews

## 2027-01-08
I read the code against SPEC.md, with its claims and guards. I ran the built program on odd text, pipes, links, files cut short or replaced in use, closed streams, extreme options and a million failures. Some 2,400 random requests were run against a separate model of the rules, the count and the stuck bits, with no wrong answer and no panic. `stet test --for 5m` found nothing.

### Bugs, all fixed
1. **A comment hid what followed a carriage return.** The log `# pass 1\r1000\r5000\r` gave "no memory is lost". With the essential file `# tables\r1000-1fff\r`, the setting covered that page. Such a line is now refused.
2. **One pipe could be both inputs.** `cat example.txt | badmask --essential-file /dev/stdin` gave "no memory is lost". It's now refused.
3. **The search overlooked lone failures among wide faults.** On the benchmark's log, 16 patterns lost 478,096 pages, and 30 lost 629,464. They now lose 477,512 and 438,216. It also said "found no set" for 9 of 40 generated logs that had one, and now finds all 40.

### Questions that were put to the owner
All of these are now settled, and the answers are among the rules in NOTES.md.

- **Should an empty log be an error?** If the tester dies before it prints, as in `false | badmask`, the answer is "no memory is lost", with exit code 0. Refusing it would also refuse a healthy computer's empty log.
- **Should the last line need a line feed?** A log that's cut short at `0x2a5c` gives a pattern for that address, and none for the real `0x2a5c4008`. Requiring one would catch most cuts, and refuse some handwritten files.
- **Should there be a most for `--patterns`?** 10,000 patterns over 50,000 failures take more than 25 s. So do 100 over 5,000 failures that are strewn across all 64 address bits. I took both to be well past "a few".
- **Is the search good enough?** It can still miss a better set. On six logs like the benchmark's, allowing more patterns lost up to 2% more memory.
- **Should failures at page or cache-line boundaries name stuck bits?** A tester that only reports whole pages gets bits 3 to 11 named. The patterns aren't affected.

## 2027-01-08, after the memory map and `--keep`
I ran some 46,000 random requests against a separate model, mixing overlapping maps, kept pairs, essential ranges and `--need`, up to the last 64-bit address. No setting broke a rule, no count, stuck bit or provable refusal was wrong, and nothing panicked. The search found the least loss in 117 small cases with a map and up to three kept pairs, and came within 5% of the planted faults in 216 larger ones, with up to 100 patterns. I also tried odd text, links, pipes, closed streams, a log cut or replaced in use, one core against four, and a million failures with maps of up to 5,000 lines.

### Bug, not yet fixed
1. **With a few hundred patterns, it loses far more memory than with 20, and `--need` refuses a computer that has enough.** Make the input with `python3 bench/make_log.py log ess 1` and `echo 0-3ffffffff usable > map`.

   | `tmp/main log -n N` | 20 | 30 | 100 | 200 | 300 | 500 | 1,000 |
   |-|-|-|-|-|-|-|-|
   | Pages lost | 439,128 | 436,443 | 437,388 | 549,491 | 636,696 | 739,265 | 670,529 |

   - **The right answer** is about 436,443 pages or fewer from 30 up. The set of 30 is allowed by every larger limit, and README.md and NOTES.md only let more patterns lose "slightly more". With 500 it loses 69% more, or 1.2 GiB, without warning. Seeds 2 and 3 lose 69% and 48% more. `--effort 3000` still loses 660,710 pages.
   - **With `--memory-map map --need 14G`,** `-n 20` prints a setting that leaves 3,755,176 pages, so `-n 200` should print one too. It exits with 1: "found no set that leaves enough: the best leaves 3,644,813 of the 3,670,016 pages needed". README.md says that more patterns might then help, but here it takes fewer.

### Questions for the owner
I saw each of these. None breaks a rule, but each could hurt a user.

- **Should an empty or cut essential file be refused?** Take the failures `3ff01000` and `40001000`, with `-n 1`. The essential file `7ff00000-7fffffff` rightly gets no setting. Cut to `7ff00000` with no line feed, or empty, it gets one that covers part of that range. So does example_map.txt cut to four lines, though that cut can't be seen.
- **Should a second `--memory-map` be refused?** It silently replaces the first, though `--essential-file` adds up. Those two failures, with example_map.txt and then the map above, get a setting that covers the first map's `ACPI NVS`.
- **Should kept pairs count toward `--patterns`?** This is the open question in NOTES.md. A setting usually has all five pairs, so keeping it and adding one new fault gives "no set of patterns exists". example.txt's setting does, with the new failure `15c40000`.
- **Should it say so when the kept pairs alone break `--need`?** An empty log with example_map.txt, `--keep 100000000,ffffffff80000000` and `--need 3G` gets the message that means more patterns might help. None can.
- **Should a short mask be refused?** `--keep 5000,fffff000` covers one page in every 4 GiB. Without a map or a last address, it reports 16 TiB lost.
