# Reviews

## 2027-01-08
I read the code against SPEC.md, with its claims and guards. I ran the built program on odd text, pipes, links, files cut short or replaced in use, closed streams, extreme options and a million failures. Some 2,400 random requests were run against a separate model of the rules, the count and the stuck bits, with no wrong answer and no panic. `stet test --for 5m` found nothing.

### Bugs, all fixed
1. **A comment hid what followed a carriage return.** The log `# pass 1\r1000\r5000\r` gave "no memory is lost". With the essential file `# tables\r1000-1fff\r`, the setting covered that page. Such a line is now refused.
2. **One pipe could be both inputs.** `cat example.txt | badmask --essential-file /dev/stdin` gave "no memory is lost". It's now refused.
3. **The search overlooked lone failures among wide faults.** On the benchmark's log, 16 patterns lost 478,096 pages, and 30 lost 629,464. They now lose 477,512 and 438,216. It also said "found no set" for 9 of 40 generated logs that had one, and now finds all 40.

### Questions that were put to the owner
All of these are now settled, and the answers are among the rules in NOTES.md.

- **Should an empty log be an error?** If the tester dies before it prints, as in `false | badmask`, the answer is "no memory is lost", with exit code 0. Refusing it would also refuse a healthy computer's empty log.
- **Should the last line need a line feed?** A log that's cut short at `0x2a5c` gives a pattern for that address, and none for the real `0x2a5c4008`. Requiring one would catch most cuts, and refuse some handwritten files.
- **Should there be a most for `--patterns`?** 10,000 patterns over 50,000 failures take more than 25 s. So do 100 over 5,000 failures that are strewn across all 64 address bits. I took both to be well past "a few".
- **Is the search good enough?** It can still miss a better set. On six logs like the benchmark's, allowing more patterns lost up to 2% more memory.
- **Should failures at page or cache-line boundaries name stuck bits?** A tester that only reports whole pages gets bits 3 to 11 named. The patterns aren't affected.

## 2027-01-08, after the memory map and `--keep`
I ran some 46,000 random requests against a separate model, mixing overlapping maps, kept pairs, essential ranges and `--need`, up to the last 64-bit address. No setting broke a rule, no count, stuck bit or provable refusal was wrong, and nothing panicked. The search found the least loss in 117 small cases with a map and up to three kept pairs, and came within 5% of the planted faults in 216 larger ones, with up to 100 patterns. I also tried odd text, links, pipes, closed streams, a log cut or replaced in use, one core against four, and a million failures with maps of up to 5,000 lines.

### Bug, since fixed
1. **With a few hundred patterns, it loses far more memory than with 20, and `--need` refuses a computer that has enough.** Make the input with `python3 bench/make_log.py log ess 1` and `echo 0-3ffffffff usable > map`.

   | `tmp/main log -n N` | 20 | 30 | 100 | 200 | 300 | 500 | 1,000 |
   |-|-|-|-|-|-|-|-|
   | Pages lost | 439,128 | 436,443 | 437,388 | 549,491 | 636,696 | 739,265 | 670,529 |

   - **The right answer** is about 436,443 pages or fewer from 30 up. The set of 30 is allowed by every larger limit, and README.md and NOTES.md only let more patterns lose "slightly more". With 500 it loses 69% more, or 1.2 GiB, without warning. Seeds 2 and 3 lose 69% and 48% more. `--effort 3000` still loses 660,710 pages.
   - **With `--memory-map map --need 14G`,** `-n 20` prints a setting that leaves 3,755,176 pages, so `-n 200` should print one too. It exits with 1: "found no set that leaves enough: the best leaves 3,644,813 of the 3,670,016 pages needed". README.md says that more patterns might then help, but here it takes fewer.

### Questions that were put to the owner
All of these are now settled, and the answers are among the rules in NOTES.md.

- **Should an empty or cut essential file be refused?** Take the failures `3ff01000` and `40001000`, with `-n 1`. The essential file `7ff00000-7fffffff` rightly gets no setting. Cut to `7ff00000` with no line feed, or empty, it gets one that covers part of that range. So does example_map.txt cut to four lines, though that cut can't be seen.
- **Should a second `--memory-map` be refused?** It silently replaces the first, though `--essential-file` adds up. Those two failures, with example_map.txt and then the map above, get a setting that covers the first map's `ACPI NVS`.
- **Should kept pairs count toward `--patterns`?** A setting usually has all five pairs, so keeping it and adding one new fault gives "no set of patterns exists". example.txt's setting does, with the new failure `15c40000`.
- **Should it say so when the kept pairs alone break `--need`?** An empty log with example_map.txt, `--keep 100000000,ffffffff80000000` and `--need 3G` gets the message that means more patterns might help. None can.
- **Should a short mask be refused?** `--keep 5000,fffff000` covers one page in every 4 GiB. Without a map or a last address, it reports 16 TiB lost.

## 2027-01-08, on the search among essential pages
I looked where the last review didn't: faults that aren't one pattern (unaligned runs, strides, bits that must agree, stuck bits with lone cells), up to 50,000 essential pages, and one argument changed at a time, over some 7,000 runs. I also tried mistyped options, UTF-16, and standard input that was partly read. Nothing panicked.

What held: all 150 logs of planted faults got a set within 5% of the planted one. On 194 mixed logs with up to 20 patterns, a map without holes, keeping part of the program's own setting, or ten times the effort changed the loss by more than 10% just once. A million failures at each of twelve strides took about 2 s at most.

### Bug, since fixed
1. **Among twenty essential ranges, allowing a few more patterns loses gigabytes more, or loses the setting altogether.** The last review's bug needed hundreds of patterns, and is still there. This one shows from about 30. The input is a 16 GiB computer with the benchmark's essential ranges, one stuck bit and 60 weak cells:

   ```
   python3 bench/make_log.py /dev/null ess 1
   python3 - 3 12 60 > log <<'END'
   import random, sys
   seed, bit, cells = map(int, sys.argv[1:])
   rng = random.Random(seed)
   ranges = [[int(end, 16) for end in line.split("-")] for line in open("ess")]
   for k in range(100_000 + cells):
       address = rng.getrandbits(22) << 12 | (k < 100_000) << bit
       if not any(first <= address <= last for first, last in ranges):
           print(f"{address:x}")
   END
   ```

   | `tmp/main log --essential-file ess -n N` | 28 | 30, 31 | 32 | 33 to 50 | 53 | 64 |
   |-|-|-|-|-|-|-|
   | Pages lost | 3,274,601 | no set | 2,587,773 | no set | 4,028,926 | 2,816,192 |

   - **The right answer** is about 2,587,773 pages or fewer from 32 up. I checked separately that the set of 32 covers every failure and no essential page. Every larger limit allows it, and README.md and NOTES.md only let more patterns lose "slightly more".
   - **With 53 it loses 56% more,** without warning, and leaves 0.6 GiB where 32 leave 6.1 GiB. So with the map `0-3ffffffff usable`, `--need 4G` passes with 32 and is refused with 53.
   - **With each limit from 33 to 50 it exits with 1,** saying that it "found no set". The search may miss a set, but README.md says to try more effort or more patterns, and here fewer are what help. `-n 40 --effort 3000` still finds none.
   - **Other logs do it too.** With `2 24 60` in place of `3 12 60`, 26 patterns lose 2,750,260 pages, 27 to 31 get no set, and 37 lose 4,061,012. Six of 309 mixed logs, each tried at ten limits up to 100, lost their setting or over 15% more memory at a larger limit. All six had essential ranges. None of 48 logs like the one above did, with three essential ranges and 5 to 30 patterns.

### Questions that were put to the owner
All of these are now settled, and the answers are among the rules in NOTES.md.

- **Should a setting that leaves no memory be refused?** 5,000 failures at random in 4 GiB, with `--last-address ffffffff`, get `badmem=0x0,0xffffffff00000000` and exit code 0. The report says that 4 GiB is lost, but not that this is all of it.
- **Should a few weak cells hide a stuck bit?** A million failures in 4 GiB that all have bit 28 set name that bit. Add the seven cells `1000008`, `2000008` and so on to `7000008`, and the answer is "none", since a block with one failure has the same vote as one with thousands.
- **Should a failure in an `unusable` or `reserved` page have to be covered?** The computer doesn't use that page anyway. With the map `0-ffffffff usable` and `1000-1fff unusable`, the failures `1008` and `ffffe008` and `-n 1`, all 4 GiB are lost for one usable page that fails.
- **Should it use up its patterns on one long run of bad pages?** If every page from `8996c000` to `17dbab000` fails, 23 patterns cover just those. With `-n 23` it prints five, and loses 62 MiB of good memory, which is 1.6% more.
