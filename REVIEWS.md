# Reviews

## 2027-01-08
I read the code against SPEC.md, with its claims and guards. I ran the built program on odd text, pipes, links, files cut short or replaced in use, closed streams, extreme options and a million failures. Some 2,400 random requests were run against a separate model of the rules, the count and the stuck bits, with no wrong answer and no panic. `stet test --for 5m` found nothing.

### Bugs, all fixed
1. **A comment hid what followed a carriage return.** The log `# pass 1\r1000\r5000\r` gave "no memory is lost". With the essential file `# tables\r1000-1fff\r`, the setting covered that page. Such a line is now refused.
2. **One pipe could be both inputs.** `cat example.txt | badmask --essential-file /dev/stdin` gave "no memory is lost". It's now refused.
3. **The search overlooked lone failures among wide faults.** On the benchmark's log, 16 patterns lost 478,096 pages, and 30 lost 629,464. They now lose 477,512 and 438,216. It also said "found no set" for 9 of 40 generated logs that had one, and now finds all 40.

### Questions that were put to the owner
All of these are now settled, and the answers are among the rules in NOTES.md.

- **Should an empty log be an error?** If the tester dies before it prints, as in `false | badmask`, the answer is "no memory is lost", with exit code 0. Refusing it would also refuse a healthy computer's empty log.
- **Should the last line need a line feed?** A log that's cut short at `0x2a5c` gives a pattern for that address, and none for the real `0x2a5c4008`. Requiring one would catch most cuts, and refuse some handwritten files.
- **Should there be a most for `--patterns`?** 10,000 patterns over 50,000 failures take more than 25 s. So do 100 over 5,000 failures that are strewn across all 64 address bits. I took both to be well past "a few".
- **Is the search good enough?** It can still miss a better set. On six logs like the benchmark's, allowing more patterns lost up to 2% more memory.
- **Should failures at page or cache-line boundaries name stuck bits?** A tester that only reports whole pages gets bits 3 to 11 named. The patterns aren't affected.
