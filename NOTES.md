# Notes

## Open questions
SPEC.md is silent on these. Each has the answer that the program gives today.
- **How is the boot setting written?** As `badmem=ADDRESS,MASK,...`, in hexadecimal. A 1 in a mask is a bit that has to match, and a 0 is a wildcard. Startup code that read the masks the other way round would avoid the wrong memory.
- **How many patterns are "a few"?** Five, unless the user gives another number.
- **How large is a page?** 4 KiB. A page is given up whole, so the low 12 bits of every pattern are wildcards.
- **What if an essential page fails?** No set can keep both rule 1 and rule 3, so the command names the address and prints no patterns.

## Rules that must always hold
1. Every failing address is covered by one of the printed patterns.
2. There are never more patterns than I allowed.
3. No pattern covers any part of a page that I marked essential.
4. The count of lost pages is exact, even when patterns overlap.
5. If it finds no such set, it says so, and prints no patterns that I might boot with.
6. A line that it can't read stops the run, so no failure is silently left out.
