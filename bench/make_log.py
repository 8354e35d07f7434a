#!/usr/bin/env python3
"""Writes a memory tester's log of a 16 GiB computer, and its essential ranges.

usage: make_log.py LOG ESSENTIAL [SEED]
"""
import random
import sys

PAGE_BITS = 22
WORDS_PER_PAGE = 512
FAILING_WORDS = 1_000_000
PASSES = 10

log_path, essential_path, *seed = sys.argv[1:]
rng = random.Random(int(seed[0]) if seed else 1)

# These are the first MiB, the kernel, and firmware just below 3 GiB, as first and last pages.
essential = [(0, 255), (4096, 12287)]
for first in sorted(rng.sample(range((3 << 18) - 16384, 3 << 18, 64), 18)):
    essential.append((first, first + rng.randrange(32)))
essential_pages = [page for first, last in essential for page in range(first, last + 1)]


def fault(wildcard_count, word_count):
    """Returns failing addresses in a random pattern that has no essential page."""
    while True:
        wildcards = sum(1 << bit for bit in rng.sample(range(PAGE_BITS), wildcard_count))
        first = rng.getrandbits(PAGE_BITS) & ~wildcards
        if all(page & ~wildcards != first for page in essential_pages):
            break
    pages = (first | rng.getrandbits(PAGE_BITS) & wildcards for _ in range(word_count))
    return {page * 4096 + 8 * rng.randrange(WORDS_PER_PAGE) for page in pages}


faults = [fault(wildcard_count, FAILING_WORDS // 4) for wildcard_count in (16, 17, 17, 17)]
faults += [fault(wildcard_count, 1500) for wildcard_count in (8, 8, 9, 9)]
faults += [fault(0, 1) for _ in range(30)]
lines = [f"0x{address:09x}\n" for address in sorted(set().union(*faults))]

with open(log_path, "w") as log:
    for number in range(1, PASSES + 1):
        log.write(f"# pass {number}\n")
        log.writelines(line for line in lines if rng.random() < 0.9)

with open(essential_path, "w") as ranges:
    ranges.writelines(f"{first * 4096:x}-{last * 4096 + 4095:x}\n" for first, last in essential)
