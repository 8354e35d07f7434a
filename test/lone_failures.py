#!/usr/bin/env python3
"""Draws wide faults with lone failures among them, and allows a pattern for each.

The program has to find a set, and lose hardly more than the patterns that made the failures.
"""
import random
import sys

sys.dont_write_bytecode = True
from helpers import pages_lost, run

PAGE_BITS = 22  # 16 GiB


def fault(wildcard_count, rng):
    """Returns all the pages of a random pattern."""
    pages = [rng.getrandbits(PAGE_BITS)]
    for bit in rng.sample(range(PAGE_BITS), wildcard_count):
        pages += [page ^ 1 << bit for page in pages]
    return pages


for seed in range(12):
    rng = random.Random(seed)
    wide = [fault(rng.randint(15, 17), rng) for _ in range(rng.randint(2, 5))]
    lone = [rng.getrandbits(PAGE_BITS) for _ in range(rng.randint(10, 35))]
    planted = set(lone).union(*wide)
    failing = lone + [page for pages in wide for page in pages if rng.random() < 0.8]
    essential = set(rng.sample(range(1 << PAGE_BITS), rng.choice([0, 20, 2000]))) - planted

    options = f"-n {len(wide) + len(lone)}" + "".join(f" -e {page * 4096:x}" for page in essential)
    lost = pages_lost(run(options, "".join(f"{page * 4096:x}\n" for page in failing)))
    assert lost <= 1.02 * len(planted), (seed, lost, len(planted))
