#!/usr/bin/env python3
"""Draws wide faults with lone failures among them, and allows a pattern for each.

The program has to find a set, and lose hardly more than the patterns that made the failures.
"""
import os
import random
import re
import subprocess

PAGE_BITS = 22  # 16 GiB


def fault(wildcard_count, rng):
    """Returns all the pages of a random pattern."""
    pages = [rng.getrandbits(PAGE_BITS)]
    for bit in rng.sample(range(PAGE_BITS), wildcard_count):
        pages += [page ^ 1 << bit for page in pages]
    return pages


for seed in range(12):
    rng = random.Random(seed)
    wide = [fault(rng.randint(15, 17), rng) for _ in range(rng.randint(2, 5))]
    lone = [rng.getrandbits(PAGE_BITS) for _ in range(rng.randint(10, 35))]
    planted = set(lone).union(*wide)
    failing = lone + [page for pages in wide for page in pages if rng.random() < 0.8]
    essential = set(rng.sample(range(1 << PAGE_BITS), rng.choice([0, 20, 2000]))) - planted

    command = [os.environ["PROGRAM"], "-n", str(len(wide) + len(lone))]
    for page in essential:
        command += ["-e", f"{page * 4096:x}"]
    log = "".join(f"{page * 4096:x}\n" for page in failing)
    result = subprocess.run(command, input=log, capture_output=True, text=True, timeout=60)
    assert result.returncode == 0, (seed, result.stderr)
    lost = int(re.search(r"Memory lost: ([\d,]+)", result.stdout)[1].replace(",", ""))
    assert lost <= 1.02 * len(planted), (seed, lost, len(planted))
