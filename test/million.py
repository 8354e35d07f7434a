#!/usr/bin/env python3
"""Runs the built program on a million failures, and checks what it prints page by page."""
import itertools
import random
import re
import sys
import time

sys.dont_write_bytecode = True
from helpers import run

FAILURES = 1_000_000
PAGE_BITS = 24  # 64 GiB
rng = random.Random(1)


def run_on(pages, limit, essential, end, has_map=False, kept=()):
    """Each essential range is a first and a last page, and `end` is the number of pages."""
    options = f"-n {limit}"
    options += " --memory-map map" if has_map else f" --last-address {end * 4096 - 1:x}"
    for first, last in essential:
        options += f" -e {first * 4096:x}-{last * 4096 + 4095:x}"
    for address, mask in kept:
        options += f" --keep {address:x},{mask:x}"
    text = "".join(f"{page * 4096 + rng.getrandbits(12):x}\n" for page in pages)
    start = time.monotonic()
    result = run(options, text)
    print(f"{len(pages)} failures, {limit} patterns: {time.monotonic() - start:.1f} s")
    return result


def check(pages, limit, essential=(), end=1 << PAGE_BITS, usable=None, kept=()):
    """Checks the printed setting against every rule, and returns the number of lost pages.

    If there's a map, `usable` has a byte for each page, which is 1 if it counts.
    """
    result = run_on(pages, limit, essential, end, has_map=usable is not None, kept=kept)
    assert result.returncode == 0, result.stderr
    numbers = [int(n, 16) for n in re.match(r"badmem=(.*)\n", result.stdout)[1].split(",")]
    assert len(numbers) <= 2 * limit
    pairs = list(zip(numbers[::2], numbers[1::2]))
    assert all(pairs.count(pair) == 1 for pair in kept)

    masked = bytearray(1 << PAGE_BITS)
    for address, mask in pairs:
        assert mask % 4096 == 0 and address & mask == address
        wildcards = rest = (mask ^ (2**64 - 1)) // 4096
        while True:
            masked[address // 4096 | rest] = 1
            if rest == 0:
                break
            rest = (rest - 1) & wildcards

    assert all(masked[page] for page in pages)
    assert not any(1 in masked[first : last + 1] for first, last in essential)
    lost, failing = masked[:end].count(1), set(pages)
    if usable is not None:
        lost = sum(itertools.compress(masked, usable))
        failing = [page for page in failing if usable[page]]
        assert f"Memory left: {usable.count(1) - lost:,} pages" in result.stdout
    assert f"Memory lost: {lost:,} pages" in result.stdout
    assert f"failing:   {len(failing):,} pages" in result.stdout
    return lost


def fault(wildcard_count, failure_count):
    wildcards = sum(1 << bit for bit in rng.sample(range(PAGE_BITS), wildcard_count))
    first = rng.getrandbits(PAGE_BITS) & ~wildcards
    return [first | rng.getrandbits(PAGE_BITS) & wildcards for _ in range(failure_count)]


def pair_around(pages):
    wildcards = 0
    for page in pages:
        wildcards |= page ^ pages[0]
    return (pages[0] & ~wildcards) * 4096, ~wildcards * 4096 % 2**64


# It does at least as well as the ten patterns that made the failures, even with ten to spare.
planted = [page for _ in range(5) for page in fault(18, FAILURES // 5 - 1) + fault(0, 1)]
assert check(planted, 10) <= 5 * 2**18 + 5
assert check(planted, 20) <= 5 * 2**18 + 5

# Failures all over 48 GiB but for its first MiB need a pattern for each of the 16 bits above that.
end = 3 << 22
scattered = [1 << bit for bit in range(8, PAGE_BITS)]
scattered += rng.sample(range(256, end), FAILURES - len(scattered))
check(scattered, 16, [(0, 255)], end)
refused = run_on(scattered, 15, [(0, 255)], end)
assert (refused.returncode, refused.stdout) == (1, "") and "found no set" in refused.stderr

# A map of 100 lines, whose holes have all sizes, may overlap, and begin and end inside pages.
usable = bytearray([1]) * (1 << PAGE_BITS)
with open("map", "w") as memory_map:
    print(f"0-{len(usable) * 4096 - 1:x} usable", file=memory_map)
    for _ in range(99):
        size = rng.randrange(1, 1 << rng.randint(12, 32))
        first = rng.randrange(len(usable) * 4096 - size)
        print(f"{first:x}-{first + size:x} reserved", file=memory_map)
        low, high = first // 4096, (first + size) // 4096 + 1
        usable[low:high] = bytes(high - low)

assert check(planted, 10, usable=usable) <= 5 * 2**18 + 5
check(scattered, 16, [(0, 255)], usable=usable)

# One kept pair covers the first of the faults, and two are for faults that this log doesn't show.
kept = [pair_around(pages) for pages in (planted[:1000], fault(18, 1000), fault(0, 1))]
assert check(planted, 12, kept=kept) <= 6 * 2**18 + 6
assert check(planted, 12, usable=usable, kept=kept) <= 6 * 2**18 + 6
