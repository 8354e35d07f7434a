#!/usr/bin/env python3
"""Compares drawn limits on drawn logs. slow/drawn_limits.py tries many more."""
import random
import sys

sys.dont_write_bytecode = True
from helpers import loss_at_limit, write_benchmark, write_stuck_bit


def check_limits(limits, options):
    """A larger limit never costs the setting, or over 5% more memory than any smaller one."""
    losses = {}
    for limit in limits:
        lost = loss_at_limit(limit, options)
        if losses:
            assert lost is not None and lost <= 1.05 * min(losses.values()), (limit, lost, losses)
        if lost is not None:
            losses[limit] = lost
    assert losses, "no limit got a setting"


def check_drawn_logs(seed, limit_count):
    """Draws a benchmark log and two of stuck bits, and this many limits from each of four spans."""
    rng = random.Random(seed)

    def limits():
        spans = range(5, 21), range(21, 37), range(37, 129), range(129, 600)
        return sorted(limit for span in spans for limit in rng.sample(span, limit_count))

    write_benchmark(seed)
    check_limits(limits(), rng.choice(["", "--essential-file essential"]))
    for _ in range(2):
        cells, failures = rng.choice([30, 60, 200]), rng.choice([20_000, 100_000, 300_000])
        write_stuck_bit(rng.getrandbits(16), rng.randint(12, 33), cells, failures)
        check_limits(limits(), "--essential-file essential")


if __name__ == "__main__":
    check_drawn_logs(2, limit_count=2)
