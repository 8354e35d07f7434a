#!/usr/bin/env python3
"""Runs logs on which larger limits are known to be hard."""
import pathlib
import sys

sys.dont_write_bytecode = True
from sweeps import pages_lost, write_benchmark, write_stuck_bit

ESSENTIAL = "--essential-file essential"


def check(limits, most, options):
    for limit in limits:
        lost = pages_lost(limit, options)
        assert lost is not None and lost <= most, (limit, options, lost)


write_benchmark(1)
pathlib.Path("map").write_text("0-3ffffffff usable\n")
check([30, 200, 500], 1.05 * 436_443, "")
check([200], 1.05 * 436_443, "--memory-map map --need 14G")

write_stuck_bit(3, 12, 60)
check([28, 30, 31], 1 << 22, ESSENTIAL)
check([32, 33, 50, 53], 1.05 * 2_587_773, ESSENTIAL)

write_stuck_bit(2, 24, 60)
check([23, 27, 31, 37], 1.05 * 3_082_756, ESSENTIAL)
