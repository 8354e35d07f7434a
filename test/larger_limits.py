#!/usr/bin/env python3
"""Runs logs on which larger limits are known to be hard.

Before the search had its ladder, larger limits lost gigabytes more on these logs, or got no
setting. Each bound is 5% over the pages that it lost then with a smaller limit.
"""
import pathlib
import sys

sys.dont_write_bytecode = True
from helpers import loss_at_limit, write_benchmark, write_stuck_bit

ESSENTIAL = "--essential-file essential"
ALL_PAGES = 1 << 22  # This bound only asks for a setting.


def check(limits, most, options):
    for limit in limits:
        lost = loss_at_limit(limit, options)
        assert lost is not None and lost <= most, (limit, options, lost)


write_benchmark(1)
pathlib.Path("map").write_text("0-3ffffffff usable\n")
old_loss_with_30 = 436_443
check([30, 200, 500], 1.05 * old_loss_with_30, "")
check([200], 1.05 * old_loss_with_30, "--memory-map map --need 14G")

write_stuck_bit(seed=3, bit=12, cells=60)
old_loss_with_32 = 2_587_773
check([28, 30, 31], ALL_PAGES, ESSENTIAL)
check([32, 33, 50, 53], 1.05 * old_loss_with_32, ESSENTIAL)

write_stuck_bit(seed=2, bit=24, cells=60)
old_loss_with_23 = 3_082_756
check([23, 27, 31, 37], 1.05 * old_loss_with_23, ESSENTIAL)

# Spare patterns go to this log's lone failures, so they lose less than 16 do.
write_benchmark(2)
options = f"{ESSENTIAL} --last-address 3ffffffff"
check([25, 30, 38], loss_at_limit(16, options) - 1, options)
