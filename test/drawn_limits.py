#!/usr/bin/env python3
"""Compares drawn limits on drawn logs. slow/drawn_limits.py tries many more."""
import sys

sys.dont_write_bytecode = True
from sweeps import check_drawn_logs

check_drawn_logs(2, limit_count=2)
