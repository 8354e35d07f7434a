#!/usr/bin/env python3
"""Compares drawn limits on 36 drawn logs, which takes about a quarter of an hour.

usage: PROGRAM=tmp/main slow/drawn_limits.py
"""
import os
import pathlib
import sys
import tempfile

sys.dont_write_bytecode = True
sys.path.insert(0, str(pathlib.Path(__file__).resolve().parent.parent / "test"))
from drawn_limits import check_drawn_logs  # This is the one in test/.

os.environ["PROGRAM"] = os.path.abspath(os.environ["PROGRAM"])
with tempfile.TemporaryDirectory() as folder:
    os.chdir(folder)
    for seed in range(1, 13):
        check_drawn_logs(seed, limit_count=6)
        print(f"seed {seed} passed", flush=True)
