#!/usr/bin/env python3
"""Gives one pipe as two of the log, an essential file and the map, by every pair of its names."""
import os
import pathlib
import sys

sys.dont_write_bytecode = True
from helpers import run_in_shell

os.symlink("/dev/stdin", "link")
pathlib.Path("other").write_text("9000\n")
NAMES = ["/dev/stdin", "/dev/fd/0", "/dev/fd/3", "link"]


def run(arguments, piped="1000"):
    command = f'echo {piped} | "$PROGRAM" {arguments} 3<&0'
    return run_in_shell(command)


for essential in NAMES:
    for log in ["", "-"] + NAMES:
        result = run(f"{log} --essential-file other --essential-file {essential}")
        assert (result.returncode, result.stdout) == (2, ""), result
        assert "is also the log" in result.stderr, result

# The pipe may be either one of them.
for log in ["", "-"] + NAMES:
    result = run(f"{log} --essential-file other")
    assert result.stdout.startswith("badmem=0x1000,"), result

for essential in NAMES:
    result = run(f"other --essential-file {essential}")
    assert result.stdout.startswith("badmem=0x9000,"), result

for memory_map in NAMES:
    for others in ["", "-"] + NAMES + [f"other --essential-file {name}" for name in NAMES]:
        result = run(f"{others} --memory-map {memory_map}", "0-ffff usable")
        assert (result.returncode, result.stdout) == (2, ""), result
        assert f"--memory-map {memory_map} is also" in result.stderr, result

    result = run(f"other --memory-map {memory_map}", "0-ffff usable")
    assert "Memory left: 15 pages" in result.stdout, result
