#!/usr/bin/env python3
"""Gives one pipe as both the log and an essential file, by every pair of its names."""
import os
import pathlib
import subprocess

os.symlink("/dev/stdin", "link")
pathlib.Path("other").write_text("9000\n")
NAMES = ["/dev/stdin", "/dev/fd/0", "/dev/fd/3", "link"]


def run(arguments):
    command = f'echo 1000 | "$PROGRAM" {arguments} 3<&0'
    return subprocess.run(command, shell=True, capture_output=True, text=True, timeout=60)


for essential in NAMES:
    for log in ["", "-"] + NAMES:
        result = run(f"{log} --essential-file other --essential-file {essential}")
        assert (result.returncode, result.stdout) == (2, ""), result
        assert "is also the log" in result.stderr, result

# The pipe may be either one of them.
for log in ["", "-"] + NAMES:
    result = run(f"{log} --essential-file other")
    assert result.stdout.startswith("badmem=0x1000,"), result

for essential in NAMES:
    result = run(f"other --essential-file {essential}")
    assert result.stdout.startswith("badmem=0x9000,"), result
