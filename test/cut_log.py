#!/usr/bin/env python3
"""Cuts a log of a million lines, and gives it as a file, as redirected input and through a pipe."""
import pathlib
import sys

sys.dont_write_bytecode = True
from helpers import run_in_shell

LINE_SIZE = 11
PIECE_SIZE = 60 * 1024
log = b"".join(b"0x%08x\n" % (0x10000000 + 8 * word) for word in range(1_000_000))


def runs(size):
    pathlib.Path("log").write_bytes(log[:size])
    for command in '"$PROGRAM" log', '"$PROGRAM" < log', 'cat log | "$PROGRAM"':
        command += " --effort 0 -e 0-fffff"
        yield run_in_shell(command)


for size in len(log) - 1, len(log) - 5, PIECE_SIZE - 1, PIECE_SIZE, PIECE_SIZE + 1:
    for result in runs(size):
        assert (result.returncode, result.stdout) == (2, ""), result
        message = f"badmask: line {size // LINE_SIZE + 1}: no line feed ends it"
        assert result.stderr.startswith(message), result

for result in runs(len(log)):
    assert result.returncode == 0 and "failing:   1,954 pages" in result.stdout, result
