#!/usr/bin/env python3
"""Runs the built program on the benchmark's nine million lines, which all cores read at once."""
import hashlib
import os
import pathlib
import re
import subprocess
import sys

# For each limit, these are the pages lost and a hash of the report.
EXPECTED = {
    5: ("2,621,440", "4c068bb1ad28d839"),
    10: ("1,149,696", "2bdff988504a5733"),
    20: ("443,704", "08af85ee143fc042"),
}

generator = pathlib.Path(__file__).resolve().parent.parent / "bench" / "make_log.py"
subprocess.run([sys.executable, generator, "log", "essential", "2"], check=True)
log = pathlib.Path("log").read_bytes()


def run(limit, is_piped=False, cores=4):
    command = [os.environ["PROGRAM"], "-" if is_piped else "log", "-n", str(limit)]
    command += ["--essential-file", "essential", "--last-address", "3ffffffff"]
    environment = {**os.environ, "STET_CORES": str(cores)}
    piped = log if is_piped else b""
    return subprocess.run(command, input=piped, env=environment, capture_output=True, timeout=60)


def pages_lost(limit):
    return int(re.search(rb"Memory lost: ([\d,]+)", run(limit).stdout)[1].replace(b",", b""))


for limit, (lost, digest) in EXPECTED.items():
    for result in run(limit), run(limit, is_piped=True), run(limit, cores=1):
        assert result.returncode == 0, result.stderr
        assert f"Memory lost: {lost} pages".encode() in result.stdout, result.stdout
        assert hashlib.sha256(result.stdout).hexdigest().startswith(digest), result.stdout

# Allowing many more patterns doesn't lose more memory.
assert max(pages_lost(limit) for limit in (25, 30, 38)) < pages_lost(16)

# Of two bad lines that different cores read, the first is named.
first, second = (log.index(b"\n", start) + 1 for start in (50_000_000, 50_070_000))
log = log[:first] + b"?" + log[first:second] + b"?" + log[second:]
pathlib.Path("log").write_bytes(log)
number = log.count(b"\n", 0, first) + 1
for result in run(5), run(5, is_piped=True):
    assert (result.returncode, result.stdout) == (2, b"")
    assert result.stderr.startswith(f"badmask: line {number}: ".encode()), result.stderr
