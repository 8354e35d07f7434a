#!/usr/bin/env python3
"""Runs the built program on the benchmark's nine million lines, which all cores read at once."""
import hashlib
import pathlib
import sys

sys.dont_write_bytecode = True
from helpers import pages_lost, run, write_benchmark

# For each limit, these are the pages lost and a hash of the report.
EXPECTED = {
    5: (2_621_440, "4c068bb1ad28d839"),
    10: (1_149_696, "2bdff988504a5733"),
    20: (443_704, "08af85ee143fc042"),
}

write_benchmark(2)
log = pathlib.Path("log").read_text()


def run_on_log(limit, is_piped=False, cores=4):
    name, piped = ("-", log) if is_piped else ("log", "")
    options = f"-n {limit} --essential-file essential --last-address 3ffffffff"
    return run(f"{name} {options}", piped, cores)


for limit, (lost, digest) in EXPECTED.items():
    for result in run_on_log(limit), run_on_log(limit, is_piped=True), run_on_log(limit, cores=1):
        assert pages_lost(result) == lost, result.stdout
        assert hashlib.sha256(result.stdout.encode()).hexdigest().startswith(digest), result.stdout

# Of two bad lines that different cores read, the first is named.
first, second = (log.index("\n", start) + 1 for start in (50_000_000, 50_070_000))
log = log[:first] + "?" + log[first:second] + "?" + log[second:]
pathlib.Path("log").write_text(log)
number = log.count("\n", 0, first) + 1
for result in run_on_log(5), run_on_log(5, is_piped=True):
    assert (result.returncode, result.stdout) == (2, "")
    assert result.stderr.startswith(f"badmask: line {number}: "), result.stderr
