"""Makes logs of a 16 GiB computer, and runs the built program on them with many limits."""
import os
import pathlib
import random
import re
import subprocess
import sys

MAKE_LOG = pathlib.Path(__file__).resolve().parent.parent / "bench" / "make_log.py"


def write_benchmark(seed):
    """Writes the benchmark's files, `log` and `essential`."""
    subprocess.run([sys.executable, MAKE_LOG, "log", "essential", str(seed)], check=True)


def write_stuck_bit(seed, bit, cells, failures=100_000):
    """Replaces `log` with that of a stuck bit and some weak cells, outside `essential`."""
    rng = random.Random(seed)
    lines = pathlib.Path("essential").read_text().split()
    ranges = [[int(end, 16) for end in line.split("-")] for line in lines]
    with open("log", "w") as log:
        for k in range(failures + cells):
            address = rng.getrandbits(22) << 12 | (k < failures) << bit
            if not any(first <= address <= last for first, last in ranges):
                print(f"{address:x}", file=log)


def pages_lost(limit, options=""):
    """Returns None if it finds no set."""
    command = [os.environ["PROGRAM"], "log", "-n", str(limit), *options.split()]
    result = subprocess.run(command, capture_output=True, text=True, timeout=300)
    if result.returncode == 1 and "found no set of at most" in result.stderr:
        return None
    assert result.returncode == 0, (command, result.stderr)
    return int(re.search(r"Memory lost: ([\d,]+)", result.stdout)[1].replace(",", ""))


def check_limits(limits, options=""):
    """A larger limit never costs the setting, or over 5% more memory than any smaller one."""
    losses = {}
    for limit in limits:
        lost = pages_lost(limit, options)
        if losses:
            assert lost is not None and lost <= 1.05 * min(losses.values()), (limit, lost, losses)
        if lost is not None:
            losses[limit] = lost
    assert losses, "no limit got a setting"


def check_drawn_logs(seed, limit_count):
    """Draws a benchmark log and two of stuck bits, and this many limits from each of four spans."""
    rng = random.Random(seed)

    def limits():
        spans = range(5, 21), range(21, 37), range(37, 129), range(129, 600)
        return sorted(limit for span in spans for limit in rng.sample(span, limit_count))

    write_benchmark(seed)
    check_limits(limits(), rng.choice(["", "--essential-file essential"]))
    for _ in range(2):
        cells, failures = rng.choice([30, 60, 200]), rng.choice([20_000, 100_000, 300_000])
        write_stuck_bit(rng.getrandbits(16), rng.randint(12, 33), cells, failures)
        check_limits(limits(), "--essential-file essential")
