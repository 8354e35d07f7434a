"""What the scripts share: running the built program, and making logs of a 16 GiB computer."""
import os
import pathlib
import random
import re
import subprocess
import sys

MAKE_LOG = pathlib.Path(__file__).resolve().parent.parent / "bench" / "make_log.py"


def run(arguments, piped="", cores=None, timeout=60):
    command = [os.environ["PROGRAM"], *arguments.split()]
    environment = {**os.environ, "STET_CORES": str(cores)} if cores else None
    return subprocess.run(
        command, input=piped, env=environment, capture_output=True, text=True, timeout=timeout
    )


def run_in_shell(command):
    """This is for redirections, and the command names the program as "$PROGRAM"."""
    return subprocess.run(command, shell=True, capture_output=True, text=True, timeout=60)


def pages_lost(result):
    """Reads the count from a run, which has to have succeeded."""
    assert result.returncode == 0, (result.args, result.stderr)
    return int(re.search(r"Memory lost: ([\d,]+)", result.stdout)[1].replace(",", ""))


def loss_at_limit(limit, options):
    """Runs the program on `log`, and returns the pages lost, or None if it finds no set."""
    result = run(f"log -n {limit} {options}", timeout=300)
    if result.returncode == 1 and "found no set of at most" in result.stderr:
        return None
    return pages_lost(result)


def write_benchmark(seed):
    """Writes the benchmark's files, `log` and `essential`."""
    subprocess.run([sys.executable, MAKE_LOG, "log", "essential", str(seed)], check=True)


def write_stuck_bit(seed, bit, cells, failures=100_000):
    """Replaces `log` with that of a stuck bit and some weak cells, outside `essential`."""
    rng = random.Random(seed)
    lines = pathlib.Path("essential").read_text().split()
    ranges = [[int(end, 16) for end in line.split("-")] for line in lines]
    with open("log", "w") as log:
        for k in range(failures + cells):
            address = rng.getrandbits(22) << 12 | (k < failures) << bit
            if not any(first <= address <= last for first, last in ranges):
                print(f"{address:x}", file=log)
