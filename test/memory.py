#!/usr/bin/env python3
"""Checks the memory that the built program, $PROGRAM, reports."""
import os
import re
import resource
import subprocess
import sys

MB = 10**6
UNITS = {"kB": 10**3, "MB": MB, "GB": 10**9}


def in_bytes(cell):
    if cell == "unknown":
        return None
    count, unit = cell.split()
    return float(count) * UNITS[unit]


def memory(*arguments):
    """Returns what each stage holds, and each stage's peak."""
    command = [os.environ["PROGRAM"], *arguments]
    done = subprocess.run(command, check=True, stdout=subprocess.DEVNULL, stderr=subprocess.PIPE)
    rows = [re.split("  +", line) for line in done.stderr.decode().splitlines()[1:-1]]
    held, peak = ([in_bytes(row[column]) for row in rows] for column in (2, 3))
    assert peak == sorted(peak), peak
    if sys.platform == "linux":
        assert all(0 < now <= most for now, most in zip(held, peak)), (held, peak)
    return held, peak


def peaks(places):
    return memory("series", "--ratio", "1/8", "-d", str(places))[1]


# While this script is smaller than the run, the system's count for its children is the run's own.
reported = peaks(40_000_000)[-1]
unit = 1 if sys.platform == "darwin" else 1024
measured = resource.getrusage(resource.RUSAGE_CHILDREN).ru_maxrss * unit
assert abs(reported - measured) < measured / 10, (reported, measured)

# However large the caller is, the same work shows about the same peak. The cores' timing moves it.
for size in (60, 300, 600):
    ballast = b"x" * (size * MB)
    small, large = peaks(10), peaks(40_000_000)
    assert max(small) < 50 * MB, (size, small)
    assert measured / 1.5 < large[-1] < measured * 1.5, (size, large, measured)
    del ballast

# By the last stage the digits are held, but some of what the division took has been given back.
if sys.platform == "linux":
    held, peak = memory("series", "--ratio", "1/8", "-d", "40000000")
    assert 40 * MB < held[-1] < peak[-1], (held, peak)

    # The space that the stages work in is about half of the peak, and is given back as the division ends.
    held, peak = memory("e", "-d", "30000000")
    assert held[-2] < 0.8 * peak[-2], (held, peak)
