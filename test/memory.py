#!/usr/bin/env python3
"""Checks the peak memory that the built program, $PROGRAM, reports."""
import os
import resource
import subprocess
import sys

MB = 10**6
UNITS = {"kB": 10**3, "MB": MB, "GB": 10**9}


def peaks(places):
    """Returns each stage's peak, in bytes."""
    command = [os.environ["PROGRAM"], "series", "--ratio", "1/8", "-d", str(places)]
    done = subprocess.run(command, check=True, stdout=subprocess.DEVNULL, stderr=subprocess.PIPE)
    rows = [line.split() for line in done.stderr.decode().splitlines()[1:-1]]
    return [float(row[3]) * UNITS[row[4]] for row in rows]


# While this script is smaller than the run, the system's count for its children is the run's own.
reported = peaks(40_000_000)[-1]
unit = 1 if sys.platform == "darwin" else 1024
measured = resource.getrusage(resource.RUSAGE_CHILDREN).ru_maxrss * unit
assert abs(reported - measured) < measured / 10, (reported, measured)

# However large the caller is, the same work shows about the same peak. The cores' timing moves it.
for size in (60, 300, 600):
    ballast = b"x" * (size * MB)
    small, large = peaks(10), peaks(40_000_000)
    assert max(small) < 50 * MB, (size, small)
    assert measured / 1.5 < large[-1] < measured * 1.5, (size, large, measured)
    del ballast
