#!/usr/bin/env python3
"""Checks the peak memory that the built program, $PROGRAM, reports."""
import os
import subprocess

MB = 10**6
UNITS = {"kB": 10**3, "MB": MB, "GB": 10**9}


def peaks(*arguments):
    """Returns each stage's peak, in bytes."""
    command = [os.environ["PROGRAM"], *arguments]
    report = subprocess.run(command, check=True, capture_output=True, text=True).stderr
    rows = [line.split() for line in report.splitlines()[1:-1]]
    return [float(row[3]) * UNITS[row[4]] for row in rows]


ballast = b"x" * (300 * MB)
small = peaks("pi", "-d", "10")
assert max(small) < 50 * MB, small
