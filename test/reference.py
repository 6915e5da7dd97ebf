#!/usr/bin/env python3
"""Compares the built program, $PROGRAM, with other methods in Python's own integers."""
import math
import os
import random
import subprocess
import sys
from fractions import Fraction

sys.set_int_max_str_digits(0)
PLACES = 100_000
SPARE = 30
ONE = 10 ** (PLACES + SPARE)


def run(places, *arguments):
    command = [os.environ["PROGRAM"], *arguments, "-q", "-d", str(places)]
    return subprocess.run(command, check=True, stdout=subprocess.PIPE, text=True).stdout.strip()


def written(units, places):
    digits = str(units).zfill(places + 1)
    return f"{digits[:-places]}.{digits[-places:]}"


def gauss_legendre_pi():
    a, b, t = ONE, math.isqrt(ONE * ONE // 2), ONE * ONE // 4
    for step in range(17):
        mean = (a + b) // 2
        a, b, t = mean, math.isqrt(a * b), t - ((a - mean) ** 2 << step)
    return (a + b) ** 2 * ONE // (4 * t)


def term_by_term_e():
    total, term, n = 0, ONE, 0
    while term:
        n += 1
        total, term = total + term, term // n
    return total


def inverse_tanh_ln2(places):
    """Twice the inverse hyperbolic tangent of a third."""
    total, power, n = 0, 2 * 10 ** (places + SPARE) // 3, 1
    while power:
        total, power, n = total + power // n, power // 9, n + 2
    return total


def apery_zeta3(places):
    total, term, n = 0, 5 * 10 ** (places + SPARE) // 4, 1
    while term:
        total += term if n % 2 else -term
        term = term * n**3 // ((n + 1) ** 2 * (4 * n + 2))
        n += 1
    return total


def check_constant(scaled, *arguments, longest=PLACES):
    expected = written(scaled // 10**SPARE, longest)
    for places in (1, 17, 18, 19, 761, 762, 4_321, 36_864, longest):
        assert run(places, *arguments) == expected[: places + 2], (arguments, places)


def check_random_series(rng):
    """The ratio tends to at most a third, but the terms may fall, grow and change sign first."""
    a, b, c, d = (rng.randint(-60, 60) for _ in range(4))
    lead = rng.randint(-2, 2)
    total, term = Fraction(0), Fraction(d, 7)
    for n in range(1, 900):
        total += term * (n - 1 + c)
        term *= Fraction(lead * n * n + a * n + 11, 3 * n * (2 * n + 2 * b + 1))

    # A rational sum may be on a boundary that no partial sum reaches.
    total = Fraction(round(total * 10**150), 10**150)
    expected = "-" * (total < 0) + written(int(abs(total) * 10**60), 60)
    ratio = f"({lead}n^2 {a:+}n + 11) / (3n(2n {2 * b + 1:+}))"
    arguments = ("series", "--first", f"{d}/7", "--ratio", ratio, "--weight", f"n {c:+}")
    assert run(60, *arguments) == expected, arguments


pi, e = gauss_legendre_pi(), term_by_term_e()
check_constant(pi, "pi")
check_constant(e, "e")
check_constant(pi - 3 * ONE, "pi", "--plus", "-3")
check_constant(e + (10**100 - 1) * ONE // 3**209, "e", "--plus", f"{10**100 - 1}/3^209")
check_constant(math.isqrt(2 * ONE * ONE), "series", "--first", "7/5", "--ratio", "(2n-1)/(100n)")

# These two have common factors taken out of their runs.
check_constant(inverse_tanh_ln2(40_000), "series", "--first", "3/4", "--ratio", "-n/(8n+4)", longest=40_000)
zeta3 = ("--first", "1/64", "--ratio", "-n^5/(32(2n+1)^5)", "--weight", "205n^2+250n+77")
check_constant(apery_zeta3(40_000), "series", *zeta3, longest=40_000)

rng = random.Random(1)
for _ in range(100):
    check_random_series(rng)
