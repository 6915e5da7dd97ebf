#!/usr/bin/env python3
"""Compares the floats, verdicts and errors of the built program, $PROGRAM, with Python's fractions."""
import math
import os
import random
import subprocess
import sys
from fractions import Fraction

sys.set_int_max_str_digits(0)
TWO = Fraction(2)
NAMED = {"binary32": (24, 127), "binary64": (53, 1023), "binary128": (113, 16383)}


def run(*arguments, value=None):
    command = [os.environ["PROGRAM"], *arguments, "-q", *(["--check", "-"] if value else [])]
    done = subprocess.run(command, input=value, stdout=subprocess.PIPE, text=True)
    return done.returncode, done.stdout.splitlines()


def floor_log2(x):
    guess = x.numerator.bit_length() - x.denominator.bit_length()
    return guess - (x < TWO**guess)


def rounded(x, name, mode):
    """Returns the float's sign, its magnitude and its ulp."""
    bits, top = NAMED.get(name) or (int(name), math.inf)
    sign = -1 if x < 0 else 1
    if x == 0:
        return sign, x, TWO ** (2 - top - bits) if name in NAMED else None

    def ulp(size):
        return TWO ** (max(floor_log2(size) if size else -top, 1 - top) - bits + 1)

    whole = {"nearest": round, "zero": math.trunc, "up": math.ceil, "down": math.floor}[mode]
    size = abs(whole(x / ulp(abs(x)))) * ulp(abs(x))
    if size and floor_log2(size) > top:
        if mode in ("nearest", "up" if x > 0 else "down"):
            return sign, math.inf, None
        size = TWO ** (top + 1) - ulp(TWO**top)
    return sign, size, ulp(size)


def written(sign, size):
    if size in (0, math.inf):
        return "-" * (sign < 0) + ("inf" if size else "0x0p+0")
    bits = f"{size.numerator:b}"[1:].rstrip("0")
    digits = f"{int('1' + bits + '0' * (-len(bits) % 4), 2):x}"
    return "-" * (sign < 0) + f"0x1.{digits[1:]}".rstrip(".") + f"p{floor_log2(size):+}"


def check(rng, x, name, *series):
    mode = rng.choice(["nearest", "zero", "up", "down"])
    sign, size, ulp = rounded(x, name, mode)
    guess = (x + (ulp or 1) * rng.choice([0, 0, 0, 1, -1, 99])) * rng.choice([1, 1, 1, 1, -1, 0])
    value_sign, value, _ = rounded(guess, name, "nearest")
    theirs, ours = (value_sign * value, value_sign), (sign * size, sign)
    line = "correct" if theirs == ours else "too high" if theirs > ours else "too low"
    if ulp and value != math.inf:
        error = round(abs(value_sign * value - x) / ulp * 1000)
        line += f", {error // 1000}.{error % 1000:03} ulp"

    arguments = ("series", *series, "--float", name, "--round", mode)
    expected = (0 if theirs == ours else 5, [written(sign, size), line])
    assert run(*arguments, value=written(value_sign, value)) == expected, (arguments, expected)


def check_exact_sum(rng):
    """A binomial series scales a tie or a near miss by any power of two, up to a format's edges."""
    name = rng.choice([*NAMED, "2", "3", "64"])
    bits, top = NAMED.get(name) or (int(name), 2000)
    lead = rng.choice([0, 1, 2**bits, 2**bits, rng.getrandbits(bits)])
    first = rng.choice([1, -1]) * (lead - Fraction(rng.randint(0, 4), rng.choice([2, 3, 16, 2000])))
    power = rng.choice([0, top - bits, 1 - top - bits, 2 - top - 2 * bits]) + rng.randint(-2, 2)
    ratio = f"({power + 1}-n)/n" if power >= 0 else f"(n-{1 - power})/(2n)"
    check(rng, first * TWO**power, name, "--first", str(first), "--ratio", ratio)


def check_exponential(rng):
    """The first 3,000 terms leave out less than 10^-500."""
    power = rng.choice([0, 0, 88, -88, -103, 709, -709, -744]) + rng.randint(-3, 3)
    above, below = 1, 1
    for n in range(3000, 0, -1):
        above, below = n * below + power * above, n * below
    first = Fraction(rng.randint(-9, 9), 7)
    name = rng.choice([*NAMED, str(rng.randint(2, 300))])
    check(rng, first * Fraction(above, below), name, "--first", str(first), "--ratio", f"{power}/n")


def check_total(rng):
    """The fraction may dwarf the sum, vanish beside it, or cancel up to 90 of its digits."""
    power = rng.randint(-9, 9)
    exponential = sum(Fraction(power**n, math.factorial(n)) for n in range(300))
    x, ratio = rng.choice([(exponential, f"{power}/n"), (Fraction(11, 11 - power), f"{power}/11")])
    above, below = (rng.randrange(1, 10 ** rng.choice([1, 20, 100])) for _ in range(2))
    near = x.limit_denominator(10 ** rng.randint(0, 45))
    addend = rng.choice([Fraction(above, below), Fraction(-above, below), -near])
    name = rng.choice([*NAMED, str(rng.randint(2, 300))])
    check(rng, x + addend, name, "--ratio", ratio, "--plus", str(addend))


def check_ten_million_bits():
    """The square root of 2 is checked by squaring it, and then read back."""
    root = ("series", "--first", "7/5", "--ratio", "(2n-1)/(100n)", "--float", "10000000")
    _, [text] = run(*root, "--round", "down")
    assert text.startswith("0x1.") and text.endswith("p+0")
    ulps = int("1" + text[4:-3].ljust(2_500_000, "0"), 16) // 2
    lacking = (2 << 2 * 9_999_999) - ulps * ulps
    assert 0 <= lacking <= 2 * ulps
    error = (1000 * lacking + ulps) // (2 * ulps)
    assert run(*root, "--round", "down", value=text) == (0, [text, f"correct, 0.{error:03} ulp"])


rng = random.Random(1)
for _ in range(300):
    check_exact_sum(rng)
for _ in range(100):
    check_exponential(rng)
for _ in range(200):
    check_total(rng)
check_ten_million_bits()
