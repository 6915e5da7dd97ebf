# Reviews

## 2027-01-07, at 1a97a21
**No bug was found in the program.**

### What was tried
- About 25,000 random series, against sums taken a term at a time in Python. They had degrees up to
  20, coefficients of up to 100 digits, common factors, ends and zero denominators, and up to 40,000
  places. Half had `--plus`, often canceling most of the sum, and half asked for a float.
- About 4,000 longer series, each written in two ways and run to two lengths. No digit changed.
- Pi and e against mpmath, at every length below 1,600 places and at 300 more up to 100,000. Then each
  minus its nearest fractions, as digits and in all four modes.
- 4,000 totals on or beside a float's boundary, with ties, subnormals, overflow and zero, both as
  exact sums and as inexact ones. Exit code 3 named the right boundary each time.
- `--plus 0` and equal fractions, with as few as one extra digit.
- Odd formulas and values, exponents of ±10,000,000, a full or closed output, and piping the
  program's own digits and floats into `--check -`.
- The largest runs, with `--plus`: 382,972,840 places of pi (28 s, 4 GB), 999 million of e (30 s,
  8 GB) and a billion of a geometric series (3 s, 3 GB). The first 20 million of pi and e matched
  shorter runs. The rest weren't compared with anything.

### For the owner to decide
None of these gives a wrong answer, and each follows from a limit in README.md or NOTES.md.
1. **A late tail bound refuses an easy series, or makes it slow.** `--ratio '1/(n^2-10^9n+10^18)'`
   needs three terms for 20 places, but exits with 1: "this needs so many terms". So does
   `1/(2n-2000000001)`. 30 places of `(10^8-n)/10^8` take 32 s and 5.4 GB, with no warning.
2. **A float that underflows far enough gets no answer by default.** `--ratio '-30000/n' --float
   binary64` exits with 3, since the sign isn't settled. Someone testing exp's underflow has to raise
   `--max-extra-digits`, and is told that the sum "may be exactly" zero.
3. **A series that ends is never summed in closed form.** With `-d 5`, `--ratio
   '(10^9-n)/(2n+2*10^9)' --weight '3n+10^9+1'` telescopes to 2,000,000,000, but exits with 3, and
   suggests extra digits that can't help. With `5*10^9` for `10^9` it counts as endless, and is
   answered at once.
4. **An inexact sum on a boundary takes every attempt to say so.** `--ratio '(n+1)/(2n)' -d 20000000`
   exits with 3 after 40 s. One attempt takes about 8.
5. **Pi stops at 382,972,840 places,** though `--help` offers a billion. Beyond that it exits with 1
   at once, and neither the message nor README.md says how many would do.

### README.md
Two sentences under "Proved" said more than their claims, and are corrected in the next commit.
- It promised a tail bound whenever the denominator's highest part outweighs the rest of the ratio at
  term four billion. `--ratio 'n/10^30'` meets that, and is rightly refused, since it diverges. The
  claim also needs the numerator's degree to be no higher than the denominator's.
- It called it proved that a float is only given up at a boundary. The claim says only that the
  code's own test held the answer back.

## 2027-01-07, at 6fa2d26
**No bug was found in the program.** This review looked where the one above didn't.

### What was tried
- Every digit of the largest runs, against a separate program that uses GMP: 382,972,840 places of pi,
  999 million of e, and the 1.5 billion digits of `--ratio '10^90(10^7-n)/(10^45+7)' -d 1000000000`.
  Also ten million places each of ln 2, zeta(3) and the square root of 2.
- About 840 lengths up to 150 million places, most of them beside a change in the transform's size.
  Each was the start of the longest run.
- About 3,400 series against GMP, at up to a few million places and with `STET_CORES` from 1 to 8. They
  were built to strain the arithmetic: many common factors, repeating digits such as 499999499999…,
  and multiples of the two primes that check it.
- About 16,000 floats against MPFR, as a tester would ask for them: exp, expm1, log1p, sin, cos, sinh,
  atan, asin and j0 of doubles, in every mode and named format, and at up to 130,000 bits. For
  binary64, the C library's own answers went through `--check`, written in four ways.
- A processor without AVX-512, by way of valgrind, and `STET_CORES` up to 64. No digit changed.
- Pipes that don't block, a reader and a writer that stall for 45 s, signals during a run and a write,
  a limit on the file's size, a full standard error, and a 100 MB value for `--check -`.
- The report's peak and total against `time`, and the cost of `--plus` on six kinds of run, which was
  slight. Repeated and oddly written options, and pi's six nines at place 762 with few extra digits.

### For the owner to decide
These add to the list above. In the first three, the answer is true, but may not be to the question
that the user meant, and nothing warns of that.
1. **A second `--plus` replaces the first.** `pi -d 5 --plus -3 --plus 1/2` prints 3.64159, where
   someone who is adding two fractions expects 0.64159. The last one wins for the other options too.
2. **`2^2n` is read as `4n`.** So `--ratio '1/(2^2n)'` prints e^(1/4), though `1/2n` is refused as
   unclear.
3. **`--float 64` isn't binary64.** `pi --float 64 --check 3.141592653589793` says "too low, 1099.769
   ulp" of a double that's right, since it asks for 64 bits of precision. `--float 32` is the same.
   README.md does say that a number counts bits.
4. **Each attempt starts again, even if the last one's fraction was accurate enough.** This multiplies
   the cost of item 1 above. 20 places of `--ratio '1/(2n-20000001)^13'` sum ten million terms twice,
   which takes about 70 s and 5.7 GB. Two terms decide those places.
