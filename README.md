# constants

Prints many certain digits of pi, e or a series that you describe. It bounds how many terms are
needed, merges them by halves into one exact fraction, and divides once by a Newton reciprocal.

Build it with `stet build -o constants`.

    $ ./constants pi -d 100000 > pi.txt
    stage      time  peak memory  result size  result
    bound   0.56 ms       2.2 MB          0 B  7,056 terms
    merge   5.26 ms       4.9 MB     247.2 kB  185,431 digits over 185,424
    root    0.73 ms       5.1 MB     200.2 kB  150,124 digits over 150,123
    divide  0.98 ms       5.1 MB      66.7 kB  100,020 places
    digits  0.16 ms       5.1 MB     100.0 kB  100,000 certain places
    total   7.69 ms

The digits go to standard output, and the report to standard error unless you pass `-q`. Peak memory
is the whole process's, up to the end of that stage. On four cores with AVX-512, a million places of
pi take 0.06 s, 20 million about a second and 210 MB, and 100 million 7 s and 1.2 GB.

`-d` counts places after the point. They're cut off and never rounded, so a longer answer always
begins with a shorter one.

## Your own series
The sum is of `weight(n) * term(n)` for n = 0, 1, 2 and so on. `term(0)` is `--first`, and each later
`term(n)` is `term(n - 1)` times `--ratio` at n. The first term and the weight are 1 if left out.

    $ ./constants series -q -d 30 --ratio '-1/n'                                # 1/e
    0.367879441171442321595523770161
    $ ./constants series -q -d 30 --first 3/4 --ratio '-n/(8n+4)'               # ln 2
    0.693147180559945309417232121458
    $ ./constants series -q -d 30 --first 1/64 --ratio '-n^5/(32(2n+1)^5)' \
        --weight '205n^2+250n+77'                                               # zeta(3)
    1.202056903159594285399738161511

Polynomials use whole numbers, `n`, `+ - * ^` and parentheses, up to degree 20 and coefficients of
100 digits. A ratio has one `/`, outside all parentheses. The series has to end, or its ratio has to
tend to less than 1 in magnitude.

| Exit code | Meaning |
|-|-|
| 1 | The series is refused, with the reason: its tail can't be bounded, a term divides by zero, or its fraction would pass a billion digits |
| 2 | The command line or a formula is wrong |
| 3 | The sum still straddles a digit boundary with `--max-extra-digits` (10,000) more. It may lie exactly on it |
| 4 | The digits couldn't be written |

Series that end, geometric ones and others that telescope are summed exactly, so `--ratio 1/2` prints
2.000…. To have that noticed, put a polynomial factor in the weight: `--ratio 1/2 --weight n+1`
prints 4.000…, where the same series as `--ratio '(n+1)/(2n)'` exits with 3.

## How sure the digits are
**Proved:**
- Past the term where the tail bound starts, a bound on each term is at most 0.999999999 of the one
  before, for every term whose number fits in 64 bits. So that bound never fades and then grows.
- A series is only taken to end where its ratio is zero, or if all its terms are zero.
- The test for a digit boundary passes a string of digits exactly when the error allowed in it, from
  one unit below to two above, can't change the ones that are kept.

**Checked on every run:**
- Each product that goes through a transform, and each division by a common factor, by its remainders
  modulo two primes. The transform works in floats, and its rounding errors aren't proved to be small.
  A wrong product has about one chance in 10^16 of passing, and one that fails is done again with
  smaller pieces.
- The quotient, by its remainder.
- That enough terms were summed, from the sizes of the exact partial fractions.

A check that still fails stops the program before it prints.

**Only tested:** everything else. That includes the rest of the huge-number arithmetic, the merging,
the error bounds that lead from the tail to those digits, the closed forms, reading formulas, and
which series are refused. The tests compare with plain versions. test/reference.py checks 100,000
places of pi, e and the square root of 2, and 40,000 of ln 2 and zeta(3), against other methods.
test/long.sh and slow/millions.sh check up to 20 million against an earlier version that multiplied
exactly, and slow/large.sh checks 100 million of pi.

## The code
src/constant.stet runs the stages:
- `tail` and `summation` bound the series.
- `splitting` walks the tree. `batch` sums its leaves in vector lanes, `merging` joins two runs, and
  `reduction` divides runs exactly by the factor that `common_factors` finds.
- `approximation` and `division` divide, and `digits` decides.

`number` is the huge integer, made of `pieces` in base 10^6. `product` multiplies it by the Fourier
`transform`, and checks the answer by its `residue`.
