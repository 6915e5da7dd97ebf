# constants

Prints many certain digits of pi, e or a series that you describe. It bounds how many terms are
needed, merges them by halves into one exact fraction, and divides once by a Newton reciprocal.

Build it with `stet build -o constants`.

    $ ./constants pi -d 100000 > pi.txt
    stage       time  peak memory  result size  result
    bound    0.59 ms       1.9 MB          0 B  7,056 terms
    merge   11.32 ms       4.7 MB     164.8 kB  185,431 digits over 185,424
    root     2.56 ms       5.4 MB     133.4 kB  150,091 digits over 150,091
    divide   5.07 ms       5.9 MB      44.5 kB  100,020 places
    digits   0.47 ms       5.9 MB     100.0 kB  100,000 certain places
    total   20.02 ms

The digits go to standard output, and the report to standard error unless you pass `-q`. Peak memory
is the whole process's, up to the end of that stage. On four cores, a million places of pi take
0.2 s, and 100 million take 35 s and 1.4 GB.

`-d` counts places after the point. They're cut off and never rounded, so a longer answer always
begins with a shorter one.

## Your own series
The sum is of `weight(n) * term(n)` for n = 0, 1, 2 and so on. `term(0)` is `--first`, and each later
`term(n)` is `term(n - 1)` times `--ratio` at n. The first term and the weight are 1 if left out.

    $ ./constants series -q -d 30 --ratio '-1/n'                                # 1/e
    0.367879441171442321595523770161
    $ ./constants series -q -d 30 --first 3/4 --ratio '-n/(8n+4)'               # ln 2
    0.693147180559945309417232121458
    $ ./constants series -q -d 30 --first 1/64 --ratio '-n^5/(32(2n+1)^5)' \
        --weight '205n^2+250n+77'                                               # zeta(3)
    1.202056903159594285399738161511

Polynomials use whole numbers, `n`, `+ - * ^` and parentheses, up to degree 20 and coefficients of
100 digits. A ratio has one `/`, outside all parentheses. The series has to end, or its ratio has to
tend to less than 1 in magnitude.

| Exit code | Meaning |
|-|-|
| 1 | The series is refused, with the reason: its tail can't be bounded, a term divides by zero, or its fraction would pass a billion digits |
| 2 | The command line or a formula is wrong |
| 3 | The sum still straddles a digit boundary with `--max-extra-digits` (10,000) more. It may lie exactly on it |
| 4 | The digits couldn't be written |

Series that end, geometric ones and others that telescope are summed exactly, so `--ratio 1/2` prints
2.000…. To have that noticed, put a polynomial factor in the weight: `--ratio 1/2 --weight n+1`
prints 4.000…, where the same series as `--ratio '(n+1)/(2n)'` exits with 3.

## How sure the digits are
**Proved:**
- Past the term where the tail bound starts, a bound on each term is at most 0.999999999 of the one
  before, for every term whose number fits in 64 bits. So that bound never fades and then grows.
- A series is only taken to end where its ratio is zero, or if all its terms are zero.
- The test for a digit boundary passes a string of digits exactly when the error allowed in it, from
  one unit below to two above, can't change the ones that are kept.

**Checked on every run:** the quotient, by its remainder, and that enough terms were summed, from the
exact fraction. A failed check stops the program before it prints.

**Only tested:** everything else. That includes the huge-number arithmetic, the merging, the error
bounds that lead from the tail to those digits, the closed forms, reading formulas, and which series
are refused. The tests compare with plain versions, and test/reference.py checks 100,000 places of
pi, e and the square root of 2 against other methods. slow/large.sh checks 100 million of pi.

## The code
src/constant.stet runs the stages: `tail` and `summation` bound the series, `splitting` merges it,
`approximation` and `division` divide, and `digits` decides. `number` is the huge integer, in base
10^18, and `product` multiplies it by a transform modulo three primes.
