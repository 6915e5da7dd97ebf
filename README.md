# constants

This command prints many digits of pi, e or a series that you describe, and only prints those that
are certain. It's for someone who needs trustworthy values to test a numerical library. It can also
give the correctly rounded float, and check a library's answer against that.

Build it, and ask for 50 places of pi:

    $ stet build -o constants
    $ ./constants pi -q -d 50
    3.14159265358979323846264338327950288419716939937510

`-d` counts places after the point. They're cut off and never rounded, so a longer answer always
begins with a shorter one. An option that takes a value may be given only once. A second use exits
with 2, even if the value is the same.

## How it works, and the report
The command first bounds the series' *tail*, which is all the terms that it will leave out. That
tells it how many terms it needs. It merges those by halves into one exact fraction, and divides just
once, by a Newton reciprocal. Together, these stages are one *attempt*.

An attempt works out some extra digits, and knows how large its error can be. A *boundary* is a value
at which the answer would change, as it does between 1.999… and 2.000…. If the error bound straddles
one, nothing is printed, and another attempt is made with more extra digits.

The digits go to standard output. Unless you pass `-q`, a report on each stage goes to standard error.
Its times and memory differ from run to run.

    $ ./constants pi -d 100000 > pi.txt
    stage      time    held  peak memory  result size  result
    bound   0.33 ms  2.7 MB       2.7 MB          0 B  7,056 terms
    merge   3.58 ms  5.8 MB       5.8 MB     247.2 kB  185,431 digits over 185,424
    root    0.60 ms  5.8 MB       5.8 MB     200.2 kB  150,124 digits over 150,123
    divide  0.70 ms  5.8 MB       5.8 MB      66.7 kB  100,020 places
    digits  0.14 ms  5.8 MB       5.8 MB     100.0 kB  100,000 certain places
    total   5.35 ms

Only pi has the `root` stage, for the square root in its formula. `held` is the memory that the
command holds as that stage ends, as the system measures it, and the peak is the most that it has
held up to then. `held` is `unknown` where the system won't say, as on any but Linux. On Linux, both
are `unknown` if /proc/self/status can't be read.

On four cores with AVX-512, a million places of pi take 0.06 s, 20 million about a second and 210 MB,
and 100 million 7 s and 1.2 GB.

## Your own series
The sum is of `weight(n) * term(n)` for n = 0, 1, 2 and so on. `term(0)` is `--first`, and each later
`term(n)` is `term(n - 1)` times `--ratio` at n. The first term and the weight are 1 if left out.

    $ ./constants series -q -d 30 --ratio '-1/n'                                # 1/e
    0.367879441171442321595523770161
    $ ./constants series -q -d 30 --first 3/4 --ratio '-n/(8n+4)'               # ln 2
    0.693147180559945309417232121458
    $ ./constants series -q -d 30 --first 1/64 --ratio '-n^5/(32(2n+1)^5)' \
        --weight '205n^2+250n+77'                                               # zeta(3)
    1.202056903159594285399738161511

Polynomials use whole numbers, `n`, `+ - * ^` and parentheses, up to degree 20 and coefficients of
100 digits. A ratio has one `/`, outside all parentheses. Within four billion terms, the series has
to end, or start to shrink for good by at least a billionth a term.

An exponent is one whole number, which ends at its last digit and can never depend on `n`. So `10^90n`
is 10^90 times n, and `2^2n` is 4n, which makes `--ratio '1/(2^2n)'` sum to e^(1/4). A power such as
4^n belongs in the ratio, as a factor of 4: the sum of 4^n/n! is `--ratio 4/n`, and the sum of 1/4^n
is `--ratio 1/4`.

## Floats, and checking a library
`--float FORMAT` prints the true constant, rounded once to a float, in place of the digits. FORMAT is
`binary32`, `binary64` or `binary128`, with IEEE 754's subnormals and overflow, or else a count of
bits from 2 to 10,000,000, with no limit on the exponent. `--round` is `nearest` (the default, with
ties to even), `zero`, `up` or `down`. Ten million bits of pi take about a second and 50 MB.

    $ ./constants pi -q --float binary64
    0x1.921fb54442d18p+1
    $ ./constants series -q --ratio '-1000/n' --float 53                        # e^-1000
    0x1.3c4219e418954p-1443

`--check VALUE` adds a line about a library's answer. Here's Python's exp(-1), read from standard
input, and then a value that should have been rounded up:

    $ python3 -c 'import math; print(math.exp(-1).hex())' |
        ./constants series -q --ratio '-1/n' --float binary64 --check -
    0x1.78b56362cef38p-2
    correct, 0.224 ulp
    $ ./constants e -q --float binary32 --round up --check 2.7182818
    0x1.5bf0aap+1
    too low, 0.346 ulp

- VALUE is a decimal, a hexadecimal float, or `inf` or `infinity` in any mix of upper and lower case.
  It may have a sign, and its written exponent has to be within ±10,000,000. A decimal stands for its
  nearest float, whatever `--round` says. A hexadecimal one has to have its `p` exponent, and to fit
  the format exactly.
- The verdict compares VALUE with the float on the first line. Minus zero is below zero.
- `--float 64` is 64 bits of precision, where `binary64` has 53. So if FORMAT is the count 32, 64 or
  128 and VALUE is too high or too low, a line on standard error names the format that you may have
  meant, even with `-q`.
- The error is VALUE's distance from the true constant, rounded to three places with ties to even.
  An ulp is what the format's last bit is worth in the float on the first line. The error is left out
  if either float is infinite, or if the first is zero and FORMAT is a count of bits.

With `--float`, a boundary is a value at which either line would change. So `(n+1)/(2n)`, which sums
to 4, has an answer under `nearest` and none under `down`. `--max-extra-digits` counts decimal places
beyond those that the format needs for a sum near 1, so a tiny sum's leading zeros count toward it.

## Adding a fraction
`--plus FRACTION` adds a number to `pi`, `e` or a series. `-d`, `--float`, `--round` and `--check`
then apply to the total. Here's pi - 3, and then a check of a library's expm1(1), which is e - 1:

    $ ./constants pi -q -d 10 --plus -3
    0.1415926535
    $ ./constants e -q --plus -1 --float binary64 --check 1.718281828459045
    0x1.b7e151628aed3p+0
    too low, 0.651 ulp

FRACTION is written as for `--first`, as in `-3`, `22/7` or `1/2^60`, with up to 100 digits in each
part. It's 0 if left out, and it can't depend on `n` or divide by zero. It's added exactly, just
before the division, so it takes no more terms. At 100 million places of pi, it adds about 0.1 s and
nothing to the peak memory.

What's said below of a sum's boundaries then goes for the total. So `--ratio '(n+1)/(2n)' --plus 1/3`
prints 4.333…, though that series alone exits with 3.

## Exit codes and limits
| Exit code | Meaning |
|-|-|
| 1 | The series is refused, with the reason: its tail can't be bounded, a term divides by zero, or the first attempt's fraction would pass a billion digits |
| 2 | The command line, a formula, the fraction to add or the value to check is wrong |
| 3 | The sum still straddles a boundary with `--max-extra-digits` (10,000) more, or when the next attempt's fraction would pass a billion digits. It may lie exactly on it. The message gives the boundary, how close the sum is, and which limit stopped the search |
| 4 | The answer couldn't be written |
| 5 | The checked value is too high or too low. Both lines and the report are still printed |

- `-d` takes up to a billion, but the limit on the fraction comes first. With the other options left
  out, pi goes to 382,972,840 places and e to 999,999,963. Beyond that, they exit with 1.
- A series *telescopes* if its terms can be written as differences that cancel, as a geometric
  series' can. One that's seen to is summed exactly, by a closed form, so `--ratio 1/2` prints
  2.000…. That takes no terms, and goes for one that ends too, if its ratio's magnitude tends to less
  than 1. Ratios aren't factored to find more that telescope. So cancel the ratio's common factors,
  and put a polynomial factor in the weight: `--ratio 1/2 --weight n+1` prints 4.000…, where the same
  series as `--ratio '(n+1)/(2n)'` exits with 3.
- A sum that's exactly on a boundary exits with 3, unless it ends or is seen to telescope. One
  that ends is summed exactly if extra digits don't settle it, unless that fraction would pass a
  billion digits.
- A sum as tiny as that of `-24000/n` needs a higher `--max-extra-digits` to settle its sign. For
  that one, 11,000 will do.
- Every term before the tail bound starts is summed, however small. So 30 places of `(10^8-n)/10^8`
  take about 40 s and over 5 GB.
- A series that shrinks too slowly is refused, even if it has a closed form, as `9999999999/10^10`
  does.
- A series that ends after more than four billion terms is treated as endless, so `(2^32-n)/2^32` is
  refused.

## How sure the answers are
An attempt bounds the series' tail, merges runs of terms in a tree to get one fraction, and divides.
The error bound is proved for each of those stages by itself. Three gaps apply throughout:
- Passing one stage's result to the next is only tested, so there's no one proof from a series to its
  answer.
- The arithmetic on huge numbers works in floats, which the prover can't follow, so it's checked on
  every run instead. A proof marked † supposes that no wrong answer got past that check.
- The proofs are about runs that finish. That no check stops a valid run is only tested.

Proofs about terms cover those whose number fits in 64 bits.

### Proved
**Which series are accepted**
- A series that divides by zero, up to its end, is always refused. Beyond four billion terms, it's
  given another reason. A term that's said to divide by zero really does.
- Any other series gets a tail bound if it ends within four billion terms.
- It also gets one if its ratio has clearly settled below 1 by then. That means that the numerator's
  degree is no higher than the denominator's, and that at n = four billion, the denominator's highest
  power outweighs all the rest of the ratio, with a millionth to spare. A series with a tail bound may
  still be refused as too large.
- A series is only taken to end where its ratio is zero, or if all its terms are zero.

**The sum**
- Once the tail bound starts, the bound on each term is at most 0.999999999 of the one before. So it
  never fades and then grows.
- Merging two runs of terms gives the same sum as adding them one at a time. So does dividing a run by
  a common factor. †
- Each prime power that's chosen for a common factor divides every run of that length after the first
  term.
- If the tree's fraction is right, no number of further terms takes the sum outside its error bound.
  The sum of a series that has ended is exact.
- A closed form differs from each partial sum by the last term times a fixed polynomial. That this
  goes to zero as the terms shrink isn't part of the proof. But if the series ends where its ratio is
  zero, the closed form is exactly the sum of its terms.
- If a closed form is found and the tail is bounded, there's an answer after one attempt, and no terms
  are summed, whether or not the series ends. Which series have one found is only tested.

**The fraction that's added**
- Adding it leaves the total as close to its true value as the constant was, and an exact sum
  exact. † Each attempt adds it just once, before it divides.
- Adding zero leaves the constant's fraction and its error bound exactly as they were.
- It's reduced before it's used. That keeps its value, and gives equal fractions the same numerator
  and denominator.

**The digits**
- Pi's square root of 10005 is within its error bound. Pi's own bound covers the errors of that root
  and of its series, given that the series' sum is above 10^7. †
- Dropping a fraction's unneeded low digits keeps the constant within the error bound.
- A quotient that passes its check is rounded down exactly. The constant is then between one below it
  and two above, in its last place. † That's called its range here.
- The sign and the digits are true wherever the constant is in that range. They're held back exactly
  when the range straddles a boundary.
- Once an attempt has straddled a boundary, the sum is never refused. It's settled, or else given up
  with a boundary named. It's only given up at `--max-extra-digits`, or when the next attempt is
  estimated to be too large.
- A series that ends within four billion terms is never given up, unless the fraction of some or all
  of its terms is estimated to be too large.
- A number that's cut off after more places begins with the same sign and digits.
- No other digits go to standard output, and none unless the tail was bounded.

**The float, and the check**

These hold wherever the constant is in the quotient's range, or for an exact sum, at its fraction.
- The float is the constant rounded once, to the format and in the mode that were asked for. That
  covers ties, subnormals, overflow and the sign of zero.
- A finite float is never below the constant under `up`, above it under `down`, or larger in
  magnitude under `zero`. Under `nearest`, it's at most half an ulp away.
- The verdict is `correct` exactly when the value that was read is that float. Otherwise it tells
  which side of that float the value is on.
- The error is that value's distance from the constant, rounded to a thousandth of an ulp with ties
  to even. It's left out only for an infinity, or for a zero that has no ulp.
- A float is only given up at the same two limits as digits are, and a series that ends has the same
  promise. That it's really a boundary that holds the answer back is only tested.

**The huge numbers**
- A number is stored in pieces of six digits. Each is a whole number in its range, and the highest
  isn't zero.
- A number's sign, digit count and written digits are those of its value, and comparisons are exact.
- The limits on sizes are small enough that sums, short products and the tree's leaves need no value
  of 2^53 or more. That the floats are then exact is only checked.

**The report**
- The peak that's recorded for a stage is never below an earlier peak, or below what that stage or an
  earlier one held, whatever the system says.

### Checked on every run
- Each sum, multiple and product of huge numbers, and each division by a common factor, by its
  remainders modulo two primes. It's proved that none of them skips this check. A wrong answer has
  about one chance in 10^16 of passing. The transform's rounding errors aren't proved to be small, so
  a product that fails there is done again with smaller pieces.
- Each leaf that's summed in vector lanes, against the remainders of its terms, taken one at a time.
  Its columns' height is checked too.
- That each merge joins neighboring runs, and that the tree's result has all of the terms.
- That each fraction is as accurate as the next stage needs, so that enough terms were summed.
- The quotient, by its remainder.

A check that still fails stops the program before it prints.

### Only tested
- The walk over the tree, since the prover can't follow calls that cores share, and `expand`, which
  hands each stage's result to the next. That includes what `--plus` is added to, and that an exact
  sum's float is rounded from the total.
- The code that finds remainders, and the code that finds the primes and multiplies their powers.
- That no check fails on a valid series: the count of terms, Newton's reciprocal and the transform.
- The estimate that a fraction would pass a billion digits.
- That the constant which is computed is the one that you named, and that its digits get printed.
- Reading the FRACTION of `--plus`, and that it's 0 if left out. So it's tested from end to end, and
  proved only in the steps above, that `--plus 0` or another way of writing a fraction changes nothing.
- That the formulas for pi and e are the right ones, reading formulas, the reason that's given for an
  unbounded tail, the exit codes, and the boundary and closeness that code 3 names.
- Reading FORMAT and VALUE, the named formats' limits, and writing a float, a verdict and an error
  as text.
- That nothing but a boundary holds a float or its error back, and that a closed form settles them.
- That the report's figures are the system's own, and writing them out.

The tests compare with plain versions, and feed wrong answers to the checks of remainders.
test/reference.py checks 100,000 places of pi, e and the square root of 2, and 40,000 of ln 2 and
zeta(3), against other methods. test/long.sh and slow/millions.sh check up to 20 million against an
earlier version that multiplied exactly, and slow/large.sh checks 100 million of pi.
slow/limits.sh runs pi and e to their limits, and only compares their start with a shorter run.
test/floats.py compares 600 floats, verdicts and errors with Python's fractions, 200 of them with
`--plus`, and checks ten million bits of the square root of 2. Totals' digits are compared with
Python's too, up to a million places.

## The code
src/search.stet runs the stages:
- `tail` and `summation` bound the series, and `ratio_bound` its last term.
- `splitting` walks the tree. `batch` sums its leaves in vector lanes, and `leaf_check` checks them.
  `merging` joins two runs, and `reduction` divides runs exactly by the factor that `common_factors`
  finds.
- `approximation` adds the fraction of `--plus`. It and `division` divide, and `digits` decides.
- For a `float`, `finding` decides instead. `interval` turns the error bound into two `rational`
  ends, `rounding` rounds them, and `check` judges the value that `literal` reads.

`number` is the huge integer, made of `pieces` in base 10^6. `product` multiplies it by the Fourier
`transform`, and checks the answer by its `residue`.

`exact`, `fraction`, `numerals`, `divisors` and `runs` only define words for claims, and `arithmetic`
says what † supposes. The longer lemmas are in src/proofs/.
