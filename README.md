# constants

This command prints many digits of pi, e or a series that you describe, and only prints those that
are certain. It's for someone who needs trustworthy values to test a numerical library. It can also
give the correctly rounded float, and check a library's answer against that.

Build it, and ask for 50 places of pi:

    $ stet build -o constants
    $ ./constants pi -q -d 50
    3.14159265358979323846264338327950288419716939937510

`-d` counts places after the point. They're cut off and never rounded, so a longer answer always
begins with a shorter one. An option that takes a value may be given only once. A second use exits
with 2, even if the value is the same.

## How it works, and the report
The command first bounds the series' *tail*, which is all the terms that it will leave out. That
tells it how many terms it needs. It merges those by halves into one exact fraction, and divides
just once, by a Newton reciprocal. Together, these stages are one *attempt*.

An attempt works out some extra digits, and knows how large its error can be. A *boundary* is a
value at which the answer would change, as it does between 1.999… and 2.000…. If the error bound
straddles one, nothing is printed, and another attempt is made with more extra digits.

The digits go to standard output. Unless you pass `-q`, a report on each stage goes to standard
error. Its times and memory differ from run to run.

    $ ./constants pi -d 100000 > pi.txt
    stage      time    held  peak memory  result size  result
    bound   0.33 ms  2.7 MB       2.7 MB          0 B  7,056 terms
    merge   3.58 ms  5.8 MB       5.8 MB     247.2 kB  185,431 digits over 185,424
    root    0.60 ms  5.8 MB       5.8 MB     200.2 kB  150,124 digits over 150,123
    divide  0.70 ms  5.8 MB       5.8 MB      66.7 kB  100,020 places
    digits  0.14 ms  5.8 MB       5.8 MB     100.0 kB  100,000 certain places
    total   5.35 ms

Only pi has the `root` stage, for the square root in its formula. `held` is the memory that the
command holds as that stage ends, as the system measures it, and the peak is the most that it has
held up to then. `held` is `unknown` where the system won't say, as on any but Linux. On Linux, both
are `unknown` if /proc/self/status can't be read.

On four cores with AVX-512, a million places of pi take 0.06 s, 20 million about a second and 210
MB, and 100 million 7 s and 1.2 GB.

## Your own series
The sum is of `weight(n) * term(n)` for n = 0, 1, 2 and so on. `term(0)` is `--first`, and each later
`term(n)` is `term(n - 1)` times `--ratio` at n. The first term and the weight are 1 if left out.

    $ ./constants series -q -d 30 --ratio '-1/n'                                # 1/e
    0.367879441171442321595523770161
    $ ./constants series -q -d 30 --first 3/4 --ratio '-n/(8n+4)'               # ln 2
    0.693147180559945309417232121458
    $ ./constants series -q -d 30 --first 1/64 --ratio '-n^5/(32(2n+1)^5)' \
        --weight '205n^2+250n+77'                                               # zeta(3)
    1.202056903159594285399738161511

Polynomials use whole numbers, `n`, `+ - * ^` and parentheses, up to degree 20 and coefficients of
100 digits. A ratio has one `/`, outside all parentheses. Within four billion terms, the series has
to end, or start to shrink for good by at least a billionth a term.

An exponent is one whole number, which ends at its last digit and can never depend on `n`. So `10^90n`
is 10^90 times n, and `2^2n` is 4n, which makes `--ratio '1/(2^2n)'` sum to e^(1/4). A power such as
4^n belongs in the ratio, as a factor of 4: the sum of 4^n/n! is `--ratio 4/n`, and the sum of 1/4^n
is `--ratio 1/4`.

## Floats, and checking a library
`--float FORMAT` prints the true constant, rounded once to a float, in place of the digits. FORMAT is
`binary32`, `binary64` or `binary128`, with IEEE 754's subnormals and overflow, or else a count of
bits from 2 to 10,000,000, with no limit on the exponent. `--round` is `nearest` (the default, with
ties to even), `zero`, `up` or `down`. Ten million bits of pi take about a second and 50 MB.

    $ ./constants pi -q --float binary64
    0x1.921fb54442d18p+1
    $ ./constants series -q --ratio '-1000/n' --float 53                        # e^-1000
    0x1.3c4219e418954p-1443

`--check VALUE` adds a line about a library's answer. Here's Python's exp(-1), read from standard
input, and then a value that should have been rounded up:

    $ python3 -c 'import math; print(math.exp(-1).hex())' |
        ./constants series -q --ratio '-1/n' --float binary64 --check -
    0x1.78b56362cef38p-2
    correct, 0.224 ulp
    $ ./constants e -q --float binary32 --round up --check 2.7182818
    0x1.5bf0aap+1
    too low, 0.346 ulp

- VALUE is a decimal, a hexadecimal float, or `inf` or `infinity` in any mix of upper and lower case.
  It may have a sign, and its written exponent has to be within ±10,000,000. A decimal stands for its
  nearest float, whatever `--round` says. A hexadecimal one has to have its `p` exponent, and to fit
  the format exactly.
- The verdict compares VALUE with the float on the first line. Minus zero is below zero.
- `--float 64` is 64 bits of precision, where `binary64` has 53. So if FORMAT is the count 32, 64 or
  128 and VALUE is too high or too low, a line on standard error names the format that you may have
  meant, even with `-q`.
- The error is VALUE's distance from the true constant, rounded to three places with ties to even.
  An ulp is what the format's last bit is worth in the float on the first line. The error is left out
  if either float is infinite, or if the first is zero and FORMAT is a count of bits.

With `--float`, a boundary is a value at which either line would change. So `(n+1)/(2n)`, which sums
to 4, has an answer under `nearest` and none under `down`. `--max-extra-digits` counts decimal places
beyond those that the format needs for a sum near 1, so a tiny sum's leading zeros count toward it.

## Adding a fraction
`--plus FRACTION` adds a number to `pi`, `e` or a series. `-d`, `--float`, `--round` and `--check`
then apply to the total. Here's pi - 3, and then a check of a library's expm1(1), which is e - 1:

    $ ./constants pi -q -d 10 --plus -3
    0.1415926535
    $ ./constants e -q --plus -1 --float binary64 --check 1.718281828459045
    0x1.b7e151628aed3p+0
    too low, 0.651 ulp

FRACTION is written as for `--first`, as in `-3`, `22/7` or `1/2^60`, with up to 100 digits in each
part. It's 0 if left out, and it can't depend on `n` or divide by zero. It's added exactly, just
before the division, so it takes no more terms. At 100 million places of pi, it adds about 0.1 s and
nothing to the peak memory.

What's said below of a sum's boundaries then goes for the total. So `--ratio '(n+1)/(2n)' --plus 1/3`
prints 4.333…, though that series alone exits with 3.

## Exit codes and limits
| Exit code | Meaning |
|-|-|
| 1 | The series is refused, with the reason: its tail can't be bounded, a term divides by zero, or the first attempt's fraction would pass a billion digits |
| 2 | The command line, a formula, the fraction to add or the value to check is wrong |
| 3 | The sum still straddles a boundary with `--max-extra-digits` (10,000) more, or when the next attempt's fraction would pass a billion digits. It may lie exactly on it. The message gives the boundary, how close the sum is, and which limit stopped the search |
| 4 | The answer couldn't be written |
| 5 | The checked value is too high or too low. Both lines and the report are still printed |

- `-d` takes up to a billion, but the limit on the fraction comes first. With the other options left
  out, pi goes to 382,972,840 places and e to 999,999,963. Beyond that, they exit with 1.
- A series *telescopes* if its terms can be written as differences that cancel, as a geometric
  series' can. One that's seen to is summed exactly, by a closed form, so `--ratio 1/2` prints
  2.000…. That takes no terms, and goes for one that ends too, if its ratio's magnitude tends to less
  than 1. Ratios aren't factored to find more that telescope. So cancel the ratio's common factors,
  and put a polynomial factor in the weight: `--ratio 1/2 --weight n+1` prints 4.000…, where the same
  series as `--ratio '(n+1)/(2n)'` exits with 3.
- A sum that's exactly on a boundary exits with 3, unless it ends or is seen to telescope. One
  that ends is summed exactly if extra digits don't settle it, unless that fraction would pass a
  billion digits.
- A sum as tiny as that of `-24000/n` needs a higher `--max-extra-digits` to settle its sign. For
  that one, 11,000 will do.
- Every term before the tail bound starts is summed, however small. So 30 places of `(10^8-n)/10^8`
  take about 40 s and over 5 GB.
- A series that shrinks too slowly is refused, even if it has a closed form, as `9999999999/10^10`
  does.
- A series that ends after more than four billion terms is treated as endless, so `(2^32-n)/2^32` is
  refused.

## How sure the answers are
You can rely on the command to print nothing rather than guess. It's proved that the digits, float,
verdict and error that it gives are true wherever the constant is within the error bound, and that
there are none unless the tail was bounded. The error bound is proved for each stage by itself.

That leaves three gaps, which apply to all that follows:
- Passing one stage's result to the next is only tested, so there's no one proof from a series to
  its answer.
- The arithmetic on huge numbers works in floats, which the prover can't follow, so it's checked
  every time instead. A proof marked † supposes that no wrong answer got past that check.
- The proofs are about commands that finish, and terms whose number fits in 64 bits. That no check
  stops a valid command is only tested.

### Proved
- **Digits.** They're held back exactly when the error bound straddles a boundary, and no others go
  to standard output. More places begin with the same sign and digits.
- **Floats.** A float is the constant rounded once as you asked, including ties, subnormals,
  overflow and the sign of zero. A finite one is never on the wrong side under `up`, `down` or
  `zero`, or over half an ulp away under `nearest`.
- **Checking a value.** The verdict is `correct` exactly when the value that was read is that float,
  and otherwise tells which side it's on. The error is its distance from the constant, rounded to a
  thousandth of an ulp, and is only left out for an infinity or a zero that has no ulp.
- **Giving up.** After a straddle, you get an answer or a named boundary, and never a refusal. The
  search only stops at `--max-extra-digits`, or when the next attempt is estimated to be too large.
  Only such an estimate can stop it for a series that ends within four billion terms.
- **Refusals.** A series that divides by zero, up to its end, is always refused, though with another
  reason beyond four billion terms. A term that's said to divide by zero really does. Any other
  series gets a tail bound if it ends by term four billion, or if its ratio has clearly settled
  below 1 there. That means that the numerator's degree is no higher than the denominator's, whose
  highest power outweighs all the rest of the ratio with a millionth to spare. It may still be
  refused as too large.
- **The tail.** Once the tail bound starts, each term's bound is at most 0.999999999 of the one
  before, so it never fades and then grows. If the merged fraction is right, no further terms take
  the sum outside its error bound. A series is only taken to end where its ratio is zero, or if all
  its terms are zero, and the sum of all its terms is then exact.
- **Closed forms.** If one is found and the tail is bounded, one attempt gives the answer, with no
  terms summed. It's exactly the sum of a series that ends at a zero ratio. Otherwise it differs
  from each partial sum by the last term times a fixed polynomial, but that this goes to zero isn't
  proved.
- **The stages.** Merging gives the same sum as adding the terms one at a time, and taking out a
  common factor keeps it. † Each prime power that's chosen for that factor really is common. Pi's
  bound covers the errors of its square root and its series, given that the series' sum is above
  10^7. † Dropping unneeded digits keeps the error bound. A quotient that passes its check is rounded
  down exactly, and the constant is between one below it and two above, in its last place. †
- **`--plus`.** Each attempt adds the fraction once, before it divides. That keeps the error bound,
  and keeps an exact sum exact. † Adding zero changes nothing, and equal fractions are reduced to
  the same numerator and denominator.
- **Huge numbers.** Their signs, digits and comparisons are exact. Their sums and short products
  need no value of 2^53 or more, but that the floats are then exact is only checked.
- **The report.** The peak that's recorded never falls, and is never below what any stage so far
  held.

### Checked every time
If one of these checks fails for good, the command stops before it prints.
- Each sum and product of huge numbers, and each division by a common factor, is checked by its
  remainders modulo two primes. It's proved that none skips this. A wrong answer has about one
  chance in 10^16 of passing. Long products' rounding errors aren't proved to be small, so one that
  fails is done again more carefully.
- The first, short sums of terms are checked against remainders that are found a term at a time.
- It's checked that the merges take every term once, and that each fraction is as accurate as the
  next stage needs. The quotient is checked by its remainder.

### Only tested
- Tests show that the constant is the one that you named, that the formulas for pi and e are right,
  and that the answer gets printed.
- They cover the code that links the stages and shares the merges among cores. That includes what
  `--plus` is added to, and that an exact sum's float is rounded from the total. So from end to end,
  it's only tested that `--plus 0`, or another way of writing a fraction, changes nothing.
- They cover reading formulas and options, the named formats' limits, writing floats, verdicts,
  errors and the report, and that the report's figures are the system's own. They also cover the
  exit codes, the reason given for an unbounded tail, and the boundary and closeness that code 3
  names.
- They show which series have a closed form found, that a closed form settles a float, and that
  nothing but a boundary holds a float or its error back.
- They cover the estimate that a fraction is too large, finding remainders, and finding primes and
  multiplying their powers. They also show that the count of terms, Newton's reciprocal and long
  products pass their checks on valid series.

The tests compare with plain versions, and feed wrong answers to the checks of remainders. Scripts
compare 100,000 places of pi, e and the square root of 2, and 40,000 of ln 2 and zeta(3), with other
methods. They compare 600 floats, verdicts and errors with Python's fractions, and totals of up to a
million places, and check ten million bits of the square root of 2. Up to 20 million places are
compared with an earlier version that multiplied exactly, and slow/large.sh checks 100 million of
pi. slow/limits.sh runs pi and e to their limits, but only compares their start with a shorter run.

## The code
`stet prove --thorough` proves the claims, and `stet test --thorough --scripts` runs the tests and
the scripts in test/. The scripts in slow/ are run by hand. The modules are in src/:
- `main` reads the options into a `constant` and a `goal`, and `formula` reads the parts of a
  `series`.
- `search` makes one `attempt` after another, until the answer is certain. `stages` measures each
  stage of an attempt, and `report` words what it found.
- `tail` bounds the series or gives a `refusal`, by way of `polynomial` and `roots`. `telescoping`
  looks for a closed form. Otherwise `summation` counts the terms, and `ratio_bound` bounds the last
  one.
- `splitting` merges the terms in a tree. Each node is a *run* of neighboring terms, and the
  shortest runs are its *leaves*. `batch` sums 32 leaves at once, one in each *lane* of a vector,
  and `leaf_check` checks them. `merging` joins two runs, and `reduction` divides runs exactly by
  the factor that `common_factors` finds.
- `pi` makes pi from its series' sum. `approximation` adds the fraction of `--plus`. It and
  `division` divide, and `digits` decides whether the digits are certain.
- For a `float`, `finding` decides instead. `interval` turns the error bound into two `rational`
  ends, `rounding` rounds them, and `check` judges the value that `literal` reads.
- `number` is the huge integer, made of `pieces` in base 10^6. `product` multiplies it by the
  Fourier `transform`, and checks the answer by its `residue`.

`exact`, `fraction`, `numerals`, `divisors` and `runs` only define words for claims, and
`arithmetic` says what † supposes. Each module's lemmas are in src/proofs/, under its name, and
`polynomial` has more in `taylor` there. A proof function only stays beside the code if it's a
promise to users.
