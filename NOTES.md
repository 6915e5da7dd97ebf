# Notes

## Rules that must always hold
1. Without `--float`, every digit that I'm shown is a true digit of the constant. So asking for more
   digits never changes the ones I was shown before, or their sign.
2. While the error bound straddles a boundary, I'm shown nothing, and precision is added. From then
   on, I either get my answer or I'm told of that boundary.
3. If my series' tail can't be bounded, I get the reason and no digits, even if it telescopes.
4. Terms that look negligible and then grow again are never left out of my sum.
5. If my series' ratio tends to a magnitude below 1 and it's seen to telescope, I get its exact sum
   whether or not it ends, unless it divides by zero or rule 3 refuses it.
6. A float that I'm shown is the true constant, rounded once as I asked.
7. I'm told `correct` exactly when my value is that float.
8. An error in ulps is the true error, rounded to three places.
9. Only the value of `--plus` matters, and not how I write it. Leaving it out is the same as 0.
10. No value that I give on the command line is silently replaced by another.
11. In a report, the peak never falls, and is never less than the memory held.

With `--plus`, "the constant" and "my sum" in these rules mean the total.

## Other rules
**The command line**
- `1/2n` and `n+1/n` are refused as unclear, and need parentheses.
- A zero denominator exits with 2 in `--plus`, and with 1 in `--first`, where it's the series' term 0.
- A repeated option is named by its long name, and is refused even if `--help` follows.

**Series**
- A ratio whose magnitude tends to exactly 1 is refused even if the series converges, as 1/n^2 does.
- Common factors of a ratio aren't canceled, so 0/0 at any term up to the series' end is refused.

**Digits**
- Digits are cut toward zero. A negative sum keeps its sign even if every digit shown is 0.
- With `-d 0` there's no decimal point. Without `-d`, there are 100 places.

**Boundaries**
- A run starts with 20 extra digits, and takes four times as many after each straddle. If the next
  attempt would pass the size limit, no smaller step is tried.
- If a series that ends is too large to sum to its end, code 3's message still suggests
  `--max-extra-digits`, since more extra digits may settle the sum.
- With `--plus`, code 3's message calls the total "the sum".
- With `--float`, zero is always a boundary, since the sign changes there, and it's named `0x0p+0`.
- If the error bound covers several boundaries, the message names zero if that's among them, and
  otherwise the one nearest to zero. A boundary of the error has four places, as in `0.0625 ulp`.
- The places that a format needs are its bits times 0.30103, rounded up: 8, 16 and 35 for the named
  ones. The error's three places count toward `--max-extra-digits`.

**Checking a value**
- A VALUE may have digits on just one side of its point, and `E` for `e`. `-0` and `-0.0` are minus
  zero. A decimal that overflows the format stands for `inf` or `-inf`.
- A hexadecimal VALUE with no `p` is told that its exponent is missing, even if it wouldn't fit the
  format either. One that stops at its `p`, as `0x1p` does, is malformed like any other.
- If `--check -` can't read standard input, the exit code is 2.
- The hint of a named format comes after the report. It goes by the count, so `--float 064` gets it
  too. It's left out if the verdict couldn't be written.

**The report**
- It lists the stages of every attempt, and is only printed along with an answer.
- It gives a fraction's size after any common factors were taken out of its parts. The limit of a
  billion digits counts them in.
- It counts the time that `--plus` takes in `divide`, and gives the fractions' sizes before the
  addition.
