# Notes

## Open questions
Should an endless series that telescopes be summed even if its tail can't be bounded? Rule 14, read by
itself, would give `--ratio 9999999999/10^10` its exact sum, but rule 4 refuses it. Rule 4 is kept, as
examples.jsonl asks. So a series that shrinks too slowly or too late gets its closed form only if it
ends within four billion terms.

## Rules that must always hold
1. Without `--float`, every digit that I'm shown is a true digit of the constant.
2. Asking for more digits never changes the ones I was shown before, or their sign.
3. While the error bound straddles a boundary, I'm shown nothing. Precision is added first.
4. If my series' tail can't be bounded, I get the reason and no digits.
5. Terms that look negligible and then grow again are never left out of my sum.
6. Once my sum has been found to straddle a boundary, I get my answer or I'm told of that boundary.
7. In a report, the peak never falls, and is never less than the memory held.
8. A float that I'm shown is the true constant, rounded once as I asked.
9. I'm told `correct` exactly when my value is that float.
10. An error in ulps is the true error, rounded to three places.
11. With `--plus 0`, I get the same answer as without it.
12. Two ways of writing the same fraction for `--plus` give me the same answer.
13. No value that I give on the command line is silently replaced by another.
14. If my series' ratio tends to a magnitude below 1 and it's seen to telescope, I get its exact sum
    whether or not it ends, unless it divides by zero or rule 4 refuses it.

With `--plus`, "the constant" and "my sum" in these rules mean the total.

## Other rules
- Digits are cut toward zero. A negative sum keeps its sign even if every digit shown is 0.
- With `-d 0` there's no decimal point. Without `-d`, there are 100 places.
- A run starts with 20 extra digits, and takes four times as many after each straddle. The report
  lists the stages of every attempt, and is only printed along with an answer.
- If the next attempt would pass the size limit, no smaller step is tried.
- A series that ends, and isn't seen to telescope, is summed to its end once `--max-extra-digits` is
  used up. If only that is too large, the message still suggests the option, since more extra digits
  may settle the sum.
- A ratio whose magnitude tends to exactly 1 is refused even if the series converges, as 1/n^2 does.
- A series is refused if its terms can't be shown to shrink by a billionth each, from some term
  among the first four billion.
- Common factors of a ratio aren't canceled, so 0/0 at any term up to the series' end is refused.
- `1/2n` and `n+1/n` are refused as unclear, and need parentheses.
- On Linux, the memory held and the peak are "unknown" if /proc/self/status can't be read.
- The report gives a fraction's size after any common factors were taken out of its parts. The limit
  of a billion digits counts them in.
- With `--float`, only a value at which either line would change holds an answer back. Zero is always
  one, since the sign changes there, and it's named `0x0p+0`.
- If the error bound covers several boundaries, the message names zero if that's among them, and
  otherwise the one nearest to zero. A boundary of the error has four places, as in `0.0625 ulp`.
- The places that a format needs are its bits times 0.30103, rounded up: 8, 16 and 35 for the named
  ones. The error's three places count toward `--max-extra-digits`.
- A VALUE may have digits on just one side of its point, and `E` for `e`. `-0` and `-0.0` are minus
  zero. A decimal that overflows the format stands for `inf` or `-inf`.
- If `--check -` can't read standard input, the exit code is 2.
- A hexadecimal VALUE with no `p` is told that its exponent is missing, even if it wouldn't fit the
  format either. One that stops at its `p`, as `0x1p` does, is malformed like any other.
- With `--plus`, the boundaries are the total's, and code 3's message calls the total "the sum". An
  exact sum stays exact, so its total is settled even on a boundary.
- `--plus` adds no terms to an attempt. But a total that's near a boundary, as it is near zero when
  the fraction cancels most of the constant, takes further attempts like any other sum.
- The report counts the addition's time in `divide`, and gives the fractions' sizes before it.
- A zero denominator exits with 2 in `--plus`, and with 1 in `--first`, where it's the series' term 0.
- `-q` may be repeated, since it takes no value. A repeated option is named by its long name, and is
  refused even if `--help` follows.
- The hint of a named format comes after the report. It goes by the count, so `--float 064` gets it
  too. It's left out if the verdict couldn't be written.
