# Notes

## Open questions
- **What should a sum that lies exactly on a digit boundary print?** No precision tells 1.999… from
  2.000…, so adding precision would never end. For now a series that ends or telescopes is summed
  exactly, if that fits in a billion digits. For any other, the command gives up at a limit that the
  user can raise, prints no digits, and says which boundary the sum is close to.
- **Should it try harder at a boundary?** `(n+1)/(2n)` and `(n+1)/(2n+2)` telescope, but exit with 3,
  since the ratio isn't factored. So does `-24000/n`, whose sum is too near to 0 for the default
  limit. Factoring the ratio (Gosper's method) would settle all but `-24000/n`.
- **Should terms that are too small to matter be skipped before the tail bound starts?** For now it
  starts where the terms are shown to shrink forever, and all before that are summed. So 100 places of
  the birthday sum `(10^8-n)/10^8` take 40 s and 5.5 GB, and `(10^9-n)/10^9` and `1/((n-10^10)^2+2)`
  are refused. A bound for each stretch of terms would sum them in moments, but needs a new proof.
- **Should a closed form be accepted however slowly its terms shrink?** For now the tail is bounded
  first, so the geometric series `9999999999/10^10` is refused.

## Rules that must always hold
1. Every digit that I'm shown is a true digit of the constant.
2. Asking for more digits never changes the ones I was shown before, or their sign.
3. While the error bound straddles a digit boundary, I'm shown nothing. Precision is added first.
4. If my series' tail can't be bounded, I get the reason and no digits.
5. Terms that look negligible and then grow again are never left out of my sum.
6. Once my sum has been found to straddle a boundary, I get its digits or I'm told of that boundary.
7. In a report, the peak never falls, and is never less than the memory held.

## Other rules
- Digits are cut toward zero. A negative sum keeps its sign even if every digit shown is 0.
- With `-d 0` there's no decimal point. Without `-d`, there are 100 places.
- A run starts with 20 extra digits, and takes four times as many after each straddle. The report
  lists the stages of every attempt, and is only printed along with digits.
- If the next attempt would pass the size limit, no smaller step is tried.
- A series that ends is summed to its end once `--max-extra-digits` is used up. If only that is too
  large, the message still suggests the option, since more extra digits may settle the sum.
- A ratio whose magnitude tends to exactly 1 is refused even if the series converges, as 1/n^2 does.
- A series is refused if its terms can't be shown to shrink by a billionth each, from some term
  among the first four billion.
- Common factors of a ratio aren't canceled, so 0/0 at any term up to the series' end is refused.
- `1/2n` and `n+1/n` are refused as unclear, and need parentheses.
- On Linux, the memory held and the peak are "unknown" if /proc/self/status can't be read.
- The report gives a fraction's size after any common factors were taken out of its parts. The limit
  of a billion digits counts them in.
