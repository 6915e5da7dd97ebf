# Notes

## Open questions
- **What should a sum that lies exactly on a digit boundary print?** No precision tells 1.999… from
  2.000…, so adding precision would never end. For now the command gives up at a limit that the user
  can raise, prints no digits, and says which boundary the sum is close to.
- **What is "the memory a stage took"?** The system only keeps one peak for the whole process. For
  now each stage shows that peak as it ends, and the size of what the stage hands on.

## Rules that must always hold
1. Every digit that I'm shown is a true digit of the constant.
2. Asking for more digits never changes the ones I was shown before, or their sign.
3. While the error bound straddles a digit boundary, I'm shown nothing. Precision is added first.
4. If my series' tail can't be bounded, I get the reason and no digits.
5. Terms that look negligible and then grow again are never left out of my sum.
