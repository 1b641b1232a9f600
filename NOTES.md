# Notes

## Open questions
- **Does "orders the bundles" mean the letters in a bundle, or one bundle against another?** Both are allowed. A bundle can be marked as in order, and may hold bundles as well as letters.
- **Does a reply share its bundle's order?** We assume not. A reply follows the letter that it answers, but may be later than the next letter in the bundle. So a letter can't be both a reply and a step in a bundle's order.
- **Are any of the letters dated in the Old Style?** Dates and weekdays are taken as Gregorian, with the year beginning on 1 January.

## Rules that must always hold
1. A date written on a letter is never altered. Only the archivist's own correction of that letter changes it.
2. An inferred date is always in square brackets, and a written one never is.
3. The range shown for a letter includes every day that's consistent with the evidence.
4. A change that leaves any letter without a possible day is refused, and the conflicting letters are named. No other change is refused as a conflict.
5. A reply is never dated before the letter that it answers could have arrived.
6. No work is lost: what the screen shows is what the file holds.
