# Reviews

## 7 January 2027, at 43d078b

### Bugs
Both are words that are read as the wrong date without a warning. Giving a reading mends the letter, but nothing tells her that one is needed.

**1. "The 3d Tuesday of May" is read as Tuesday 3 May.**
- Input: start a bundle and mark it in order. Add #1 `10 May 1774`, and after it #2 `the 3d Tuesday of May 1774`.
- Right answer: the third Tuesday of May 1774 was the 17th, so #2 fits there. It should be read as that day, or she should be asked for her reading. SPEC.md says that a range includes every day consistent with the evidence, and rule 4 that only a real conflict is refused as one.
- What it did: "#1 and #2 would conflict, leaving no possible day." With the order mark off, #2 is accepted and shown with no brackets, so she can't see which day it was taken for. The bundle's covering dates are then `3 May 1774 – 10 May 1774`, which leave out the 17th, and a reply dated `Friday` is `[not before 6 May 1774]`.
- In a collection limited to 1771 to 1775, `2d Tuesday of March` is shown as `[Tue 2 Mar 1773]`, which was a first Tuesday. It should allow the second Tuesday of each of the five years.
- As a letter's Not after, `3d Tuesday of May 1774` ends its range on 3 May.

**2. "12th Night" isn't queried if the month is written too.**
- Input: a bundle with one letter, dated `12th Night, January 1774`.
- Right answer: she's asked for her reading, as she is for `12th Night, 1774`. NOTES.md says that names such as "12th Night" and "3d day" need one, and Twelfth Night is 5 or 6 January.
- What it did: it took the letter as dated in full on 12 January. The bundle's covering dates are `12 Jan 1774`, with no brackets.
- Likewise `3d day, March 1774`, which from a Quaker is any Tuesday of that month, is taken as 3 March.

### For the owner to decide
Each was tried. README.md or NOTES.md allows it, but it could hurt her.
- **Quitting can lose the only copy.** Open the sample, delete its file, and press `q`. The program exits with 0 and no warning, and the collection is gone. Should it warn her first?
- **There's no way to save under another name.** Start the program inside a folder with a relative file name, delete that folder and make it again. Changes are still refused, and she's told to keep the program open, but nothing will get the collection off the screen.
- **A stray number beside a month is always taken for the day.** The double year `January 1773,4` is taken as 4 January 1773, and `March 1774, Friday night, 11` as 11 March, both as if dated in full. A Quaker's `3d mon. 1774` (the third month) is a Monday the 3rd. Should these need her reading?
- **Respelling a place drops its mail time.** In the sample, change #1's Sent to from `London` to `London, England`. The route now takes 0 days, the 28 days are no longer shown under `t`, and the message is just "Saved."

### Tried, with no bug found
- 40,000 random outlines through `--list`, against a model written for this review. They had nested and ordered bundles, replies, cross-references, mail times, readings, limits and open sides. Every range, bundle entry and listing order agreed. Each of the 7,666 conflicts and 4,974 circles was real, and named no spare letter.
- 120 sessions of 500 random inputs on a terminal, with pastes, clicks and sizes down to 1 by 1. None panicked, and undoing everything brought back the sample each time.
- By hand: previews, a refusal that names 53 letters, a letter with 78 cross-references, a very long written date, and control characters in the file.
- Files: one cut short, one with an unknown or repeated field, one reached through a link or a pipe, and one replaced or deleted while open. Also two copies saving at once, and 25 kills during a run of saves.
- Size: 20,000 letters, flat or in 2,000 bundles nested in three ways, were listed or changed in 0.1 to 0.9 s. Dates such as `Tuesday 5 March` take about 0.5 s, and a move's preview up to three times as long as a change. Each impossible date with no year, such as `31 April` with a reading, adds 15 ms to every change.
- Not tried: a disk that fails during a save and then can't be read, and files that the user has no right to write.
