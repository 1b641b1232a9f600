# Reviews

## 7 January 2027, at 43d078b

### Bugs
Both are words that are read as the wrong date without a warning. Giving a reading mends the letter, but nothing tells her that one is needed.

**1. "The 3d Tuesday of May" is read as Tuesday 3 May.**
- Input: start a bundle and mark it in order. Add #1 `10 May 1774`, and after it #2 `the 3d Tuesday of May 1774`.
- Right answer: the third Tuesday of May 1774 was the 17th, so #2 fits there. It should be read as that day, or she should be asked for her reading. SPEC.md says that a range includes every day consistent with the evidence, and rule 4 that only a real conflict is refused as one.
- What it did: "#1 and #2 would conflict, leaving no possible day." With the order mark off, #2 is accepted and shown with no brackets, so she can't see which day it was taken for. The bundle's covering dates are then `3 May 1774 – 10 May 1774`, which leave out the 17th, and a reply dated `Friday` is `[not before 6 May 1774]`.
- In a collection limited to 1771 to 1775, `2d Tuesday of March` is shown as `[Tue 2 Mar 1773]`, which was a first Tuesday. It should allow the second Tuesday of each of the five years.
- As a letter's Not after, `3d Tuesday of May 1774` ends its range on 3 May.

**2. "12th Night" isn't queried if the month is written too.**
- Input: a bundle with one letter, dated `12th Night, January 1774`.
- Right answer: she's asked for her reading, as she is for `12th Night, 1774`. NOTES.md says that names such as "12th Night" and "3d day" need one, and Twelfth Night is 5 or 6 January.
- What it did: it took the letter as dated in full on 12 January. The bundle's covering dates are `12 Jan 1774`, with no brackets.
- Likewise `3d day, March 1774`, which from a Quaker is any Tuesday of that month, is taken as 3 March.

### For the owner to decide
Each was tried. README.md or NOTES.md allows it, but it could hurt her.
- **Quitting can lose the only copy.** Open the sample, delete its file, and press `q`. The program exits with 0 and no warning, and the collection is gone. Should it warn her first?
- **There's no way to save under another name.** Start the program inside a folder with a relative file name, delete that folder and make it again. Changes are still refused, and she's told to keep the program open, but nothing will get the collection off the screen.
- **A stray number beside a month is always taken for the day.** The double year `January 1773,4` is taken as 4 January 1773, and `March 1774, Friday night, 11` as 11 March, both as if dated in full. A Quaker's `3d mon. 1774` (the third month) is a Monday the 3rd. Should these need her reading?
- **Respelling a place drops its mail time.** In the sample, change #1's Sent to from `London` to `London, England`. The route now takes 0 days, the 28 days are no longer shown under `t`, and the message is just "Saved."

### Tried, with no bug found
- 40,000 random outlines through `--list`, against a model written for this review. They had nested and ordered bundles, replies, cross-references, mail times, readings, limits and open sides. Every range, bundle entry and listing order agreed. Each of the 7,666 conflicts and 4,974 circles was real, and named no spare letter.
- 120 sessions of 500 random inputs on a terminal, with pastes, clicks and sizes down to 1 by 1. None panicked, and undoing everything brought back the sample each time.
- By hand: previews, a refusal that names 53 letters, a letter with 78 cross-references, a very long written date, and control characters in the file.
- Files: one cut short, one with an unknown or repeated field, one reached through a link or a pipe, and one replaced or deleted while open. Also two copies saving at once, and 25 kills during a run of saves.
- Size: 20,000 letters, flat or in 2,000 bundles nested in three ways, were listed or changed in 0.1 to 0.9 s. Dates such as `Tuesday 5 March` take about 0.5 s, and a move's preview up to three times as long as a change. Each impossible date with no year, such as `31 April` with a reading, adds 15 ms to every change.
- Not tried: a disk that fails during a save and then can't be read, and files that the user has no right to write.

## 7 January 2027, second review, at baf2206

This one looked where the first didn't. The code is the same, so the two bugs above are still open.

### Bugs
One, which is minor: it takes a failing disk, and nothing is lost.

**1. After a save that's in doubt, trying again as she's told to is refused, and she's advised to quit.**
- Input: open the sample and press `o`. Have the sync of the folder fail, after the new file is in place, and the file be unreadable just then. I used `strace -f -P FOLDER -e inject=fsync:error=EIO:delay_enter=1500000:when=1`, with `chmod 200` during the delay, on a process that can't override permissions. She's rightly told that the file may have the change, and "Keep the program open… Try again when the file can be read." Make it readable, and press `o` again.
- Right answer: the change is made and shown, since the file holds exactly that change and nothing else has written it. NOTES.md says that the only time she's advised to quit is when something else has written the file.
- What it did: "Not done, since it couldn't be saved… it has changed since it was read. Quit and open the file again." Another change was refused in the same way, and the screen still showed the bundle as in order, though the file didn't. Opening the file again has the change.
- A test in view.tests expects that advice when her next change is a different one. It doesn't try the same one.

### For the owner to decide
Each was tried. README.md and NOTES.md allow it or don't say, but it could hurt her.
- **She's advised to quit when the file has been ruined.** With the sample open, run `letters papers.json --list > papers.json`, which empties the file, and press `o`. She's told first to "Quit and open the file again", and only then how to keep what's shown. If she quits, the file won't open and the collection is gone. Should the advice depend on whether the file can still be opened?
- **Opening a letter and pressing Enter ends redo.** Press End, `o`, `u`, `e`, Enter, `U`: "There's nothing to redo." A form that's saved unaltered counts as a change. So if she undoes an hour's work to look at something, Enter twice loses that hour, with no warning.
- **Old Style dates are taken as Gregorian without a word.** In a collection limited to 1702 to 1710, `Tuesday 5 March`, written in 1705/6, is shown as `[Tue 5 Mar 1709]`. README.md's cure, a reading, can't give an Old Style `March` with no year, since that's 12 March to 11 April and a reading has only one month. Should a collection be able to say that it's Old Style?
- **A long bundle name hides a move's preview.** At 80 by 24, with a name of 177 characters, the choices `a` and `r` are cut off within the name, before any date. `l` does nothing there.
- **Because is only shown when its limit is the tightest.** Give the sample's #6 a Because and no limit. It's saved, but is in neither the lower panel nor the listing. `/` doesn't search it either: `docketed` doesn't find #4.
- **A missing file comes back private.** One with mode 664 that's deleted while open is written again as 600, which shuts out a colleague. A new collection is 600 too.
- **Undo's memory has no limit.** With 20,000 letters and 10,000 cross-references, each change keeps about 2 MB. 300 changes took the program from 28 MB to 684 MB.

### Tried, with no bug found
- The evidence's sentences: 187,000 of them, from 16,700 random outlines, were read back from `--list` by a checker written for this review. Each cited tie, neighbor's day, mail time, bundle, limit and list of possible days was true, and gave the day that was stated. It didn't check "That rests on".
- Saves: a read-only file or folder, an unreadable file or folder, a limit on file size, a failed sync of the file or the folder, a failed rename, a hard link, a 255-byte name, and another program's `flock`. Each time, the file held what the screen showed.
- Files that are empty, or have a byte-order mark and CRLF. The listing piped into the program, and sent to a full disk.
- The screen: correcting a letter that has tabs, line breaks and emoji keeps them exactly. Also keys typed ahead through a move and a cross-reference, a paste outside a form, and closing the terminal.
- About 60 more wordings of a date. None was misread in a way that the first review doesn't give, apart from Old Style.
- Size: a chain of 20,000 replies, a circle and a conflict through all of them, one letter with 10,000 cross-references, and 20,000 routes. No key took over 0.4 s. The slowest case was 20,000 letters all dated `Friday 29 February`, which took 1.1 s to change and 3.5 s to list.
