# Notes

## Open questions
None.

## Rules that must always hold
1. A date written on a letter is never altered. Only the archivist's own correction of that letter, or undoing that, changes it.
2. An inferred date is always in square brackets, and so is any date that comes from her reading. A written one never is.
3. The range shown for a letter includes every day that's consistent with the evidence, cross-references included, and both its ends are possible.
4. A change that leaves any letter without a possible day is refused, and the conflicting letters are named, unless it's refused as a circle. No other change is refused as a conflict.
5. A letter is never dated before one that it answers could have arrived, whether it's nested as a reply or has a cross-reference.
6. No work is lost, hers or that of another copy of the program: what the screen shows is what was saved, and a file that something else has written is never overwritten.
7. The listing never puts a letter before one that it answers or mentions, or that she has ordered ahead of it.
8. No letter ever has to follow itself, by any mix of cross-references, replies and orders, even if the letters could share a day. Nothing else is refused as a circle.
9. No cross-reference is lost, or comes to join different letters, unless she removes it, replaces it or undoes it.
10. A bundle's covering dates take in every possible day of every letter filed in it, and each end that's given is possible for one of them.
11. Showing covering dates changes no letter's date, and nothing in the file.
12. Words that are left in doubt never date or limit a letter.
13. She's only advised to quit if something else has written the file, and what's there would open.
14. Only a real change ends redo.

## Other rules
These are the ones that neither SPEC.md nor README.md gives.

- **Order.** A bundle that's in order orders the bundles in it as well as the letters. The top level of the outline is never in order, and a bundle can't be a reply. A reply doesn't share its bundle's order, so it may be later than the next letter in the bundle. Letters in order may share a day, and a reply may be written on the day that the letter arrived.
- **Readings.** Only a letter that has something under Date as written may have a reading. Plain spaces count as nothing, but a tab or a no-break space counts as a word that needs a reading.
- **Cross-references.** Bundles have none. A letter has at most one to each other letter: a second replaces the first, and its note starts as the first one's. One may repeat what the outline says. It moves no row, and takes no part in the order of a letter's replies.
- **Evidence.** The lower panel and both listings give each cross-reference at both ends, with its note, ahead of the evidence for the date. A letter's own come first, and then those to it, each by the other letter's number. In evidence and refusals, a limit that she entered is quoted in her words without brackets, and a reading is given as the reason in place of the words that it overrides. If two letters are tied in several ways, they give one: that one answers the other, or else that it mentions it, or else their order.
- **Refusals.** Of several conflicts or circles, a refusal names one, and a circle comes before a conflict. It says how each letter of a circle follows the last. A letter that would answer or mention itself is a circle of one. If a file is refused for a circle or a cross-reference, the letters' numbers are named.
- **The listing's order.** Letters with only a latest day come first, by that day. Then come those with an earliest day, by that, and last those with no limits. Where that would break rule 7, the letter that has to come first is brought forward to just before the first that must follow it, directly or through others. That happens to a letter with no limits, to letters that share a day, and near the calendar's ends. Several in one place are as they are in the outline, as far as rule 7 allows, but a letter with no limits stays just before the first that must follow it.
- **Covering dates.** Each end has its day, short month and year, and one day is given once. A bundle with no letters has nothing on its row. A bundle is never starred, and previews and messages speak only of letters' dates. If there are any bundles, both listings end with a blank line, `Bundles`, and an entry for each in the outline's order: four spaces, its description, a colon, a space, and its covering dates or `no letters`. With `--list`, an entry is one line, however long.
- **Reading the rest.** Whenever the lower panel leaves out any of its title or text, even a bundle's description, the screen says that `l` shows the rest. It doesn't while she's choosing with `m` or `x`, since `l` does nothing there. If no letter is selected, the listing opens at its top.
- **Deleting.** A row with replies or contents can't be deleted until they've been moved or deleted. If it's a cross-reference that stops a deletion, the refusal names the other letters. A deleted letter's number isn't used again.
- **What isn't a change.** The form closes or the move ends, she's told "Nothing has changed.", and the stars stay as they were. Nothing is written, even if the file is missing. Giving 0 days for a route with no time isn't a change, and adding a blank letter is.
- **Saving.** She's told when a missing file has been written again, and if it can't be, she's told that it's missing. A missing folder isn't made, and a new collection's first save is an ordinary one. If the disk reports a fault when the file has already taken a change, the change is shown, with a warning in place of "Saved." that a power cut could still undo it. A save that fails when the file can't be read back is the one exception to rule 6. If the file then holds just what she tried to save, nothing else has written it.
