# Notes

## Open questions
None.

## Rules that must always hold
1. A date written on a letter is never altered. Only the archivist's own correction of that letter, or undoing that, changes it.
2. An inferred date is always in square brackets, and so is any date that comes from her reading. A written one never is.
3. The range shown for a letter includes every day that's consistent with the evidence, cross-references included, and both its ends are possible.
4. A change that leaves any letter without a possible day is refused, and the conflicting letters are named, unless it's refused as a circle. No other change is refused as a conflict.
5. A letter is never dated before one that it answers could have arrived, whether it's nested as a reply or has a cross-reference.
6. No work is lost, hers or that of another copy of the program: what the screen shows is what was saved, and a file that something else has written is never overwritten.
7. The listing never puts a letter before one that it answers or mentions, or that she has ordered ahead of it.
8. No letter ever has to follow itself, by any mix of cross-references, replies and orders, even if the letters could share a day. Nothing else is refused as a circle.
9. No cross-reference is lost, or comes to join different letters, unless she removes it, replaces it or undoes it.
10. A bundle's covering dates take in every possible day of every letter filed in it, and each end that's given is possible for one of them.
11. Showing covering dates changes no letter's date, and nothing in the file.
12. Words that are left in doubt never date or limit a letter.
13. She's only advised to quit if something else has written the file, and what's there would open.
14. Only a real change ends redo.

## Other rules
- Both letters and bundles can be put in order: a bundle that's marked as in order may hold bundles as well as letters.
- A reply doesn't share its bundle's order. It follows the letter that it answers, but may be later than the next letter in the bundle.
- Dates and weekdays are Gregorian, with the year beginning on 1 January.
- A limit that she enters is evidence, like a docket, and is quoted in her words without brackets.
- Any letter that has something under Date as written may have a reading, and no other may. Plain spaces count as nothing. A tab or a no-break space counts as a word that needs a reading. The reading takes the place of the words as evidence, wholly. The range follows the words in brackets, even if they give a full date, and even if the reading agrees with them.
- Evidence and refusals never offer the words of a letter that has a reading as the reason for a range. They give the reading.
- Giving, changing or clearing a reading is a change like any other.
- Letters in order may share a day. A reply may be written on the day that the letter arrived.
- A cross-reference goes from one letter to any other, and may have a note. A letter that answers the other waits for the other's mail. One that mentions it is on the same day or later. Bundles have none.
- A letter has at most one cross-reference to each other letter. A second replaces the first, and its note starts as the first one's. One the other way would be a circle.
- A cross-reference may repeat what the outline says. It moves no row, takes no part in the order of a letter's replies, and stays with its letters when they're moved or corrected. Adding, replacing or removing one is a change like any other.
- The lower panel and both listings give every cross-reference at both ends, with its note, ahead of the evidence for the date. A letter's own come first, and then those to it, each by the other letter's number.
- If two letters are tied in several ways, evidence and refusals give one: that one answers the other, or else that it mentions it, or else their order.
- A mail time is for one direction, from the answered letter's Sent from to its Sent to. Capitals don't matter. A route with no time counts as 0 days.
- The top level of the outline is never in order. A letter's replies can be marked as in order, as a bundle can. A bundle can't be a reply.
- A word in a date that isn't understood is never skipped. A year has four digits, and the only date that may give its month as a number is one such as 1774-03-05.
- Words that could mean two things are in doubt, and need her reading. README.md has the rule for a number before a weekday, "night" or "day". The others are a bare number that has a year or a time of day but no month ("03.1774", "Tuesday night, 11"), and "day" with only one of a day and a month ("May Day"). They're refused as a reading or a limit, and a file that relies on them isn't opened.
- A refusal names only letters that the conflict needs: without any one of them, the rest could be dated. If there are several conflicts, it names one.
- A change that makes both a circle and a conflict is refused as a circle. The refusal names the letters of one circle, and says how each follows the last. Without any one of them, the rest would make no circle. A letter that would answer or mention itself is a circle of one.
- A file is refused, with the numbers named, if it has a circle, a cross-reference with a letter that isn't there, or two from one letter to the same other.
- A limit needs a year, and is taken at its widest: "not after March 1774" allows 31 March.
- A side of a range that no evidence limits is left open, as in [not before 8 Mar 1774]. The calendar runs from the year 0 to 9999.
- The listing is in order of earliest possible day. Letters with only a latest day come first, by that day. One with no limits comes just before the first letter that has a limit and must follow it, directly or through others, or last if there's none. Several in one place are as they are in the outline, as far as rule 7 allows.
- Where that would put a letter before one that it answers or mentions, as when they share a day, the other is brought forward to just before the first letter that must follow it. The same goes for several in one place, but a letter with no limits stays just before the first that must follow it.
- Near the calendar's ends, as with a letter of the year 0000, that order can clash with rule 7. A letter that has a limit is then brought forward in the same way.
- A bundle's covering dates run from the earliest possible day of any letter filed in it to the latest of any. Letters in the bundles inside it count, however deep. Replies that are nested under its letters don't.
- Each end has its day, short month and year, as in `3 Mar 1774 – 12 Mar 1774`, and one day is given once. An end is `?` if any of the letters is open on that side.
- An end is bare if one of the bundle's letters is dated that day in full, and has no reading, even if another's range ends there too. Any other day is in brackets of its own, as in `[1 Feb 1774] – [28 Feb 1774]`.
- A bundle's row has its covering dates, or nothing if it has no letters. They follow every change, undo and redo at once. A bundle is never starred, and previews and messages speak only of letters' dates.
- If there are any bundles, both listings end with a blank line, `Bundles`, and an entry for each in the outline's order: four spaces, its description, a colon, a space, and its covering dates or `no letters`. With `--list`, an entry is one line, however long.
- The listing opens at the selected letter, or at its top if no letter is selected. Whenever the lower panel leaves out any of its title or text, the screen says that `l` shows the rest. It says so of a bundle's description too, which is at the listing's end. It doesn't while she's choosing a place with `m` or a letter with `x`, since `l` does nothing there.
- A letter keeps its number. A deleted letter's number isn't used again.
- A row with replies or contents can't be deleted until they've been moved or deleted. Nor can a letter with a cross-reference at either end, until that's removed, and the refusal names the other letters.
- What leaves the collection as it was isn't a change, such as a form that's saved unaltered, 0 days for a route with no time, or a row put down where it is. The form closes or the move ends, and she's told "Nothing has changed." Nothing is written, even if the file is missing, and undo, redo and the stars stay as they were. Adding a blank letter is a change.
- A change that can't be saved isn't made. If something else has written the file, changes are refused until it's opened again, or that file is moved aside. If that file wouldn't open, she's told that it isn't a valid collection, to keep the program open, and to move it aside.
- If there's no file at the name when a change, an undo or a redo is saved, the whole collection is written there again, and she's told so. If it can't be, the change is refused, and she's told that the file is missing. A missing folder isn't made. A new collection's first save is an ordinary one.
- Quitting writes nothing, even if the file is missing.
- If the disk reports a fault when the file has already taken a change, the change is shown, with a warning in place of "Saved." that a power cut could still undo it.
- If a save fails and the file can't be read back either, the change isn't shown, and she's told that the file may have it. That's the one exception to rule 6. If the file then holds just what she tried to save, nothing else has written it: her next change, undo or redo applies to what the screen shows, and is saved over it.
- Undo goes back as far as the start of the session.
