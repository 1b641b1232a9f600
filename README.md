# Undated Letter Sequencer

This is a full-screen terminal program for an archivist who has letters that say only "Tuesday", or "March", or nothing. You enter what each letter shows, nest replies under the letters they answer, and mark the bundles whose order you're sure of. The program carries those limits through the collection, allowing for the mail, and prints a listing with each inferred date in brackets and the evidence for it. It never alters a written date, and it refuses a placement that leaves a letter with no possible day.

## A first example

Build the program, and open a copy of the sample. Run these commands in the project's folder.

    stet release -o out/letters
    cp sample.json out/papers.json
    out/letters out/papers.json

The sample has a letterbook that's in order, and one loose letter, #6, which could be from any Tuesday in 1774.

    ▼ in order: Letterbook                   3 Mar 1774 – 12 Mar 1774
      #1 To the Secretary, on the riots      3 March 1774
        ↳ #5 From the Secretary              April [1–30 Apr 1774]
      #2 To Colonel Pike, ordering powder    March [3–12 Mar 1774]
        ↳ #4 From Pike, powder sent          Friday [11–18 Mar 1774]
      #3 To the Council                      12th March 1774
    #6 To the sheriff                        Tuesday [4 Jan – 27 Dec 1774]

Suppose that you know that #6 belongs after #1. Press End to select it, and `m` to pick it up. Then press Home and `j` to go to #1. The lower panel shows what each place there would do.

    b  before #1: Tuesday [4 Jan – 1 Mar 1774]; no other date changes
    a  after #1: Tuesday [Tue 8 Mar 1774]; new dates for #2 and #4
    r  in reply to #1: Tuesday [5 Apr – 27 Dec 1774]; no other date changes

Press `a` to put it after #1. The change is saved at once, and stars mark the dates that it narrowed.

    ▼ in order: Letterbook                   3 Mar 1774 – 12 Mar 1774
      #1 To the Secretary, on the riots      3 March 1774
        ↳ #5 From the Secretary              April [1–30 Apr 1774]
      #6 To the sheriff                    * Tuesday [Tue 8 Mar 1774]
      #2 To Colonel Pike, ordering powder  * March [8–12 Mar 1774]
        ↳ #4 From Pike, powder sent        * Friday [Fri 18 Mar 1774]
      #3 To the Council                      12th March 1774

Press `q` to quit, and print the listing.

    out/letters out/papers.json --list

It begins like this, and goes on through the other letters in order of date.

    Papers of Governor Hale
    Dates in [square brackets] are inferred. Others are as written or entered.

    #1  3 March 1774
        To the Secretary, on the riots. Boston to London. In "Letterbook".
        Dated "3 March 1774".

    #6  Tuesday [Tue 8 Mar 1774]
        To the sheriff. In "Letterbook".
        Dated "Tuesday".
        Not before [Tue 8 Mar 1774]: it comes after #1 (3 March 1774) in
          "Letterbook", and it's dated "Tuesday".
        Not after [Tue 8 Mar 1774]: it comes before #2 (not after [Sat 12 Mar
          1774]) in "Letterbook", and it's dated "Tuesday". That rests on the date
          written on #3.

To start a collection of your own, give the program the name of a file that doesn't exist yet.

## The keys

| Key | What it does |
|-|-|
| `↑`, `↓`, `k`, `j` | Select a row. |
| `a`, `r`, `n` | Add a letter here, as a reply, or on its own. |
| `b`, `o` | Start a bundle, or say that a bundle or a letter's replies are in order, or aren't. |
| `m` | Pick a row up, see what each place would do to the dates, and put it down. |
| `K`, `J`, `>`, `<` | Move a row up, down, under the row above, or out. |
| `x` | See a letter's cross-references, and add, replace or remove one. |
| `e`, `d` | Correct or delete the row. |
| `u`, `U` | Undo any change, as far back as the start of the session, or redo it. |
| `t` | Set the least time that the mail took on each route. |
| `c` | Give the collection a title, and limits for all its letters. |
| `l` | Read the listing from the selected letter, with all its evidence. |
| `/`, `?`, `q` | Find a row, list the keys, or quit. |

## Entering dates

A date may have any of a weekday, a day, a month and a four-digit year, as in `Tuesday`, `Feby. 22d` or `March 5, 1774`. The month may only be a number in the form `1774-03-05`.

### Your reading

A word that the program doesn't understand is never skipped. Enter words such as `Christmas Eve` as they stand, and put what you take them to mean under **Read as**. Do the same for a slip, such as last year's number on a January letter. Your reading takes the place of the words as evidence, so give all that you mean. For example, `5 January 1773`, read as `5 January 1774`, is shown as `5 January 1773 [Wed 5 Jan 1774]`.

### Words that are in doubt

You're also asked for a reading if the words could mean two things. There are three kinds of doubt. In each, commas and stops count as spaces.

1. **`day` may be part of a name,** if the date has a day or a month but not both, as in `May Day` or `3d day`.
2. **A number with no ending may be a month or an hour,** if the date has a year or a time of day but no month, as in `03.1774` or `Tuesday night, 11`.
3. **A number may count the next word,** with or without an ending. One from 1 to 5 may count a weekday, as in `the 3d Tuesday of May`, and any day's number may count `night` or `day`, as in `12th Night, January 1774` or `3d day, March 1774`. The exceptions are a number that comes straight after a month, or after a month and `the`, and one that's followed by `day of` and a month. So `May the 3d, Tuesday` and `this 3d day of May` are both 3 May.

**Any other number beside a month is taken for the day,** and you aren't asked. The double year `January 1773,4` is taken for 4 January 1773, so give such a letter a reading yourself.

Words that need a reading can't be used as a reading or as a limit.

### Limits

**Not before** and **Not after** take other evidence, such as a docket or an event that the letter mentions. A limit needs a year, and is taken at its widest, so a letter that's not after `March 1774` may be from 31 March. A side of a range that no evidence limits is left open, as in `[not before 8 Mar 1774]`.

### The calendar, and Old Style dates

Dates and weekdays are Gregorian, from the year 0 to 9999, and the year begins on 1 January. For an Old Style date, enter the words as they stand, and the Gregorian date under **Read as**. Add 10 days up to the end of February 1700, and 11 for the century after, and count a date from 1 January to 24 March in the new year. So `5 March 1705` or `5 March 1705/6` is read as `16 March 1706`.

## Mail times

A reply waits for the mail that carried the letter it answers, from that letter's **Sent from** to its **Sent to**. Press `t` to set the least number of days for each route. Each direction has its own time, capitals don't matter, and a route with no time counts as 0 days.

## Cross-references

A letter can answer or mention any other, wherever the two are filed. Press `x` on it and select the other letter, with `/` to find it. The lower panel shows what each choice would do to the dates. Press `a` if it answers that letter, and so waits for its mail, or `m` if it only mentions it, and so is on the same day or later. Then add a note if you like, and press Enter. A row that has any cross-references is marked `⇄`.

To remove one, press `x` on either letter, `n` until the other is selected, and `d`. A change that would make a letter follow itself is refused as a circle.

## Covering dates

A bundle's row has its covering dates, which run from the earliest possible day of any letter filed in it to the latest. The listing ends with those of every bundle, on the screen and in print. Letters in inner bundles count, however deep, and replies don't. An end is `?` if any of the letters is open on that side, and is in brackets unless one of them is dated that day in full, as in `[1 Feb 1774] – 6 May 1774`.

## Saving

Every change is saved at once, and one that can't be saved isn't made. A form that's saved unaltered, or a row put down where it was, isn't a change, so it writes nothing and doesn't end redo.

### If the file goes missing

Your next change, undo or redo writes the whole collection again. Quitting writes nothing, so make a change before you quit. If the file's folder has gone too, make that again first. That won't help if you started the program from inside that folder and named the file from there, since the system takes the new folder for a different one.

### If something else writes the file

Your changes are refused, and that file is left alone. If it's a valid collection, as when another copy of the program has saved a change, you're advised to quit and open it again. If it isn't, keep the program open, since the screen may have the only copy. In either case, you can keep what's on the screen by moving that file aside and making your change again.

### If the disk fails

If the disk fails during a save and then can't be read either, the change isn't shown, and you're told that the file may have it. Once the file can be read, your next change, undo or redo applies to what the screen shows, and is saved as usual.

### If a file won't open

A file is checked each time it's opened, and so is the outline after each change. It isn't accepted if it has a circle, a conflict, a date that's unreadable or in doubt and has no reading, a row that's nested wrongly, a number used twice, two times for one route, or a cross-reference that's repeated or names a missing letter. If a file is refused for a date's words, give that letter's `read_as` in a text editor. If the words are in a reading or a limit, reword that.

## What's proved

The proofs start from the outline as you entered it. src/rules says what its evidence means, apart from the code that works with it. These gaps apply to all the rules below:

- The proofs trust how a date's words are read, and which spellings are the same place. If words are misread, the ranges are exact for the wrong date. `January 1773,4` is an example.
- They stop short of the screen and the page. Turning keys and forms into a change, and showing or printing the results, are only tested.
- Whether a side of a range is left open, as in `[not before 8 Mar 1774]`, is only tested.

These rules are proved for every collection:

- **Ranges are exact.** A letter's range has every day that agrees with the written dates, readings, limits, replies, cross-references, mail times and ordered bundles. Both its ends are possible.
- **A range's words give its true ends.** A year or a month is only left off the first end if the last end shares it.
- **A reply waits for the mail.** Each end of its range is at least the mail time after the same end for the letter that it answers. That holds whether it's nested or answers by a cross-reference.
- **Conflicts are real.** An outline is only accepted if all its letters can be dated, and only refused as a conflict if they can't. The letters that are blamed would conflict even with all the others left out.
- **No letter has to follow itself.** A circle, by any mix of cross-references, replies and orders, is never accepted, and never called a conflict. The letters that are blamed for one do make a circle.
- **Cross-references stay with their letters.** A change keeps every one, with its kind and its note, except the one that you remove or replace, and adds none but yours. No two letters share a number, and a letter can't be deleted while it's at either end of a cross-reference.
- **A change does just what you asked.** A row that's added or moved lands in the place that you gave, with all that's under it. Every other row keeps its words, its number, its in-order mark, its order, and the bundle that it's in or the letter that it answers. Setting one mail time leaves the others as they were.
- **Inferences are in brackets.** A letter's date starts with its own words, unchanged. Its range follows in square brackets, unless the letter is dated in full: its words give the day, month and year, and you've given no reading. A written date can't have brackets of its own.
- **A neighbor's date is cited the same way.** The phrase that cites it, in evidence or a refusal, has it in brackets unless that letter is dated in full. If that letter has a reading, the phrase quotes neither the reading nor the written words. The rest of the sentence is only tested.
- **Only your reading overrides a written date.** A letter with no reading is dated by its words. One with a reading is dated by that, and nothing is taken from its words.
- **The listing keeps your order.** It has every letter, and never puts one before a letter that it answers or mentions, or that you've ordered ahead of it. That it's otherwise in order of date is only tested.
- **Covering dates cover the bundle.** They take in every possible day of every letter filed in it, however deep, and each end that's given is possible for one of them. An end is `?` exactly when one of those letters is open on that side. A day has no brackets exactly when one of them is dated that day in full. Covering dates are never out of date after a change, an undo or a redo.
- **Saving comes first.** A change, an undo or a redo only takes effect once the new outline has been written to the file, and nothing else in the program writes a file. A write only counts as failed if something else had written the file, or if reading it back shows that it lacks the change or is missing. What you're then told is only tested.
- **A refusal loses nothing from the session.** The collection that you're working on stays as it was, and so does all that can be undone or redone. That the file is unchanged too is only tested, and a failing disk can make an exception, as described above.
- **Only a real change ends redo.** If the rows, the title, the limits, the mail times and the cross-references would all be as they were, nothing is saved, and all that can be undone or redone stays. Anything else that's accepted is saved, and can be undone.
- **Undo is exact.** Each undo that succeeds restores the outline from before the last change.

## What's only tested

- Tests check how a date's words are read, which of them need your reading, and which days a weekday, a day, a month and a year stand for.
- Two models check random outlines. The first tries every dating of a few letters. The second spans years, and checks the wording of the evidence and the refusals, the open sides, and the listing's words and order of date. It reads the ranges, limits, cited neighbors and cross-references back from the words, works out each bundle's entry, and checks that only dates you entered are outside brackets.
- A refusal names no more letters than its conflict or circle needs.
- A letter's evidence never gives its written words as a reason once it has a reading.
- Valid entries are accepted and go on to be saved, and opening the file brings back what was saved.
- The screen, its keys and its forms work as this page says.
- You're only advised to quit if something else has written the file, and it would open.
- The file is whole after a crash or a full disk. It holds what's shown whichever step of a save fails, unless you're told that it may have the change. A missing file is written again, and two copies of the program don't overwrite each other.
- A collection of 20,000 letters, with 10,000 cross-references, is listed or changed in about a quarter of a second. So is one in 2,000 bundles, except that listing it takes up to a second if each letter's evidence comes through all of them.

## Working on the program

`stet prove --thorough` checks the proofs, and `stet test --thorough --scripts` runs the tests. AGENTS.md has a map of the code. NOTES.md has the rules that must always hold, and the finer ones that this page leaves out.
