# Undated Letter Sequencer

A full-screen terminal program for dating letters that say only "Tuesday", or "March", or nothing. Enter what each letter shows, nest replies under the letters they answer, mark the bundles whose order you're sure of, and cross-reference a letter to any other that it answers or mentions. The program carries those limits through the collection, allowing for the mail. It shows each inferred date in brackets, with its evidence, and refuses a placement that leaves a letter with no possible day.

    ▼ in order: Letterbook                   3 Mar 1774 – 12 Mar 1774
      #1 To the Secretary, on the riots      3 March 1774
        ↳ #5 From the Secretary              April [1–30 Apr 1774]
      #6 To the sheriff                    * Tuesday [Tue 8 Mar 1774]
      #2 To Colonel Pike, ordering powder  * March [8–12 Mar 1774]
        ↳ #4 From Pike, powder sent        * Friday [Fri 18 Mar 1774]
      #3 To the Council                      12th March 1774

## Running it

    stet release -o out/letters
    cp sample.json out/papers.json
    out/letters out/papers.json           # opens the collection, or starts one if there's no file
    out/letters out/papers.json --list    # prints the listing

To get the screen above, press End to select the loose Tuesday letter, `m` to pick it up, Home and `j` to go to #1, and `a` to put it after that. The stars mark the dates that this narrowed. Every change is saved at once. If the file goes missing while it's open, your next change writes it all again, so make one before you quit. If its folder has gone too, make that again first. That won't help if you started the program from inside that folder and named the file from there, since the system takes the new folder for a different one.

| Key | What it does |
|-|-|
| `a`, `r`, `n` | Add a letter here, as a reply, or on its own |
| `b`, `o` | Start a bundle. Say that it's in order, or isn't |
| `m` | Pick a row up, see what each place would do to the dates, and put it down |
| `K`, `J`, `>`, `<` | Move a row up, down, under the row above, or out |
| `x` | See a letter's cross-references, and add, replace or remove one |
| `e`, `d`, `u`, `U` | Correct, delete, undo, redo |
| `t` | Set the least time that the mail took on each route |
| `c` | Give the collection a title, and limits for all its letters |
| `l`, `/`, `?`, `q` | Listing from the selected letter, with all its evidence. Find, help, quit |

To cross-reference a letter, press `x` on it and select the other letter, with `/` to find it. The lower panel shows what each choice would do to the dates. Press `a` if it answers that letter, and so waits for its mail, or `m` if it only mentions it, and so is on the same day or later. Then add a note if you like, and press Enter. To remove one, press `x` on either letter, `n` until the other is selected, and `d`. A row that has any is marked `⇄`. A change that would make a letter follow itself is refused as a circle.

A bundle's row has its covering dates, from the earliest possible day of any letter filed in it to the latest, and both listings end with those of every bundle. Letters in inner bundles count, and replies don't. An end is `?` if any of the letters is open on that side, and is in brackets unless one of them is dated that day in full, as in `[1 Feb 1774] – 6 May 1774`.

A date may have any of a weekday, a day, a month and a year, as in `Tuesday`, `Feby. 22d` or `March 5, 1774`. For other words, such as `Christmas Eve` or `03.1774`, or a slip such as last year's number on a January letter, enter them as they stand, and put your reading under **Read as**. It takes the place of the words as evidence, so give all that you mean: `5 January 1773`, read as `5 January 1774`, is shown as `5 January 1773 [Wed 5 Jan 1774]`. **Not before** and **Not after** take other evidence, such as an event that the letter mentions or a docket.

Dates and weekdays are Gregorian, and the year begins on 1 January. For an Old Style date, enter the words as they stand, and the Gregorian date under **Read as**. Add 10 days up to the end of February 1700, and 11 for the century after, and count a date from 1 January to 24 March in the new year. So `5 March 1705` or `5 March 1705/6` is read as `16 March 1706`.

## What's proved

The proofs start from the outline as you entered it. src/rules says what its evidence means, apart from the code that works with it. They take two things as they come: how a date's words are read, and which spellings are the same place.

- **Ranges are exact.** No day that agrees with the written dates, readings, limits, replies, cross-references, mail times and ordered bundles is outside a letter's range, and both ends of the range are possible.
- **The range that you read is the whole range.** Each end that's shown is the range's own, and a year or a month is only left off the first end if the last end shares it. Whether a side is shown or left open is only tested.
- **A reply waits for the mail.** Its earliest day is at least the mail time after that of the letter it answers, and so is its latest day. That holds whether it's nested or answers by a cross-reference.
- **Conflicts are real.** An outline is only accepted if all its letters can be dated, and only refused as a conflict if they can't. The letters that are found to conflict can't all be dated even with the others left out. That each of them is needed, and putting their names on the screen, are only tested.
- **No letter has to follow itself.** An outline that has a circle, by any mix of cross-references, replies and orders, is never accepted, and never refused as a conflict. One is only refused as a circle if each letter that's found has to follow the one before, and the first has to follow the last. That each of them is needed, and the words for how it follows, are only tested.
- **Cross-references stay with their letters.** A change keeps every one, with its kind and its note, except the one that you remove or replace, and adds none but yours. Each joins two letters that are there, by numbers that no other letter has, and a letter at either end isn't deleted. Showing them is only tested.
- **A change does just what you asked.** A row that's added or moved lands in the place that you gave, with all that's under it. Every other row keeps its words, its number, its in-order mark, its order, and the bundle that it's in or the letter that it answers. Setting one mail time leaves the others as they were. Turning keys and forms into a change is only tested.
- **Inferences are in brackets.** The text for a letter's date starts with its own words, unchanged. The range follows in square brackets, unless they give the day, month and year and you've given no reading. A written date that has brackets in it isn't accepted. Where evidence or a refusal cites a neighbor, its date is only bare if that letter gives it in full and has no reading, and neither your reading of it nor the words that this overrides are quoted. The rest of those sentences is only tested.
- **Only your reading overrides a written date.** A letter with no reading is dated by its words. One with a reading is dated by that, and nothing is taken from its words. That a letter's own evidence never gives those words as a reason is only tested.
- **The listing keeps your order.** It has every letter, and never puts one before a letter that it answers or mentions, or that you've ordered ahead of it. The rest of its order, and printing it, are only tested.
- **Covering dates cover the bundle.** They take in every possible day of every letter filed in it, however deep, and each end that's given is possible for one of them. An end is `?` just if one of those letters is shown as open on that side. A day is bare just if one of them gives it in full and has no reading. They're never out of date after a change, an undo or a redo. Putting them on the rows and in the listings is only tested.
- **Saving comes first.** A change, an undo or a redo is only taken up once the file has been given JSON that means the new outline, and nothing else writes a file. A write only counts as having failed outright if something else had written the file, or the file was then read and didn't have it, or wasn't there. Telling you which is only tested. A change, an undo or a redo that's refused leaves the collection as it was, and all that can be undone or redone. An undo that succeeds restores the outline from before the last change.

## What's only tested

- Reading a date's words, and which days a weekday, a day, a month and a year stand for.
- The wording of the evidence and the refusals, the open sides, and the listing's words and order of date. Random outlines that span years are compared with a model, which reads the ranges, limits, cited neighbors and cross-references back from the words, works out each bundle's entry, and checks that only dates you entered are outside brackets. A second model tries every dating of a few letters.
- That valid entries are accepted, and go on to be saved.
- The screen, its keys and its forms.
- That the file is whole after a crash or a full disk, that it holds what's shown whichever step of a save fails, that a missing file is written again, and that two copies of the program don't overwrite each other. If the disk fails during a save and then can't be read either, you're told that the file may have the change.
- Size. A collection of 20,000 letters, with 10,000 cross-references, is listed or changed in about a quarter of a second. So is one in 2,000 bundles, except that listing it takes up to a second if each letter's evidence comes through all of them.

## What's checked as it runs

A file is checked each time it's opened, and so is the outline after each change. One that has a circle, a conflict, an unreadable date, a row that's nested wrongly, a number used twice, two times for one route, or a cross-reference that's repeated or names a missing letter isn't accepted. If a file is refused for a date's words, give that letter's `read_as` in a text editor.
