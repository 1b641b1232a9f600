# Undated Letter Sequencer

A full-screen terminal program for dating letters that say only "Tuesday", or "March", or nothing. Enter what each letter shows, nest replies under the letters they answer, and mark the bundles whose order you're sure of. The program carries those limits through the collection, allowing for the mail. It shows each inferred date in brackets, with its evidence, and refuses a placement that leaves a letter with no possible day.

    ▼ in order: Letterbook
      #1 To the Secretary, on the riots      3 March 1774
        ↳ #5 From the Secretary              April [1–30 Apr 1774]
      #6 To the sheriff                    * Tuesday [Tue 8 Mar 1774]
      #2 To Colonel Pike, ordering powder  * March [8–12 Mar 1774]
        ↳ #4 From Pike, powder sent        * Friday [Fri 18 Mar 1774]
      #3 To the Council                      12th March 1774

## Running it

    stet release -o out/letters
    cp sample.json out/papers.json
    out/letters out/papers.json           # opens the collection, or starts one if there's no file
    out/letters out/papers.json --list    # prints the listing

To get the screen above, press End to select the loose Tuesday letter, `m` to pick it up, Home and `j` to go to #1, and `a` to put it after that. The stars mark the dates that this narrowed. Every change is saved at once.

| Key | What it does |
|-|-|
| `a`, `r`, `n` | Add a letter here, as a reply, or on its own |
| `b`, `o` | Start a bundle. Say that it's in order, or isn't |
| `m` | Pick a row up, see what each place would do to the dates, and put it down |
| `K`, `J`, `>`, `<` | Move a row up, down, under the row above, or out |
| `e`, `d`, `u`, `U` | Correct, delete, undo, redo |
| `t` | Set the least time that the mail took on each route |
| `c` | Give the collection a title, and limits for all its letters |
| `l`, `/`, `?`, `q` | Listing, find, help, quit |

A date may have any of a weekday, a day, a month and a year, as in `Tuesday`, `Feby. 22d` or `March 5, 1774`. For other words, such as `Christmas Eve`, or a weekday that the writer got wrong, enter them as they stand, and put your reading under **Read as**. **Not before** and **Not after** take other evidence, such as an event that the letter mentions or a docket.

## What's proved

- **Ranges are exact.** Given each letter's own limits and the ties between letters, no possible day is outside a letter's range, and both ends of the range are possible.
- **Conflicts are real.** A conflict is found exactly when there's no way to date all the letters, and the chain that's found is enough by itself to cause it.
- **Arranging never alters a letter.** Each change to the outline keeps every letter word for word, except the one that you correct or delete.
- **Inferences are in brackets.** The text for a letter's date starts with its own words, unchanged, and all that's added is in square brackets. A written date that has brackets in it isn't accepted, and your reading never overrides a date that the program can read.
- **Saving comes first.** A change is only taken up after its save has succeeded, and one that's refused leaves the collection as it was.

## What's only tested

- Working out those limits and ties from the outline: replies, mail times and bundles. Random outlines are compared with a model that tries every dating, and the letters that a refusal names are checked the same way.
- Reading a date's words, which days they stand for, and whether they give a full date. The proofs take those as they come.
- Wording a range and its evidence, the listing, the screen, and undo.
- That the file is whole after a crash or a full disk, and that two copies of the program don't overwrite each other.
- Size. A collection of 20,000 letters is listed or changed in about a fifth of a second.

A file is checked each time it's opened, and one that has a conflict or a broken outline isn't opened.
