import random
import ./model { changed_at_random, letter_rows, rules_of }
import ./outline { Letter, Limits, Outline, outline_of, reference_of }
import ./samples { box, sample }
import ./storage

test "the listing has each letter in order of date, with its evidence" {
  var outline =
    outline_of("Friday\n9 March 1774\n> Letterbook\n  3 March 1774\n  -\n  10 March 1774")
  _ = outline.apply(:describe("Governor's papers", Limits {}))
  _ = outline.apply(:correct(4, Letter {
    title: "To the Council",
    written: "Tuesday",
    sent_from: "Milton",
  }))

  expect text(Collection.of(outline)) == """
    Governor's papers
    Dates in [square brackets] are inferred. Others are as written or entered.

    #3  3 March 1774
        In "Letterbook".
        Dated "3 March 1774".

    #4  Tuesday [Tue 8 Mar 1774]
        To the Council. Milton to (no place). In "Letterbook".
        Dated "Tuesday".
        Not before [Tue 8 Mar 1774]: it comes after #3 (3 March 1774) in
          "Letterbook", and it's dated "Tuesday".
        Not after [Tue 8 Mar 1774]: it comes before #5 (10 March 1774) in
          "Letterbook", and it's dated "Tuesday".

    #2  9 March 1774
        Dated "9 March 1774".

    #5  10 March 1774
        In "Letterbook".
        Dated "10 March 1774".

    #1  Friday [date unknown]
        Dated "Friday".
        Nothing says how early it is.
        Nothing says how late it is.

    Bundles
        Letterbook: 3 Mar 1774 – 10 Mar 1774

    """
}

test "the listing ends with each bundle's covering dates, in the outline's order" {
  expect text(Collection.of(outline_of(box))).ends_with("""
        Dated "2 April 1774".

    Bundles
        Box: 1 Mar 1774 – 2 Apr 1774
        Spring: 1 Mar 1774 – 9 Mar 1774
        Spare: no letters

    """)
}

test "a bundle's entry is one line, even if it's long and there are no letters" {
  name = "Copies ".repeat(20)
  expect text(Collection.of(outline_of("+ {name}")))
    == "{legend}\n\nBundles\n    {name}: no letters\n"
}

test "a collection without bundles has no such part" {
  expect text(Collection.of(outline_of("Tuesday"))) == """
    Dates in [square brackets] are inferred. Others are as written or entered.

    #1  Tuesday [date unknown]
        Dated "Tuesday".
        Nothing says how early it is.
        Nothing says how late it is.

    """
}

test "each cross-reference is listed at both ends, with its note, even if it narrows nothing" {
  references = "#3 mentions #2\n#2 mentions #1\n#3 answers #1: thanks him for it"
  expect text(Collection.of(outline_of("1 May 1774\n2 May 1774\n3 May 1774\n{references}"))) == """
    Dates in [square brackets] are inferred. Others are as written or entered.

    #1  1 May 1774
        Mentioned in #2.
        Answered by #3 (thanks him for it).
        Dated "1 May 1774".

    #2  2 May 1774
        Mentions #1.
        Mentioned in #3.
        Dated "2 May 1774".

    #3  3 May 1774
        Answers #1 (thanks him for it).
        Mentions #2.
        Dated "3 May 1774".

    """
}

test "text from a file can't control the terminal" {
  var outline = Outline.new()
  _ = outline.apply(:add_letter(:at_end, Letter { title: "\x1b[2J" }))
  _ = outline.apply(:add_bundle(:at_end, "\x1b[2J"))
  expect not text(Collection.of(outline)).contains("\x1b")
}

test "letters that have only a latest day are listed by that day" {
  var outline = Outline.new()
  for (written, not_after) in [("January", "1790"), ("March", "1771")] {
    _ = outline.apply(:add_letter(:at_end, Letter { written, limits: Limits { not_after } }))
  }

  expect order(Collection.of(outline)) == [1, 0]
}

// Returns the letters' numbers as they're listed, once these rows have been given a Not before.
fn listed(sketch: Str, not_before: [(Size, Str)]) -> List<Int> {
  var outline = outline_of(sketch)
  for (row, words) in not_before {
    _ = outline.apply(:correct(row, Letter { limits: Limits { not_before: words } }))
  }

  collection = Collection.of(outline)
  order(collection).filter_map(row => Int((try collection.subject(row)).letter.number))
}

test "a letter with no limits is listed just before the first that has to follow it" {
  expect listed("-\n  -", [(1, "1774")]) == [1, 2]
  expect listed("> A\n  -\n  Tuesday\n  -\n3 March 1774\n1 July 1774\n-", [(3, "June 1774")])
    == [4, 1, 2, 3, 5, 6]
  expect listed("-\n  -\n  -\n3 March 1775", [(1, "1776"), (2, "1774")]) == [1, 3, 4, 2]
}

test "a letter that's answered or mentioned comes just before the first that has to follow it" {
  same_day = "5 March 1774\n".repeat(3)
  expect listed("{same_day}-\n#1 mentions #3\n#2 mentions #4", []) == [4, 3, 1, 2]
  expect listed("+ A\n  -\n  -\n  -\n#1 mentions #3", []) == [3, 1, 2]
  expect listed("{same_day}#1 answers #3\n#1 answers #2", []) == [2, 3, 1]
  expect listed("{same_day}#1 answers #2\n#2 answers #3", []) == [3, 2, 1]

  // A later letter's cross-reference doesn't reorder those that are before it anyway.
  expect listed("1775\n{same_day}#1 mentions #4", []) == [2, 3, 4, 1]
}

test "a letter with no limits stays just before one that's brought forward" {
  references = "#2 mentions #3\n#2 mentions #4\n#4 mentions #3\n#4 mentions #1"
  expect listed("-\n-\n5 March 1774\n-\n{references}", []) == [3, 1, 4, 2]
}

test "letters that come forward from the calendar's end are as they are in the outline" {
  expect listed("> A\n  + B\n    5 February 0000\n    2 January 0000\n  December\n  1774", [])
    == [1, 2, 3, 4]
}

// At the calendar's ends, a limit that a letter has may not count as one for its neighbors.
const odd_dates: [Str; 9] = ["", "", "", "December", "Tuesday", "0000", "0001", "1774", "9999"]

test "no letter is listed before one that it follows, even at the calendar's ends" (seed: u64) {
  var rng = random.new(seed), outline = Outline.new()
  for _ in 0..70 {
    limit = ["", "", "", "0001", "1774", "9998"][rng.below(6)]
    letter = Letter {
      written: odd_dates[rng.below(odd_dates.size)],
      limits: if rng.below(2) == 0 {
        Limits { not_before: limit }
      } else {
        Limits { not_after: limit }
      },
    }

    days = [0, 400, 1_000_000][rng.below(3)]
    changed = changed_at_random(outline, letter, days, edit rng) else continue
    rows = order(Collection.of(changed) catch _ { continue })
    outline = changed
    expect rows.sorted() == letter_rows(outline)
    for rule in rules_of(outline, letter_rows(outline)) {
      expect rows[..rows.find(rule.later) else panic("it's listed")].has(rule.earlier)
    }
  }
}

// What the program printed for the sample before it had cross-references or covering dates.
const sample_listing = """
  Papers of Governor Hale
  Dates in [square brackets] are inferred. Others are as written or entered.

  #6  Tuesday [4 Jan – 27 Dec 1774]
      To the sheriff.
      Dated "Tuesday".
      Not before [Tue 4 Jan 1774], from the collection's limit (not before
        1774), and it's dated "Tuesday".
      Not after [Tue 27 Dec 1774], from the collection's limit (not after
        1774), and it's dated "Tuesday".
      In that range, only the days that fit "Tuesday" are possible.

  #1  3 March 1774
      To the Secretary, on the riots. Boston to London. In "Letterbook".
      Dated "3 March 1774".

  #2  March [3–12 Mar 1774]
      To Colonel Pike, ordering powder. Boston to Fort Ann. In "Letterbook".
      Dated "March".
      Not before [Thu 3 Mar 1774]: it comes after #1 (3 March 1774) in
        "Letterbook".
      Not after [Sat 12 Mar 1774]: it comes before #3 (12th March 1774) in
        "Letterbook".

  #4  Friday [11–18 Mar 1774]
      From Pike, powder sent. Fort Ann to Boston. Reply to #2.
      Dated "Friday".
      Not before [Fri 11 Mar 1774]: it answers #2 (not before [Thu 3 Mar
        1774]), allowing 4 days for the mail from Boston to Fort Ann, and it's
        dated "Friday". That rests on the date written on #1.
      Not after [Fri 18 Mar 1774], from the limit entered for #4 (not after 21
        March 1774: docketed on that day), and it's dated "Friday".
      Possible days: [Fri 11 Mar 1774, Fri 18 Mar 1774].

  #3  12th March 1774
      To the Council. Boston to Boston. In "Letterbook".
      Dated "12th March 1774".

  #5  April [1–30 Apr 1774]
      From the Secretary. London to Boston. Reply to #1.
      Dated "April".
      Not before [Fri 1 Apr 1774], from the collection's limit (not before
        1774), and it's dated "April".
      Not after [Sat 30 Apr 1774], from the collection's limit (not after
        1774), and it's dated "April".

  """

test "the sample is listed as it was, with its bundle, and two mentions date its loose letter" {
  before = storage.decode(sample)
  expect text(before) == sample_listing + "\nBundles\n    Letterbook: 3 Mar 1774 – 12 Mar 1774\n"

  var outline = copy before.outline
  for line in ["#6 mentions #4", "#5 mentions #6"] {
    _ = outline.apply(:set_reference(reference_of(line)))
  }

  expect text(Collection.of(outline)).lines().filter(line => line.starts_with("#")).join("\n")
    == """
      #1  3 March 1774
      #2  March [3–12 Mar 1774]
      #4  Friday [11–18 Mar 1774]
      #3  12th March 1774
      #6  Tuesday [15 Mar – 26 Apr 1774]
      #5  April [1–30 Apr 1774]
      """
}
