#!/usr/bin/env python3
"""Runs collections of 20,000 letters through the built program, $PROGRAM, and checks their dates
against Python's calendar."""
import datetime
import fcntl
import json
import os
import pty
import random
import re
import select
import shutil
import struct
import subprocess
import termios
import time

PROGRAM = os.environ["PROGRAM"]
COUNT = 20_000
START = datetime.date(1760, 1, 1)
A_DAY_IN_THE_MAIL = [{"from": "", "to": "", "days": 1}]


def day(offset):
    return START + datetime.timedelta(offset)


def in_full(date):
    return f"{date.day} {date:%B %Y}"


def inferred(date):
    return f"[{date:%a} {date.day} {date:%b %Y}]"


def letter(number, depth, written):
    return {"depth": depth, "item": {"letter": {"number": number, "written": written}}}


def save(name, rows, **rest):
    with open(name, "w") as file:
        json.dump({"last_number": COUNT, "rows": rows, **rest}, file)


def listing_of(name):
    started = time.time()
    listing = subprocess.run([PROGRAM, name, "--list"], check=True, capture_output=True).stdout
    print(f"{name} was listed in {time.time() - started:.2f} s")
    return listing.decode()


def listed_dates(name):
    return re.findall(r"^#\d+  (.*)$", listing_of(name), re.MULTILINE)


def check_pinned(name, writings):
    """Only the first and last letters have full dates, but they leave one day for each letter."""
    middle = [f"{writings[at]} {inferred(day(at))}".strip() for at in range(1, COUNT - 1)]
    assert listed_dates(name) == [writings[0], *middle, writings[-1]]


def between_full_dates(writing):
    middle = [writing(day(at)) for at in range(1, COUNT - 1)]
    return [in_full(START), *middle, in_full(day(COUNT - 1))]


def type_into(name, steps):
    """Types each step's keys, and waits until its text has been drawn."""
    keyboard, terminal = pty.openpty()
    fcntl.ioctl(terminal, termios.TIOCSWINSZ, struct.pack("4H", 24, 80, 0, 0))
    program = subprocess.Popen([PROGRAM, name], stdin=terminal, stdout=terminal)
    try:
        for keys, text in steps:
            started, drawn = time.time(), b""
            os.write(keyboard, keys.encode())
            while text.encode() not in drawn:
                assert select.select([keyboard], [], [], 60)[0], (keys, drawn)
                drawn += os.read(keyboard, 65536)
            print(f"{keys!r} took {time.time() - started:.2f} s")
    finally:
        program.kill()
        program.wait()


# One bundle in order, with a letter each day that gives only its weekday.
weekdays = between_full_dates(lambda date: f"{date:%A}")
bundle = {"is_ordered": True, "item": {"bundle": "Letterbook"}}
save("bundle.json", [bundle] + [letter(at + 1, 1, text) for at, text in enumerate(weekdays)])
check_pinned("bundle.json", weekdays)

# One exchange of undated replies, each a day in the mail.
undated = between_full_dates(lambda date: "")
replies = [letter(at + 1, at, text) for at, text in enumerate(undated)]
save("replies.json", replies, routes=A_DAY_IN_THE_MAIL)
check_pinned("replies.json", undated)

# Swapping two letters in the bundle costs a week, so every letter is in the conflict.
type_into("bundle.json", [
    ("", "Letterbook"),
    ("jjJ", "Refused"),
    ("\x1bm", "Where"),
    ("j", "reply"),
    ("r", "Saved"),
    ("u", "Undone"),
    ("l\x1b[F", "#20000"),
])
check_pinned("bundle.json", weekdays)

# The same exchange, cut into pairs that are shuffled, and joined again by cross-references.
pairs = list(range(0, COUNT, 2))
random.Random(1).shuffle(pairs)
scattered = [letter(at + depth + 1, depth, undated[at + depth]) for at in pairs for depth in (0, 1)]
answers = [{"from": at + 1, "to": at, "kind": "answers"} for at in pairs if at > 0]
save("scattered.json", scattered, routes=A_DAY_IN_THE_MAIL, references=answers)
check_pinned("scattered.json", undated)

# Every letter is in the circle, and then in the conflict.
type_into("scattered.json", [
    ("", "Outline"),
    (f"/#1\rx/#{COUNT}\r", "circle"),
    ("m", "Refused"),
    ("\r\x1bt", "Least"),
    ("\r\x152\r", "Refused"),
    (f"\r\x1b\x1b/#{COUNT}\rx/#1\r", "changes"),
    ("mhis first\r", "Saved"),
    ("u", "Undone"),
])
check_pinned("scattered.json", undated)

# One letter mentions half of the rest.
mentions = [{"from": 1, "to": number, "kind": "mentions"} for number in range(2, COUNT + 1, 2)]
save("index.json", [letter(at + 1, 0, "1774") for at in range(COUNT)], references=mentions)
assert len(listed_dates("index.json")) == COUNT
type_into("index.json", [
    ("", "Mentions"),
    ("l", "Listing"),
    ("\x1bx", "Cross"),
    ("n", "changes"),
    ("d", "Saved"),
    ("dy", "Refused"),
])


def covering(first, last):
    """Only the first and last letters' days are written, so any other end is in brackets."""
    def end(at):
        words = f"{day(at).day} {day(at):%b %Y}"
        return words if at in (0, COUNT - 1) else f"[{words}]"

    return f"{end(first)} – {end(last)}"


def check_bundles(name, layout):
    """`layout` has each bundle's depth, its own letters, and its covering dates."""
    rows = []
    for index, (depth, letters, _) in enumerate(layout):
        rows.append({"depth": depth, "is_ordered": True, "item": {"bundle": f"Box {index}"}})
        rows += [letter(at + 1, depth + 1, weekdays[at]) for at in letters]
    save(name, rows)
    type_into(name, [("", "Outline"), ("o", "Saved"), ("u", "Undone"), ("l\x1b[F", "1999:")])
    entries = [f"    Box {index}: {dates}\n" for index, (_, _, dates) in enumerate(layout)]
    assert listing_of(name).endswith("\n\nBundles\n" + "".join(entries))


# The first bundle's letters in 2,000 bundles: side by side, each inside the last, and all in the
# innermost.
whole = covering(0, COUNT - 1)
tens = [range(at, at + 10) for at in range(0, COUNT, 10)]
check_bundles("shelf.json", [(0, tens[0], whole)] + [
    (1, ten, covering(ten[0], ten[-1])) for ten in tens[1:]
])
check_bundles("stairs.json", [
    (depth, ten, covering(ten[0], COUNT - 1)) for depth, ten in enumerate(tens)
])
check_bundles("deep.json", [
    (depth, range(COUNT) if depth == 1999 else [], whole) for depth in range(2000)
])

# This is the slowest to list, since each letter's evidence comes through all 2,000 bundles.
nest = [{"depth": depth, "item": {"bundle": "Inner"}} for depth in range(1, 2000)]
inside = [letter(number, 2000, "") for number in range(2, COUNT)]
save("nest.json", [bundle, letter(1, 1, weekdays[0]), *nest, *inside, letter(COUNT, 1, weekdays[-1])])
assert listing_of("nest.json").endswith(
    f"    Letterbook: {whole}\n" + f"    Inner: [{whole.replace(' – ', '] – [')}]\n" * 1999
)


def lose_the_folder():
    yield "", "Letterbook"
    shutil.rmtree("papers")
    yield "jo", "missing"
    os.mkdir("papers")
    yield "\ro", "Saved"


# On a real disk, all the letters are written again once their folder is back.
os.mkdir("papers")
shutil.copy("bundle.json", "papers")
type_into("papers/bundle.json", lose_the_folder())
check_pinned("papers/bundle.json", weekdays)


def ruin_the_file():
    yield "", "Letterbook"
    yield "je\r", "changed"
    shutil.copy("shelf.json", "papers/bundle.json")
    yield "o", "Quit"
    os.truncate("papers/bundle.json", os.path.getsize("shelf.json") // 2)
    yield "\ro", "valid"
    os.rename("papers/bundle.json", "papers/ruined.json")
    yield "\ro", "missing"


# What something else wrote is opened, to see whether she can quit. Her own letters aren't lost.
type_into("papers/bundle.json", ruin_the_file())
check_pinned("papers/bundle.json", weekdays)
