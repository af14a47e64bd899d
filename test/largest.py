#!/usr/bin/env python3
"""Closes a day in the built program, $PROGRAM, with the largest numbers and a ten-year history."""
import fcntl
import json
import os
import pty
import random
import signal
import struct
import subprocess
import termios
import time

signal.alarm(120)  # A program that never quits fails the test.

# This stands in for the printer, so that the test never uses paper.
os.mkdir("bin")
with open("bin/lp", "w") as file:
    file.write('#!/bin/sh\ncat "$2" > paper.txt\n')
os.chmod("bin/lp", 0o755)
environment = {**os.environ, "PATH": os.path.abspath("bin") + os.pathsep + os.environ["PATH"]}


def type_keys(folder, keys):
    """Types the keys and then q, and returns the book that was saved."""
    started = time.time()
    keyboard, terminal = pty.openpty()
    fcntl.ioctl(terminal, termios.TIOCSWINSZ, struct.pack("4H", 24, 80, 0, 0))
    program = subprocess.Popen(
        [os.environ["PROGRAM"], folder], stdin=terminal, stdout=terminal, env=environment
    )
    os.close(terminal)
    screen = b""
    while b"Opened with" not in screen:
        screen += os.read(keyboard, 4096)

    os.write(keyboard, keys.encode() + b"q")
    try:
        while os.read(keyboard, 4096):
            pass
    except OSError:
        pass  # On Linux, this is how a read says that the program has closed the terminal.

    assert program.wait() == 0
    print(f"{folder}: {time.time() - started:.1f} s")
    with open(f"{folder}/book.json") as file:
        return json.load(file)


def write_book(folder, book):
    os.makedirs(folder, exist_ok=True)
    with open(f"{folder}/book.json", "w") as file:
        json.dump(book, file)


# Twenty drawers with the most sales. Half are full of coins, and half of bills.
entries = [
    {"sales": 999999.99, "counted": {"counts": [9999 * (at % 2)] * 6 + [9999 * (1 - at % 2)] * 6}}
    for at in range(20)
]
write_book("full", {"entries": entries})
book = type_keys("full", "\t" * 9 + "cy")
assert len(book["closings"][0]["plan"]["settlement"]["swaps"]) >= 10
with open("paper.txt") as file:
    assert len(file.read().split("\f")) == 21

# Correcting its sales changes nothing else but the number of corrections.
corrected = type_keys("full", "\x1b[Zry" + "\x1b[B" * 14 + "5\rcy")
book["closings"][0]["plan"]["settlement"]["drawers"][0]["sales"] = 5
book["closings"][0]["corrections"] = 1
assert corrected == book

# Twenty uneven drawers with the most sales. With one coin to a roll, every plain swap is worthwhile.
rng = random.Random(1)
uneven = [
    {"sales": 999999.99, "counted": {"counts": [rng.choice([0, 3, 9999]) for _ in range(12)]}}
    for _ in range(20)
]
write_book("uneven", {"entries": uneven, "rolls": {"sizes": [1] * 6}})
swaps = type_keys("uneven", "cy")["closings"][0]["plan"]["settlement"]["swaps"]
assert len({(swap["first"], swap["second"]) for swap in swaps}) == len(swaps) >= 10

# The greatest need for change: two million customers each pay for 50c with $1,000.
purchases = [{"price": 0.5, "paid": 1000, "customers": 999}]
write_book("greedy", {"entries": [{"sales": 999999.99}], "purchases": purchases})
book = type_keys("greedy", "cy")
assert book["entries"][0]["opening"] >= 2_000_000 * 999.5, book["entries"]

# Ten years of closings, and then one more.
write_book("years", {"entries": [{**entry, "sales": 5000} for entry in entries[:3]]})
book = type_keys("years", "cy")
book["closings"] *= 3650
for entry in book["entries"]:
    entry["sales"] = 5000
write_book("years", book)
book = type_keys("years", "cy\t" + "\x1b[6~" * 20)
assert len(book["closings"]) == 3651

# One day is corrected, with ten years of reopened ones after it.
book["reopened"], book["closings"] = book["closings"][:-1], book["closings"][-1:]
write_book("years", book)
corrected = type_keys("years", "\x1b[Zry5\rcy")
book["closings"][0]["plan"]["settlement"]["drawers"][0]["opening"] = 5
book["closings"][0]["corrections"] = 1
assert corrected == book

# The latest of those reopened days is in the history, and its slips aren't printed.
os.remove("paper.txt")
assert type_keys("years", "\x1b[Z\x1b[B\x1b[B\rp\t" + "\x1b[6~" * 200) == book
assert not os.path.exists("paper.txt")

# A thousand of the largest vouchers, in twenty drawers, and one more that's typed.
note = "ñ" * 30
largest = [
    {"kind": "paid_out", "amount": 999999.5},
    {"kind": "put_in", "amount": 999999.5},
    {"kind": "passed", "to": 20, "amount": 999999.5},
    {"kind": "to_safe", "bills": 9999, "bill": "bill_1000"},
]
largest = [{"stet_version": 2, **voucher, "note": note} for voucher in largest]
vouchers = [{**largest[at % 4], "drawer": at % 19 + 1} for at in range(1000)]
write_book("vouchers", {"entries": [{"sales": 0}] * 20, "vouchers": vouchers})
book = type_keys("vouchers", f"\ta4\r20\r9999\r1000\r{note}\r" + "\t" * 8 + "cy")
assert book["closings"][0]["vouchers"] == vouchers + [{**vouchers[3], "drawer": 20}]
with open("paper.txt", encoding="utf-8") as file:
    paper = file.read()
assert paper.count(note) == 1251 and f"From the safe  ${251 * 9_999_000:,}.00" in paper

# A line grows rather than lose a digit, as the one for the safe's $2.5 billion has to.
assert [line for line in paper.splitlines() if len(line) > 32] == [
    " 2509749 x $1,000 $2,509,749,000.00"
]

# Ten years of days with ten vouchers each. The last is corrected while today's voucher waits.
daily = [{**largest[0], "drawer": at % 3 + 1} for at in range(10)]
write_book("busy", {"entries": [{"sales": 0}] * 3, "vouchers": daily})
book = type_keys("busy", "cy")
book["closings"] *= 3650
book["vouchers"] = daily[:1]
write_book("busy", book)
corrected = type_keys("busy", "\x1b[Zry\txycy\t\x1b[6~")
assert corrected["closings"][:-1] == book["closings"][:-1] and corrected["vouchers"] == daily[:1]
assert corrected["closings"][-1]["vouchers"] == daily[1:]

# A thousand drawers. All but the last are removed from the front, and then ten are added again.
write_book("many", {"entries": [{}] * 1000})
book = type_keys("many", "x" * 1000 + "a" * 10)
assert [entry["number"] for entry in book["entries"]] == [*range(1, 11), 1000]

# Ten years from the version that had no numbers, and then a day without Drawer 2.
day = corrected["closings"][0]
moves = day["plan"]["settlement"]
del moves["stet_version"]
for drawer in moves["drawers"]:
    del drawer["number"]
day["vouchers"] = [{"drawer": at % 3, "amount": 999999.5, "note": note} for at in range(10)]
write_book("older", {"entries": [{"sales": 0}, {}, {"sales": 0}], "closings": [day] * 3650})
closings = type_keys("older", "\x1b[Cxcy\t\x1b[6~")["closings"]
numbers = [[drawer["number"] for drawer in day["plan"]["settlement"]["drawers"]] for day in closings]
assert numbers == [[1, 2, 3]] * 3650 + [[1, 3]]
assert all(day["vouchers"] == daily for day in closings[:-1])
