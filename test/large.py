#!/usr/bin/env python3
"""Runs the built program on two million lines, on one enormous line and one long exchange.

The transcript is spoken from frequencies chosen here, so the right rows are known in advance.
"""
import os
import pathlib
import random
import re
import subprocess

PROGRAM = os.environ["PROGRAM"]
HEADER = "line\tkind\tkhz\tspacing\treadback\n"
UNRESOLVED = "readback\tunresolved\t-\tunchecked"
DIGITS = [
    ["zero"], ["one", "wun"], ["two"], ["three", "tree"], ["four", "fower"],
    ["five", "fife"], ["six"], ["seven"], ["eight"], ["nine", "niner"],
]
CHANNELS = [base + step for base in range(118_000, 137_000, 25) for step in (0, 5, 10, 15)]
CHANGES_HEADER = "line\tlast\tkhz\tspacing\tgiven\treadbacks\twrong\toutcome\n"
OUTCOMES = ["confirmed", "corrected", "uncorrected", "unanswered", "unchecked", "unprompted"]
rng = random.Random(1)


def say(text):
    return " ".join(rng.choice(["decimal", "point"] if c == "." else DIGITS[int(c)]) for c in text)


def name(khz):
    return f"{khz // 1000}.{khz % 1000:03}"


def row(kind, khz, verdict):
    return f"{kind}\t{khz}\t{'8.33' if khz % 25 else '25'}\t{verdict}"


def exchange():
    """Returns each line of an exchange, with its row or None."""
    given = rng.choice(CHANNELS)
    heard = given if rng.random() < 0.7 else given // 1000 * 1000 + rng.choice(CHANNELS) % 1000
    flight = str(rng.randrange(1000, 9999))
    sign = "Speedbird " + say(flight)
    heading = "heading " + say(f"{rng.randrange(360):03}")
    instruction = rng.choice([name(given), name(given)[:5] + name(given)[5:].rstrip("0")])
    forms = [name(heard), name(heard)[1:], name(heard)[3:], str(heard)]
    if len(instruction) == 7:
        forms.append(name(heard)[4:])
    form = rng.choice(forms)
    reply = row("readback", heard, "matched" if heard == given else "mismatched")
    if flight.endswith(form):
        reply = UNRESOLVED if heard == given else None
    elif form.isdigit() and 118 <= int(form) <= 136 and (heard != given or int(form) == given // 1000):
        reply = UNRESOLVED
    return [
        (f"PILOT: {say(name(given)[4:])}", UNRESOLVED),
        (f"ATC: {sign}, turn left {heading}, reduce to two two zero knots", None),
        (f"PILOT: left {heading}, {sign}", None),
        (f"ATC: {sign}, contact London {say(instruction)}", row("instruction", given, "-")),
        (f"PILOT: {say(form)}, {sign}, good day", reply),
        ("", None),
    ]


def run(*arguments, stdin=None):
    command = [PROGRAM, *arguments]
    return subprocess.run(command, check=True, stdin=stdin, stdout=subprocess.PIPE).stdout.decode()


def check(path, rows):
    for tokenizer in ("scanner", "search"):
        assert run("list", path, "--tokenizer", tokenizer) == HEADER + rows, (path, tokenizer)
    with open(path) as file:
        assert run("list", "-", stdin=file) == HEADER + rows, path


def check_changes(path, changes):
    """Each change is a tuple of its columns."""
    rows = "".join("\t".join(map(str, change)) + "\n" for change in changes)
    assert run("changes", path) == CHANGES_HEADER + rows, path
    with open(path) as file:
        assert run("changes", "-", "--tokenizer", "search", stdin=file) == CHANGES_HEADER + rows, path
    counts = [len(changes)] + [sum(change[-1] == each for change in changes) for each in OUTCOMES]
    totals = [line.split("\t") for line in run("totals", path, path).splitlines()[1:]]
    once, twice = [str(count) for count in counts], [str(2 * count) for count in counts]
    assert totals == [[path, *once], [path, *once], ["all", *twice]], path


pool = [exchange() for _ in range(20_000)]
lines = [line for chosen in rng.choices(pool, k=340_000) for line in chosen]
with open("many.txt", "w") as file:
    file.writelines(text + "\n" for text, _ in lines)
check("many.txt", "".join(f"{n}\t{found}\n" for n, (_, found) in enumerate(lines, 1) if found))

changes = []
for start in range(0, len(lines), 6):
    _, khz, spacing, _ = lines[start + 3][1].split("\t")
    reply = lines[start + 4][1]
    changes.append((start + 1, start + 1, "unresolved", "-", 0, 1, "-", "unprompted"))
    if reply is None:
        changes.append((start + 4, start + 4, khz, spacing, 1, 0, "-", "unanswered"))
        continue
    heard = reply.split("\t")[1]
    ending = {khz: ("-", "confirmed"), "unresolved": ("-", "unchecked")}.get(heard, (heard, "uncorrected"))
    changes.append((start + 4, start + 5, khz, spacing, 1, 1, *ending))
check_changes("many.txt", changes)

report = run("time", "many.txt").splitlines()
assert report[0].startswith(f"many.txt: {len(lines):,} lines, "), report
assert [line.split()[0] for line in report[2:]] == ["scanner", "search"], report

with open("long.txt", "w") as file:
    file.write("ATC: " + "contact one one eight point one, Delta one two, " * 300_000 + "x" * 10**7)
check("long.txt", "1\tinstruction\t118100\t25\t-\n" * 300_000)
check_changes("long.txt", [(1, 1, 118_100, 25, 1, 0, "-", "unanswered")])

# Several cores read this exchange. The pilot's heading is no readback, and the last line is one.
with open("exchange.txt", "w") as file:
    file.write("ATC: heading two seven zero, contact tower one one eight point one\n")
    file.write("PILOT: two seven zero\n" * 200_000 + "PILOT: point one")
check("exchange.txt", "1\tinstruction\t118100\t25\t-\n200002\treadback\t118100\t25\tmatched\n")

# One exchange fills this file. Its first change spans many pieces, and many short ones follow.
with open("endless.txt", "w") as file:
    file.write("ATC: contact tower one one eight point one\nPILOT: point two\n" * 100_000)
    file.write("PILOT: point one\n")
    file.write("ATC: contact tower one one eight point one\nATC: 118.1\n" * 50_000)
changes = [(1, 200_001, 118_100, 25, 100_000, 100_001, 118_200, "corrected")]
for n in range(200_002, 300_002):
    changes.append((n, n, *(("unresolved", "-") if n % 2 else (118_100, 25)), 1, 0, "-", "unchecked"))
check_changes("endless.txt", changes)

# Dashes part these exchanges, and in each the last readback must not be matched.
given = "ATCO: contact tower one one eight point one"
doubts = [
    (f"{given}, backup one one eight point two", "PILOT: roger", [(1, "118200\t25")]),
    (given, "ATC: make that 118.2", [(2, "unresolved\t-")]),
    (given, "ATC: correction one one eight two", [(2, "unresolved\t-")]),
    (given, "* * *", []),
]
lines, rows = [], []
for first, second, later in rng.choices(doubts, k=100_000):
    for n, columns in [(1, "118100\t25"), *later]:
        rows.append(f"{len(lines) + n}\tinstruction\t{columns}\t-\n")
    rows.append(f"{len(lines) + 3}\t{row('readback', 118_100, 'unchecked')}\n")
    lines += [first, second, "DAL9 (to tower): one one eight point one", "-" * rng.randrange(1, 99)]
with open("doubts.txt", "w") as file:
    file.write("\n".join(lines))
check("doubts.txt", "".join(rows))

# Every ground channel is given without its "one two one", after another frequency.
lines, rows, changes = [], [], []
grounds = [khz for khz in CHANNELS if khz // 1000 == 121]
for _ in range(100_000):
    khz = rng.choice(grounds)
    heard = rng.choice([khz, rng.choice(grounds)])
    n = len(lines)
    lines += [
        "ATC: contact tower one one eight point one",
        f"GROUND: ground{rng.choice([' ', ', ', ' on ', ', uh, '])}{say(name(khz)[3:])}",
        f"PILOT: {rng.choice(['', 'ground '])}{say(name(heard)[3:])}",
    ]
    rows.append(f"{n + 1}\t{row('instruction', 118_100, '-')}\n")
    rows.append(f"{n + 2}\t{row('instruction', khz, '-')}\n")
    rows.append(f"{n + 3}\t{row('readback', heard, 'matched' if heard == khz else 'mismatched')}\n")
    ending = ("-", "confirmed") if heard == khz else (heard, "uncorrected")
    changes.append((n + 1, n + 1, 118_100, 25, 1, 0, "-", "unanswered"))
    changes.append((n + 2, n + 3, khz, "8.33" if khz % 25 else 25, 1, 1, *ending))
with open("ground.txt", "w") as file:
    file.write("\n".join(lines))
check("ground.txt", "".join(rows))
check_changes("ground.txt", changes)

# None of these replies names a channel that nobody meant. The last is the instruction's.
given = "ATC: Cessna four five two one seven, contact tower one two four point three five"
replies = [
    ("say again, two one seven", []),
    ("correction one one eight five", [row("readback", 118_500, "mismatched")]),
    ("Delta 122, point three five", [UNRESOLVED]),
    ("London one twenty two, point three five", [UNRESOLVED]),
    ("one two four, three five", [UNRESOLVED]),
    ("ground point three five", [UNRESOLVED]),
    ("124, point three five, one seven", [row("readback", 124_350, "matched")]),
]
lines, rows = [], []
for reply, found in rng.choices(replies, k=100_000):
    rows.append(f"{len(lines) + 1}\t{row('instruction', 124_350, '-')}\n")
    rows += [f"{len(lines) + 3}\t{each}\n" for each in found]
    lines += [given, "ATC: good day", f"PILOT: {reply}"]
with open("unmeant.txt", "w") as file:
    file.write("\n".join(lines))
check("unmeant.txt", "".join(rows))

# The call sign stays in force across many pieces, and megahertz may end a very long number.
with open("distant.txt", "w") as file:
    file.write(f"{given}\n" + "ATC: good day\n" * 500_000 + "PILOT: two one seven\n")
    file.write("PILOT: Delta " + "12 one " * 500_000 + "122, point three five")
check("distant.txt", f"1\t{row('instruction', 124_350, '-')}\n500003\t{UNRESOLVED}\n")

# The proofs are about the source. This tries the built vector code on odd bytes and near misses.
words = [word.encode() for digit in DIGITS for word in digit] + [b"controller", b"correction", b"monitoring"]
scraps = words + [word[:-1].upper() for word in words] + [bytes([byte]) for byte in range(256)]
scraps += [b" "] * 200 + [b"118", b"118.7", b"."] * 5
lines = [b"".join(rng.choices(scraps, k=rng.randrange(40))) for _ in range(100_000)]
with open("odd.txt", "wb") as file:
    file.write(b"\n".join(lines))
said = re.findall(rb"[a-z]+", b" ".join(lines).lower())
source = (pathlib.Path(__file__).parent.parent / "src/words.stet").read_text()
known = set(" ".join(re.findall(r'spelled\(.*, "(.*)"\)', source)).encode().split())
count = sum(word in known for word in said)
assert f" {count:,} tokens, the same from both tokenizers" in run("time", "odd.txt")
