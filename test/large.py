#!/usr/bin/env python3
"""Runs the built program on inputs that are too large for a simulated machine.

Each `check_` function writes one input, and says what it's for. A transcript is spoken from
frequencies that are chosen here, so the right rows and changes are known in advance.
"""
import collections
import os
import pathlib
import random
import re
import subprocess

PROGRAM = os.environ["PROGRAM"]
ROWS_HEADER = "line\tkind\tkhz\tspacing\treadback\n"
CHANGES_HEADER = "line\tlast\tkhz\tspacing\tgiven\treadbacks\twrong\toutcome\n"
OUTCOMES = ["confirmed", "corrected", "uncorrected", "unanswered", "unchecked", "unprompted"]
DIGITS = [
    ["zero"], ["one", "wun"], ["two"], ["three", "tree"], ["four", "fower"],
    ["five", "fife"], ["six"], ["seven"], ["eight"], ["nine", "niner"],
]
CHANNELS = [base + step for base in range(118_000, 137_000, 25) for step in (0, 5, 10, 15)]
UNRESOLVED = "unresolved"
CESSNA_HANDOFF = "ATC: Cessna four five two one seven, contact tower one two four point three five"
rng = random.Random(1)


def say(text):
    return " ".join(rng.choice(["decimal", "point"] if c == "." else DIGITS[int(c)]) for c in text)


def name(khz):
    return f"{khz // 1000}.{khz % 1000:03}"


def channel_columns(khz):
    return "unresolved\t-" if khz == UNRESOLVED else f"{khz}\t{'8.33' if khz % 25 else '25'}"


def instruction(line, khz):
    return f"{line}\tinstruction\t{channel_columns(khz)}\t-\n"


def readback(line, khz, verdict):
    return f"{line}\treadback\t{channel_columns(khz)}\t{verdict}\n"


def change(first, last, khz, outcome, given=1, readbacks=0, wrong="-"):
    return f"{first}\t{last}\t{channel_columns(khz)}\t{given}\t{readbacks}\t{wrong}\t{outcome}\n"


def answered(line, given, heard):
    """The rows and the change, if the line after an instruction reads back `heard`."""
    if heard == given:
        verdict, outcome, wrong = "matched", "confirmed", "-"
    elif heard == UNRESOLVED:
        verdict, outcome, wrong = "unchecked", "unchecked", "-"
    else:
        verdict, outcome, wrong = "mismatched", "uncorrected", heard
    rows = [instruction(line, given), readback(line + 1, heard, verdict)]
    return rows, change(line, line + 1, given, outcome, readbacks=1, wrong=wrong)


def write(path, lines):
    """The last line gets no line feed."""
    pathlib.Path(path).write_text("\n".join(lines))


def run(*arguments, stdin=None):
    command = [PROGRAM, *arguments]
    return subprocess.run(command, check=True, stdin=stdin, stdout=subprocess.PIPE).stdout.decode()


def expect_rows(path, rows):
    expected = ROWS_HEADER + "".join(rows)
    for tokenizer in ("scanner", "search"):
        assert run("list", path, "--tokenizer", tokenizer) == expected, (path, tokenizer)
    with open(path) as file:
        assert run("list", "-", stdin=file) == expected, path


def expect_changes(path, changes):
    """Checks the totals too."""
    expected = CHANGES_HEADER + "".join(changes)
    assert run("changes", path) == expected, path
    with open(path) as file:
        assert run("changes", "-", "--tokenizer", "search", stdin=file) == expected, path
    counts = [len(changes)]
    counts += [sum(row.endswith(f"\t{outcome}\n") for row in changes) for outcome in OUTCOMES]
    totals = [line.split("\t") for line in run("totals", path, path).splitlines()[1:]]
    once, twice = [str(count) for count in counts], [str(2 * count) for count in counts]
    assert totals == [[path, *once], [path, *once], ["all", *twice]], path


# `opening` is the lines before the handoff, of which the first is an unprompted readback. `heard`
# is what the reply has to be listed as, or None if it gets no row.
Exchange = collections.namedtuple("Exchange", "opening handoff reply given heard")


def any_exchange():
    given = rng.choice(CHANNELS)
    meant = given if rng.random() < 0.7 else given // 1000 * 1000 + rng.choice(CHANNELS) % 1000
    flight = str(rng.randrange(1000, 9999))
    sign = "Speedbird " + say(flight)
    heading = "heading " + say(f"{rng.randrange(360):03}")
    in_full = rng.choice([name(given), name(given)[:5] + name(given)[5:].rstrip("0")])
    forms = [name(meant), name(meant)[1:], name(meant)[3:], str(meant)]
    if len(in_full) == 7:
        forms.append(name(meant)[4:])
    form = rng.choice(forms)

    heard = meant
    may_be_megahertz = form.isdigit() and 118 <= int(form) <= 136
    if flight.endswith(form):
        heard = UNRESOLVED if meant == given else None
    elif may_be_megahertz and (meant != given or int(form) == given // 1000):
        heard = UNRESOLVED

    opening = [
        f"PILOT: {say(name(given)[4:])}",
        f"ATC: {sign}, turn left {heading}, reduce to two two zero knots",
        f"PILOT: left {heading}, {sign}",
    ]
    handoff = f"ATC: {sign}, contact London {say(in_full)}"
    return Exchange(opening, handoff, f"PILOT: {say(form)}, {sign}, good day", given, heard)


def check_two_million_lines():
    """Ordinary exchanges go through every command."""
    pool = [any_exchange() for _ in range(20_000)]
    lines, rows, changes = [], [], []
    for exchange in rng.choices(pool, k=340_000):
        first_line = len(lines) + 1
        handoff_line = first_line + len(exchange.opening)
        lines += [*exchange.opening, exchange.handoff, exchange.reply, ""]
        rows.append(readback(first_line, UNRESOLVED, "unchecked"))
        changes.append(change(first_line, first_line, UNRESOLVED, "unprompted", given=0, readbacks=1))
        if exchange.heard is None:
            rows.append(instruction(handoff_line, exchange.given))
            changes.append(change(handoff_line, handoff_line, exchange.given, "unanswered"))
        else:
            both_rows, ended = answered(handoff_line, exchange.given, exchange.heard)
            rows += both_rows
            changes.append(ended)
    write("many.txt", lines + [""])
    expect_rows("many.txt", rows)
    expect_changes("many.txt", changes)

    report = run("time", "many.txt").splitlines()
    assert report[0].startswith(f"many.txt: {len(lines):,} lines, "), report
    assert [line.split()[0] for line in report[2:]] == ["scanner", "search"], report


def check_enormous_line():
    """One line has 300,000 instructions, and ends with a word of ten million letters."""
    speech = "contact one one eight point one, Delta one two, " * 300_000 + "x" * 10**7
    write("long.txt", [f"ATC: {speech}"])
    expect_rows("long.txt", [instruction(1, 118_100)] * 300_000)
    expect_changes("long.txt", [change(1, 1, 118_100, "unanswered")])


def check_long_exchange():
    """Several cores read one exchange. The pilot's heading is no readback, but the last line is."""
    handoff = "ATC: heading two seven zero, contact tower one one eight point one"
    write("exchange.txt", [handoff] + ["PILOT: two seven zero"] * 200_000 + ["PILOT: point one"])
    expect_rows("exchange.txt", [instruction(1, 118_100), readback(200_002, 118_100, "matched")])


def check_changes_in_one_exchange():
    """One exchange fills the file. Its first change spans many pieces, and many short ones follow."""
    handoff = "ATC: contact tower one one eight point one"
    lines = [handoff, "PILOT: point two"] * 100_000 + ["PILOT: point one"]
    changes = [
        change(1, 200_001, 118_100, "corrected", given=100_000, readbacks=100_001, wrong=118_200)
    ]
    for speech, khz in [(handoff, 118_100), ("ATC: 118.1", UNRESOLVED)] * 50_000:
        lines.append(speech)
        changes.append(change(len(lines), len(lines), khz, "unchecked"))
    write("endless.txt", lines + [""])
    expect_changes("endless.txt", changes)


def check_doubtful_instructions():
    """Dashes part these exchanges, and in each the last readback must not be matched."""
    handoff = "ATCO: contact tower one one eight point one"

    # Each has two lines, and any later instructions in them, as a line and a frequency.
    doubts = [
        (f"{handoff}, backup one one eight point two", "PILOT: roger", [(1, 118_200)]),
        (handoff, "ATC: make that 118.2", [(2, UNRESOLVED)]),
        (handoff, "ATC: correction one one eight two", [(2, UNRESOLVED)]),
        (handoff, "* * *", []),
    ]
    lines, rows = [], []
    for first, second, later in rng.choices(doubts, k=100_000):
        rows += [instruction(len(lines) + n, khz) for n, khz in [(1, 118_100), *later]]
        lines += [first, second, "DAL9 (to tower): one one eight point one"]
        rows.append(readback(len(lines), 118_100, "unchecked"))
        lines.append("-" * rng.randrange(1, 99))
    write("doubts.txt", lines)
    expect_rows("doubts.txt", rows)


def check_ground_channels():
    """Every ground channel is given without its "one two one", after another frequency."""
    grounds = [khz for khz in CHANNELS if khz // 1000 == 121]
    lines, rows, changes = [], [], []
    for _ in range(100_000):
        lines.append("ATC: contact tower one one eight point one")
        rows.append(instruction(len(lines), 118_100))
        changes.append(change(len(lines), len(lines), 118_100, "unanswered"))

        given = rng.choice(grounds)
        heard = rng.choice([given, rng.choice(grounds)])
        both_rows, ended = answered(len(lines) + 1, given, heard)
        lines += [
            f"GROUND: ground{rng.choice([' ', ', ', ' on ', ', uh, '])}{say(name(given)[3:])}",
            f"PILOT: {rng.choice(['', 'ground '])}{say(name(heard)[3:])}",
        ]
        rows += both_rows
        changes.append(ended)
    write("ground.txt", lines)
    expect_rows("ground.txt", rows)
    expect_changes("ground.txt", changes)


def check_no_unmeant_channel():
    """None of these replies is listed with a channel that nobody meant."""
    replies = [
        ("say again, two one seven", None, None),
        ("correction one one eight five", 118_500, "mismatched"),
        ("Delta 122, point three five", UNRESOLVED, "unchecked"),
        ("London one twenty two, point three five", UNRESOLVED, "unchecked"),
        ("one two four, three five", UNRESOLVED, "unchecked"),
        ("ground point three five", UNRESOLVED, "unchecked"),
        ("124, point three five, one seven", 124_350, "matched"),
    ]
    lines, rows = [], []
    for reply, heard, verdict in rng.choices(replies, k=100_000):
        rows.append(instruction(len(lines) + 1, 124_350))
        lines += [CESSNA_HANDOFF, "ATC: good day", f"PILOT: {reply}"]
        if heard is not None:
            rows.append(readback(len(lines), heard, verdict))
    write("unmeant.txt", lines)
    expect_rows("unmeant.txt", rows)


def check_distant_numbers():
    """The call sign stays in force across many pieces, and megahertz may end a very long number."""
    lines = [CESSNA_HANDOFF] + ["ATC: good day"] * 500_000 + ["PILOT: two one seven"]
    lines.append("PILOT: Delta " + "12 one " * 500_000 + "122, point three five")
    write("distant.txt", lines)
    expect_rows("distant.txt", [instruction(1, 124_350), readback(500_003, UNRESOLVED, "unchecked")])


def check_odd_bytes():
    """The proofs are about the source. This tries the built vector code on near misses of words."""
    words = [word.encode() for digit in DIGITS for word in digit]
    words += [b"controller", b"correction", b"monitoring"]
    scraps = words + [word[:-1].upper() for word in words] + [bytes([byte]) for byte in range(256)]
    scraps += [b" "] * 200 + [b"118", b"118.7", b"."] * 5
    lines = [b"".join(rng.choices(scraps, k=rng.randrange(40))) for _ in range(100_000)]
    pathlib.Path("odd.txt").write_bytes(b"\n".join(lines))

    said = re.findall(rb"[a-z]+", b" ".join(lines).lower())
    source = (pathlib.Path(__file__).parent.parent / "src/words.stet").read_text()
    known = set(" ".join(re.findall(r'spelled\(.*, "(.*)"\)', source)).encode().split())
    count = sum(word in known for word in said)
    assert f" {count:,} tokens, the same from both tokenizers" in run("time", "odd.txt")


check_two_million_lines()
check_enormous_line()
check_long_exchange()
check_changes_in_one_exchange()
check_doubtful_instructions()
check_ground_channels()
check_no_unmeant_channel()
check_distant_numbers()
check_odd_bytes()
