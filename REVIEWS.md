# Reviews

## 2027-01-07, at 104c074

**Tried.** About 120 hand-written exchanges: the ground phrase, call signs, corrections, pauses and numerals. A million generated lines gave the same `list`, `changes` and `totals` with "one two one" put into the phrase, with either tokenizer, from a file or a pipe, on one core, with CRLF, and in capitals with a byte-order mark. Also 20 million lines, a 44 MB line, five million repeats of one word, random bytes, UTF-16, a link, a file named twice, a file cut short or replaced while being read, output appended to the input, and a full disk. None of those gave a panic or a slow run. Both bugs are in how speech is read.

### Bug 1. A pilot's call sign is listed as a readback, and decides the outcome

It happens when the controller's latest line doesn't have exactly those digits. NOTES.md's rules of thumb allow it, but README.md doesn't warn of it, the phrasing is routine, and the answer is one that an analyst would call wrong.

(a) The controller's correction leaves off the call sign, as it does in test/sample.txt.

    TOWER: Cessna three four five, contact ground point eight
    PILOT: ground point niner, three four five
    TOWER: negative, ground point eight
    PILOT: ground point eight, three four five

Right: `corrected`, with `wrong` 121900. The last readback is right, and "three four five" was taken for the call sign two lines earlier. Got: line 4 has a second row, `readback 134500 25 mismatched`, and the change is `uncorrected` with `wrong` 134500. Nobody said that frequency, and SPEC.md says that none is guessed.

(b) The pilot shortens the call sign to its last three digits, as is usual in the United States.

    TOWER: Cessna one two three four five, contact ground point seven
    PILOT: ground point seven, three four five

Right: one matched readback, and `confirmed`. Got: 134500 again, and `uncorrected`. With "Cessna four five" and each of the 1,000 endings, this right readback was `confirmed` twice, `uncorrected` 286 times and `unchecked` 712 times. It's much the same after "tower one one eight point three".

(c) The same thing can hide a wrong readback, though only for a few call signs.

    TOWER: Cessna four five two one seven, contact ground point seven
    PILOT: point niner, two one seven

Right: `uncorrected`, or at worst `unchecked`, as it is when the controller says "Cessna two one seven". Got: a second row, `readback 121700 25 matched`, and `corrected`, which `--problems` leaves out. "Say again, two one seven" is `confirmed`.

### Bug 2. A wrong readback is confirmed when a comma follows its megahertz

After `ATC: Delta niner, contact London one two one decimal seven two five`, each of these reads back 122.725:

    PILOT: London one twenty two, decimal seven two five
    PILOT: Delta niner one two two, decimal seven two five
    PILOT: 122, decimal seven two five

Right: unresolved and `unchecked`, or mismatched. NOTES.md says that a frequency is unresolved if digits before a pause could be its start, and none of its exceptions applies. The first two are unresolved without the comma, and so is "London one two two, decimal seven two five". Got: `readback 121725 25 matched` and `confirmed`, for all three.

A controller's line does it too. After the same instruction, `ATC: Delta niner, make that one twenty two, decimal seven two five` is listed as `instruction 121725`, and a readback of the old frequency is then `confirmed`.

### For the owner to decide

Each of these follows README.md or NOTES.md, and each was seen to give an answer that could mislead an analyst.

- **A pilot's "ground point seven" borrows its leading digits** (the open question in NOTES.md). It's `confirmed` after "tower one one eight point seven". It also fails the other way: told "ground point seven", a pilot says "one two four point seven" and then "sorry, ground point seven", which is 124700 and `uncorrected`. The ticket says that this answer should be matched.
- **A missed instruction leaves the old one standing.** After 118.7, "contact ground point, uh, niner" and "contact ground point 9" get no row, and the pilot's wrong "point seven" is `confirmed`. "Ground one two one point, uh, niner" is read rightly. "London one two seven dot five" and "make that 21.7" are missed too.
- **"Ground" needn't be a station.** "Snow on the ground, point five inches" and "fog on the ground, point five statute miles" are instructions for 121.500.
- **A rejected frequency is an instruction.** After a wrong readback, "negative, not one one niner point three" gives 119.300, and saying it again is `confirmed`.
- **An unrelated number takes away an `uncorrected`.** "Traffic one point five nautical miles" is an unresolved instruction, so the wrong readback before it becomes `unchecked`.
- **A gap in the transcript can be closed up.** "Decimal seven *** five" and "decimal seven … five" are .750, though a digit may be missing. "Decimal seven [inaudible] five" and "decimal seven erm two five" are .700, and the last is matched against 121.7.
- **Digits beside a frequency join it.** "Ground point seven one moment" is 121.710. From "Cessna one two three", the reply "one two three, point seven" is 123.700, and `uncorrected`.
- **A file with only carriage returns is one line,** with no warning. test/sample.txt saved that way lists five instructions and no readback.
