# Reviews

## 2027-01-07, at 104c074

**Tried.** About 120 hand-written exchanges: the ground phrase, call signs, corrections, pauses and numerals. A million generated lines gave the same `list`, `changes` and `totals` with "one two one" put into the phrase, with either tokenizer, from a file or a pipe, on one core, with CRLF, and in capitals with a byte-order mark. Also 20 million lines, a 44 MB line, five million repeats of one word, random bytes, UTF-16, a link, a file named twice, a file cut short or replaced while being read, output appended to the input, and a full disk. None of those gave a panic or a slow run. Both bugs are in how speech is read.

### Bug 1. A pilot's call sign is listed as a readback, and decides the outcome

It happens when the controller's latest line doesn't have exactly those digits. NOTES.md's rules of thumb allow it, but README.md doesn't warn of it, the phrasing is routine, and the answer is one that an analyst would call wrong.

(a) The controller's correction leaves off the call sign, as it does in test/sample.txt.

    TOWER: Cessna three four five, contact ground point eight
    PILOT: ground point niner, three four five
    TOWER: negative, ground point eight
    PILOT: ground point eight, three four five

Right: `corrected`, with `wrong` 121900. The last readback is right, and "three four five" was taken for the call sign two lines earlier. Got: line 4 has a second row, `readback 134500 25 mismatched`, and the change is `uncorrected` with `wrong` 134500. Nobody said that frequency, and SPEC.md says that none is guessed.

(b) The pilot shortens the call sign to its last three digits, as is usual in the United States.

    TOWER: Cessna one two three four five, contact ground point seven
    PILOT: ground point seven, three four five

Right: one matched readback, and `confirmed`. Got: 134500 again, and `uncorrected`. With "Cessna four five" and each of the 1,000 endings, this right readback was `confirmed` twice, `uncorrected` 286 times and `unchecked` 712 times. It's much the same after "tower one one eight point three".

(c) The same thing can hide a wrong readback, though only for a few call signs.

    TOWER: Cessna four five two one seven, contact ground point seven
    PILOT: point niner, two one seven

Right: `uncorrected`, or at worst `unchecked`, as it is when the controller says "Cessna two one seven". Got: a second row, `readback 121700 25 matched`, and `corrected`, which `--problems` leaves out. "Say again, two one seven" is `confirmed`.

### Bug 2. A wrong readback is confirmed when a comma follows its megahertz

After `ATC: Delta niner, contact London one two one decimal seven two five`, each of these reads back 122.725:

    PILOT: London one twenty two, decimal seven two five
    PILOT: Delta niner one two two, decimal seven two five
    PILOT: 122, decimal seven two five

Right: unresolved and `unchecked`, or mismatched. NOTES.md says that a frequency is unresolved if digits before a pause could be its start, and none of its exceptions applies. The first two are unresolved without the comma, and so is "London one two two, decimal seven two five". Got: `readback 121725 25 matched` and `confirmed`, for all three.

A controller's line does it too. After the same instruction, `ATC: Delta niner, make that one twenty two, decimal seven two five` is listed as `instruction 121725`, and a readback of the old frequency is then `confirmed`.

### For the owner to decide

Each of these follows README.md or NOTES.md, and each was seen to give an answer that could mislead an analyst.

- **A pilot's "ground point seven" borrows its leading digits** (the open question in NOTES.md). It's `confirmed` after "tower one one eight point seven". It also fails the other way: told "ground point seven", a pilot says "one two four point seven" and then "sorry, ground point seven", which is 124700 and `uncorrected`. The ticket says that this answer should be matched.
- **A missed instruction leaves the old one standing.** After 118.7, "contact ground point, uh, niner" and "contact ground point 9" get no row, and the pilot's wrong "point seven" is `confirmed`. "Ground one two one point, uh, niner" is read rightly. "London one two seven dot five" and "make that 21.7" are missed too.
- **"Ground" needn't be a station.** "Snow on the ground, point five inches" and "fog on the ground, point five statute miles" are instructions for 121.500.
- **A rejected frequency is an instruction.** After a wrong readback, "negative, not one one niner point three" gives 119.300, and saying it again is `confirmed`.
- **An unrelated number takes away an `uncorrected`.** "Traffic one point five nautical miles" is an unresolved instruction, so the wrong readback before it becomes `unchecked`.
- **A gap in the transcript can be closed up.** "Decimal seven *** five" and "decimal seven … five" are .750, though a digit may be missing. "Decimal seven [inaudible] five" and "decimal seven erm two five" are .700, and the last is matched against 121.7.
- **Digits beside a frequency join it.** "Ground point seven one moment" is 121.710. From "Cessna one two three", the reply "one two three, point seven" is 123.700, and `uncorrected`.
- **A file with only carriage returns is one line,** with no warning. test/sample.txt saved that way lists five instructions and no readback.

## 2027-01-07, second review, at 43da0fd

**Tried,** where the first review didn't look. Every channel was given in the American and ICAO styles and read back rightly in up to eight forms, and the 25 kHz channels were also read back wrongly, about 550,000 times. Among readbacks with a point, or with all their digits in one run, every right one was `confirmed` and no wrong one was. About 100 hand-written exchanges covered times, a pilot's own corrections, labels with accents or none, and transcribers' notes. No fault was found in the options and exit codes, odd file names, 5,000 files with 64 descriptors, a named pipe, non-blocking pipes, a slow reader, live input, a late NUL byte, or the counts that `time` prints. Ten million lines in one exchange took under 1 s and 9 MB. The first review's bugs weren't tried again, as the code hasn't changed.

### Bug 3. A pilot's megahertz, said by themselves, become a channel that nobody said

    ATC: Delta niner, contact departure one two four point three five
    PILOT: one two four, three five, Delta niner

Right: matched, as it is without the first comma, or at worst unresolved and `unchecked`. The pilot said the instruction's five digits in order, and SPEC.md says that no frequency is guessed. Got: one row, `readback 121240 8.33 mismatched`, and `uncorrected` with `wrong` 121240. "One two four, say again the rest?" gets the same. With each of the 760 25 kHz channels given and read back in this style, 450 were `uncorrected`, 309 `unchecked` and one `confirmed`. NOTES.md's rule for shortened digits allows it, but no analyst would take "one two four" for 121.240 here.

- After "one two five point zero", the right readback "one two five" is 125125, and `uncorrected`. It's the same for 130.0 and 135.0.
- After "one three zero decimal three five zero", the right readback "one three zero, three five zero" is `corrected`, with `wrong` 130130.
- It can pass a wrong readback, though seldom. After "one two five point one two", the reply "one two five, five two" is `readback 125125 25 matched`, and `confirmed`.

### Bug 4. The time in a holding clearance is listed as a frequency

"Expect further clearance" and a time is the standard American wording.

    ATC: Delta niner, hold as published, expect further clearance one two three zero
    PILOT: hold as published, expect further clearance one two three zero, Delta niner

Right: no rows, since no frequency was said, or at worst unresolved ones. Got: `instruction 123000`, a matched readback, and a `confirmed` change that `totals` counts. Every time from 1200 to 1359 is listed as a channel, and the day's other 1,320 as unresolved instructions. It also takes the verdict from a real change:

    ATC: Delta niner, expect further clearance one two three zero, contact approach one one niner point one
    PILOT: one one niner point five, Delta niner

Right: 119100 and `uncorrected`, with `wrong` 119500, as it is with "clearance at". Got: unresolved and `unchecked`, with no `wrong`.

### Bug 5. An accent in a station's name can make the controller a pilot

    ATC: Delta niner, contact Lyon one two one decimal seven two five
    PILOT: one two one decimal two seven five, Delta niner
    Isère Tower: negative, one two one decimal seven two five

Right: line 3 is an instruction, and the change is `unanswered`, as it is with "Isere Tower". README.md accepts UTF-8, and the label has "tower" with no word such as "to" or "is" before it. Got: line 3 is `readback 121725 25 matched`, and the change is `corrected`, which `--problems` leaves out. If line 1 has that label too, no instruction is listed, and the change is `unprompted`. "Besançon Tower" and "Montluçon Tower" are pilots as well. Few names do this, but it affects every line from such a station.

### For the owner to decide

Each of these follows README.md, NOTES.md or a ticket, and none is in the first review's list.

- **A pilot who corrects a right readback to a wrong one can be `confirmed`.** After 118.3, "one one eight point three, correction one one eight five" gets only the matched row. So does "- correction -", and after 121.725 so does "seven two five, correction two seven five". With a comma after "correction", they're `uncorrected`. The ticket on wrong readbacks mended this only for controllers, and README.md's first paragraph doesn't say so.
- **A transcriber's note counts as a readback.** After 118.3, "one one eight point five [should be one one eight point three]" is `corrected`. It's the same if the note is on its own line, labeled "Note:". So the errors that someone has already marked are left out of `--problems`.
- **With no labels, a controller confirms their own instruction.** "Contact London one two one decimal seven two five", said twice with no reply, is `confirmed`. After a wrong readback, "negative" and the frequency is `corrected`. README.md doesn't mention lines with no label.
- **A question is a readback.** After 118.3, "was that one one eight point five or one one eight point three?" is `corrected`, and "unable one one eight point three" is `confirmed`.
- **Dropping the final zero and the point makes a right readback wrong.** After "one two one decimal seven five zero", "seven five" is 121775 and "two one seven five" is 122175, both `uncorrected`. Both are matched if the controller left off the zero too. The first form does this to 152 of the 190 channels that end in 50.
- **A shortened correction can vanish, with its readback.** Told 121.725, a pilot says 122.725 in full. Then "negative, seven two five" and the reply "seven two five" get no rows, not even unresolved ones.
- **The letter "o" isn't a zero.** "Decimal seven o five" is .700, and is matched against 121.7.
- **`time` seldom names a winner on a middle-sized file.** It said "not clear" in 36 of 40 runs on 123 KB, and 31 of 40 on 1.2 MB, though the scanner was about 1.4 times as fast. It never did on test/sample.txt or on 82 MB. It also times a compressed or UTF-16 file and exits with 0, where `list` refuses it.
