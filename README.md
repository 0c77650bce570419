# readbacks

This program is for training analysts who review transcripts of pilots and controllers. It finds each frequency change, checks the pilot's readback, and shows the changes that need a closer look. It understands spoken digits ("niner", "tree", "decimal", "point") and shortened readbacks ("seven two five"). A number that it can't read as a 25 kHz or 8.33 kHz channel is reported as unresolved.

## Finding the changes that went wrong

Build the program, and run `changes --problems` on a transcript:

    $ stet release -o out/readbacks
    $ out/readbacks changes --problems test/day.txt
    line	last	khz	spacing	given	readbacks	wrong	outcome
    6	7	124300	25	1	1	124700	uncorrected
    9	9	121900	25	1	0	-	unanswered

This is test/day.txt:

    ATC: Speedbird four one two, contact London one two one decimal seven two five
    PILOT: two seven five, Speedbird four one two
    ATC: negative, one two one decimal seven two five
    PILOT: seven two five, Speedbird four one two

    ATC: Delta niner, contact departure one two four point three
    PILOT: one two four point seven, Delta niner

    TOWER: United eight, contact ground point niner
    PILOT: good day, United eight

The first row says that 124.300 was given on line 6, and read back as 124.700 on line 7, and that nobody corrected it. The second says that nobody read back 121.900. Speedbird's mistake was corrected, so it's shown only if you leave off `--problems`.

A transcript is plain text, such as ASCII or UTF-8, and `-` stands for standard input. It has one transmission on each line, and a blank line between exchanges. Any line with no ASCII letter or numeral, such as a row of dashes, counts as blank. A label with a word such as ATC, tower or approach is a controller's, and any other is a pilot's. src/words.stet lists the known words.

The columns are separated by tabs. `line` and `last` are the change's first and last lines in the file, `given` counts the controller's lines, and `wrong` is the latest mismatched readback. For an 8.33 kHz channel, `khz` is its name and not its carrier. The outcome is the first of these that fits, and `--problems` leaves out the last two:

| Outcome | When |
|-|-|
| `unprompted` | The change is made of the readbacks before an exchange's first instruction. |
| `unchecked` | Its frequency is unresolved. |
| `unanswered` | No readback follows the last line that gave it. |
| `unchecked` | Its last readback couldn't be checked. |
| `uncorrected` | Its last readback is mismatched. |
| `corrected` | Its last readback is matched, and an earlier one was mismatched. |
| `confirmed` | Its last readback is matched, and none was mismatched. |

A controller's line gives one frequency, which is its last. That's unresolved if the line left two different channels standing, with no "correction" between them. It begins a new change, unless it repeats the channel of the exchange's latest change, and that change's latest readback, if any, wasn't matched. A readback belongs to its exchange's latest change. A change that would be `unanswered` or `uncorrected` is `unchecked` if the next one in its exchange is unresolved, since that may have been the controller saying it again.

## Limits that can mislead you

Speech is read by rules of thumb, which NOTES.md gives. A change can be `confirmed` when the readback was wrong, or `uncorrected` when it was right, in these ways.

- **A new frequency is missed, so a readback of the old one is matched.** That happens if it has no point and sounds like a call sign ("contact London one eighteen seven"), is in numerals of an unusual form ("118,7", "1187", "point 9"), or is said with "dot" or as "ground point, uh, niner". A controller's "negative, seven two five" is missed after a pilot's wrong megahertz, and so is its readback.
- **A readback is missed, so the change is `unanswered`.** "London seven two five" is taken for a call sign, and so is a wrong readback that happens to end the call sign.
- **Something else is taken for an instruction.** "Expect further clearance one two three zero" is 123.000, and makes a real change in the same line `unchecked`. "Snow on the ground, point five inches" and "not one one niner point three" are instructions too. "One point five nautical miles" is an unresolved one, and turns an `uncorrected` before it into `unchecked`.
- **Something else is taken for a readback.** A note such as "[should be one one eight point three]" makes a wrong readback `corrected`. A question counts too, and so does "unable" and the frequency. So can a heading or a level straight after a pilot's "correction", unless the controller said it.
- **A call sign is taken for a channel.** It's remembered only until the controller says a line with another spoken number that isn't a frequency, even "one moment". It isn't recognized if the controller says "twenty two" and the pilot says "two two".
- **A controller's call sign in numerals isn't remembered at all.** After "Cessna 345", a pilot's "three four five" can be listed as a channel. After "Delta 122", a pilot's "Delta 122, decimal seven" is unresolved.
- **The speaker is mistaken.** `LONDON:` is a pilot, and so is `ATC:118.7` with no space, so the old frequency is still matched after them. `Isère Tower:` and `Besançon Tower:` are pilots because an accent cuts a word in two. `PILOT calling tower:` is a controller.
- **Lines have no labels.** Such a line is a controller's only if it has a word such as "contact" and no readback is awaited. So a controller who repeats or corrects a frequency is taken to be reading it back.
- **Digits are read another way than they were meant.** A pause or an unknown word ends the decimals, so "decimal seven, two five" and "decimal seven o five" are .700. Marks don't, so "decimal seven *** five" is .750. Digits beside a frequency join it, so "point seven one moment" is .710, and Cessna 123's "one two three, point seven" is 123.700. After 121.275, "one two seven five" is 127.5, and after 121.750 said in full, "seven five" is 121.775. "One two five" matches 121.125, even if the pilot meant 125.0.
- **Wrong megahertz before a pause go unnoticed.** "122, decimal seven" is unresolved after 121.7, but "141, decimal seven" and "122, that's, decimal seven" are matched.
- **A right readback is `unchecked`.** That happens to a frequency in numerals such as 118.7, to "United twenty two, decimal seven", to "one two four, three five" after 124.35, and to "one two five" after 125.0.
- **"Ground point seven" is always 121.700 from a controller,** as in the United States. Where the ground frequency starts otherwise, a pilot who reads back the real one in full is mismatched. Stations aren't compared, so "tower point seven" is matched after "ground point seven".
- **"Correction" was about something else.** Between two channels in a line, it always makes the later one the instruction, even if that's a fallback.
- **Aircraft in one exchange aren't told apart.** One's readback can confirm or correct another's change. A controller who says a channel again after its matched readback begins a new change, which is `unanswered` if nobody replies.
- **Exchanges run together.** A separator with a letter or a numeral, such as `- 2 -`, doesn't end one. A file with only carriage returns is one line, all of it the first speaker's.

## The other commands

`list` shows each instruction and readback behind the changes. A readback is `unchecked` if it's unresolved, or if its exchange has no resolved instruction standing.

    $ out/readbacks list test/day.txt
    line	kind	khz	spacing	readback
    1	instruction	121725	25	-
    2	readback	121275	25	mismatched
    3	instruction	121725	25	-
    4	readback	121725	25	matched
    6	instruction	124300	25	-
    7	readback	124700	25	mismatched
    9	instruction	121900	25	-

`totals` counts the outcomes in each file that you name, and prints nothing if any of them fails.

    $ out/readbacks totals test/day.txt
    file	changes	confirmed	corrected	uncorrected	unanswered	unchecked	unprompted
    test/day.txt	3	0	1	1	1	0	0
    all	3	0	1	1	1	0	0

`list`, `changes` and `totals` read a file on all cores, unless `STET_CORES` gives fewer. Twenty million lines take about half a second on four cores with AVX-512, and the memory that's used doesn't grow with the number of lines. With `--tokenizer search`, they use the one-pass word search in place of the hand-written scanner.

`time` checks that the two tokenizers agree on each file that you name, and times them. It counts the known words as tokens, and "a call" is one core's time for a pass over the whole file. It says "not clear" when the timings vary too much to name a winner. That's usual for a file of 100 KB to a few megabytes, even though the scanner is about 1.4 times as fast, so try a larger file.

The exit code is 0 whatever the readbacks were, and 1 if the tokenizers disagree. It's 2 for a wrong option, or for input or output that fails. That includes a NUL byte, as in a UTF-16 or compressed file, which every command but `time` refuses.

## What's proved

The proofs are about the numbers as the program hears them. They don't show that it hears them rightly, which is only tested.

- Every channel is between 118.000 and 136.990 MHz, and is a 25 kHz channel or an 8.33 kHz channel name. Snapping changes no digit that was said. It accepts just a channel's name, with or without trailing zeros, and a 25 kHz channel without its final 5.
- A full frequency has all of its number's digits and no others, apart from the 121 of a controller's "ground point seven". A number with too many digits, or a word such as "twenty", is never resolved.
- A resolved shortened readback has the pilot's digits, and takes every digit before them from the most recent full frequency that was recognized.
- A readback is matched exactly when it's the channel of the latest instruction that's listed in its exchange. If that instruction's line left two channels standing, it's unchecked. A line that's listed with two different channels, and has no "correction", leaves nothing to check against or to borrow from.
- A frequency written like 118.7 gets an unresolved row, anywhere after a line's label. If the line is a controller's, no earlier instruction is matched afterward.
- A controller's "ground point seven" is read just as "ground one two one point seven" is, and the 121 is never supplied unless the speech has "ground". A pilot's is never listed with a channel that doesn't start with 121.
- A shortened frequency gets no channel if the number that was found before its pause has a word such as "twenty". If that number ends in 118 to 136 and isn't a pilot's repeat, any channel has those megahertz.
- A pilot's three digits from 118 to 136, with no point, are listed with no channel but the instruction, and not even that if they're its own megahertz.
- A pilot who repeats a controller's spoken number that got no row isn't listed as reading back a channel. Nor is one who says its last two or more digits, if neither has a point. That holds for the rest of the exchange, while every spoken number in the controller's later lines gets a row.
- A pilot's line is read the same with or without a comma after "correction".
- A line is blank exactly when it has no ASCII letter or numeral. It gets no row, and nothing is carried past it.
- Both tokenizers give the same tokens for every text, and a line's tokens don't depend on the lines around it.
- Each piece of a large file is whole lines, and begins where the one before it ends, if the file doesn't change meanwhile.
- However a transcript is cut into pieces of whole lines, the program finds the rows of the plain model in src/model.stet, and the changes of src/change_model.stet. Each is printed with its own columns, and `--problems` leaves out just the `confirmed` and `corrected` changes.
- A change is `confirmed` or `corrected` only if the last row in its lines is a matched readback of its channel, and `confirmed` only if none of those rows is mismatched. Every row is in the lines of exactly one change, and no change has a blank line among its lines.
- Counting a change adds one to its outcome, and nothing to any other.

Apart from the tokenizers, the proofs cover only runs that finish. Some indexes and counts are checked as the program runs, and a failure there would stop it. The tokenizers' tables are checked against the vocabulary by the compiler.

## What's only tested

- Recognizing speech is tested only on made-up transcripts. That includes telling frequencies from call signs, finding the speaker, the ground phrase and the number before a pause, and deciding what a "correction" applies to. The model has the same rules of thumb, and shares the program's functions for several of them. src/rules/ has a file of tests for each rule.
- The rule about repeats is only tested for a number with over six digits or a word such as "twenty", for a heading that followed "correction", and past a line with "holding point".
- Tests show that every piece of the input is handed on once and in order, that a file's end ends its last change, and that `totals` prints the counts of the rows of `changes`. Generated transcripts are compared with the plain versions in src/plain.tests and src/plain_changes.tests, and two million lines go through the built program.
- The `time` command, the options, the headers, the exit codes and what's printed when reading fails are only tested. Speed and memory are measured by hand.
