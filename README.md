# readbacks

Finds the frequency changes in a transcript of pilots and controllers, and says whether each readback matched and how each change ended. It understands spoken digits ("niner", "tree", "decimal", "point") and shortened readbacks ("seven two five"). A frequency in numerals, such as 118.7, is listed as unresolved, and so is a controller's correction such as "correction, one one eight seven".

Build it with `stet release -o out/readbacks`.

## Listing frequency changes

A transcript has one transmission on each line, and a blank line between exchanges. Any line with no ASCII letter or numeral, such as a row of dashes, counts as blank. test/sample.txt is:

    ATC: Speedbird four one two, contact London one two one decimal seven two five
    PILOT: two seven five, Speedbird four one two
    ATC: negative, one two one decimal seven two five
    PILOT: seven two five, Speedbird four one two

    TOWER: Delta niner, heading two seven five, contact departure one tree two point zero one
    DAL9: heading two seven five, over to tree two point zero one, Delta niner

    PILOT: seven two five

It has to be plain text, such as ASCII or UTF-8. The listing stops with an error at a NUL byte, as in a UTF-16 or compressed file.

A label with a word such as ATC, ATCO, controller, tower or approach is a controller's, and any other is a pilot's. Nothing after a word such as "to" or "on" counts, so `PILOT (to tower):` is a pilot's. src/words.stet lists the known words, and NOTES.md says which numbers count as frequencies.

    $ out/readbacks list test/sample.txt
    line	kind	khz	spacing	readback
    1	instruction	121725	25	-
    2	readback	121275	25	mismatched
    3	instruction	121725	25	-
    4	readback	121725	25	matched
    6	instruction	132010	8.33	-
    7	readback	132010	8.33	matched
    9	readback	unresolved	-	unchecked

The columns are separated by tabs. For an 8.33 kHz channel, `khz` is its name and not its carrier. A readback is `unchecked` if it's unresolved, or if the latest instruction in its exchange is unresolved or missing. It's also `unchecked` after a line that gave two different channels, such as a fallback frequency, with no "correction" between them.

The file is read in pieces, on all cores, and `-` is standard input. Twenty million lines (1.2 GB) take about 0.5 s and 11 MB on four cores with AVX-512. Set `STET_CORES` to use fewer cores. `--tokenizer search` uses the one-pass word search in place of the hand-written scanner.

### "Ground point seven"

In the United States, "one two one" is usually left off a ground frequency. So a controller's "ground", then "point" or "decimal", then one to three digits, is read as if "one two one" had been said: "ground point seven five" is 121.750, whatever frequency came before. It needs no "contact", and pauses, marks and words such as "on" or "uh" may come before the point. The pilot's "point seven five" or "ground point seven five" is then matched, and "point niner" is mismatched, as 121.900.

No digits are supplied for "tower point seven", "GND point seven", "ground control point seven" or "ground point, seven", nor for a number that runs into a unit, numerals or a word such as "twenty". "Ground" in a label doesn't count.

A pilot's "ground point seven" is a shortened readback, so it takes its leading digits from the exchange's most recent full frequency. It's unresolved unless that starts with 121, even after "ground one two four point seven", and then leaves nothing to borrow from.

### Digits that may not be a channel

- **Call signs.** A pilot who repeats a controller's number that got no row, or its last two or more digits, isn't reading back. That gets no row, or an unresolved one if it also fits the instruction. The number is remembered until the exchange ends, or the controller says a line with another such number, even a heading or "one moment". After that, a call sign can be listed as a channel. So can one that the controller gave as "twenty two" when the pilot says "two two". A wrong readback that happens to end the call sign gets no row.
- **A controller's call sign in numerals** isn't remembered. After "Cessna 345", a pilot's "three four five" can be listed as a channel. After "Delta 122", a pilot's "Delta 122, decimal seven" is unresolved.
- **A pilot's "correction"** is read as if a comma followed it. So a corrected heading or level can be listed as a readback, unless it's the controller's number.
- **Megahertz before a pause.** A shortened frequency is unresolved after a number with a word such as "twenty", or whose last three digits are 118 to 136, as in "122, decimal seven two five". It stands if that number follows a word such as "heading", or is digits that make it the same frequency or repeat the controller's spoken number. So "United twenty two, decimal seven" is unresolved, while "141, decimal seven" and "122, that's, decimal seven" still borrow.
- **Megahertz alone.** A pilot's three digits from 118 to 136 are unresolved, unless they fit the instruction and aren't its own megahertz. So "one two four, three five" is `unchecked` after 124.35, as is "one two five" after 125.0. "One two five" matches 121.125, even if the pilot meant 125.0.

### Where a verdict can still be wrong

- **The airport's ground frequency doesn't start with 121.** "Ground point seven" assumes the American custom everywhere, so it's 121.700 there too, and a pilot who reads back the real frequency in full is mismatched.
- **A shortened readback names another station.** Only its digits are checked, so "tower point seven" is matched after "ground point seven".
- **A new frequency is missed, so a readback of the old one is matched.** That happens if it has no point and sounds like a call sign ("contact London one eighteen seven", "correction, make that one one eight seven"), is in numerals of another form ("118,7", "1187", "point 9"), or is said with "dot" or as "ground point, uh, niner". A controller's "negative, seven two five" is missed after a pilot's wrong megahertz, and so is its readback.
- **Something else is taken for an instruction.** A holding time is, so "expect further clearance one two three zero" is 123.000, and makes a real change in the same line `unchecked`. So are "snow on the ground, point five inches" and a rejected frequency ("not one one niner point three"). "One point five nautical miles" is an unresolved one, and turns an `uncorrected` before it into `unchecked`.
- **Something else is taken for a readback.** A transcriber's note such as "[should be one one eight point three]" is, and makes a wrong readback `corrected`. So is a question, or "unable" and the frequency.
- **The speaker is mistaken.** `LONDON:` is a pilot, and so is `ATC:118.7` with no space, so the old frequency is still matched after them. `PILOT calling tower:` is a controller, so that readback is listed as an instruction. An accent cuts a word in two, so `Isère Tower:` and `Besançon Tower:` have "is" or "on" before the station, and are pilots.
- **Lines have no labels.** Such a line is a controller's only if it has a word such as "contact" and no readback is awaited. So a controller who repeats or corrects a frequency is taken to be reading it back, and the change is `confirmed` or `corrected`.
- **The digits are read another way than they were meant.** A pause or an unknown word ends the decimals, so "decimal seven, two five" and "decimal seven o five" match .700. Marks don't, so "decimal seven *** five" is .750. Digits beside a frequency join it, as in "point seven one moment". After 121.275, "one two seven five" is 127.5, and after 121.750 said in full, "seven five" is 121.775. Both are mismatched.
- **"Correction" was about something else.** Between two channels in a line, it always makes the later one the instruction, even if that's a fallback.
- **Exchanges run together.** A separator with a letter or a numeral, such as `- 2 -`, doesn't end one, so a readback can borrow from the one before. A file with only carriage returns is one line, all of it the first speaker's.

## How each change ended

`changes` reads a transcript as `list` does, and gathers its instructions and readbacks into changes:

    $ out/readbacks changes test/sample.txt
    line	last	khz	spacing	given	readbacks	wrong	outcome
    1	4	121725	25	2	2	121275	corrected
    6	7	132010	8.33	1	1	-	confirmed
    9	9	unresolved	-	0	1	-	unprompted

In the first row, 121.725 was given on line 1, read back as 121.275, given again, and read back rightly on line 4. `given` counts the controller's lines, and `wrong` is the latest mismatched readback.

A controller's line gives one frequency: its last, or unresolved if it left two channels standing. That begins a new change, unless it repeats the channel of the exchange's latest change, and that change's latest readback, if any, wasn't matched. A readback belongs to its exchange's latest change. The outcome is the first of these that fits:

| Outcome | When |
|-|-|
| `unprompted` | It's made of the readbacks before an exchange's first instruction. |
| `unchecked` | Its frequency is unresolved. |
| `unanswered` | No readback follows the last line that gave it. |
| `unchecked` | Its last readback is unchecked. |
| `uncorrected` | Its last readback is mismatched. |
| `corrected` | Its last readback is matched, and an earlier one was mismatched. |
| `confirmed` | Its last readback is matched, and none was mismatched. |

A change that would be `unanswered` or `uncorrected` is `unchecked` if the next change in its exchange is unresolved, since that may have been the controller saying it again. `--problems` leaves out the `confirmed` and `corrected` rows.

`totals` counts the outcomes in each file that you name, and prints nothing if any of them fails:

    $ out/readbacks totals test/sample.txt
    file	changes	confirmed	corrected	uncorrected	unanswered	unchecked	unprompted
    test/sample.txt	3	1	1	0	0	0	1
    all	3	1	1	0	0	0	1

Both take `-` and `--tokenizer`, and have the exit codes of `list`. `changes` takes about 15% longer than `list`, and `totals` about 5%. Both use about as much memory as it does, even if one exchange fills the file.

### Where an outcome can be wrong

An outcome rests on the verdicts, so it shares their limits. It has two more:

- **A readback that isn't recognized looks like none.** "London seven two five" is taken for a call sign, so its change is `unanswered`.
- **Aircraft in one exchange aren't told apart.** One's readback can confirm or correct another's change. And a controller who says a channel again after its matched readback begins a new change, as if for another aircraft, which is `unanswered` if nobody replies.

## Timing the tokenizers

    $ out/readbacks time test/sample.txt

For each file that you name, this checks that the tokenizers agree on every line, and times them. The tokens that it counts are the known words. "A call" is one core's time for a pass over the whole file: the file's pieces are timed on all cores, six times each, and their times are added up. Two million lines take about 0.25 s, and it printed:

              a call     best  spread  rounds       rate  against search
    scanner  64.2 ms  63.5 ms    1.2%       6  1.81 GB/s  1.48x faster
    search   95.4 ms  94.5 ms    1.0%       6  1.22 GB/s

The exit code is 0 whatever the readbacks were, 1 if the tokenizers disagree, and 2 for a wrong option, or input or output that fails.

## What's proved

**The rules**

These hold of the numbers as the program hears them. Whether it hears them rightly is only tested: see "Where the proofs stop".

- Every channel that's found is between 118.000 and 136.990 MHz, and is a 25 kHz channel or an 8.33 kHz channel name.
- Snapping a number to a channel changes no digit that was said. It accepts every channel's name, with or without trailing zeros, and a 25 kHz channel without its final 5. It accepts nothing else.
- A full frequency has all of its number's digits and no others, apart from the 121 of a controller's "ground point seven". A number with too many digits, or a word such as "twenty" in it, is never resolved.
- A controller's "ground point seven" gets the same row as "ground one two one point seven", and has the same effect on what follows. Any other number after "ground" is read as after "tower". The 121 is never supplied unless "ground" is in the line, after its label.
- A pilot's "ground point seven" is never listed with a channel that doesn't start with 121. If the most recent full frequency starts with 121, it's read as "tower point seven" is.
- A resolved shortened readback has the pilot's digits, and takes every digit before them from the most recent full frequency that was recognized.
- A shortened frequency is never listed with a channel if the number that was found before its pause has a word such as "twenty". If that ends in 118 to 136 and isn't a pilot's repeat, the channel has those megahertz. Finding that number is only tested.
- A pilot's shortened frequency of three digits from 118 to 136, with no point, is listed with no channel but the instruction, and not even that if they're its own megahertz.
- A pilot's line has the same rows with or without a comma after "correction", and the same effect on what follows.
- A readback is matched exactly when it's the channel of the latest instruction that's listed in its exchange, unless that instruction's line left two different channels standing. Then it's unchecked.
- A line that's listed with two different channels, and has no "correction", leaves nothing to check a readback against or to borrow from.
- A frequency written like 118.7 (three numerals, a full stop and a numeral) gets an unresolved row, anywhere after a line's label. If the line is a controller's, no earlier instruction is matched afterward. Other forms, such as "118,7" or "point 7", aren't covered, and can be missed.
- If a controller's spoken number got no row, such as a call sign or a heading, a pilot who repeats it isn't listed as reading back a channel. Nor is one who says its last two or more digits, if neither has a point. That holds for the rest of the exchange, while every spoken number in the controller's later lines gets a row. It's only tested for a number with over six digits or a word such as "twenty", for a heading that followed "correction" and so got a row, and past a line with "holding point".
- A line is blank exactly when it has no ASCII letter or numeral. Nothing is carried past one, wherever it is. What follows one is read as if the transcript began there.
- Both tokenizers return on every text, with the same tokens. A line's tokens don't depend on the lines around it.

**That they hold of the rows that are printed**

The model, src/model.stet, is a plain version that reads every number of every line, in order. The program's shortcuts are proved to change nothing:

- The program finds the same instructions and readbacks as the model, on the same lines, though it skips numbers for speed.
- Each one is printed with its own line number, kind, kilohertz, spacing and verdict.
- However a transcript is cut into whole lines, the pieces' rows add up to the rows of the whole.
- Each piece of a large file is whole lines, and begins where the one before it ends, if the file doesn't change meanwhile.

**The changes**

- However a transcript is cut into whole lines, its changes are those of src/change_model.stet, which has the rules above. Each is passed on once, and only after it has ended.
- A change is `confirmed` or `corrected` only if the last row that `list` shows in its lines is a matched readback of its channel, and `confirmed` only if none of those rows is mismatched.
- Every row that `list` shows is in the lines of exactly one change, and no change has a blank line among its lines.
- Each change is printed with its own columns, and `--problems` leaves out just the `confirmed` and `corrected` ones.
- Counting adds one to a change's outcome, and nothing to any other. That `totals` is handed the changes that `changes` prints, and prints those counts, is only tested.

**Where the proofs stop**

- They don't show that a frequency is *recognized*. The model has the program's rules of thumb, and shares its vocabulary and its functions for joining words into numbers and for telling frequencies from call signs. Both can miss a frequency, cut one in the wrong place, or take a call sign for one. So a change can be `confirmed` when the readback was wrong, or `uncorrected` when it was right. "Digits that may not be a channel" and "Where a verdict can still be wrong" have examples.
- Apart from the tokenizers, they're about runs that finish. Some indexes and counts are checked at run time, and a failure there would stop the program.
- How the tokenizers' tables are made isn't proved. The compiler checks each table against the vocabulary, and `stet prove` fails if one is wrong.

## What's only tested

- Recognizing spoken frequencies, speakers and what a "correction" applies to, and noticing that a pause has cut off a frequency's first digits. These are rules of thumb, and were tried only on made-up transcripts.
- Finding the ground phrase among the words. Generated transcripts give the same rows and changes with "one two one" put in. That a transcript without "ground" gets the same answers as before the phrase was added was checked by hand, on a million generated lines.
- That every piece of the input is handed on once and in order (`pieces.fold`), including a stream's last line, and that the header is printed first. Generated transcripts are compared with the rows of src/plain.tests, and two million lines go through the built program.
- The same for `changes` and `totals`, along with ending the last change at a file's end, the table of totals, and what's printed when reading fails. Generated transcripts are compared with src/plain_changes.tests. Speed and memory were measured by hand.
- The `time` command, the options, the exit codes and the refusal of a NUL byte. Both tokenizers start from the same code, so the comparison that `time` makes can't see a slip there. The proof does cover that code.
