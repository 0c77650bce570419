# Notes

## Rules that must always hold
1. Every reported frequency is in the airband, and is a 25 kHz channel or an 8.33 kHz channel name. A number that can't be snapped to one is reported as unresolved, and is never guessed.
2. A shortened readback takes its missing leading digits only from the most recent full frequency in the same exchange.
3. A readback is matched only if it's the channel that the controller last gave in that exchange. If the controller last gave a frequency in numerals, or a line that left two different channels standing, it's neither matched nor mismatched.
4. Both tokenizers produce the same token list for every line.
5. Nothing is carried past a line that ends an exchange, and no change reaches outside its exchange.
6. A change is `confirmed` or `corrected` only if the last thing that `list` shows for it is a matched readback of its channel, and `confirmed` only if none of its readbacks was mismatched.
7. Every instruction and readback that `list` shows belongs to exactly one change, and a file's totals are exactly the counts of the rows that `changes` prints for it.
8. Whatever its decimals, a controller's "ground point seven" has the same rows, verdicts and outcome as "ground one two one point seven", and a pilot's is never listed with a channel that doesn't start with 121.
9. A pilot's repeat of a controller's other number is never listed with a channel.
10. A pilot's line has the same rows with or without a comma after "correction".

## Other rules

### Lines and speakers
- A label ends at the line's first colon that has a letter somewhere before it and no numeral just after it, so a time may come first. But in "9:30 AM: ATC:" the label is the time. No number, "ground" or "correction" in a label counts as speech.
- A word such as "tower" makes a label a controller's only if no "to", "on", "is" or "now" comes before it. So "PILOT (to tower):" is a pilot.
- Every frequency that a controller says is an instruction, and every one that a pilot says is a readback.
- A controller's line leaves two channels standing if it gives a different channel before its last one, with no "correction" between the two. Its instructions are listed, but what follows it is read as after an unresolved instruction.

### Numbers and channels
- A number is never moved to the nearest channel, so 121.72 is 121.725, but 121.720 is unresolved. A 25 kHz channel doesn't match the 8.33 kHz name on the same carrier, so 121.725 isn't 121.730.
- A pause, which is any of `, . ; : ! ?`, ends a number, except beside the "decimal" of a full frequency, or beside an "uh" in its decimals. So a frequency with a comma after every digit isn't found.
- A number with "decimal" or "point" is a frequency, unless it has fewer than three digits before the point and follows a word such as "mach" or has a unit such as "miles". If a frequency runs on from one of those, the two are one unresolved number.
- A frequency with a point is unresolved if it runs into numerals or a unit, or is shortened and comes straight after an unknown word. It runs into numerals only if no mark comes between, so "decimal seven-25" ends at the seven.
- A frequency in numerals is a run of exactly three, then a full stop and a numeral, with no spaces. It counts as one that couldn't be read. Other numerals get no row.
- Digits with no point count only after a word such as "contact" or "tower", or when a pilot says them at the start, after a pause, or after "roger" or "correction". They never count after a word such as "heading", or before a unit.
- Digits with no point are a full frequency if there are six, or four or five that start with 118 to 136. Those also count after "contact" and a name, and six digits count after any unknown word.

### Shortened frequencies
- A controller may shorten a frequency only to repeat the latest instruction, as in "negative, seven two five", or in the ground phrase. "Contact tower point seven" is unresolved, and so are "GND point seven" and "ground control point seven".
- The ground phrase is "ground", then "point" or "decimal", then one to three digits, and needs no "contact". Only pauses, marks and words such as "on" or "uh" may come before the point. It isn't the phrase if it runs into a unit, numerals or a word such as "twenty", and a pause straight after the point ends it with no digits. Any other number after "ground" is read as after "tower".
- From a pilot, that phrase is a shortened readback if the most recent full frequency starts with 121, and otherwise a frequency that couldn't be read.
- A shortened frequency with no point needs three digits, or two if a readback is awaited. They replace the end of the full frequency, either as that was said or as its six-digit name. A reading that repeats the full frequency wins. If the two readings are two other channels, it's unresolved. So "two seven five" repeats 127.5, but is 127.275 after 127.500.
- The most recent full frequency may be a pilot's wrong one, or may not be a channel. After a frequency that couldn't be read, or a controller's unresolved shortened one, there's none to borrow from. There still is after a pilot's three digits that are unresolved because they could be megahertz.
- A frequency counts as one that couldn't be read if a pause may have cut off its start. That's judged by the number before it, if only pauses, marks and words such as "uh" come between, and that number has no point, isn't in the label and doesn't follow a word such as "heading". Either of the next two tests is enough. Neither counts digits that make it the same full frequency, or that are a pilot's repeat of one of the controller's other numbers.
  - That number's spoken digits could be the frequency's first, as in "Delta two, one decimal seven". This test doesn't look past a colon or a numeral.
  - The frequency is shortened, and that number could be its megahertz: it has a word such as "twenty", or its last three digits, spoken or in numerals, are 118 to 136. This test does look past a colon.

### Other numbers and corrections
- A controller's other numbers are the spoken ones that get no row, such as the call sign or a Mach number, but not a "point" with no digits. They stay in force until the exchange ends, or the controller says a line that has another.
- A pilot's repeat of one gets no row, or an unresolved one if it also fits the instruction. Of a number with a word such as "twenty", only the digits after that word can be repeated. "Eight zero" isn't a repeat of "mach point eight zero", so it's a readback, and so is "two five left" unless the controller just said that runway.
- While the exchange's latest instruction is a channel, a controller's spoken number straight after "correction" is an unresolved instruction, if it has no unit and would otherwise get no row. Only pauses, marks and words such as "uh" may come between. So a corrected heading sometimes gets a row. If a later instruction follows in the same line, the corrected number joins the other numbers, and replaces none.

### Output
- A change ends when the next one begins, or when its exchange or its file ends. `changes` prints its row only then, so a failure leaves out the change that was still open.
- `totals` stops at the first file that fails, with the message that `list` gives. For a NUL byte, that doesn't name the file.
