# Notes

## Rules that must always hold
1. Every reported frequency is in the airband, and is a 25 kHz channel or an 8.33 kHz channel name. A number that can't be snapped to one is reported as unresolved, and is never guessed.
2. A shortened readback takes its missing leading digits only from the most recent full frequency in the same exchange.
3. A readback is matched only if it's the channel that the controller last gave in that exchange. If the controller last gave a frequency in numerals, or a line that left two different channels standing, it's neither matched nor mismatched.
4. Both tokenizers produce the same token list for every line.
5. Nothing is carried past a line that ends an exchange, and no change reaches outside its exchange.
6. A change is `confirmed` or `corrected` only if the last thing that `list` shows for it is a matched readback of its channel, and `confirmed` only if none of its readbacks was mismatched.
7. Every instruction and readback that `list` shows belongs to exactly one change, and a file's totals are exactly the counts of the rows that `changes` prints for it.
8. Whatever its decimals, a controller's "ground point seven" has the same rows, verdicts and outcome as "ground one two one point seven", and a pilot's is never listed with a channel that doesn't start with 121.
9. A pilot's repeat of a controller's other number is never listed with a channel.
10. A pilot's line has the same rows with or without a comma after "correction".

## Other rules
- The airband starts at 118.000 MHz, and its last channel name is 136.990.
- A number is snapped only by digits that speech leaves off the end: 121.7 is 121.700, and 121.72 is 121.725. It's never moved to the nearest channel, so 121.720 is unresolved.
- Each line is one transmission, written `SPEAKER: words`.
- A line with no ASCII letter or numeral is blank, and ends the exchange. It still counts in the line numbers. Only a line feed ends a line, so a file with only carriage returns is one line, all of it the first speaker's.
- A label ends at the line's first colon that has a letter somewhere before it and no numeral just after it, so a time may come first. But in "9:30 AM: ATC:" the label is the time, and "ATC:118.7" has no label.
- A label is a controller's if it has a word such as "tower", "ATC" or "ATCO" with no "to", "on", "is" or "now" before it. So "LONDON:" and "PILOT (to tower):" are pilots, and "PILOT calling tower:" is a controller.
- A line with no label is a controller's if it has a word such as "contact" and no instruction awaits its readback. Otherwise it's a pilot's.
- Every frequency that a controller says is an instruction, and every one that a pilot says is a readback. If a line gives several, readbacks are checked against the last, unless it left two channels standing.
- A controller's line leaves two channels standing if it gives a different channel before its last one, with no "correction" between the two. Its instructions are listed, but what follows it is read as after an unresolved instruction.
- A 25 kHz channel doesn't match the 8.33 kHz name on the same carrier: 121.725 isn't 121.730.
- A pause, which is any of `, . ; : ! ?`, ends a number, except beside the "decimal" of a full frequency, or beside an "uh" in its decimals. Dashes, brackets and other marks don't.
- A pause ends the decimals, so "decimal seven, two five" is .700, as is "decimal seven" before a word that was misheard. With no pause, "decimal seven one moment" is .710. A frequency with a comma after every digit isn't found.
- A number with "decimal" or "point" is a frequency, unless it has fewer than three digits before the point and follows a word such as "mach" or has a unit such as "miles". If a frequency runs on from one of those, the two are one unresolved number.
- Such a number is unresolved if it has too many digits (as when a call sign runs into it), has a word such as "twenty", runs into numerals or a unit, or is shortened and comes straight after an unknown word.
- In speech, a run of exactly three numerals, then a full stop and a numeral, with no spaces, is a frequency that couldn't be read, and gets one unresolved row. Other numerals, and any in a label, get none. A spoken number runs into numerals only if no mark comes between, so "decimal seven-25" ends at the seven.
- Digits with no point count only after a word such as "contact" or "tower", or when a pilot says them at the start, after a pause, or after "roger" or "correction". They never count after a word such as "heading", or before a unit. So "London seven two five" is taken for a call sign, and its instruction is listed with no readback.
- While the exchange's latest instruction is a channel, a controller's spoken number straight after "correction" is an unresolved instruction, if it has no unit and would otherwise get no row. Only pauses, marks and words such as "uh" may come between, and "correction" in a label doesn't count. So a corrected heading sometimes gets a row, and "contact London one eighteen seven" gets none. If a later instruction follows in the same line, the corrected number joins the other numbers that a pilot may repeat, and replaces none.
- Digits with no point are a full frequency if there are six, or four or five that start with 118 to 136. Those also count after "contact" and a name, and six digits count after any unknown word.
- In a controller's speech, "ground", then "point" or "decimal", then one to three digits is a full frequency that starts with 121, whatever came before. Only pauses, marks and words such as "on" or "uh" may come between "ground" and the point. It isn't one if it runs into a unit, numerals or a word such as "twenty", and a pause straight after the point ends it with no digits.
- From a pilot, that phrase is a shortened readback if the most recent full frequency starts with 121, and otherwise a frequency that couldn't be read.
- Apart from that phrase, a controller may shorten a frequency only to repeat the latest instruction, as in "negative, seven two five". "Contact tower point seven" is unresolved, and so are "GND point seven" and "ground control point seven".
- A shortened frequency with no point needs three digits, or two if a readback is awaited.
- Its digits replace the end of the full frequency, either as that was said or as its six-digit name. A reading that repeats the full frequency wins. If the two readings are two other channels, it's unresolved.
- A pilot's shortened frequency of three digits with no point, from 118 to 136, is unresolved, unless it fits the instruction and isn't that channel's own megahertz. The full frequency can still be borrowed from afterward.
- A number that could be two things is read one way. After 121.275, "one two seven five" is 127.5. After 127.500, "two seven five" is 127.275. "Eight zero" after "mach point eight zero" is a readback, and so is "two five left" unless the controller just said that runway.
- A frequency counts as one that couldn't be read if a pause may have cut off its start. That's judged by the number before it, if only pauses, marks and words such as "uh" come between, and that number has no point, isn't in the label and doesn't follow a word such as "heading". Either of the next two tests is enough. Neither counts digits that make it the same full frequency, or that are a pilot's repeat of one of the controller's other numbers.
  - That number's spoken digits could be the frequency's first, as in "Delta two, one decimal seven". This test doesn't look past a colon or a numeral.
  - The frequency is shortened, and that number could be its megahertz: it has a word such as "twenty", or its last three digits, spoken or in numerals, are 118 to 136. This test does look past a colon.
- The most recent full frequency may be a pilot's wrong one, or may not be a channel. After a frequency that couldn't be read, or a controller's unresolved shortened one, there's none to borrow from.
- A controller's other numbers are the spoken ones that get no row, such as the call sign or a Mach number. They stay in force until the exchange ends, or the controller says a line that has another. A call sign or any other number in numerals isn't one, and nor is a "point" with no digits.
- A pilot's digits that repeat one of those aren't a readback. If they also fit the instruction, they're unresolved. A repeat is the whole number with its point, or if neither has a point, its last two or more digits. Of a number with a word such as "twenty", only the digits after that word are known.
- A change ends when the next one begins, or when its exchange or its file ends. `changes` prints its row only then, so a failure leaves out the change that was still open.
- `totals` stops at the first file that fails, with the message that `list` gives. For a NUL byte, that doesn't name the file.
- The memory that `changes` and `totals` use doesn't grow with the number of lines, even in one exchange.
