# readbacks

Finds the frequency changes in a transcript of pilots and controllers, and says whether each readback matched. It understands spoken digits ("niner", "tree", "decimal", "point") and shortened readbacks ("seven two five").

Build it with `stet release -o out/readbacks`.

## Listing frequency changes

A transcript has one transmission on each line, and a blank line between exchanges. test/sample.txt is:

    ATC: Speedbird four one two, contact London one two one decimal seven two five
    PILOT: two seven five, Speedbird four one two
    ATC: negative, one two one decimal seven two five
    PILOT: seven two five, Speedbird four one two

    TOWER: Delta niner, heading two seven five, contact departure one tree two point zero one
    DAL9: heading two seven five, over to tree two point zero one, Delta niner

    PILOT: seven two five

A label with a word such as ATC, controller, tower or approach is a controller's, and any other is a pilot's. src/words.stet lists the known words, and NOTES.md says which numbers count as frequencies.

    $ out/readbacks list test/sample.txt
    line	kind	khz	spacing	readback
    1	instruction	121725	25	-
    2	readback	121275	25	mismatched
    3	instruction	121725	25	-
    4	readback	121725	25	matched
    6	instruction	132010	8.33	-
    7	readback	132010	8.33	matched
    9	readback	unresolved	-	unchecked

The columns are separated by tabs. For an 8.33 kHz channel, `khz` is its name and not its carrier. A readback is `unchecked` if it's unresolved, or if the latest instruction in its exchange is unresolved or missing.

The file is read a line at a time, and `-` is standard input. Two million lines take about 0.3 s. `--tokenizer search` uses the one-pass word search in place of the hand-written scanner.

## Timing the tokenizers

    $ out/readbacks time test/sample.txt

For each file that you name, this loads it into memory, checks that the tokenizers agree on every line, and times them. "A call" is one pass over the whole file. On two million lines it printed:

             a call    best  spread  rounds      rate  against search
    scanner  134 ms  123 ms    2.0%       9  867 MB/s  3.26x faster
    search   437 ms  431 ms    0.9%       6  267 MB/s

The exit code is 0 whatever the readbacks were, 1 if the tokenizers disagree, and 2 for a wrong option, or input or output that fails.

## What's proved

- Every channel that's found is between 118.000 and 136.990 MHz, and is a 25 kHz channel or an 8.33 kHz channel name.
- Snapping changes no digit that was said. It accepts every channel's name, with or without trailing zeros, and a 25 kHz channel without its final 5. It accepts nothing else.
- A resolved shortened readback has the pilot's digits, and takes every digit before them from the most recent full frequency that was recognized. A blank line forgets that frequency, and the instruction.
- A readback is matched exactly when it's the channel of the latest instruction that was recognized.

## What's only tested

- That both tokenizers give the same tokens. Each is compared with a plain version and with the other, and `time` checks it on your own files.
- Recognizing frequencies and speakers: joining words into numbers, telling frequencies from call signs and headings, and reading labels. These are rules of thumb, and were tried only on made-up transcripts.
- Printing the rows, and their line numbers.
