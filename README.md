# readbacks

Finds the frequency changes in a transcript of pilots and controllers, and says whether each readback matched. It understands spoken digits ("niner", "tree", "decimal", "point") and shortened readbacks ("seven two five").

Build it with `stet release -o out/readbacks`.

## Listing frequency changes

A transcript has one transmission on each line, and a blank line between exchanges. test/sample.txt is:

    ATC: Speedbird four one two, contact London one two one decimal seven two five
    PILOT: two seven five, Speedbird four one two
    ATC: negative, one two one decimal seven two five
    PILOT: seven two five, Speedbird four one two

    TOWER: Delta niner, heading two seven five, contact departure one tree two point zero one
    DAL9: heading two seven five, over to tree two point zero one, Delta niner

    PILOT: seven two five

A label with a word such as ATC, controller, tower or approach is a controller's, and any other is a pilot's. src/words.stet lists the known words, and NOTES.md says which numbers count as frequencies.

    $ out/readbacks list test/sample.txt
    line	kind	khz	spacing	readback
    1	instruction	121725	25	-
    2	readback	121275	25	mismatched
    3	instruction	121725	25	-
    4	readback	121725	25	matched
    6	instruction	132010	8.33	-
    7	readback	132010	8.33	matched
    9	readback	unresolved	-	unchecked

The columns are separated by tabs. For an 8.33 kHz channel, `khz` is its name and not its carrier. A readback is `unchecked` if it's unresolved, or if the latest instruction in its exchange is unresolved or missing.

The file is read in pieces, on all cores, and `-` is standard input. Twenty million lines (1.2 GB) take about 0.4 s and 4.4 MB on four cores with AVX-512, and about 0.5 s with AVX2. Set `STET_CORES` to use fewer cores. `--tokenizer search` uses the one-pass word search in place of the hand-written scanner.

## Timing the tokenizers

    $ out/readbacks time test/sample.txt

For each file that you name, this checks that the tokenizers agree on every line, and times them. The tokens that it counts are the known words. "A call" is one core's time for a pass over the whole file: the file's pieces are timed on all cores, six times each, and their times are added up. Two million lines take about 0.25 s, and it printed:

              a call     best  spread  rounds       rate  against search
    scanner  57.6 ms  57.3 ms    0.7%       6  2.02 GB/s  1.58x faster
    search   91.7 ms  90.8 ms    1.1%       6  1.27 GB/s

The exit code is 0 whatever the readbacks were, 1 if the tokenizers disagree, and 2 for a wrong option, or input or output that fails.

## What's proved

- Every channel that's found is between 118.000 and 136.990 MHz, and is a 25 kHz channel or an 8.33 kHz channel name.
- Snapping changes no digit that was said. It accepts every channel's name, with or without trailing zeros, and a 25 kHz channel without its final 5. It accepts nothing else.
- A resolved shortened readback has the pilot's digits, and takes every digit before them from the most recent full frequency that was recognized. Ending an exchange forgets that frequency, and the instruction.
- A readback is matched exactly when it's the channel of the latest instruction that was recognized.

## What's only tested

- That both tokenizers give the same tokens. Each is compared with a plain version and with the other, and `time` checks it on your own files.
- Recognizing frequencies and speakers: joining words into numbers, telling frequencies from call signs and headings, and reading labels. These are rules of thumb, and were tried only on made-up transcripts.
- That a blank line ends the exchange.
- Passing over the numbers that can't be frequencies, and reading a transcript in pieces. The rows are compared with those of src/plain.tests, which reads every number of every line in order.
- Printing the rows, and their line numbers.
