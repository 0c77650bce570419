# Notes

## Open questions about the spec
- **What does a transcript look like?** The spec gives no format. Here each line is one transmission, written `SPEAKER: words`, and a blank line ends an exchange.
- **How far may a number be snapped?** Only by digits that speech leaves off the end: 121.7 is 121.700, and 121.72 is 121.725. A number is never moved to the nearest channel, so 121.720 is unresolved.
- **Where does the airband start?** At 118.000 MHz, since the part below that has no voice channels. Its last channel name is 136.990.

## Rules that must always hold
1. Every reported frequency is in the airband, and is a 25 kHz channel or an 8.33 kHz channel name.
2. A number that can't be snapped to a channel is reported as unresolved, and is never guessed.
3. A shortened readback takes its missing leading digits only from the most recent full frequency in the same exchange.
4. A readback is reported as matched only if it's the channel that the controller last gave in that exchange.
5. Both tokenizers produce the same token list for every line.
