# Notes

## Open questions
None.

## Rules that must always hold
1. What `pack` writes is the image and nothing else, and it fits the chip's memory with its bank, score and background. If it can't, I'm told so and nothing is written.
2. At the original speed, every detected beat starts on exactly its original sample.
3. Each beat uses its closest stored example, and each example is a real beat from my recording.
4. A whistle or other marked passage always keeps its own sound, in each of its loud parts, or I'm told how much memory that needs.
5. Another wheel speed or pace changes when the sounds start, and never their pitch.
6. A damaged file is refused, and my recording is never overwritten.
7. On a journey the beats never drift from the wheels. Each starts on exactly its sample, however long the journey. Standing still adds none, and switching the sound off and on neither moves one nor changes its example or gain.
8. Every passage that I call is heard whole and alone, even while the sound is off.
9. A beat's gain follows the loudness that I can hear.

## Other rules
- A recording's sample rate has to be from 1,000 to 1,000,000 Hz. It's cut to 16 bits, and floats beyond full scale are clipped. A WAV file that's shorter than its header says is refused. So is one with anything after its samples but whole chunks, an ID3 or APE tag, or zeros.
- `--memory` counts every byte of the image, with its header and checksum.
- The bank's rate is the recording's, divided by the largest whole number that keeps it at or above `--bank-rate`. Start times count the recording's own samples.
- Any sudden rise counts as a beat, even a clank or the start of a whistle. Of two rises within about 30 ms, only the larger counts, and it can hide one that's under 50 ms away. One in the recording's last 20 ms may be missed. A recording that begins in a beat's tail has a beat at its start, and at a rate as low as 1,000 Hz, steady noise is taken for beats.
- In an 8-bit recording, 20 ms that stay within one step of some level only count for their rise above what stray samples could give: five together, or one sample in twelve.
- An example ends at the next beat or marked passage, if that comes within its 400 ms. Steady sound is only kept between beats by `--background`.
- "Closest" is the least squared difference between spectra of 16 bands in 6 slices of time, whatever the loudness. The beat is taken as it was recorded, at the bank's rate and without strong rumble, and the example as it's stored, after companding. The earlier example wins a tie.
- The bank has at most 256 examples, and never two from beats with the same spectrum. In a very quiet recording, companding can change an example so much that no beat uses it.
- No beat, passage or background is dropped to save memory. The memory that a refusal asks for holds them all, and one example.
- A gain matches the loudness of a beat's first 40 ms, not counting a steady offset or rumble, in steps of 0.38 dB, and stops at 48 dB either way.
- Rumble is all that's below 20 Hz, and nothing from 30 Hz up. It's found from the 300 ms on each side of a beat as well. It's ignored if it has under a tenth of the energy of the beat's first 40 ms. It's strong if it has over half of their power, and only then is it taken out before the beat is compared or stored, along with any steady offset.
- A beat whose first 40 ms overlap a passage isn't stored as an example, unless all beats are like that, and then pieces of the whistle can be heard as beats. Its gain makes it no louder than the last clear beat before it, or else the first one after.
- A passage keeps the beats that were recorded in it, at their recorded speed. Those that are found are in the score too. The tail of a silenced beat is heard once the passage ends, in `play` and in `drive`.
- Whistles aren't found automatically. Marks go to the nearest sample, and ones that overlap are joined. One that goes past the end or holds no sample is refused.
- A background may touch a mark, and may end where a beat starts. It's long enough if it's 0.1 s either as written or in samples, so `0-0.1` is taken at 11,025 Hz.
- The background begins on the output's first sample, with no fade. Its repeats fade into each other along straight lines, and the fade is rounded down to whole samples.
- A recording with no beats is refused, unless it has a mark. A background isn't enough.
- At another speed, a start is rounded down to a whole sample. A beat fades out over the 20 ms after the next one starts. If its example ends first, it fades over as long as the silence that follows, from 20 ms up to half its length. For the last beat, the end of the run or the journey stands for the next start.
- `play` never cuts a passage short, so above speed 100 the output runs on to the last one's end. A sum beyond full scale is clipped.
- A journey's numbers have no sign or exponent, and a fourth decimal is refused even if it's 0. Spaces or tabs part the words, and may begin any line. A comment needs a line of its own, and needn't be UTF-8. The first bad line is the one that's reported.
- A journey with only comments and blank lines is empty. One that ends at time 0 and calls no passage gives a WAV file with no samples.
- On a tie, `drive --score` lists the sound lines first, in the journey's order, then a passage, and then a beat. It lists a journey even if that's too long for a WAV file.
- A command that's interrupted leaves the old output, and may leave a hidden part of the new one beside it. The next save to that name removes it.
