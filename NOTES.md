# Notes

## Open questions
- **How much memory has the chip?** SPEC.md doesn't say. It's 64 KiB unless `--memory` says otherwise, and that counts every byte of the image, with its header and checksum.
- **May the bank have a lower sample rate than the recording?** I took it that it may, since one two-second whistle at 44,100 Hz would overflow the chip. Start times still count the recording's own samples. `--bank-rate` with the recording's rate stores every sample.
- **How much of a passage's treble may be lost?** At most half of its power, so a squeal or a hiss gets a higher rate and takes more memory. A high sound that's quieter than the rest of its passage is still lost, unless I raise `--bank-rate`. The alternative is to store every passage at the recording's rate.
- **What happens to the beats under a whistle?** A marked passage is kept whole, with the beats that were recorded in it. Those beats are in the score too, but the mixer silences beats while a passage sounds. So nothing is heard twice, and at a lower speed the engine runs on when the whistle has ended. During a passage, the engine is heard at its recorded speed.
- **What if every beat is under a mark?** Each cue needs an example, so one is cut from a marked beat, and at a lower speed pieces of the whistle can be heard again as beats. The alternative is to refuse, or to store silence.
- **May two passages sound at once?** Above speed 100 they can, since neither is moved or cut short. The alternative is to delay the later one.
- **Should hum and a steady offset be taken out of the examples?** They're kept, so that an example is the real beat, and a gain scales them with it. A beat 40 times as loud as its example turns an offset of 600 into a thump of 23,000. The alternative is a high-pass filter.
- **How fast can the beats come?** Up to about 24 a second. At 28, which a three-cylinder engine can reach, the softer half are missed. The alternative is a shorter window, which would take more noise for beats.
- **Does a file that arrives during a save need protecting?** The output's path is checked once, before writing starts. If I copy a recording to that very name while `play` is running, it's replaced. The alternative is for `-o` to need a new name every time.
- **Should whistles be found automatically?** I took "marked" to mean that the user marks them.
- **How is my recording told from an earlier output?** It can have any name or format, so `-o` only replaces what chuff wrote itself. For that, `play` puts its name in the WAV header. A WAV file from an earlier version of `play` has none, so it has to be removed by hand. A file that `play` wrote still counts as an output if I go on to pack it.

## Rules that must always hold
1. The bank and the score together fit the chip's memory. If they can't, I'm told so and nothing is written.
2. At the original speed, every detected beat starts on exactly its original sample.
3. Each beat uses its closest stored example, and each example is a real beat from my recording.
4. A whistle or other marked passage always keeps its own sound.
5. Another wheel speed changes when the sounds start, and never their pitch.
6. A damaged file is refused, and my recording is never overwritten.

## Other rules
- A recording's sample rate has to be from 1,000 to 1,000,000 Hz. It's cut to 16 bits, and floats beyond full scale are clipped. A WAV file that's shorter than its header says is refused. So is one with anything after its samples but whole chunks, an ID3 or APE tag, or zeros, since that may be more of the recording.
- The bank's rate is the recording's, divided by the largest whole number that keeps it at or above `--bank-rate`. A passage that would lose over half of its power at that rate gets the largest divisor that keeps half.
- Any sudden rise counts as a beat, even a clank or the start of a whistle. Of two rises within about 30 ms, only the larger counts, and it can hide one that's under 50 ms away. One in the recording's last 20 ms may be missed. A recording that begins in a beat's tail has a beat at its start, and at a rate as low as 1,000 Hz, steady noise is taken for beats.
- An example lasts until the next beat or marked passage, and for 400 ms at most. Steady background sound isn't kept between beats.
- "Closest" is the least squared difference between spectra of 16 bands in 6 slices of time, whatever the loudness. The beat is taken as it was recorded, at the bank's rate, and the example as it's stored, after companding. The earlier example wins a tie.
- The bank has at most 256 examples, and never two from beats with the same spectrum. In a very quiet recording, companding can change an example so much that no beat uses it.
- No beat or passage is dropped to save memory. If they don't fit with one example, the refusal says how much would do.
- A gain matches the loudness of a beat's first 40 ms, not counting a steady offset, in steps of 0.38 dB, and stops at 48 dB either way.
- A beat whose first 40 ms overlap a passage isn't stored as an example, unless all beats are like that. Its gain makes it no louder than the last clear beat before it, or else the first one after.
- Marks go to the nearest sample, and ones that overlap are joined. One that goes past the end or holds no sample is refused.
- A recording with no beats is refused, unless it has a mark.
- At another speed, a start is rounded down to a whole sample. A beat fades out over the 20 ms after the next one starts. If its example ends first, it fades over as long as the silence that follows, from 20 ms up to half its length.
- A passage is never cut short. At a high speed passages may overlap, and the output runs on to the last one's end. A sum beyond full scale is clipped.
- `-o` replaces only an empty file, a chip image (even one that's damaged after its first 9 bytes), or a WAV file with just the header and size that `play` gave it, and never the command's own input. It refuses any other file, one that it can't read, and a block device such as a memory card. A character device is taken for a stream, and is written to.
- A command that's interrupted leaves the old output, and may leave a hidden part of the new one beside it. The next save to that name removes it.
- The same recording and options always give the same image.
