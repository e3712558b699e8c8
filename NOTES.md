# Notes

## Open questions
- **How much memory has the chip?** SPEC.md doesn't say. It's 64 KiB unless `--memory` says otherwise, and that counts every byte of the image, with its header and checksum.
- **May the bank have a lower sample rate than the recording?** I took it that it may, since one two-second whistle at 44,100 Hz would overflow the chip. Start times still count the recording's own samples. `--bank-rate` with the recording's rate stores every sample.
- **What happens to the beats under a whistle?** A marked passage is kept whole, with the beats that were recorded in it. Those beats are in the score too, but the mixer silences beats while a passage sounds. So nothing is heard twice, and at a lower speed the engine runs on when the whistle has ended. During a passage, the engine is heard at its recorded speed.
- **Should whistles be found automatically?** I took "marked" to mean that the user marks them.

## Rules that must always hold
1. The bank and the score together fit the chip's memory. If they can't, I'm told so and nothing is written.
2. At the original speed, every detected beat starts on exactly its original sample.
3. Each beat uses its closest stored example, and each example is a real beat from my recording.
4. A whistle or other marked passage always keeps its own sound.
5. Another wheel speed changes when the sounds start, and never their pitch.
6. A damaged file is refused, and my recording is never overwritten.
