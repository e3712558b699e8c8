# Reviews

## 2027-01-08, at 1141a94
Three bugs, none of them in journeys or the sound switch. `engine.wav` is from test/locomotive.py.

### Bugs, worst first
**1. A long recording loses a whole kind of beat, with room to spare.**
- Input: the hour below has 17,990 near-identical beats at 300 Hz, and ten in a row at 3,000 Hz. Run `python3 rare.py 2000`, then `chuff pack rare.wav -o rare.chip --memory 256K`, and play it.
- Right: one example at 3,000 Hz, for 2,210 bytes. SPEC.md "groups similar beats by their spectrum and keeps one real example from each group", and these are plainly two groups.
- Seen: exit 0, and 86 examples. All ten high beats, from 400 s to 402 s, play at 300 Hz. It's the same at 128K. Yet with `rare.py 500`, which only moves the ten, they keep their sound at 128K. So they do at 1M in either place.

```python
import array, math, random, sys, wave
first = int(sys.argv[1])
random.seed(1)
with wave.open("rare.wav", "wb") as out:
    out.setparams((1, 2, 11025, 0, "NONE", ""))
    for k in range(18000):
        step = 2 * math.pi * (3000 if first <= k < first + 10 else 300) / 11025
        out.writeframes(array.array("h", (
            round(6000 * math.exp(-i / 300) * (math.sin(step * i) + random.gauss(0, 0.1)))
            for i in range(2205))))
```

**2. Of two joined recordings, the second is dropped without a word.**
- Input: `cat short.wav engine.wav > both.wav`, of 3 s and 60 s, and then `chuff pack both.wav -o both.chip`.
- Right: a refusal, or all 63 s. Rule 6 refuses a damaged file, and NOTES.md refuses what follows the samples "since that may be more of the recording". Its exception for whole chunks lets this through by the letter, but here it is more of the recording, and lies past the size in the file's header.
- Seen: exit 0, with `3.000 s` and 5 beats. A second `data` chunk in one file is dropped too, and so is sound after a 128-byte `TAG`.

**3. `pack -o /dev/stdout` writes a damaged image that's too large for the chip.**
- Input: `chuff pack engine.wav -o /dev/stdout > e.chip`, or the same piped into `chuff show /dev/stdin`.
- Right: the image alone, or a refusal, as `pack -o -` gives. NOTES.md lets `-o` be a stream, and `play` takes this one. Rule 1 allows 65,536 bytes.
- Seen: exit 0, and 66,902 bytes that end with the summary's text. `show` says "the image is damaged or cut short".

### For the owner to decide
Each of these was seen, and may be deliberate.
- **A high whistle comes out quieter, with a false tone.** A marked tone of 4,500 Hz, at 44,100 Hz with the defaults, plays with 28% of its power, and with a new tone at 6,525 Hz of half its amplitude. At 48,000 Hz, one of 5,000 Hz keeps 23%. The "half of its power" in NOTES.md is of the stored samples, and a test allows 8 dB as played. Is that still "its own sound"? With `--bank-rate 22050` the first keeps 82%.
- **A whistle is heard from a tunnel.** `0 sound off`, `1 passage 0`, `4 sound on` sounds from 1 s to 2.5 s, where the ticket asks for silence. That's the open question in NOTES.md.
- **A sound line that "changes nothing" can add beats.** `0 pace 4`, `1 pace 4` has 3 beats. With `3 sound on` after it, the journey is longer and has 11.
- **`--memory 512Kb` means kilobytes.** Memory chips are sold in kilobits, and for that one, of 65,536 bytes, `pack` writes 465,059. `512kbit` is refused.
- **A file can still be lost in two ways.** A recording that's copied to the output's name while `drive` is mixing is replaced. So is a WAV file from `play` that has since been packed as a recording. NOTES.md has both.
- **A WAV file of unknown size can be cut short unnoticed.** With a data size of 0xffffffff, the first megabyte of engine.wav packs as 11.337 s.
- **A whistle can become the beat.** If a recording has only a marked whistle, `drive` plays a piece of it at every beat. NOTES.md has this.
- **README.md's three warnings are real,** and you've accepted them before. A 7,000 Hz squeal under a louder whistle vanishes, an offset of 600 becomes a thump of 25,000, and 68 of 100 beats are found at 30 a second.

### Tried, and found right
- 400 random journeys on random images, against a separate mixer with exact fractions: every sample, and each row's start and sound, with ties, queues, standing and sound lines.
- 1,500 odd or tiny recordings with random options, with no panic. Each of the 635 that could be packed fitted in just the memory that its refusal named, was refused a byte less, and kept the starts that `beats` lists.
- Every sample encoding with one to three channels, wrong sizes in the header, slow attacks, clipping, wind and steady noise.
- Odd journey text and options, links to the recording, a named pipe, a full device, `play` piped into `pack`, two saves at once, and a killed save.
- The largest inputs. Packing 13.5 hours takes 21 s and 8 GB, mixing as much takes 14 s, and listing a day takes 2 s. An hour with 3,600 marks packs in 3 s.
