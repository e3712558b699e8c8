# Reviews

## 2027-01-08, at 5a77d82
A second review of the same code, mostly of how mixed sounds come back. It found three more bugs, all in what's made of a recording. Every command exited with 0 and gave no warning. This makes the recordings, and nobody has listened to them:

```python
import array, random, wave
from math import exp, sin, tau

def save(name, seconds, sound, width=2):
    random.seed(1)
    values = [sound(i / 44100) for i in range(seconds * 44100)]
    with wave.open(name, "wb") as out:
        out.setparams((1, width, 44100, 0, "NONE", ""))
        out.writeframes(array.array("h", map(round, values)) if width == 2
                        else bytes(128 + round(v / 256) for v in values))

def tone(t, hertz, size, start, end):
    return size * sin(tau * hertz * t) if start <= t < end else 0

def engine(t, hiss=10):  # Equal beats at 0.25 s, 0.75 s and so on.
    return random.gauss(0, 3000) * exp(-((t + 0.25) % 0.5) / 0.04) + random.gauss(0, hiss)

save("peep.wav", 10, lambda t: engine(t) + tone(t, 7000, 16000, 1, 1.5) + tone(t, 700, 8000, 1.5, 4.5))
save("gust.wav", 300, lambda t: engine(t) + tone(t, 15, 10000, 4, 6) * sin(tau * t / 4))
save("eight.wav", 10, lambda t: engine(t, hiss=35), width=1)
save("shrill.wav", 10, lambda t: engine(t) + tone(t, 2000, 8000, 3, 7))
save("clank.wav", 10, lambda t: engine(t) + tone(t, 1500, 200, 3.1, 3.12) + tone(t, 700, 8000, 3.2, 7))
```

### Bugs, worst first
**1. The loudest note of a marked whistle vanishes.**
- Input: `chuff pack peep.wav -o peep.chip --mark 1-4.5`, and play it. The whistle is 0.5 s at 7,000 Hz, and then 3 s at 700 Hz with half that amplitude.
- Right: both notes. By SPEC.md a marked passage "always keeps its own sound". README.md only warns of a high sound that's quieter than the rest of its passage, and this one is 6 dB louder. The "half of its power" in NOTES.md allows it by the letter, against rule 4.
- Seen: the first note's amplitude of 16,000 plays as 8, even with `--memory 1M`. With `--mark 1-1.5 --mark 1.5-4.5` it plays as 12,388, and fits in 64K. If the second mark begins at 1.499, the note is lost again, though it has a mark of its own.

**2. A gust of wind makes equal beats play up to 18 dB too loud.**
- Input: `chuff pack gust.wav -o gust.chip`, and `show --score`. All the beats are equally loud. From 4 s to 6 s there's a rumble at 15 Hz, which is too low to hear and doesn't clip.
- Right: equally loud beats, as they are to about 1 dB outside the gust. By NOTES.md a gain "matches the loudness" of its beat. README.md warns that hum grows with a gain, and not that a beat does with rumble.
- Seen: the beat at 4.25 s plays 7 dB too soft, and the one at 5.75 s over 9 dB too loud. With `--memory 8K` the gust's four beats get 10.9, 17.7, 17.3 and 9.8 dB, on the same example as their neighbours at 0.0.

**3. In an 8-bit recording, faint steady hiss is taken for beats.**
- Input: `chuff beats eight.wav`. Then pack it, and drive `0 pace 2`, `10.1 pace 2`.
- Right: the 20 exhaust beats, as the same sound gives in 16 bits. NOTES.md counts "any sudden rise", but only has steady noise taken for beats "at a rate as low as 1,000 Hz".
- Seen: 55 beats. In its first 20 ms, each false one has just one to five samples that are a single step from silence. On the journey only 6 of the 20 beats are exhaust beats, with peaks over 2,400. The other 14 reach 112 at most, so the engine limps. It takes `--rise 12` to get 20 (10 gives 22).

### For the owner to decide
Each of these was seen, and may be deliberate.
- **A shrill whistle hides the beats under it, so the engine stops at a lower speed.** None of the 8 beats under the 2,000 Hz whistle in shrill.wav is found, though NOTES.md says that a passage's beats are "in the score too". With `--mark 3-7` and `--speed 50` the output is 0 from 10 s to 14.5 s. All are found at 700 Hz, or with `--rise 2`, as README.md advises.
- **One faint clank before a whistle replaces all the beats under it.** Pack clank.wav with `--mark 3.2-7`, and those 8 beats all play the clank. At `--speed 50` three are heard after the whistle, with peaks of 212, against about 3,000 without the clank. It follows from NOTES.md, since their spectra include the whistle, and they're no louder than "the last clear beat".
- **A whistle can cancel itself in stereo.** A marked 1,000 Hz tone of amplitude 10,000, which reaches one microphone 0.5 ms after the other, plays at 38. README.md only says that a recording is mixed down to mono.
- **The last of a repeated option wins.** `--memory 16K --memory 1M` writes 465,059 bytes for engine.wav. A second `--background` drops the first, though a second `--mark` adds to it.

### Tried, and found right
- An engine that passes by and fades by up to 60 dB. Each beat that's found plays within 5 dB of the recording.
- Thumps of 40 to 200 Hz, which are all found to about 1 ms, and a leak of steam 20 to 60 ms before each beat.
- Steady 16-bit noise at 8,000 to 96,000 Hz, and a 15-minute mark with a high tone on an offset.
- `-o` with `..` after a missing or linked folder, a final slash, dangling and looping links, /dev/fd/3, a Latin-1 name and one of 255 bytes. No recording was touched.
- Closed standard streams, a file size limit during a save, and German commas and huge numbers in options.
- The image is the same on one, two and four cores. A journey of 3.6 million lines mixes in 2 s, and a queue of 30,000 calls in 7 s.

## 2027-01-08, at 1141a94
Three bugs, none of them in journeys or the sound switch. `engine.wav` is from test/locomotive.py.

### Bugs, worst first
**1. A long recording loses a whole kind of beat, with room to spare.**
- Input: the hour below has 17,990 near-identical beats at 300 Hz, and ten in a row at 3,000 Hz. Run `python3 rare.py 2000`, then `chuff pack rare.wav -o rare.chip --memory 256K`, and play it.
- Right: one example at 3,000 Hz, for 2,210 bytes. SPEC.md "groups similar beats by their spectrum and keeps one real example from each group", and these are plainly two groups.
- Seen: exit 0, and 86 examples. All ten high beats, from 400 s to 402 s, play at 300 Hz. It's the same at 128K. Yet with `rare.py 500`, which only moves the ten, they keep their sound at 128K. So they do at 1M in either place.

```python
import array, math, random, sys, wave
first = int(sys.argv[1])
random.seed(1)
with wave.open("rare.wav", "wb") as out:
    out.setparams((1, 2, 11025, 0, "NONE", ""))
    for k in range(18000):
        step = 2 * math.pi * (3000 if first <= k < first + 10 else 300) / 11025
        out.writeframes(array.array("h", (
            round(6000 * math.exp(-i / 300) * (math.sin(step * i) + random.gauss(0, 0.1)))
            for i in range(2205))))
```

**2. Of two joined recordings, the second is dropped without a word.**
- Input: `cat short.wav engine.wav > both.wav`, of 3 s and 60 s, and then `chuff pack both.wav -o both.chip`.
- Right: a refusal, or all 63 s. Rule 6 refuses a damaged file, and NOTES.md refuses what follows the samples "since that may be more of the recording". Its exception for whole chunks lets this through by the letter, but here it is more of the recording, and lies past the size in the file's header.
- Seen: exit 0, with `3.000 s` and 5 beats. A second `data` chunk in one file is dropped too, and so is sound after a 128-byte `TAG`.

**3. `pack -o /dev/stdout` writes a damaged image that's too large for the chip.**
- Input: `chuff pack engine.wav -o /dev/stdout > e.chip`, or the same piped into `chuff show /dev/stdin`.
- Right: the image alone, or a refusal, as `pack -o -` gives. NOTES.md lets `-o` be a stream, and `play` takes this one. Rule 1 allows 65,536 bytes.
- Seen: exit 0, and 66,902 bytes that end with the summary's text. `show` says "the image is damaged or cut short".

### For the owner to decide
Each of these was seen, and may be deliberate.
- **A high whistle comes out quieter, with a false tone.** A marked tone of 4,500 Hz, at 44,100 Hz with the defaults, plays with 28% of its power, and with a new tone at 6,525 Hz of half its amplitude. At 48,000 Hz, one of 5,000 Hz keeps 23%. The "half of its power" in NOTES.md is of the stored samples, and a test allows 8 dB as played. Is that still "its own sound"? With `--bank-rate 22050` the first keeps 82%.
- **A whistle is heard from a tunnel.** `0 sound off`, `1 passage 0`, `4 sound on` sounds from 1 s to 2.5 s, where the ticket asks for silence. That's the open question in NOTES.md.
- **A sound line that "changes nothing" can add beats.** `0 pace 4`, `1 pace 4` has 3 beats. With `3 sound on` after it, the journey is longer and has 11.
- **`--memory 512Kb` means kilobytes.** Memory chips are sold in kilobits, and for that one, of 65,536 bytes, `pack` writes 465,059. `512kbit` is refused.
- **A file can still be lost in two ways.** A recording that's copied to the output's name while `drive` is mixing is replaced. So is a WAV file from `play` that has since been packed as a recording. NOTES.md has both.
- **A WAV file of unknown size can be cut short unnoticed.** With a data size of 0xffffffff, the first megabyte of engine.wav packs as 11.337 s.
- **A whistle can become the beat.** If a recording has only a marked whistle, `drive` plays a piece of it at every beat. NOTES.md has this.
- **README.md's three warnings are real,** and you've accepted them before. A 7,000 Hz squeal under a louder whistle vanishes, an offset of 600 becomes a thump of 25,000, and 68 of 100 beats are found at 30 a second.

### Tried, and found right
- 400 random journeys on random images, against a separate mixer with exact fractions: every sample, and each row's start and sound, with ties, queues, standing and sound lines.
- 1,500 odd or tiny recordings with random options, with no panic. Each of the 635 that could be packed fitted in just the memory that its refusal named, was refused a byte less, and kept the starts that `beats` lists.
- Every sample encoding with one to three channels, wrong sizes in the header, slow attacks, clipping, wind and steady noise.
- Odd journey text and options, links to the recording, a named pipe, a full device, `play` piped into `pack`, two saves at once, and a killed save.
- The largest inputs. Packing 13.5 hours takes 21 s and 8 GB, mixing as much takes 14 s, and listing a day takes 2 s. An hour with 3,600 marks packs in 3 s.
