# chuff

chuff makes engine sounds for a model railway's sound chip, which has very little memory. A steam locomotive's sound is mostly exhaust beats, and many of those are alike. So chuff finds every beat in a long recording, keeps the sound of just a few, and notes when to play them. From that it can rebuild the recording, or play it at another wheel speed without changing its pitch.

This page uses these words:
- An **example** is one real beat from the recording, which is stored to stand for all the beats that sound like it.
- A **passage** is a stretch that you mark, such as a whistle. It's stored whole, and keeps its own sound.
- The **bank** is the set of stored examples and passages.
- The **score** lists every beat of the recording. It says when each one starts, which example it plays, and its **gain**, which is how much louder or softer than the example it is.
- The **background** is a stretch with no beats, such as a standing engine's simmer, which is repeated under the beats. You needn't have one.
- The **image** is the file for the chip. It holds the bank, the score and any background.

## Packing and playing a recording
Run these commands in the project's folder. The first two build chuff and make up a minute's recording, for which you need Stet and Python 3.

    stet build -o tmp/chuff
    python3 test/locomotive.py tmp/engine.wav > /dev/null

    tmp/chuff pack tmp/engine.wav -o tmp/engine.chip --memory 64K --mark 20-21.5 --background 0-0.39
    tmp/chuff play tmp/engine.chip -o tmp/slow.wav --speed 50

    printf '2 passage 0\n5 pace 0\n25 pace 4.5\n' > tmp/trip.txt
    tmp/chuff drive tmp/engine.chip tmp/trip.txt -o tmp/trip.wav

`pack` does the main job. Here it makes an image for a chip of 64 KB, with the whistle from 20 to 21.5 seconds as a passage, and prints a summary of what the image holds. `play` mixes the image into a WAV file at half of the recorded wheel speed. `drive` mixes it for a journey of your own, in which the engine whistles and then pulls away.

Two more commands let you look inside. `beats` lists the beats that it finds in a recording. `show` prints an image's summary, or with `--score` each start, sound and gain.

    tmp/chuff beats tmp/engine.wav
    tmp/chuff show tmp/engine.chip --score

Your own recording can be any PCM or float WAV file, and is mixed down to mono. A beat takes about 4 bytes of score, and a second of stored sound takes about 11 KB.

## Options
| Option | What it does | Default |
|-|-|-|
| `pack --memory SIZE` | It gives the chip's memory. What the score, the passages and the background leave is filled with examples. | 64K |
| `pack --mark FROM-TO` | It marks a passage, in seconds with six decimals at most. It can be repeated. | none |
| `pack --background FROM-TO` | It gives the background in the same way. That has to last at least 0.1 s, with no mark and no beat's start in it. | none |
| `pack --bank-rate HZ` | It sets the lowest sample rate to store sounds at. A higher rate is brighter, but leaves room for fewer examples. | 11025 |
| `pack`, `beats --rise DB` | It says how much louder the sound gets at a beat. Lower it if beats are missed, and raise it if clanks are taken for beats. | 4 |
| `play --speed PERCENT` | It sets the wheel speed, from 1 to 10000. | 100 |
| `drive --score` | It lists every start and sound line, with the silenced beats too, in place of `-o`. | off |

If you repeat an option, the last one wins, except that every `--mark` counts. Sizes are always in bytes, so `--memory 512Kb` means kilobytes, and not the kilobits that chips are sold in.

## Journeys
A journey is a text file for `drive`. Each line sets the pace of the beats, calls a passage, or switches the sound off or on.

    # Stand, whistle, pull away and go through a tunnel.
    2 passage 0
    5 pace 0
    25 pace 4.5
    40 sound off
    55.5 sound on
    60 pace 4.5

Each line has a time, from 0 to 86400 seconds and never less than the one before. A pace is from 0 to 50 beats a second. Both have three decimals at most.

- The pace starts at 0, changes evenly towards each pace line, and holds after the last. Two paces at one time make a step.
- A beat starts whenever the pace has added up to another whole one. The beats take the score's examples and gains in order, and then start over.
- A passage is called by its number in `show`, and waits its turn if another is sounding. Meanwhile the beats and the background run on silently.
- The sound is on at first. `sound off` and `sound on` switch it with no fade, on the first sample at or after their time, and of several at one time the last decides. While it's off the output is silent, but the beats and the background run on unheard.
- **A called passage is heard whole even while the sound is off.** To keep a tunnel silent, call none that would sound in it.
- The output ends at the last line's time, or with the last passage if that's later. That holds even if the last line is a sound line that switches nothing.

## Fine points
### Passages and the background
`play` and `drive` repeat the background under the beats, except while a passage sounds or the sound is off.

A passage or background with a loud part that's too high for the bank's rate is stored at a higher rate, and takes more memory. If that doesn't fit, `pack` says how much memory it needs.

To choose the rate, `pack` counts the stretch off in tenths of a second from its start, and joins any rest to the last. A sample belongs to the tenth that its time falls in. A tenth is loud if it has at least half of the stretch's mean power. `pack` tries the recording's rate divided by each whole number, from the bank's rate up, and takes the lowest that keeps half of the stretch's power and half of each loud tenth's. Power is measured without any steady offset, and before companding, which is what reduces each sample to eight bits.

### Outputs
`-o` only replaces an empty file, a chip image (even one that's damaged after its first 9 bytes), or a WAV file with just the header and size that `play` or `drive` gave it, even if you've since packed that file. Any other file might be a recording, so it's refused. So are the command's own inputs, a file that can't be read, and a block device such as a memory card. The path is checked once, so a file that's put there during the save is replaced.

`-o` can also name a pipe, /dev/null or another character device, though `play` and `drive` can't write to every device: `play -o /dev/zero` exits with 3. `pack` prints its summary to standard output, so it refuses that as `-o` under any name, even if it's a terminal. If standard output is /dev/null, any name for it works.

### Exit codes
The exit code is 1 if the job can't be done (too little memory, no beats, or too long for a WAV file), 2 for a bad option or input, and 3 if the output can't be written. `pack` saves the image before it prints its summary, so that stays even if printing fails. A closed pipe, as with `| head`, ends a command quietly with 141.

### Time and RAM
Packing an hour at 44,100 Hz takes a second or two, and twice a 16-bit file's size in RAM. A WAV file holds about 13.5 hours at 44,100 Hz, and mixing that takes about 15 s. Listing a whole day at 50 beats a second takes 2 s and 320 MB of RAM.

### Building the chip
The top of src/image.stet gives the chip's memory layout, and `plain_mix` in src/mixer.tests is its integer mixer in its shortest form. An image with a background is refused by a chuff from before `--background`.

NOTES.md has the rules that must always hold, and the smaller ones that this page leaves out.

## Limits
### Reading a recording
- Of two WAV files that were joined by `cat`, only the first is read. A second `data` chunk is dropped too, and so is any sound after a tag.
- A WAV file whose header gives its size as unknown can be cut short without chuff noticing.
- A whistle can cancel itself when stereo is mixed down, if it reached one microphone later than the other.

### Finding the beats
- Beats can be missed from about 24 a second, or sooner if they have long tails.
- A shrill whistle can hide the beats under it, so that the engine seems to stop after the whistle at a lower speed. `--rise 2` may find them.
- In an 8-bit recording, a few stray samples that are one step from the resting level aren't a beat. So a real beat can be missed if it stays under two steps in its first 20 ms, which is 1/64 of full scale, or -36 dB. Hiss that was cut to 8 bits and then saved with more is still taken for beats.

### How the beats sound
- A rare kind of beat can still go without an example, and then plays the closest one. Examples go where they help the most beats the most for their bytes, though from the ninth on, a kind that's unlike them all counts ten times over. So it happens if the memory only has room for the commoner kinds, if the rare one is much like another or has only a beat or two among thousands, or if over 256 kinds are rare. More `--memory` helps, and a mark always keeps its sound.
- Audible wind still counts as a beat's loudness, so a beat in a gust that you can hear plays too loud, or too soft if its example has the gust. Rumble below 20 Hz doesn't count, and where it's strong it's taken out of the example too, which would otherwise begin with a click. Thumps from 40 Hz up do count, though the deepest can lose about 1 dB.
- Hum and steady offsets are kept in an example, and grow with a beat's gain. A beat 40 times as loud as its example turns an offset of 600 into a thump of 23,000.
- A faint clank just before a whistle can make the beats under the whistle faint, since they're held to the loudness of the last beat before it.

### How passages and the background sound
- A high sound in a passage or background can still be lost, unless you raise `--bank-rate`. That happens if its tenth isn't loud, or if it has no more than half of that tenth's power, as a squeal under a louder whistle or rumble has, or a very short chirp. A quiet note can also be kept by a mark of its own, which touches the next but doesn't overlap it.
- A high whistle can lose about three quarters of its power and gain a false tone, unless you raise `--bank-rate`.
- A background of hiss dips by about 2 dB at each join between its repeats.

## What's proved
A rule that's proved has been checked by Stet's compiler for every possible input. One that's only tested has been tried on some. `stet prove` checks the proofs, and `stet test --scripts` runs the tests.

Each rule below is about a command that runs to its end, and says where its proof stops. They all rely on four jobs that are only tested:
- reading the right values from a WAV file, a journey and the options
- filtering the right samples of a sound to the bank's rate, taking strong rumble out of a beat, and storing the samples as eight-bit codes
- writing the mixer's samples into a WAV file
- printing the lists and the summary

These rules are proved:
- **It fits.** An image that `pack` saves, with its background, is never larger than `--memory`. That `pack` only refuses a memory that's too small is only tested.
- **The file holds what was packed.** The image is made from the recording and the options that you gave, and reads back unchanged. `pack` saves just those bytes. It first checks that the output isn't its own standard output, where the summary would follow them. That the check knows every name for that is only tested.
- **Starts are exact.** The saved score has each detected beat on its own sample, and no others. The mixer starts it on that sample at speed 100, and at the scaled time at another speed, though it isn't heard while a passage sounds. That the detected beats are the real ones, with none missed, is only tested.
- **Each beat uses its closest example.** No stored example has a spectrum closer to the beat's. Each example is cut from a detected beat, and lasts 400 ms at most. It has no marked part, unless a mark overlaps the first 40 ms of every beat. Working out a spectrum and choosing which beats to store are only tested. So the closest example may not be close, if a rare kind of beat is left without one.
- **A whistle keeps its own sound.** The saved passages cover just the stretches that you mark. The mixer plays each from its own stored sound, with no beat, fade or gain. Only another passage can overlap it, and only in `play` above speed 100. Choosing a rate that keeps its loud parts, and how much it sounds like the recording, are only tested.
- **The background is kept whole.** `pack` stores just the stretch that you give, made from its own samples alone. Wherever the sound is on and no passage sounds, the mixer adds it as it's stored, with a 20 ms fade between repeats, at any speed or pace. Choosing its rate is only tested, and so is that `pack` refuses one with a mark or a beat's start in it.
- **The beats never drift from the wheels.** On any journey and at any rate, beat k starts on the first sample by whose time the pace has added up to k, with the score's next example and gain. None that's due before the end is left out, and there are no others. Standing still adds none, though one that fell due as the engine stopped may start on the stop's first sample.
- **A called passage is heard whole and alone.** It starts when it's called, or when the one before it ends. Each of its samples is in the output as it's stored, with no beat, background or other passage, even while the sound is off.
- **Switching the sound off only silences.** A sound line takes effect on the first sample at or after its time, and the last one by then decides. While the sound is off, every sample outside a passage is 0. No other sample changes, and no beat moves or takes another example or gain. That compares two journeys with the same paces, calls and end: a sound line that comes last can still make a journey longer. That reading a sound line leaves the paces alone is only tested.
- **No speed or pace changes the pitch.** `play` and `drive` mix the image that you name, at the speed or on the journey that you ask for. While the sound is on, a beat that sounds alone adds the same samples to the background at every speed and pace, until it fades. Just how long it fades for, and how loud each gain is, are only tested.
- **No file is replaced unchecked.** A command changes no file but its output, and checks that path first. The check never passes a block device, such as a memory card. That it refuses a recording, a text file or the command's own input is only tested.
- **A bad file can't crash its reader,** whether it's a WAV file, a chip image or a journey, short of running out of RAM. No image is accepted unless its checksum matches. That damage is noticed is only tested, with every flipped bit and every cut of a small image.
- **Companding** changes a sample by at most a thirty-second of its size, plus 8 in 32,768. That its codes are those of G.711 is only tested.

## What's only tested
These are only tested, besides the jobs that are named above:
- Finding the beats is tested on made-up recordings with rumble, hiss, hum and a whistle, and with the stray samples of 8 bits. Nobody has yet tried a real locomotive, or listened to the result.
- Tests check that similar beats share an example, and that the gains match the recording, with or without wind.
- Tests check the options' defaults, the messages and the exit codes.
- Tests check that a failed save leaves the old image, and that the same recording and options always give the same image.

## What's checked at run time
- An image's checksum and contents are checked whenever it's read, and the output's path whenever it's about to be written.
- Outside the three readers and the companding, it isn't proved that the program can't stop with a panic. An index, a sum, a `require`, or a condition of a type in src/chip.stet is checked as it runs, unless the compiler has proved it. So a slip there stops `pack` before it saves an impossible chip.
