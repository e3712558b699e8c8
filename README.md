# chuff

Reduces a long locomotive recording to a small bank of real exhaust beats and a score, which together fit a model's sound chip. An integer mixer rebuilds the recording from them, or plays it at another wheel speed with the same pitch.

    stet build -o tmp/chuff
    python3 test/locomotive.py tmp/engine.wav > /dev/null   # makes up a recording, if you have none

    tmp/chuff beats tmp/engine.wav                          # lists the beats that it finds
    tmp/chuff pack tmp/engine.wav -o tmp/engine.chip --memory 64K --mark 20-21.5
    tmp/chuff show tmp/engine.chip --score                  # each start, sound and gain
    tmp/chuff play tmp/engine.chip -o tmp/slow.wav --speed 50

| Option | What it sets | Default |
|-|-|-|
| `pack --memory SIZE` | The chip's memory. What the score and the passages leave is filled with examples. | 64K |
| `pack --mark FROM-TO` | A whistle or other passage that keeps its own sound, in seconds. It can be repeated. | none |
| `pack --bank-rate HZ` | The lowest sample rate to store sounds at. Higher is brighter, with room for fewer. | 11025 |
| `pack`, `beats --rise DB` | How much louder the sound gets at a beat. Lower it if beats are missed, and raise it if clanks are taken for beats. | 4 |
| `play --speed PERCENT` | The wheel speed, from 1 to 10000. | 100 |

A recording is a PCM or float WAV file, and is mixed down to mono. A beat takes about 4 bytes of score, and a second of stored sound about 11 KB. Packing an hour at 44,100 Hz takes a second or two, and twice the file's size in RAM.

The exit code is 1 if the job can't be done (too little memory, no beats, or too long for a WAV file), 2 for a bad option or input, and 3 if the output can't be written.

For someone building the chip, the top of src/image.stet gives its memory layout, and `plain_mix` in src/mixer.tests is the mixer in its shortest form.

## What's proved
- An image that `pack` saves is never larger than `--memory`.
- The score has each beat that it was given, on that beat's own sample, and no others. At speed 100 the mixer schedules each on that sample. At another speed it schedules the same example and gain at the scaled time.
- No example's measured spectrum is closer to a beat's than that of the example it's given. Measuring the spectra, and that they belong to the stored sounds, is only tested.
- Each marked passage is stored with its own start and length, and is scheduled whole, with no fade or gain, at every speed. Turning seconds into samples, and what the stored samples hold, is only tested.
- No WAV file or chip image can crash its reader, short of running out of RAM.
- Companding changes a sample by at most a thirty-second of its size, plus 8 in 32,768.

## What's only tested
- Finding the beats, on made-up recordings with rumble, hiss, hum and a whistle. Nobody has yet tried a real locomotive, or listened to the result.
- That the groups are sensible, that the examples are real beats, and that the gains match the recording.
- That `pack` only refuses a memory that's too small, and that an image reads back as it was written.
- That the mixer's samples follow its schedule and keep their pitch. It's compared with a plain mixer.
- That a damaged image is refused, that an input is never overwritten, and that a failed save leaves the old image.
