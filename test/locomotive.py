"""Makes up a recording of a steam locomotive: python3 test/locomotive.py OUT.wav

It pulls away and gathers speed for a minute, with four different beats to each turn of the wheels,
over rumble and hiss. It whistles from 20 to 21.5 seconds. The beats' first samples are printed.
"""
import array
import math
import random
import sys
import wave

RATE = 44100
SECONDS = 60
WHISTLE = (20.0, 21.5)

# Each beat's pitch in Hz, its share of hiss and its loudness.
BEATS = [(260, 0.25, 1.0), (520, 0.5, 0.55), (340, 0.15, 0.75), (800, 0.8, 0.5)]


def add_beat(signal, start, pitch, hiss, level, decay):
    radius = math.exp(-math.pi * pitch / RATE)
    turn = 2 * radius * math.cos(2 * math.pi * pitch / RATE)
    drive = math.sqrt(2 * (1 - radius**2)) * math.sin(2 * math.pi * pitch / RATE)
    last = before = 0.0
    for i in range(min(int(6 * decay * RATE), len(signal) - start)):
        noise = random.gauss(0, 1)
        last, before = turn * last - radius**2 * before + drive * noise, last
        signal[start + i] += level * math.exp(-i / RATE / decay) * (last + hiss * noise)


def add_whistle(signal):
    first, end = (int(seconds * RATE) for seconds in WHISTLE)
    for at in range(first, end):
        swell = min(1, (at - first) / 3000, (end - at) / 6000)
        chord = sum(math.sin(2 * math.pi * hertz * at / RATE) for hertz in (660, 830, 990))
        signal[at] += 3000 * swell * chord


def make():
    """Returns the samples, and the first sample of each beat."""
    random.seed(1)
    signal, rumble = [], 0.0
    for _ in range(SECONDS * RATE):
        rumble = 0.995 * rumble + random.gauss(0, 30)
        signal.append(rumble + random.gauss(0, 60))

    starts, now = [], 0.4
    while now < SECONDS - 0.2:
        pitch, hiss, loudness = BEATS[len(starts) % 4]
        interval = 1 / (1.5 + 8 * now / SECONDS)
        starts.append(int(now * RATE))
        level = 6000 * loudness * random.uniform(0.85, 1.15)
        add_beat(signal, starts[-1], pitch, hiss, level, decay=0.015 + interval / 7)
        now += interval * random.uniform(0.97, 1.03)

    add_whistle(signal)
    return array.array("h", (max(-32768, min(32767, round(x))) for x in signal)), starts


def save(path, samples, repeats=1):
    with wave.open(path, "wb") as out:
        out.setparams((1, 2, RATE, 0, "NONE", ""))
        for _ in range(repeats):
            out.writeframes(samples.tobytes())


if __name__ == "__main__":
    samples, starts = make()
    save(sys.argv[1], samples)
    print(*starts, sep="\n")
