"""Makes or checks an hour of low beats with ten high ones: rare.py make|check FILE FIRST_HIGH"""
import array
import math
import random
import sys
import wave

RATE, BEATS, LENGTH = 11025, 18000, 2205
LOW, HIGH = 300, 3000
PIECE = 2 * 147  # in bytes


def beat(hertz):
    step = math.tau * hertz / RATE
    return array.array("h", (
        round(6000 * math.exp(-i / 300) * (math.sin(step * i) + random.gauss(0, 0.1)))
        for i in range(LENGTH))).tobytes()


def make(path, pitches):
    """Each beat is spliced from pieces of a few, which is quick and still makes no two alike."""
    random.seed(1)
    stock = {hertz: [beat(hertz) for _ in range(100)] for hertz in (LOW, HIGH)}
    with wave.open(path, "wb") as out:
        out.setparams((1, 2, RATE, 0, "NONE", ""))
        out.writeframes(b"".join(
            random.choice(stock[hertz])[at : at + PIECE]
            for hertz in pitches for at in range(0, 2 * LENGTH, PIECE)))


def check(path, pitches):
    with wave.open(path) as file:
        for number, hertz in enumerate(pitches):
            attack = array.array("h", file.readframes(LENGTH))[: RATE // 25]
            crossings = sum((a < 0) != (b < 0) for a, b in zip(attack, attack[1:]))
            assert 0.5 < crossings * 25 / 2 / hertz < 2, f"beat {number} isn't at {hertz} Hz"


job, path, first = sys.argv[1], sys.argv[2], int(sys.argv[3])
pitches = [HIGH if first <= number < first + 10 else LOW for number in range(BEATS)]
{"make": make, "check": check}[job](path, pitches)
