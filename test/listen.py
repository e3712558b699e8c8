"""Compares what test/run.sh rebuilt with the recording, as a listener might."""
import array
import math
import sys
import wave

from locomotive import RATE, WHISTLE


def load(path):
    with wave.open(path) as file:
        assert file.getparams()[:3] == (1, 2, RATE), path
        return array.array("h", file.readframes(file.getnframes()))


def dot(a, b):
    return sum(x * y for x, y in zip(a, b))


def likeness(a, b):
    return dot(a, b) / math.sqrt(dot(a, a) * dot(b, b))


def attack_decibels(samples, start):
    """The loudness of a beat's first 40 ms, in about the band that the bank keeps."""
    smooth = [sum(samples[at : at + 4]) for at in range(start, start + RATE // 25, 4)]
    return 10 * math.log10(dot(smooth, smooth))


original, rebuilt, slow = map(load, sys.argv[1:4])
starts = [int(line) for line in open(sys.argv[4])]
assert len(rebuilt) == len(original) and len(slow) == 2 * len(original)

first, end = (int(seconds * RATE) for seconds in WHISTLE)
assert likeness(rebuilt[first:end], original[first:end]) > 0.95
assert slow[2 * first : first + end] == rebuilt[first:end]

for start in starts:
    if not first - RATE // 25 < start < end:
        wanted = attack_decibels(original, start)
        assert abs(attack_decibels(rebuilt, start) - wanted) < 1.5, start
        assert abs(attack_decibels(slow, 2 * start) - wanted) < 1.5, start
