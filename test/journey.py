"""Makes up a day's journey, or checks a score of it with exact fractions.

    python3 test/journey.py > day.txt
    chuff drive IMAGE day.txt --score | python3 test/journey.py RATE
"""
import bisect
import random
import sys
from fractions import Fraction

DAY_MS = 86_400_000

# Each point is a time and a pace, in thousandths. Some stand still, and some make a step.
random.seed(1)
changes = [random.randrange(DAY_MS) for _ in range(400)]
times = [0] + sorted(changes + changes[:50]) + [DAY_MS]
paces = [random.choice([0, random.randrange(2000)]) for _ in times]

totals = [Fraction(0)]
for i in range(1, len(times)):
    totals.append(totals[-1] + Fraction(paces[i - 1] + paces[i], 2) * (times[i] - times[i - 1]))


def beats_by(sample, rate):
    now = Fraction(1000 * sample, rate)
    i = bisect.bisect_right(times, now) - 1
    pace = paces[i] + (paces[i + 1] - paces[i]) * (now - times[i]) / (times[i + 1] - times[i])
    return (totals[i] + (paces[i] + pace) / 2 * (now - times[i])) // 1_000_000


if len(sys.argv) == 1:
    for time, pace in zip(times, paces):
        print(f"{time / 1000:.3f} pace {pace / 1000:.3f}")
else:
    rate = int(sys.argv[1])
    starts = [int(line.split()[0]) for line in sys.stdin if "example" in line]
    assert len(starts) == beats_by(DAY_MS * rate // 1000 - 1, rate) > 30_000
    for number, start in enumerate(starts, 1):
        assert (beats_by(start - 1, rate), beats_by(start, rate)) == (number - 1, number), number
