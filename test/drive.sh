#!/bin/sh
# Drives a made-up locomotive for a day, and for an hour with sound.
set -eu

here=$(dirname "$0")
python3 -B "$here/locomotive.py" engine.wav > /dev/null
"$PROGRAM" pack engine.wav -o engine.chip --mark 20-21.5 --background 0-0.39 > /dev/null
[ "$(wc -c < engine.chip)" -le 65536 ]

python3 -B "$here/journey.py" > day.txt
"$PROGRAM" drive engine.chip day.txt --score | python3 -B "$here/journey.py" 44100

# The most beats that a journey can have are all 882 samples apart.
printf '0 pace 50\n86400 pace 50\n' > fast.txt
"$PROGRAM" drive engine.chip fast.txt --score |
  awk 'NR > 1 && $1 != (NR - 1) * 882 { bad = 1 } END { exit bad || NR != 4320000 }'

# A day doesn't fit in a WAV file.
code=0
"$PROGRAM" drive engine.chip day.txt -o day.wav 2> error || code=$?
[ "$code" = 1 ]
[ ! -e day.wav ]
grep -q 'too long' error

# The whistle runs on for 1.5 s after the hour.
printf '3000 pace 20\n3600 passage 0\n' > hour.txt
[ "$("$PROGRAM" drive engine.chip hour.txt -o - | wc -c)" = $((70 + 2 * (3600 * 44100 + 66150))) ]
