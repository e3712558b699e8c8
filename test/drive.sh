#!/bin/sh
# Drives a made-up locomotive for a day, and for an hour with sound.
set -eu

here=$(dirname "$0")
python3 -B "$here/locomotive.py" engine.wav > /dev/null
"$PROGRAM" pack engine.wav -o engine.chip --mark 20-21.5 --background 0-0.39 > /dev/null
[ "$(wc -c < engine.chip)" -le 65536 ]

python3 -B "$here/journey.py" > day.txt
"$PROGRAM" drive engine.chip day.txt --score | python3 -B "$here/journey.py" 44100

# The most beats that a journey can have are all 882 samples apart.
printf '0 pace 50\n86400 pace 50\n' > fast.txt
"$PROGRAM" drive engine.chip fast.txt --score |
  awk 'NR > 1 && $1 != (NR - 1) * 882 { bad = 1 } END { exit bad || NR != 4320000 }'

# A day doesn't fit in a WAV file.
code=0
"$PROGRAM" drive engine.chip day.txt -o day.wav 2> error || code=$?
[ "$code" = 1 ]
[ ! -e day.wav ]
grep -q 'too long' error

# The whistle runs on for 1.5 s after the hour.
printf '3000 pace 20\n3600 passage 0\n' > hour.txt
[ "$("$PROGRAM" drive engine.chip hour.txt -o - | wc -c)" = $((70 + 2 * (3600 * 44100 + 66150))) ]

# Switching the sound at every beat of a day adds its rows, and changes no other.
awk 'BEGIN {
  print "0 pace 50"
  for (i = 1; i <= 4320000; i++) printf "%.2f sound %s\n", i / 50, i % 2 ? "off" : "on"
}' > tunnels.txt
"$PROGRAM" drive engine.chip tunnels.txt --score > tunnels.tsv
[ "$(grep -c 'sound o' tunnels.tsv)" = 4320000 ]
usual=$("$PROGRAM" drive engine.chip fast.txt --score | cksum)
[ "$(grep -v 'sound o' tunnels.tsv | cksum)" = "$usual" ]

# After an hour in the sidings, the last second is just what it would have been.
printf '0 sound off\n3599 sound on\n3600 pace 20\n' > sidings.txt
printf '3600 pace 20\n' > open.txt
[ "$("$PROGRAM" drive engine.chip sidings.txt -o - | tail -c +71 | cksum)" = "$({
  head -c $((2 * 3599 * 44100)) /dev/zero
  "$PROGRAM" drive engine.chip open.txt -o - | tail -c $((2 * 44100))
} | cksum)" ]
