#!/bin/sh
# Runs the built program, $PROGRAM, on a made-up minute of a locomotive.
set -eu

python3 -B "$(dirname "$0")/locomotive.py" engine.wav > made

"$PROGRAM" beats engine.wav | tail -n +2 | cut -f1 > found

# Every beat is found to within five samples. The only other start is the whistle's, at 20 s.
awk '$1 < 20 * 44100 || $1 > 20.05 * 44100' found | paste made - |
  awk 'NF != 2 || ($1 - $2) ^ 2 > 25 { print "made, found:", $0; exit 1 }'

"$PROGRAM" pack engine.wav -o engine.chip --mark 20-21.5 > /dev/null
[ "$(wc -c < engine.chip)" -le 65536 ]
"$PROGRAM" show engine.chip --score | grep example | cut -f1 | cmp - found

# The same recording always gives the same image.
"$PROGRAM" pack engine.wav -o again.chip --mark 20-21.5 > /dev/null
cmp engine.chip again.chip

"$PROGRAM" play engine.chip -o 100.wav
"$PROGRAM" play engine.chip -o - --speed 50 | cat > 50.wav
python3 -B "$(dirname "$0")/listen.py" engine.wav 100.wav 50.wav made
