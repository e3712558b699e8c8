#!/bin/sh
# Runs the built program, $PROGRAM, on a made-up minute of a locomotive.
set -eu

python3 -B "$(dirname "$0")/locomotive.py" engine.wav > made

"$PROGRAM" beats engine.wav | tail -n +2 | cut -f1 > found

# Every beat is found to within five samples. The only other start is the whistle's, at 20 s.
awk '$1 < 20 * 44100 || $1 > 20.05 * 44100' found | paste made - |
  awk 'NF != 2 || ($1 - $2) ^ 2 > 25 { print "made, found:", $0; exit 1 }'
