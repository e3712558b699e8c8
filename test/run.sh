#!/bin/sh
# Runs the built program, $PROGRAM, on a made-up minute of a locomotive.
set -eu

python3 -B "$(dirname "$0")/locomotive.py" engine.wav > made

"$PROGRAM" beats engine.wav | tail -n +2 | cut -f1 > found

# Away from the whistle, every beat is found to within five samples, and nothing else is.
for list in made found; do awk '$1 < 20 * 44100 || $1 > 21.5 * 44100' $list > $list.clear; done
paste made.clear found.clear | awk 'NF != 2 || ($1 - $2) ^ 2 > 25 { print "made, found:", $0; exit 1 }'
