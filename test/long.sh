#!/bin/sh
# Packs and plays an hour at 44,100 Hz.
set -eu

PYTHONPATH=$(dirname "$0") python3 -B -c '
import locomotive
locomotive.save("hour.wav", locomotive.make()[0], repeats=60)'

# The score alone is too large for 64K.
code=0
"$PROGRAM" pack hour.wav -o hour.chip 2> error || code=$?
[ "$code" = 1 ]
[ ! -e hour.chip ]
grep -q 'needs at least' error

"$PROGRAM" pack hour.wav -o hour.chip --memory 128K --mark 3560-3561.5 > /dev/null
[ "$(wc -c < hour.chip)" -le 131072 ]

"$PROGRAM" beats hour.wav | tail -n +2 | cut -f1 > found
[ "$(wc -l < found)" = $((60 * 327)) ]
"$PROGRAM" show hour.chip --score | grep example | cut -f1 | cmp - found

# It has as many samples as the recording, and 26 bytes that say that chuff wrote it.
[ "$("$PROGRAM" play hour.chip -o - | wc -c)" = $(($(wc -c < hour.wav) + 26)) ]
