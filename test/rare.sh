#!/bin/sh
# Packs an hour of beats at 300 Hz, with ten in a row at 3,000 Hz, and listens to their pitches.
set -eu

for first in 2000 500 0 17990; do
  python3 -B "$(dirname "$0")/rare.py" make rare.wav "$first"
  for memory in 128K 256K; do
    "$PROGRAM" pack rare.wav -o rare.chip --memory "$memory" > /dev/null
    "$PROGRAM" play rare.chip -o played.wav
    python3 -B "$(dirname "$0")/rare.py" check played.wav "$first"
  done
done
