#!/bin/sh
# Packs into standard output and other streams, which a simulated machine doesn't have.
set -eu

python3 -B "$(dirname "$0")/locomotive.py" engine.wav > /dev/null

# Leaves the exit code in a file, since a pipeline would lose it.
pack() {
  code=0
  timeout 60 "$PROGRAM" pack engine.wav -o "$@" || code=$?
  echo "$code" > code
}

was_refused() {
  [ "$(cat code)" = 2 ] && [ ! -s out ] && grep -q 'standard output' error ||
    { echo "$1: exit $(cat code), with $(wc -c < out) bytes"; exit 1; }
}

pack /dev/stdout > out 2> error
was_refused "/dev/stdout as a file"
