#!/bin/sh
# Packs and plays into links, standard output and other streams, on a real machine.
set -eu

python3 -B "$(dirname "$0")/locomotive.py" engine.wav > /dev/null

# Leaves the exit code in a file, since a pipeline would lose it.
pack() {
  code=0
  timeout 60 "$PROGRAM" pack engine.wav -o "$@" || code=$?
  echo "$code" > code
}

was_refused() {
  [ "$(cat code)" = 2 ] && [ ! -s out ] && grep -q 'standard output' error ||
    { echo "$1: exit $(cat code), with $(wc -c < out) bytes"; exit 1; }
}

has_the_image() {
  [ "$(cat code)" = 0 ] && cmp out engine.chip && cmp printed summary ||
    { echo "$1: exit $(cat code), with $(wc -c < out) bytes"; exit 1; }
}

pack engine.chip > summary
: > out
ln out hard
ln -s out soft
ln -s /dev/stdout to_stdout
ln -s /dev/stderr to_stderr
ln -s /dev/null to_null
mkfifo pipe

# Standard output is refused under any name.
for name in /dev/stdout /dev/fd/1 /dev/fd/3 /proc/self/fd/1 /dev/../dev/stdout to_stdout; do
  pack "$name" > out 3>&1 2> error
  was_refused "$name as a file"
  pack "$name" 3>&1 2> error | cat > out
  was_refused "$name as a pipe"
done

for name in out ./out hard soft; do
  pack "$name" > out 2> error
  was_refused "$name"
done

timeout 60 cat pipe > out &
pack pipe > pipe 2> error
wait
was_refused "a named pipe"

pack /dev/stdout --memory 1 > out 2> error
was_refused "with too little memory as well"

pack /dev/stderr > error 2>&1
was_refused "/dev/stderr, joined to it"

# Any other stream gets the image, and nothing else.
for name in /dev/stderr /dev/fd/3 to_stderr; do
  pack "$name" 2> out 3>&2 > printed
  has_the_image "$name as a file"
  pack "$name" 2>&1 3>&1 > printed | cat > out
  has_the_image "$name as a pipe"
done

pack /dev/fd/3 3> out > printed
has_the_image "a file of its own"
pack /dev/fd/3 3>&1 > printed | cat > out
has_the_image "a pipe of its own"

timeout 60 cat pipe > out &
pack pipe > printed
wait
has_the_image "a named pipe"

for name in /dev/null to_null; do
  "$PROGRAM" pack engine.wav -o "$name" > /dev/null
  "$PROGRAM" pack engine.wav -o "$name" | cmp - summary
done

"$PROGRAM" pack engine.wav -o /dev/zero | cmp - summary

# The recording isn't replaced, by its own name or through a link.
cp engine.wav kept.wav
ln -s engine.wav soft.wav
ln engine.wav hard.wav
for name in engine.wav soft.wav hard.wav; do
  code=0
  "$PROGRAM" play engine.chip -o "$name" 2> error || code=$?
  [ "$code" = 2 ]
  grep -q "won't replace it" error
  cmp "$name" kept.wav
done

# `play` writes to a pipe or a device too, without reading it first.
"$PROGRAM" play engine.chip -o played.wav
timeout 60 cat pipe > piped.wav &
timeout 60 "$PROGRAM" play engine.chip -o pipe
wait
cmp piped.wav played.wav
"$PROGRAM" play engine.chip -o /dev/stdout > printed.wav
cmp printed.wav played.wav
"$PROGRAM" play engine.chip -o /dev/null

# Unlike `pack`, it can't write to every device.
code=0
"$PROGRAM" play engine.chip -o /dev/zero 2> error || code=$?
[ "$code" = 3 ]
