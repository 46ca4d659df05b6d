#!/bin/sh
# Returns a cue of 5,000 files and a long recording, killing the program again and again on the way.
set -e

mkdir -p studio/cue/takes red
seq 5000 | split -l 1 -a 4 - studio/cue/takes/
"$PROGRAM" init studio
"$PROGRAM" label studio red red
"$PROGRAM" lend studio red cue

seq 2 2001 | split -l 1 -a 4 - red/cue/takes/
rm red/cue/takes/ag*
head -c 200M /dev/urandom > red/cue/session.wav
cp -a red/cue expected

for seconds in 0.05 0.1 0.2 0.3 0.5 0.8 1.2 2; do
  code=0
  timeout -s KILL "$seconds" "$PROGRAM" return studio red > out || code=$?
  [ "$code" = 0 ] || [ "$code" = 137 ]
done

"$PROGRAM" return studio red > out
diff -r expected studio/cue
[ "$(ls studio)" = cue ]
[ -z "$(ls red)" ]
[ -z "$(find studio ! -perm -200)" ]
