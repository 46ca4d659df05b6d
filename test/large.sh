#!/bin/sh
# Checks in and returns a cue of 5,000 files and a long recording, and then a new folder, killing
# the program again and again on the way.
set -e

run_despite_kills() {
  for seconds in 0.05 0.1 0.2 0.3 0.5 0.8 1.2 2; do
    code=0
    timeout -s KILL "$seconds" "$PROGRAM" "$@" > out || code=$?
    [ "$code" = 0 ] || [ "$code" = 137 ]
  done

  "$PROGRAM" "$@" > out
}

mkdir -p studio/cue/takes red
seq 5000 | split -l 1 -a 4 - studio/cue/takes/
"$PROGRAM" init studio
"$PROGRAM" label studio red red
"$PROGRAM" lend studio red cue

seq 3 2002 | split -l 1 -a 4 - red/cue/takes/
rm red/cue/takes/af*
mkdir red/cue/mixes
seq 2000 | split -l 1 -a 4 - red/cue/mixes/
run_despite_kills check-in studio red
diff -r red/cue studio/cue
[ -z "$(find studio/cue -perm /222)" ]

seq 2 2001 | split -l 1 -a 4 - red/cue/takes/
rm red/cue/takes/ag*
head -c 200M /dev/urandom > red/cue/session.wav
cp -a red/cue expected

run_despite_kills return studio red
diff -r expected studio/cue
[ "$(ls studio)" = cue ]
[ -z "$(ls red)" ]
[ -z "$(find studio ! -perm -200)" ]

mkdir -p red/extra/takes
seq 3000 | split -l 1 -a 4 - red/extra/takes/
cp -a red/extra expected_extra
run_despite_kills return studio red extra
diff -r expected_extra studio/extra
[ "$(ls -A studio | grep -cv '^.takeaway$')" = 2 ]
[ -z "$(ls red)" ]
