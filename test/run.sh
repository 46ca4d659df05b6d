#!/bin/sh
# Tries the built program, $PROGRAM, on a real disk. It runs in an empty folder.
set -e

mkdir studio red
"$PROGRAM" init studio
"$PROGRAM" label studio red red
