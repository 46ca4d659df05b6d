#!/bin/sh
# Runs the built program where modes are enforced, as they are for anyone but root.
set -e

here=$(dirname "$0")
. "$here/helpers.sh"

# Root stays root, but gives up the capabilities that let it ignore modes.
touch probe
chmod 444 probe
if [ -w probe ]; then
  rm -f probe
  drop="setpriv --inh-caps=-all --bounding-set=-all"
  if [ "$1" != dropped ] && $drop true; then exec $drop sh "$0" dropped; fi
  echo "modes aren't enforced here, and setpriv can't change that" > "$SKIP_FILE"
  exit 0
fi

denied() { if "$@" 2> /dev/null; then echo "'$*' wasn't denied"; exit 1; fi; }

append_to() { echo more >> "$1"; }

# Whatever happens, the folder that this ran in has to be removable.
trap 'chmod -R u+rwX .' EXIT

mkdir -p studio/reel/1m1/takes studio/reel/1m2/final studio/sounds red blue
for file in reel/1m1/score reel/1m1/takes/a reel/1m2/score reel/1m2/final/mix sounds/harp; do
  echo old > "studio/$file"
done

chmod 440 studio/reel/1m2/final/mix
chmod 550 studio/reel/1m2/final
at_first=$(modes_in studio/reel)
"$PROGRAM" init studio
"$PROGRAM" label studio red red
"$PROGRAM" label studio blue blue

# A file that can't be read stops the lend, which leaves the modes as they were.
chmod 200 studio/reel/1m2/score
before=$(modes_in studio/reel)
refused "reel/1m2/score" lend studio red reel
same "$(modes_in studio/reel)" "$before"
same "$(ls red)" ""
chmod --reference studio/reel/1m1/score studio/reel/1m2/score

# Nothing that's out can be changed in the studio, and nor can a reference on the drive.
"$PROGRAM" lend studio red reel --ref sounds
denied append_to studio/reel/1m1/score
denied append_to studio/reel/1m1/new
denied rm -f studio/reel/1m1/takes/a
denied mv studio/reel/1m1 studio/reel/opening
denied append_to red/sounds/harp
append_to studio/sounds/harp

# A folder that can't be read on the drive isn't taken for empty.
for mode in 000 300 600; do
  chmod "$mode" red/reel/1m1/takes
  refused "reel/1m1/takes" return studio red
  same "$(cat studio/reel/1m1/takes/a)" old
done

chmod 755 red/reel/1m1/takes

# A cue comes home into a reel that stays closed, even if the composer closed both on the drive.
echo new > red/reel/1m1/score
chmod -R a-w red/reel/1m1
chmod a-w red/reel
"$PROGRAM" return studio red reel/1m1
same "$(cat studio/reel/1m1/score)" new
same "$(ls red/reel)" 1m2
append_to studio/reel/1m1/score
denied append_to studio/reel/new
denied append_to studio/reel/1m2/score

# What's checked in can't be changed in the studio either.
mkdir -p red/reel/1m2/final/stems
echo new > red/reel/1m2/final/stems/horns
"$PROGRAM" check-in studio red
denied append_to studio/reel/1m2/final/stems/horns
denied append_to studio/reel/1m2/final/stems/new
denied append_to studio/reel/1m2/final/new
rm -r red/reel/1m2/final/stems

# Work comes home even to a folder that was read-only before it was lent.
"$PROGRAM" pass red blue
echo new > blue/reel/1m2/final/mix
"$PROGRAM" return studio blue
same "$(cat studio/reel/1m2/final/mix)" new
same "$(modes_in studio/reel)" "$at_first"

# Late work is placed for review in a reel that's out, where it alone can be changed.
"$PROGRAM" lend studio red reel/1m1
echo late > red/reel/1m1/score
"$PROGRAM" write-off studio red
"$PROGRAM" lend studio blue reel
"$PROGRAM" return studio red
same "$(cat studio/reel/1m1.review-red/score)" late
append_to studio/reel/1m1.review-red/score
denied append_to studio/reel/1m1/score
denied append_to studio/reel/new
same "$(ls red)" ""

# The other scripts have to pass under the same conditions.
for script in run large; do
  mkdir "$script"
  (cd "$script" && sh "$here/$script.sh")
done
