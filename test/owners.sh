#!/bin/sh
# Runs the built program in a studio where some folders are someone else's.
set -e

. "$(dirname "$0")/helpers.sh"

# Root gives folders away here, and the program runs without root's right to change them.
drop="setpriv --inh-caps=-all --bounding-set=-all"
touch probe
if ! chown 500 probe 2> /dev/null || ! $drop true || $drop chmod 600 probe 2> /dev/null; then
  echo "this needs root, and a setpriv that can drop its capabilities" > "$SKIP_FILE"
  exit 0
fi

takeaway() { $drop "$PROGRAM" "$@"; }

close_and_give_away() { chmod 555 "$1"; chown 500 "$1"; }

mkdir -p studio/library/strings red
echo violin > studio/library/strings/violin
close_and_give_away studio/library
takeaway init studio
takeaway label studio red red

# A reference copy from a read-only library can be returned.
takeaway lend studio red --ref library/strings
same "$(takeaway return studio red)" "took the reference copy of library/strings off red"

# Someone else's file that's in a check-in's way can't be closed, but holds up no command.
mkdir studio/cue
takeaway lend studio red cue
echo away > red/cue/part
echo home > studio/cue/part
chown 500 studio/cue/part
takeaway check-in studio red 2> err
grep -qF "cue/part is someone else's" err
takeaway return studio red
same "$(cat studio/cue/part studio/cue.review-red/part)" "$(printf 'home\naway')"

# A new folder can't go into someone else's. If root brings it home, it's theirs.
mkdir red/library red/library/brass
echo horn > red/library/brass/horn
code=0
takeaway return studio red library/brass || code=$?
same "$code $(ls -A studio/library) $(cat red/library/brass/horn)" "1 strings horn"
same "$(takeaway return studio red)" "library/brass isn't in any lent folder, and stays on red"
chgrp 20 studio/library
"$PROGRAM" return studio red library/brass
same "$(cd studio/library && stat --printf '%u:%g:%a ' . brass brass/horn)" \
  "500:20:555 500:20:755 500:20:644 "

# New work in a team's cue is the team's, though their group isn't the composer's main one.
for ending in return write-off; do (
  mkdir "team_$ending"
  cd "team_$ending"
  umask 007
  drop="$drop --groups 20"
  mkdir -p studio/cues/1m1 red blue
  chgrp 20 studio/cues/1m1
  chmod 2770 studio/cues/1m1
  takeaway init studio
  for drive in red blue; do takeaway label studio "$drive" "$drive"; done
  takeaway lend studio red cues/1m1
  same "$(stat -c %g:%a red/cues/1m1)" 20:2770
  echo take > red/cues/1m1/take

  # Linux drops the bit from a folder that has inherited a group that the composer isn't in.
  chgrp 30 blue/.takeaway
  chmod g+s blue/.takeaway
  takeaway pass red blue
  same "$(stat -c %g:%a blue/cues/1m1)" 20:2770
  mkdir blue/cues/1m1/stems
  if [ "$ending" = write-off ]; then takeaway check-in studio blue; fi
  takeaway "$ending" studio blue
  same "$(cd studio/cues/1m1 && stat --printf '%g:%a ' take stems)" "20:660 20:2770 "
) done

# An engineer's folder can't be removed from the drive, but holds up nothing else on it.
(
  mkdir stuck
  cd stuck
  mkdir -p studio/cues/1m1 studio/cues/1m2 red
  takeaway init studio
  takeaway label studio red red
  takeaway lend studio red cues/1m1 cues/1m2
  mkdir red/cues/1m1/stems
  echo horns > red/cues/1m1/stems/horns
  chown -R 500 red/cues/1m1/stems
  echo chase > red/cues/1m2/score

  code=0
  takeaway return studio red > out || code=$?
  same "$code $(cat studio/cues/1m1/stems/horns studio/cues/1m2/score | xargs)" "1 horns chase"
  notice="cues/1m1 is home, but couldn't be removed from red: red/cues/1m1/stems/horns"
  grep -qF "$notice" out
  takeaway status red | grep -qF "$notice"
  takeaway lend studio red cues/1m2
  takeaway check-in studio red
  same "$(takeaway return studio red)" "returned cues/1m2 from red"
  if takeaway lend studio red cues/1m1; then exit 1; fi

  rm -r red/cues/1m1
  same "$(takeaway status red)" "red carries 0 folders"
  takeaway lend studio red cues/1m1
)

# A check-in or a return that can't be carried out changes nothing, and holds up no other command.
for obstacle in closed_parent closed_subfolder unreadable_original damaged_record; do
  echo "with a $obstacle"
  mkdir "$obstacle"
  cd "$obstacle"
  mkdir -p studio/reel/cue/takes studio/other red blue
  for file in score takes/a; do echo old > "studio/reel/cue/$file"; done
  takeaway init studio
  for drive in red blue; do takeaway label studio "$drive" "$drive"; done
  takeaway lend studio red reel/cue
  echo new > red/reel/cue/score
  rm red/reel/cue/takes/a
  case $obstacle in
    closed_parent) close_and_give_away studio/reel ;;
    closed_subfolder) close_and_give_away studio/reel/cue/takes ;;
    unreadable_original) chmod 0 studio/reel/cue/takes/a ;;
    damaged_record) sed -i 's|takes/a|takes/.|' red/.takeaway/drive.json ;;
  esac

  before=$(modes_in studio/reel)
  for command in check-in return; do
    code=0
    takeaway "$command" studio red || code=$?
    same "$code" 1
  done

  same "$(takeaway status studio)" "reel/cue is on red"
  same "$(modes_in studio/reel)" "$before"
  same "$(cat studio/reel/cue/score) $(cat red/reel/cue/score)" "old new"
  takeaway lend studio blue other
  takeaway return studio blue
  cd ..
done
