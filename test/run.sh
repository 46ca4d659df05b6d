#!/bin/sh
# Takes a cue on a whole trip with the built program, $PROGRAM, on a real disk.
set -e

. "$(dirname "$0")/helpers.sh"

cue="cues/1m1 Main Title"
not_utf8=$(printf 'caf\351')
mkdir -p "studio/$cue/takes" studio/sounds red blue
echo theme > "studio/$cue/score"
echo first > "studio/$cue/takes/$not_utf8"
echo harp > studio/sounds/harp
ln -s ../../sounds/harp "studio/$cue/harp"
ln -s /no/such/library "studio/$cue/library"
chmod 2770 "studio/$cue"
chmod 664 "studio/$cue/score"

"$PROGRAM" init studio
"$PROGRAM" label studio red red
"$PROGRAM" label studio blue blue

# A session that's still open would get round the read-only mode.
exec 3>> "studio/$cue/score"
refused "is open for writing" lend studio red "$cue"
exec 3>&-
same "$(stat -c %a "studio/$cue/score")" 664

"$PROGRAM" lend studio red "$cue" --ref sounds
same "$(find "studio/$cue" ! -type l -perm /222)" ""
same "$(cat "red/$cue/harp")" harp
refused "is out on red" lend studio blue cues

# Nor does a new name free the cue, even if it's made writable.
mv "studio/$cue" studio/cues/v2
chmod -R u+w studio/cues/v2
for folder in cues cues/v2 cues/v2/takes; do
  refused "already out under its old name" lend studio blue "$folder"
done

mv studio/cues/v2 "studio/$cue"

# This edit keeps the file's size and time.
echo THEME > "red/$cue/score"
touch -r "studio/$cue/score" "red/$cue/score"
"$PROGRAM" pass red blue
mkdir "blue/$cue/mix"
mv "blue/$cue/takes/$not_utf8" "blue/$cue/mix"
ln -sfn /another/library "blue/$cue/library"
cp -a "blue/$cue" expected

mv blue remounted
"$PROGRAM" return studio remounted
diff -r --no-dereference expected "studio/$cue"
same "$(stat -c %a "studio/$cue")" 2770
same "$(stat -c %a "studio/$cue/mix")" 2770
same "$(stat -c '%a %y' "studio/$cue/score")" "664 $(stat -c %y expected/score)"
same "$(ls -A studio/cues)" "1m1 Main Title"
same "$(ls remounted)" ""
same "$("$PROGRAM" status studio)" "nothing is out"

# What's private stays so, under a new name and then in a review folder.
mkdir -p studio/deal/drafts
echo fees > studio/deal/drafts/fees
chmod 755 studio/deal
chmod -R go= studio/deal/drafts
"$PROGRAM" lend studio red deal
mv red/deal/drafts red/deal/final
"$PROGRAM" return studio red
same "$(stat --printf '%a ' studio/deal/final studio/deal/final/fees)" "700 600 "
"$PROGRAM" lend studio red deal
echo more >> red/deal/final/fees
chmod -R go+rX red/deal
"$PROGRAM" write-off studio red
"$PROGRAM" return studio red
cd studio/deal.review-red
same "$(stat --printf '%a ' . final final/fees)" "755 700 600 "
cd ../..

# Work is checked in on the way, and the cue stays out.
"$PROGRAM" lend studio red "$cue"
mv "red/$cue/mix" "red/$cue/stems"
ln -sfn /third/library "red/$cue/library"
echo slower > "red/$cue/score"
foretold=$("$PROGRAM" check-in studio red --dry-run)
same "$("$PROGRAM" check-in studio red | sed 's/^checked in/would check in/')" "$foretold"
diff -r --no-dereference "red/$cue" "studio/$cue"
same "$(find "studio/$cue" ! -type l -perm /222)" ""

# A new folder may get the inode of the one that the check-in deleted, and isn't taken for it.
for number in 1 2 3 4 5 6 7 8; do mkdir -p "studio/$number/takes"; done
"$PROGRAM" lend studio remounted 1 2 3 4 5 6 7 8

same "$("$PROGRAM" return studio red)" "returned $cue from red"
same "$(stat --printf '%a ' "studio/$cue/stems" "studio/$cue/score")" "2770 664 "

# A cue that was written on the road comes home by name, with its new parent's modes.
chmod 2770 studio/cues
mkdir -p red/cues/1m3/takes
echo sting > red/cues/1m3/score
echo fees > "red/cues/1m3/takes/$not_utf8"
ln -s ../../sounds/harp red/cues/1m3/harp
chmod -R go+rX red/cues/1m3
chmod 600 "red/cues/1m3/takes/$not_utf8"
chmod a-w red/cues/1m3
cp -a red/cues/1m3 sting
refused "Return it by name" check-in studio red cues/1m3
"$PROGRAM" return studio red cues/1m3
diff -r --no-dereference sting studio/cues/1m3
chmod u+w sting
same "$(cd studio/cues/1m3 && stat --printf '%a ' . score takes takes/*)" "2770 660 2770 600 "
same "$(ls red)" ""
"$PROGRAM" lend studio red cues/1m3
"$PROGRAM" return studio red
