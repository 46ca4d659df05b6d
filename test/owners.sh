#!/bin/sh
# Runs the built program in a studio where some folders are someone else's.
set -e

. "$(dirname "$0")/helpers.sh"

# Root gives folders away here, and the program runs without root's right to change them.
drop="setpriv --inh-caps=-all --bounding-set=-all"
touch probe
if ! chown 500 probe 2> /dev/null || ! $drop true || $drop chmod 600 probe 2> /dev/null; then
  echo "this needs root, and a setpriv that can drop its capabilities" > "$SKIP_FILE"
  exit 0
fi

takeaway() { $drop "$PROGRAM" "$@"; }

close_and_give_away() { chmod 555 "$1"; chown 500 "$1"; }

mkdir -p studio/library/strings red
echo violin > studio/library/strings/violin
close_and_give_away studio/library
takeaway init studio
takeaway label studio red red

# A reference copy from a read-only library can be returned.
takeaway lend studio red --ref library/strings
same "$(takeaway return studio red)" "took the reference copy of library/strings off red"
