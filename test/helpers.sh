# Checks that the scripts share.

same() { [ "$1" = "$2" ] || { echo "expected '$2', but got '$1'"; exit 1; }; }

refused() {
  message=$1
  shift
  code=0
  "$PROGRAM" "$@" 2> err || code=$?
  same "$code" 1
  grep -qF -- "$message" err || { cat err; exit 1; }
}

modes_in() { find "$1" -printf '%m %p\n' | sort -k 2; }
