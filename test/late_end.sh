#!/bin/sh
# When a reader exits with 0 and has read all that it's due so far, the input's next move decides.
set -eu

cases= status=0
start() {
  (
    cd "$(mktemp -d ./XXXXXX)"
    trap '[ $? = 0 ] || echo "$* failed: $(ls; cat err)"' EXIT
    "$@"
  ) &
  cases="$cases $!"
}

finish() { for pid in $cases; do wait "$pid" || status=1; done; cases=; }

restores() {
  mkdir files out
  seq 100000 > files/numbers
  (tar c files; sleep 1) \
    | timeout 60 "$PROGRAM" -e restore block 'tar x -C out' -e backup block 'gzip > f' 2> err
  cmp files/numbers out/files/numbers
  tar c files | gzip | cmp - f
}

takes_nothing() {
  : > empty
  timeout 60 "$PROGRAM" -e a block true -e b block 'wc -l' -e c block cat < empty > out 2> err
  [ "$(cat out)" = 0 ]
  timeout 60 "$PROGRAM" -d . -e a spill=1M true -e b skip true -e c block 'wc -c' -o d block cat \
    < empty > out 2> err
  [ "$(cat out) $(grep -c complete err)" = '0 4' ]
}

leaves_a_line() {
  code=0
  printf 'one\ntwo\n' | timeout 60 "$PROGRAM" -e a block 'read -r line; echo $line' \
    -e b block 'cat > /dev/null' > out 2> err || code=$?
  [ "$code $(cat out)" = '1 one' ]
  grep -q '^a .* quit' err
}

start restores
start takes_nothing
start leaves_a_line
finish

exit "$status"
