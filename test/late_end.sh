#!/bin/sh
# When a reader exits with 0 and has read all that it's due so far, the input's next move decides.
. "$(dirname "$0")/helpers.sh"

restores() {
  mkdir files out
  seq 100000 > files/numbers
  (tar c files; sleep 1) | fanout -e restore block 'tar x -C out' -e backup block 'gzip > f' 2> err
  cmp files/numbers out/files/numbers
  tar c files | gzip | cmp - f
}

takes_nothing() {
  : > empty
  fanout -e a block true -e b block 'wc -l' -e c block cat < empty > out 2> err
  [ "$(cat out)" = 0 ]
  fanout -d . -e a spill=1M true -e b skip true -e c block 'wc -c' -o d block cat \
    < empty > out 2> err
  [ "$(cat out) $(grep -c complete err)" = '0 4' ]
}

leaves_a_line() {
  printf 'one\ntwo\n' \
    | expect_exit 1 -e a block 'read -r line; echo $line' -e b block 'cat > /dev/null' > out
  [ "$(cat out)" = one ]
  expect_account '^a .* quit'
}

# decides NEXT ROLE POLICY
# The reader leaves an uploader on its pipe, which has to run on while fanout waits. It's shown an
# end of input just if the input ends. Otherwise it gets SIGTERM.
decides() {
  next=$1
  cat > uploads <<'END'
trap 'touch told; exit 1' TERM
until [ -e exited ]; do sleep 0.1; done
sleep 1
touch ran_on
cat > /dev/null
touch whole
END
  {
    echo one
    within 30 test -e ran_on
    [ -s err ] || [ -e whole ] || [ -e told ] || touch waited
    case $next in
      end) exit ;;
      byte) printf t ;;
      signal) kill "$(cat fanout.pid)" ;;
    esac
    within 30 test -e told
  } | fanout -d . "$2" a "$3" 'read -r line; exec 3<&0; sh uploads <&3 & touch exited' 2> err \
    || touch failed

  [ -e waited ]
  if [ "$next" = end ]; then
    within 30 test -e whole
    [ ! -e told ] && [ ! -e failed ] && grep -q '^a .* complete' err
  else
    [ -e told ] && [ ! -e whole ] && grep -q '^a .* quit.*(exit code 0)' err
  fi
}

# quits ROLE POLICY LEFTOVER
# A reader that leaves bytes unread fails at once, with the input still open.
quits() {
  { echo one two; within 30 grep -qs quit err && touch in_time; } \
    | fanout -d . "$1" a "$2" "$(takes 4); $3" 2> err || true
  [ -e in_time ]
  expect_account '^a .* 0 1 4 4 failed: quit'
}

for role in -e -o; do
  for policy in block spill=1M skip; do
    for next in end byte signal; do start decides "$next" "$role" "$policy"; done
    start quits "$role" "$policy" ''
    start quits "$role" "$policy" 'exec 3<&0; sleep 50 &'
  done
done

start restores
start takes_nothing
start leaves_a_line
finish
