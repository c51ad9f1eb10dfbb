#!/bin/sh
# --restart and --replay start a reader that crashes again, from where it stopped. A simulated pipe
# doesn't keep unread bytes, so this is where they're seen to reach the new start.
. "$(dirname "$0")/helpers.sh"

printf 'one\ntwo\n' > two
printf 'one\ntwo\nthree\nfour\nfive\n' > five
printf 'one\0two\0three' > nulls

hello='echo "start $FANOUT_RESTARTS at ${FANOUT_FIRST_RECORD-none}"'
in_pairs="$hello"'; for i in 1 2; do read -r line || exit 0; echo "$line"; done; exit 1'
first='[ "$FANOUT_RESTARTS" = 0 ]'

check resumes five 0 'start 0 at 1\none\ntwo\nstart 1 at 3\nthree\nfour\nstart 2 at 5\nfive\n' \
  ' 5 0 24 0 complete, restarts: 2$' --restart index 2 -e index spill=1M "$in_pairs"
check none_left five 1 'start 0 at 1\none\ntwo\nstart 1 at 3\nthree\nfour\n' \
  ' 4 1 19 5 failed: quit.*(exit code 1), restarts: 1$' \
  -m 4 -e index block "$in_pairs" --restart index 1
check killed_mid_record nulls 0 'start 0 at 1\nstart 1 at 2\ntwo,three' ' 3 0 13 0 complete' \
  -0 --restart index 1 -e index block "$hello; $first && $(takes 6) && kill -9 \$\$; tr '\\0' ,"
check not_restarted two 1 'saw one\none\ntwo\n' 'index .* error (exit code 3)$' \
  --restart index 3 --restart preview 3 -e index block 'sleep 2; cat; exit 3' \
  -o preview skip 'read -r line; echo "saw $line"'
check drained two 0 'one\ntwo\n' 'index .* drain ([^)]*)$' --drain 200ms --restart index 100 \
  -e backup block cat -o index spill=1M "$first && exit 1; echo again; cat"
check optional_block two 2 '' preview --restart preview 1 -e backup block cat -o preview block cat

# This crash comes while the other readers are still being started, before the first read.
check empty /dev/null 1 '' 'index .* error (exit code 1)$' --restart index 1 \
  -e index block 'exit 1' -o a block cat -o b block cat -o c block cat

# The account goes by the start that read furthest, and the result by the last.
check reads_less five 1 '' ' 1 4 6 18 failed: quit.*(exit code 0), restarts: 1$' \
  --restart index 5 -e index block "$first && $(takes 6) && exit 1; $(takes 1)"

# A replay counts from the furthest point, and restarts even a reader that has read everything.
cat > reads_ahead <<'END'
case $FANOUT_RESTARTS in
  0) read -r a; read -r a; read -r a; read -r a; exit 1 ;;
  1) exit 1 ;;
  2) cat; exit 1 ;;
esac
cat
END
check replay five 0 \
  'start 0 at 1\nstart 1 at 3\nstart 2 at 3\nthree\nfour\nfive\nstart 3 at 4\nfour\nfive\n' \
  ' 5 0 24 0 complete, restarts: 3$' \
  --restart index 5 --replay index 11 -e index spill=1M "$hello; sh reads_ahead"
check short_replay two 1 'one\ntwo\n' 'error (exit code 1)$' \
  --replay index 3 --restart index 5 -e index block 'cat; exit 1'

# A reader without --restart keeps whatever fanout was given, and a skipping one has no number.
export FANOUT_RESTARTS=outer FANOUT_FIRST_RECORD=7
check plain two 0 'start outer at 7\n' complete -e index block "$hello; cat > /dev/null"
check skipping two 0 'start 0 at none\none\nstart 1 at none\ntwo\n' ' 2 0 8 0 complete' \
  --restart preview 1 -e preview skip "$hello"'; read -r line; echo "$line"; ! '"$first"
unset FANOUT_RESTARTS FANOUT_FIRST_RECORD

# open_until NAME FILE
# Makes a named pipe that has two records, and only ends once the file is there.
open_until() {
  mkfifo "$1"
  timeout 60 sh -c 'exec > "$1"; cat two; until [ -e "$2" ]; do sleep 0.1; done' sh "$1" "$2" &
}

# What a start leaves running is cut off first, and sees no end of input. That's so whether the
# input has ended, as the file has, or is held open.
leaving() { echo "if $first; then exec 3<&0; sh dawdler 30 <&3 | sh $1 & sleep 0.5; $2; fi"; }
again='sed "s/^/again /"'
check tidies two 0 'one\ntwo\ntidied\nagain two\n' 'complete, restarts: 1$' --restart preview 1 \
  -e backup block cat -o preview skip "$(leaving tidier 'exit 1'); $again"
open_until midway midway.began
check midway midway 0 'tidied\nagain two\n' 'complete, restarts: 1$' --restart index 1 \
  -e index block "$(leaving tidier 'exit 1'); touch midway.began; $again"
for name in exits killed; do
  crash='exit 1'
  [ "$name" = exits ] || crash='kill -9 $$'
  open_until "$name" "$name.began"
  check "$name" "$name" 0 'again two\n' 'complete, restarts: 1$' --restart index 1 \
    -e index spill=1M "$(leaving "uploader $name" "$crash")
      [ ! /proc/\$(cat $name.pids)/cwd -ef . ] || echo overlap; touch $name.began; $again"
done

# With nothing to send again, a server is kept, as it is without --restart.
check server two 1 'alive\n' 'error (exit code 3)$' --restart server 1 \
  -e server block '(sleep 1; echo alive) & cat > /dev/null; exit 3'
check replayed_server two 0 'again two\n' 'complete, restarts: 1$' \
  --restart server 1 --replay server 4 \
  -e server block "$first || exec $again; (sleep 5; echo alive) & cat > /dev/null; exit 3"

# A reader that crashes before the input ends is restarted, even if nothing more comes.
open_until idle idle.crashed
check idle idle 0 'start 0 at 1\nstart 1 at 3\n' ' 2 0 8 0 complete, restarts: 1$' \
  --restart index 1 -e index block "$hello; $first || exec cat; read -r a; read -r a
    (trap 'touch idle.crashed; exit' TERM; sleep 30 & wait) & sleep 0.5; exit 1"

# An unfinished record may begin 1M before the replay, and no more.
{ echo one; head -c 3M /dev/zero | tr '\0' x; echo; } > long
for replay in 0 500000; do
  for over in 0 1; do
    set -- --restart index 1 --replay index "$replay" -e index block \
      "$first || exec wc -c; head -c $((4 + 1048576 + replay + over)) > /dev/null; exit 1"
    if [ "$over" = 0 ]; then
      check "fits_$replay" long 0 '3145729\n' 'complete, restarts: 1$' -m 1K "$@"
    else
      check "too_long_$replay" long 1 '' 'failed: .*too long.*(exit code 1)$' -m 1K "$@"
    fi
  done
done

finish
