#!/bin/sh
# --stall gives up on a reader that hangs. This is where real pipes fill up, a page at a time.
. "$(dirname "$0")/helpers.sh"

# Each case has to be over long before a command that hangs would be.
time_limit=40

records 1000 > thousand
records 1500 > more
printf 'one\ntwo\n' > two

hangs='read -r number rest; echo $number; sleep 60'
check optional thousand 0 '0001\n1000\n' ' 1 999 100 99,900 failed: stalled (signal 15)$' \
  -m 4K --stall preview 1s -e backup block 'wc -l' -o preview block "$hangs"
check essential thousand 1 '0001\n' 'index failed: stalled$' \
  -m 4K -e index spill=4K "$hangs" --stall index 1s
check skipping thousand 0 '1000\n' 'preview failed: stalled$' \
  --stall preview 500ms -e backup block 'wc -l' -o preview skip 'sleep 60'
check finishing two 0 'one\ntwo\ndone\n' complete \
  --stall upload 300ms -e upload block 'sleep 1; cat; sleep 1; echo done'
check zero two 2 '' index --stall index 0s -e index block cat

# sips BYTES TIMES
sips() {
  echo "for i in \$(seq $2); do sleep 0.3; dd bs=$1 count=1 iflag=fullblock > /dev/null 2>&1; done"
}

check slow more 0 '600\n' complete --stall index 1500ms -e index block "$(sips 10000 9); wc -l"

# A page at a time is enough, and less goes unseen, as README.md says.
page=$(getconf PAGESIZE)
head -c $((40 * page)) /dev/zero > pages
check by_the_page pages 0 "$((28 * page))\n" complete \
  --stall index 2s -e index block "$(sips "$page" 12); wc -c"
check by_the_byte pages 1 '' 'index failed: stalled$' \
  --stall index 2s -e index block "$(sips 1 100); wc -c"

# It's cut off as any other is: it may tidy up, and none of its commands sees an end of input.
check tidies thousand 1 'tidied\n' 'index failed: stalled$' \
  --stall index 1s -e index block '(sleep 60; cat) | sh tidier'

# The backup doesn't wait for the 5 seconds that this one takes to go.
check stubborn thousand 0 '1000\nstill there\n' 'failed: stalled (signal 9)$' \
  -m 4K --stall preview 1s -e backup block 'wc -l' \
  -o preview block 'trap "" TERM; sleep 4; echo still there; sleep 60'

# This one reads on while fanout itself is paused for longer than the time to stall.
check paused more 0 '900\n' complete --stall index 2s -e index block '
  fanout=$(cut -d " " -f 4 /proc/$PPID/stat)
  sleep 0.3; kill -s STOP $fanout; head -c 60000 > /dev/null; sleep 3; kill -s CONT $fanout; wc -l'

# With a restart to spare, it resumes where a crashed reader would, whatever it exits with.
hello='echo "start $FANOUT_RESTARTS at $FANOUT_FIRST_RECORD"'
first='[ "$FANOUT_RESTARTS" = 0 ]'
check resumes thousand 0 'start 0 at 1\nstart 1 at 3\n998\n' ' 1,000 0 100,000 0 complete, restarts: 1$' \
  --stall index 1s --restart index 1 -e index block \
  "$hello; $first || exec wc -l; read -r one; read -r two; sleep 60"

cat > polite <<END
trap 'exit 0' TERM
$hello
read -r one; read -r two; read -r three
sleep 60 &
wait
END
check replays thousand 1 'start 0 at 1\nstart 1 at 3\n' 'failed: stalled (exit code 0), restarts: 1$' \
  --stall index 1s --restart index 1 --replay index 100 -e index spill=1M 'exec sh polite'

# What it reads as it tidies up counts as taken. It's sent no more, and sees no end of input.
cat > drains <<'END'
trap 'cat > part; echo whole' TERM
sleep 60 &
wait
END
check drains thousand 0 '1000\n' 'complete, restarts: 1$' --stall index 1s --restart index 1 \
  -e index block "$first && exec sh drains; [ \$(wc -c < part) -le $((16 * page)) ] || exit
    echo \$((\$(wc -l < part) + \$(wc -l)))"

{ head -c 3M /dev/zero | tr '\0' x; echo; } > long
check too_long long 1 '' 'failed: .*too long.*(signal 15)$' --stall index 1s --restart index 1 \
  -e index block 'head -c 2M > /dev/null; sleep 60'

# A start that takes over a second to go has its time to tidy up, and the new one waits for it.
# outlasts NAME OLD_START OUTPUT
outlasts() {
  check "$1" thousand 0 "$3" 'complete, restarts: 1$' --stall index 1s --restart index 1 \
    -e index block "if $first; then echo \$\$ > $1.pid; $2; fi
      [ ! /proc/\$(cat $1.pid)/cwd -ef . ] || echo overlap; wc -l"
}

outlasts slow_to_go '(sleep 60; cat) | sh tidier' 'tidied\n1000\n'
outlasts deaf "trap '' TERM; sleep 60" '1000\n'

# With the largest replay, the new start has just the records from 64M before the stall.
mkfifo stream
timeout 40 seq 100000000 120000000 > stream &
again=$(((150000005 - 67108864 + 9) / 10 + 1))
check largest stream 0 "start 0 at 1\nstart 1 at $again\n$((20000001 - again + 1))\n" \
  ' 20,000,001 0 200,000,010 0 complete, restarts: 1$' \
  -m 1M --stall index 3s --restart index 1 --replay index 64M -e index block \
  "$hello; $first || exec wc -l; head -c 150000005 > /dev/null; sleep 60"

# Fifty readers stall together twice, at the very limit on open files that's asked for.
set -- -d .
for copy in $(seq 50); do
  set -- "$@" --stall "r$copy" 3s --restart "r$copy" 2 -e "r$copy" spill=1G \
    '[ "$FANOUT_RESTARTS" = 2 ] && exec cat > /dev/null; sleep 60 | sh -c "cat; echo whole"'
done

ulimit -n "$(limit_needed "$@")"
check crowd thousand 0 '' '^r50 .* 1,000 0 100,000 0 complete, restarts: 2$' "$@"

finish
