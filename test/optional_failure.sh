#!/bin/sh
# An optional reader's failure mustn't stop the others, and dealing with it mustn't make them wait.
. "$(dirname "$0")/helpers.sh"

seq 300000 > in

# An optional reader that quits, isn't found or only closes its input doesn't stop the others.
expect_exit 0 -m 100K -e backup block 'cat > a; touch saved' -o head block 'head -n 1 > b' \
  -o typo block 'no-such-command' \
  -o deaf block 'exec <&-; until [ -e saved ]; do sleep 0.1; done' < in
cmp in a
expect_account 'head .* failed: quit'
expect_account 'typo .* failed: quit.*exit code 127'
expect_account 'deaf .* failed: quit'

# One that only closes its input gets to finish its work.
rm saved
records 1000 > thousand
expect_exit 0 -m 1K -e backup block 'wc -l; touch saved' \
  -o deaf block 'exec <&-; until [ -e saved ]; do sleep 0.1; done; echo finished' < thousand > out
printf '1000\nfinished\n' | cmp - out
expect_account 'deaf .* failed: quit'

# Standard error is a full pipe, as under a pager that a preview has filled. The backup gets the
# whole input all the same, and the failure is told as soon as there's room, or else at the end.
fill_pipe() { yes '' | dd of=/dev/stdout oflag=nonblock bs=4096 2> /dev/null || true; }
with_full_stderr() {
  fill_pipe
  fanout -m 64K -d . -e backup block 'cat > a; touch saved' -o weak "$@" 2>&1
}

for reader in 'block true' 'skip true' 'spill=100K sleep 50'; do
  rm -f a err told
  (cat in; within 30 grep -qs 'weak failed' err; touch told) \
    | with_full_stderr "${reader%% *}" "${reader#* }" \
    | (within 20 cmp -s in a; cat > err)
  [ -e told ]
  expect_account 'backup .* complete'
done

rm a saved
with_full_stderr block true < in | (within 20 test -e saved; sleep 0.5; grep . > err)
cmp in a
[ "$(head -n 2 err)" = 'fanout: weak failed: quit before the end of the stream
fanout: read 300,000 records (1,988,895 bytes)' ]

# Nor does it matter if standard error is closed, or on a full disk.
with_a_failure() {
  code=0
  fanout -m 64K -e backup block 'cat > a' -o weak block "$1" < in || code=$?
  cmp in a && echo "$code" >> codes
}
with_a_failure 'until [ -e closed ]; do sleep 0.1; done' 2>&1 | (exec <&-; touch closed)
with_a_failure true 2>&-
with_a_failure true 2> /dev/full

# In a file, a notice follows what the readers have written there.
with_a_failure 'echo first >&2' 2> err
[ "$(head -n 3 err | cut -c -12)" = 'first
fanout: weak
fanout: read' ]
[ "$(echo $(cat codes))" = '0 0 0 0' ]

# An optional reader that blocks has exited, and its helper can't yet say what it left in its pipe.
# The helper is only freed once the backup is done, so a count shows that the backup didn't wait.
with_a_late_helper() {
  rm -f saved
  fanout -m 64K -e backup block "cat > a; $2" -o weak block "$1" < in 2> err
  cmp in a
  expect_account 'weak optional block 0 300,000 .*quit'
}

with_a_late_helper 'sleep 0.3; sh signal_helpers STOP $PPID' 'kill -s CONT $(cat helpers) || true'

# It's also late if the reader has left something running that could write to that pipe.
with_a_late_helper \
  'sleep 0.3; exec 3> /dev/stdin; timeout 60 sh -c "until [ -e saved ]; do sleep 0.1; done" &' \
  'touch saved'
