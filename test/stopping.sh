#!/bin/sh
# What ends a run early: an essential reader, the input, a signal, --drain, or having no reader left.
. "$(dirname "$0")/helpers.sh"

seq 300000 > in

# When an essential reader quits, no part of another's pipeline sees the stream end. That goes even
# for one that ignores SIGTERM.
yes | expect_exit 1 -e backup block 'until [ -e ready ]; do sleep 0.1; done; head -c 1000000 > a' \
  -o index block 'cat | (cat > /dev/null; touch whole)' \
  -o stubborn block 'trap "" TERM; touch ready; cat > /dev/null; touch whole'
expect_account 'because backup failed'
expect_account 'stubborn .*signal 9'
[ ! -e whole ]

# An endless input isn't read once no reader is left.
yes | expect_exit 0 -o head block 'head -n 1 > /dev/null'
expect_account 'no reader was left'

expect_exit 3 -e backup block 'cat; touch whole' < .
expect_account "the input couldn't be read"
[ ! -e whole ]

# A signal is noticed even if the input never pauses, and the program then ends by that signal.
"$PROGRAM" -e backup block 'touch started; cat > /dev/null; touch whole' < /dev/zero 2> err &
wait_for started
kill $!
code=0
wait $! || code=$?
[ "$code" = 143 ]
expect_account 'because a signal arrived'
[ ! -e whole ]

# The report is still saved after a signal if a reader takes all of its 5 seconds.
"$PROGRAM" --report report -e stubborn block 'trap "" TERM; touch deaf; sleep 50' < /dev/zero 2> err &
wait_for deaf
kill $!
code=0
wait $! || code=$?
[ "$code" = 143 ]
grep -qs '"signal":9' report || { echo "no report: $(cat err)"; exit 1; }

# The time to drain also runs if no reader is left to read the input for.
yes | expect_exit 0 --drain 100ms -o deaf block 'exec <&-; sleep 10'
expect_account 'deaf .* failed: quit.*signal 15'

# An optional reader that never reads can't keep the program from ending.
expect_exit 0 --drain 100ms -e backup block 'cat > a' -o stuck skip 'sleep 100' < in
cmp in a
expect_account 'stuck optional skip 0 300,000 .*ran out of time'
