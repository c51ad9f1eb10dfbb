#!/bin/sh
# Runs the built program, $PROGRAM, with real pipes and commands. It starts in an empty folder.
. "$(dirname "$0")/helpers.sh"

seq 300000 > in

# Readers of different speeds all get every byte, from a file or from a pipe.
expect_exit 0 -m 100K -e fast block 'cat > a' -o slow block 'sleep 0.3; cat > b' < in
cmp in a
cmp in b
cat in | expect_exit 0 -m 7K -e fast block 'cat > a' -e piped block 'gzip | gunzip > b'
cmp in a
cmp in b
expect_account 'piped essential block 300,000 0 1,988,895 0 complete'

expect_exit 0 -e empty block 'cat > a' < /dev/null
cmp /dev/null a

# An optional reader that quits, isn't found or only closes its input doesn't stop the others.
expect_exit 0 -m 100K -e backup block 'cat > a; touch saved' -o head block 'head -n 1 > b' \
  -o typo block 'no-such-command' \
  -o deaf block 'exec <&-; until [ -e saved ]; do sleep 0.1; done' < in
cmp in a
expect_account 'head .* failed: quit'
expect_account 'typo .* failed: quit.*exit code 127'
expect_account 'deaf .* failed: quit'

# When an essential reader quits, no part of another's pipeline sees the stream end. That goes even
# for one that ignores SIGTERM.
yes | expect_exit 1 -e backup block 'until [ -e ready ]; do sleep 0.1; done; head -c 1000000 > a' \
  -o index block 'cat | (cat > /dev/null; touch whole)' \
  -o stubborn block 'trap "" TERM; touch ready; cat > /dev/null; touch whole'
expect_account 'because backup failed'
expect_account 'stubborn .*signal 9'
[ ! -e whole ]

# An endless input isn't read once no reader is left.
yes | expect_exit 0 -o head block 'head -n 1 > /dev/null'
expect_account 'no reader was left'

expect_exit 3 -e backup block 'cat; touch whole' < .
expect_account "the input couldn't be read"
[ ! -e whole ]

# A skipping reader that's stuck until the backup is done gets whole records, in order, up to the
# last one. The account has exactly those.
rm saved
expect_exit 0 -m 100K -e backup block 'cat > a; touch saved' \
  -o preview skip 'until [ -e saved ]; do sleep 0.1; done; cat > b' < in
cmp in a
sort -cnu b
[ "$(grep -cFxf b in)" = "$(wc -l < b)" ]
[ "$(tail -n 1 b)" = 300000 ]
[ "$(wc -l < b)" -lt 300000 ]
[ "$(tr -d , < err | awk '$1 == "preview" { print $4, $4 + $5, $6 }')" \
  = "$(wc -l < b) 300000 $(wc -c < b)" ]

printf 'a\nb\0c' | expect_exit 0 --null -e preview skip 'cat > b'
expect_account 'preview essential skip 2 0 5 0 complete'

# What follows the last delimiter is only a record if the input has ended.
printf 'one\ntw' | expect_exit 0 -e a block 'cat > a'
expect_account 'read 2 records'
printf 'one\n%0200000d\n' 0 > cut
expect_exit 1 -m 1K -e a block 'read -r line; sleep 0.5; exit 1' < cut
expect_account 'after 1 record '
expect_account 'a essential block 1 0 4 '

# A spilling reader that's stuck until the backup is done still gets every byte. One with too small
# an allowance is cut off, and doesn't see an end of input. Nothing is left on disk.
rm saved
mkdir spill
expect_exit 0 -m 64K -d spill -e backup block 'cat > a; touch saved' \
  -e index spill=2M 'until [ -e saved ]; do sleep 0.1; done; cat > b' \
  -o small spill=100K 'until [ -e saved ]; do sleep 0.1; done; cat > c; touch whole' < in
cmp in a
cmp in b
expect_account 'small .* failed: used up its disk allowance'
[ ! -e whole ]
rmdir spill

# A limit on the size of files stands in for a full disk.
(
  ulimit -f 200
  expect_exit 0 -m 64K -d . -o stuck spill=1G 'sleep 50' \
    -e index spill=1G 'until grep -q holding err; do sleep 0.1; done; cksum > sum' < in
)
[ "$(cat sum)" = "$(cksum < in)" ]
expect_account 'stuck .* failed: the disk failed'
expect_account 'holding the input up'

# A signal is noticed even if the input never pauses, and the program then ends by that signal.
"$PROGRAM" -e backup block 'touch started; cat > /dev/null; touch whole' < /dev/zero 2> err &
wait_for started
kill $!
code=0
wait $! || code=$?
[ "$code" = 143 ]
expect_account 'because a signal arrived'
[ ! -e whole ]

# The report is still saved after a signal if a reader takes all of its 5 seconds.
"$PROGRAM" --report report -e stubborn block 'trap "" TERM; touch deaf; sleep 50' < /dev/zero 2> err &
wait_for deaf
kill $!
code=0
wait $! || code=$?
[ "$code" = 143 ]
grep -qs '"signal":9' report || { echo "no report: $(cat err)"; exit 1; }

# The time to drain also runs if no reader is left to read the input for.
yes | expect_exit 0 --drain 100ms -o deaf block 'exec <&-; sleep 10'
expect_account 'deaf .* failed: quit.*signal 15'

# An optional reader that never reads can't keep the program from ending.
expect_exit 0 --drain 100ms -e backup block 'cat > a' -o stuck skip 'sleep 100' < in
cmp in a
expect_account 'stuck optional skip 0 300,000 .*ran out of time'

# The report never takes the place of the input, by whatever name.
ln -s a link
for name in a ./a link; do
  expect_exit 2 --report "$name" -e backup block 'cat > /dev/null' < a
  expect_account 'would overwrite the input'
  cmp in a
done
expect_exit 0 --report a -e backup block 'cat > /dev/null' < in
expect_exit 0 --report /dev/null -e backup block cat < /dev/null
