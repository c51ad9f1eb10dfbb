#!/bin/sh
# What each policy sends to a real command, and how records are counted.
. "$(dirname "$0")/helpers.sh"

seq 300000 > in

# Readers of different speeds all get every byte, from a file or from a pipe.
expect_exit 0 -m 100K -e fast block 'cat > a' -o slow block 'sleep 0.3; cat > b' < in
cmp in a
cmp in b
cat in | expect_exit 0 -m 7K -e fast block 'cat > a' -e piped block 'gzip | gunzip > b'
cmp in a
cmp in b
expect_account 'piped essential block 300,000 0 1,988,895 0 complete'

expect_exit 0 -e empty block 'cat > a' < /dev/null
cmp /dev/null a

# A skipping reader that's stuck until the backup is done gets whole records, in order, up to the
# last one. The account has exactly those.
expect_exit 0 -m 100K -e backup block 'cat > a; touch saved' \
  -o preview skip 'until [ -e saved ]; do sleep 0.1; done; cat > b' < in
cmp in a
sort -cnu b
[ "$(grep -cFxf b in)" = "$(wc -l < b)" ]
[ "$(tail -n 1 b)" = 300000 ]
[ "$(wc -l < b)" -lt 300000 ]
[ "$(tr -d , < err | awk '$1 == "preview" { print $4, $4 + $5, $6 }')" \
  = "$(wc -l < b) 300000 $(wc -c < b)" ]

printf 'a\nb\0c' | expect_exit 0 --null -e preview skip 'cat > b'
expect_account 'preview essential skip 2 0 5 0 complete'

# A record that's longer than the memory is skipped whole, even for a reader that keeps up.
printf 'a\n%040d\nb\n' 0 > long
expect_exit 0 -m 16 -e preview skip cat < long > out
printf 'a\nb\n' | cmp - out
expect_account 'preview essential skip 2 1 4 41 complete'

# What follows the last delimiter is only a record if the input has ended.
printf 'one\ntw' | expect_exit 0 -e a block 'cat > a'
expect_account 'read 2 records'
printf 'one\n%0200000d\n' 0 > cut
expect_exit 1 -m 1K -e a block 'read -r line; sleep 0.5; exit 1' < cut
expect_account 'after 1 record '
expect_account 'a essential block 1 0 4 '

# A spilling reader that's stuck until the backup is done still gets every byte. One with too small
# an allowance is cut off, and doesn't see an end of input. Nothing is left on disk.
rm saved
mkdir spill
expect_exit 0 -m 64K -d spill -e backup block 'cat > a; touch saved' \
  -e index spill=2M 'until [ -e saved ]; do sleep 0.1; done; cat > b' \
  -o small spill=100K 'until [ -e saved ]; do sleep 0.1; done; cat > c; touch whole' < in
cmp in a
cmp in b
expect_account 'small .* failed: used up its disk allowance'
[ ! -e whole ]
rmdir spill

# That's so even when the memory is far smaller than a pipe.
rm saved
records 1000 > thousand
after_backup='until [ -e saved ]; do sleep 0.1; done'
expect_exit 0 -m 1K -d . -e backup block 'wc -l; touch saved' \
  -e index spill=1M "$after_backup; cut -c 1-4 | sed -n '1p;700p;\$p;\$='" \
  -o small spill=1K "$after_backup; cat > /dev/null; echo whole" < thousand > out
printf '1000\n0001\n0700\n1000\n1000\n' | cmp - out
expect_account 'small .* failed: used up its disk allowance'

# A spill folder that's missing is found before any reader starts.
expect_exit 2 -d missing -e backup block 'echo started; cat' -o index spill=1M cat < in > out
expect_account missing
[ ! -s out ]

# A limit on the size of files stands in for a full disk.
(
  ulimit -f 200
  expect_exit 0 -m 64K -d . -o stuck spill=1G 'sleep 50' \
    -e index spill=1G 'until grep -q holding err; do sleep 0.1; done; cksum > sum' < in
)
[ "$(cat sum)" = "$(cksum < in)" ]
expect_account 'stuck .* failed: the disk failed'
expect_account 'holding the input up'
