#!/bin/sh
# What a command leaves in its pipe counts as missed, whatever its role and policy. A simulated pipe
# doesn't keep unread bytes, so that's only tested here.
. "$(dirname "$0")/helpers.sh"

# expect_row EXIT_CODE ROW ARGUMENTS...
# ROW is the end of the account's last line, from the records sent on.
expect_row() {
  exit_code=$1 row=$2
  shift 2
  expect_exit "$exit_code" "$@"
  expect "the last row of $*" "$row" "$(tail -n 1 err | tr -s ' ' | cut -d ' ' -f 4-)"
}

only_looks='bash -c "until read -t 0; do sleep 0.05; done"'
lingers='exec 3<&0; sleep 1 & sleep 0.2'
quit='failed: quit before the end of the stream (exit code 0)'
for role in -e -o; do
  failure=0
  [ "$role" = -o ] || failure=1
  for policy in block spill=1M skip; do
    set -- -d . "$role" lazy "$policy"
    echo hello | expect_row "$failure" "0 1 0 6 $quit" "$@" "$only_looks"
    printf 'one\ntwo\n' | expect_row "$failure" "1 1 4 4 $quit" "$@" "$(takes 4)"
    printf 'one\ntwo\n' | expect_row "$failure" "1 1 7 1 $quit" "$@" "$(takes 7)"
    printf 'one\ntwo' | expect_row "$failure" "1 1 6 1 $quit" "$@" "$(takes 6)"
    printf 'one\ntwo' | expect_row 0 '2 0 7 0 complete' "$@" 'cat > /dev/null'

    # The pipe is checked in another way while a command that could read from it is still running.
    printf 'one\ntwo' | expect_row "$failure" "1 1 6 1 $quit" "$@" "$(takes 6); $lingers"
    seq 12000 | expect_row "$failure" "0 12,000 0 60,894 $quit" "$@" "$lingers"
    printf 'one\ntwo' | expect_row 0 '2 0 7 0 complete' "$@" "$(takes 7); $lingers"
  done
done

echo hello | expect_row 0 "0 1 0 6 $quit" -o lazy block 'sleep 0.2'
echo hello | expect_row 1 "0 1 0 6 $quit" --report report -e lazy block 'sleep 0.2'
grep -qF '"sent":{"bytes":0,"records":0},"missed":{"bytes":6,"records":1}' report

# An optional reader that blocks is watched in another way, so it has more cases. This one holds the
# input up, and then stops a byte short.
seq 300000 > in
expect_row 0 "299,999 1 1,988,894 1 $quit" -m 64K \
  -o short block 'sleep 0.3; head -c 1988894 > /dev/null' < in

# This one closes its input with the pipe full, and the backup goes on without it.
expect_row 0 "2 299,998 4 1,988,891 $quit" -m 64K -e backup block 'cat > a; touch saved' \
  -o deaf block "$(takes 4); exec <&-; until [ -e saved ]; do sleep 0.1; done" < in
cmp in a

# This one exits while the input is still open.
(echo one; echo two; within 60 grep -qs 'early failed' err) \
  | expect_row 0 "1 1 4 4 $quit" -e backup block 'head -n 2 > /dev/null; touch both; cat' \
    -o early block "$(takes 4); until [ -e both ]; do sleep 0.1; done"

# This one is cut off.
expect_row 0 '2 299,998 4 1,988,891 failed: ran out of time to drain (signal 15)' --drain 2s \
  -o stuck block "$(takes 4); sleep 50" < in

# If the helper that watches it has been killed or doesn't answer, it isn't reported complete.
for signal in KILL STOP; do
  for leftover in '' '; sleep 50 &'; do
    echo hello | expect_row 0 "1 0 6 0 failed: couldn't check what it had read (exit code 0)" \
      -e backup block 'cat > /dev/null' \
      -o sly block "cat > /dev/null; sh signal_helpers $signal \$PPID$leftover"
  done
done
echo hello | expect_row 0 "1 0 6 0 failed: couldn't check what it had read (exit code 0)" \
  -o sly block 'sh signal_helpers KILL $PPID; cat > /dev/null'

# The helper doesn't rely on the user's PATH, which may have no cat, or a different one.
mkdir bin
printf '#!/bin/sh\n' > bin/cat
printf '#!/bin/sh\nPATH=$FOLDER exec "$FANOUT" "$@"\n' > with_path
chmod +x bin/cat with_path
export FANOUT="$PROGRAM" FOLDER
PROGRAM=./with_path
for FOLDER in "$PWD/missing" "$PWD/bin"; do
  echo hello | expect_row 0 '1 0 6 0 complete' -o keen block 'while read -r line; do :; done'
  echo hello | expect_row 0 "0 1 0 6 $quit" -o lazy block "$(command -v sleep) 0.2"
done
