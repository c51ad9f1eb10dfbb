#!/bin/sh
# --restart on long streams, with many readers and under tight limits. restart.sh has its rules.
. "$(dirname "$0")/helpers.sh"
time_limit=100

# The indexer from README.md reads ahead and is killed every 300,000 records, yet handles each record once.
handles_each_once() {
  cat > index.sh <<'END'
[ "$FANOUT_RESTARTS" != 0 ] || : > index
awk -v first="$FANOUT_FIRST_RECORD" -v handled="$(wc -l < index)" '
  BEGIN { if (first > handled + 1) { print "--replay is too small"; exit 1 } }
  first + NR - 1 > handled { print $1 >> "index"; fflush("index") }'
END
  sed -i 's/fflush("index")/&; if (NR == 300000) system("kill -9 $PPID")/' index.sh
  seq 1000000 > in
  fanout -m 64K -d . --restart indexer 10 --replay indexer 1M \
    -e backup block 'cat > a' -e indexer spill=1G 'sh index.sh' < in 2> err
  cmp in a
  cmp in index
  expect_account 'indexer .* 1,000,000 0 6,888,896 0 complete, restarts: [3-6]$'
}

# With the largest replay, the new start has just the records from 64M before the crash.
replays_64m() {
  stream() { seq 100000000 120000000; }
  stream | fanout -m 1M --restart index 1 --replay index 64M -e index block \
    '[ "$FANOUT_RESTARTS" = 1 ] || { head -c 150000005 > /dev/null; exit 1; }
    echo "$FANOUT_FIRST_RECORD" > first; cksum > sum' 2> err
  [ "$(cat first)" = $(((150000005 - 67108864 + 9) / 10 + 1)) ]
  [ "$(stream | tail -n "+$(cat first)" | cksum)" = "$(cat sum)" ]
  expect_account ' 20,000,001 0 200,000,010 0 complete, restarts: 1$'
}

# These two crash until the backup is done, and the leftovers of one take 5 seconds each time. They
# have so many restarts that the run would time out if the backup had to wait for them.
holds_nobody_up() {
  seq 1000000 > in
  (seq 9; within 60 grep -qs 'preview crashed' err; seq 10 1000000) \
    | fanout -m 64K -d . --restart preview 1000000 --restart index 1000000 \
      -e backup block 'cat > a; touch saved' \
      -o preview skip '[ -e saved ] && exec cat >> b; read -r line && echo "$line" >> b; exit 1' \
      -o index spill=1G '[ -e saved ] && exec cat > c; trap "" TERM; sleep 50 & exit 1' 2> err
  cmp in a
  cmp in c
  sort -cnu b
  [ "$(tr -d , < err | awk '$2 == "optional" && $1 == "preview" { print $4, $4 + $5, $6, $8 }')" \
    = "$(wc -l < b) 1000000 $(wc -c < b) complete" ]
}

# fits COPIES CEILING
# So many readers crash together five times, at the very limit on open files that's asked for. Each
# leaves a command behind, so that it needs a whole cut-off.
fits() {
  copies=$1 ceiling=$2
  set -- -d .
  for copy in $(seq "$copies"); do
    set -- "$@" --restart "r$copy" 5 --replay "r$copy" 1 -e "r$copy" spill=1G \
      'read -r line; [ "$FANOUT_RESTARTS" = 5 ] && exec cat > /dev/null
      sleep 50 | sh -c "cat; touch whole" & exit 1'
  done

  limit=$(limit_needed "$@")
  [ "$limit" -le "$ceiling" ]
  seq 10 > in
  (ulimit -n "$limit"; fanout "$@" < in 2> err)
  [ "$(tr -s ' ' < err | grep -c ' 10 0 21 0 complete, restarts: 5$')" = "$copies" ]
  [ ! -e whole ]
}

# Each restart finds the program with the same number of files open.
leaks_nothing() {
  echo unread | fanout --restart index 4 -o index skip '
    fanout=$(cut -d " " -f 4 /proc/$PPID/stat)
    for look in 1 2 3; do sleep 0.2; ls /proc/$fanout/fd | wc -l; done | sort -n | head -n 1 >> counts
    sleep 50 & exit 1' 2> err
  [ "$(wc -l < counts)" = 5 ]
  [ "$(tail -n 4 counts | uniq | wc -l)" = 1 ]
}

start handles_each_once
start replays_64m
start holds_nobody_up
start fits 50 1024
start fits 3 256
start leaks_nothing
finish
