#!/bin/sh
# A report that would destroy something, or has nowhere to go, is refused before the run starts.
set -eu

fail() {
  echo "$*: got exit code $code: $(cat log err)"
  exit 1
}

seq 3 > in
touch err

echo earlier > log
code=0
"$PROGRAM" --report log -e a block cat < in >> log 2> err || code=$?
[ "$code" = 2 ] && [ "$(cat log)" = earlier ] && grep -q ' log ' err || fail 'the log'

code=0
"$PROGRAM" --report missing/r.json -e a block cat < in > log 2> err || code=$?
[ "$code" = 2 ] && [ ! -s log ] && grep -q missing/r.json err || fail 'a missing folder'
