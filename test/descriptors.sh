#!/bin/sh
# A run that could use up its open files is refused before it starts.
set -eu

# under LIMIT ARGUMENTS...
# Runs the program with that limit on open files, and prints its exit code.
under() {
  code=0
  timeout 100 sh -c 'echo $$ > pid; ulimit -n "$1"; shift; exec "$PROGRAM" "$@"' sh "$@" \
    > out 2> err || code=$?
  echo "$code"
}

expect() {
  [ "$2" = "$3" ] && return
  echo "expected $2 for $1, but got $3: $(head -n 5 err)"
  exit 1
}

seq 10 > in
set --
for number in $(seq 205); do set -- "$@" -o "preview$number" skip 'touch started; cat'; done
{ code=$(under 1024 "$@" -e backup block 'touch started; cat'); cat > unread; } < in
expect 'the exit code' 2 "$code"
grep -q 'open files.* 1024' err
cmp in unread
[ ! -e started ]
