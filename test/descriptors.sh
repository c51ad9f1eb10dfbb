#!/bin/sh
# A run that could use up its open files is refused before it starts.
. "$(dirname "$0")/helpers.sh"
time_limit=100

# under LIMIT ARGUMENTS...
# Runs the program with that limit on open files, and prints its exit code.
under() {
  code=0
  (ulimit -n "$1"; shift; fanout "$@") > out 2> err || code=$?
  echo "$code"
}

seq 10 > in
set --
for number in $(seq 205); do set -- "$@" -o "preview$number" skip 'touch started; cat'; done
{ code=$(under 1024 "$@" -e backup block 'touch started; cat'); cat > unread; } < in
expect 'the exit code' 2 "$code"
grep -q 'open files.* 1024' err
cmp in unread
[ ! -e started ]

# It stays until every reader has had SIGTERM, so that all of the cut-offs overlap.
cat > catches <<'END'
trap 'touch "$1.term"; until [ -e all_told ]; do sleep 0.5; done; exit 1' TERM
touch "$1.ready"
until cat > /dev/null; do :; done
touch "$1.whole"
END

await() {
  until [ "$(count "$1")" = "$total" ] || [ -s ended ]; do sleep 0.1; done
}

# at_the_edge CEILING COPIES BYTES KIND...
# So many copies of each kind of reader fit under the ceiling. They're refused one below the limit
# that's asked for. At that limit they all fall BYTES behind, and then get the whole of a cut-off.
at_the_edge() {
  echo "at_the_edge $*"
  ceiling=$1 copies=$2 bytes=$3 total=0
  shift 3
  kinds=$*
  set -- -m 64K -d .
  for copy in $(seq "$copies"); do
    for kind in $kinds; do
      total=$((total + 1))
      set -- "$@" "-${kind%:*}" "r$total" "${kind#*:}" "sleep 100 | sh catches r$total"
    done
  done

  rm -f ./*.ready ./*.term all_told ended
  limit=$(limit_needed "$@" --drain 1ms)
  [ "$limit" -le "$ceiling" ]
  rm -f ./*.ready ./*.term
  {
    await '\.ready$'
    head -c "$bytes" /dev/zero && kill "$(cat fanout.pid)" && await '\.term$'
    touch all_told
  } | under "$limit" "$@" > ended
  expect 'readers cut off' "$total" "$(grep -c 'cut off when the run stopped (signal 15)' err)"
  expect 'the exit code' 143 "$(cat ended)"
  expect 'lines on standard error' "$((total + 2))" "$(grep -cv Terminated err)"
  expect SIGTERMs "$total" "$(count '\.term$')"
  expect 'ends of input' 0 "$(count '\.whole$')"
  expect 'the exit code just below' 2 "$(under "$((limit - 1))" "$@" < /dev/null)"
}

for kind in e:block o:block o:skip; do at_the_edge 1024 50 1000 "$kind"; done
at_the_edge 256 1 1000 o:block
at_the_edge 1024 25 64M e:spill=64M o:spill=64M
at_the_edge 256 1 64M e:spill=64M o:spill=64M e:skip
at_the_edge 1024 25 1000 o:block e:spill=65536T
at_the_edge 256 1 1000 o:block o:block e:spill=65536T

# So many readers can all exit at once and leave a command running, whatever is left in their pipes.
for reader in 'cat > /dev/null:complete' ':quit'; do
  set --
  for number in $(seq 25); do
    command="${reader%:*}
      sleep 5 & touch r$number.ready; until [ -e all_ready ]; do sleep 0.1; done"
    set -- "$@" -e "r$number" block "$command" -o "o$number" block "$command"
  done

  limit=$(limit_needed "$@")
  rm -f ./*.ready all_ready ended
  (total=25; await '\.ready$'; touch all_ready) &
  under "$limit" "$@" < in > ended
  expect "readers that are ${reader#*:}" 50 "$(grep -c " block .*${reader#*:}" err)"
done

# The descriptors that it inherits count too.
cat > crowded <<'END'
#!/bin/bash
limit=$(ulimit -n)
for fd in $(seq 20 69); do [ "$fd" -ge "$limit" ] || eval "exec $fd< /dev/null"; done
exec "$FANOUT" "$@"
END
chmod +x crowded
expect 'the exit code' 0 "$(under 70 -e backup block cat < in)"
export FANOUT="$PROGRAM" PROGRAM=./crowded
expect 'the exit code when crowded' 2 "$(under 70 -e backup block cat < in)"
