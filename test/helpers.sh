# What the scripts here share. Each starts in an empty folder, with the built program in $PROGRAM.
set -eu

# The readers' commands that several scripts use are copied to wherever a case runs.
commands=$(cd "$(dirname "$0")/commands" && pwd)
cp "$commands"/* .

# How many seconds a run may take. A script may set another limit.
time_limit=60

# Runs the program, and leaves its process ID in fanout.pid.
fanout() { timeout "$time_limit" sh -c 'echo $$ > fanout.pid; exec "$@"' sh "$PROGRAM" "$@"; }

# has_line PATTERN FILE
# A run of spaces in the file counts as one, so that a pattern needn't follow the account's columns.
has_line() { tr -s ' ' < "$2" | grep -q -- "$1"; }

# expect WHAT EXPECTED ACTUAL
expect() {
  [ "$2" = "$3" ] && return
  echo "expected '$2' for $1, but got '$3': $(cat err)"
  exit 1
}

# expect_exit EXIT_CODE ARGUMENTS...
# Runs the program, with its standard error in the file err.
expect_exit() {
  expected_code=$1
  shift
  code=0
  fanout "$@" 2> err || code=$?
  expect "the exit code of $*" "$expected_code" "$code"
}

# expect_account PATTERN
expect_account() { has_line "$1" err || { echo "expected '$1', but got: $(cat err)"; exit 1; }; }

# within SECONDS COMMAND...
# Tries the command until it succeeds.
within() {
  tries=$(($1 * 10))
  shift
  until "$@"; do
    [ $((tries -= 1)) -gt 0 ] || { echo "gave up waiting for: $*" >&2; return 1; }
    sleep 0.1
  done
}

# wait_for FILE
wait_for() { within "$time_limit" test -e "$1"; }

# Prints how many files here have a name that matches.
count() { ls | grep -c "$1" || true; }

# Most cases spend their time waiting, so they run side by side until `finish` is called.
cases=

# start COMMAND...
# Starts a case in a folder of its own.
start() {
  (
    cd "$(mktemp -d ./XXXXXX)"
    cp "$commands"/* .
    title=$*
    trap '[ $? = 0 ] || echo "$title failed:" $(ls) "$(cat err)"' EXIT
    "$@"
  ) &
  cases="$cases $!"
}

# check NAME INPUT EXIT_CODE OUTPUT PATTERN_ON_STANDARD_ERROR ARGUMENTS...
# Starts a case that's one run of the program. The output goes through a pipe, so it includes what's
# printed after the program has exited.
check() {
  (
    name=$1 input=$2 expected_code=$3 output=$4 pattern=$5
    shift 5
    {
      code=0
      fanout "$@" < "$input" 2> "$name.err" || code=$?
      echo "$code" > "$name.code"
    } | cat > "$name.out"
    [ "$(cat "$name.code")" = "$expected_code" ] && printf "$output" | cmp -s - "$name.out" \
      && has_line "$pattern" "$name.err" && exit
    echo "$name: got exit code $(cat "$name.code" "$name.out" "$name.err")"
    exit 1
  ) &
  cases="$cases $!"
}

# Waits for every case that has been started, and fails if any did.
finish() {
  status=0
  for job in $cases; do wait "$job" || status=1; done
  cases=
  return "$status"
}

# Prints the limit on open files that the program asks for, to run with these arguments.
limit_needed() {
  (ulimit -n 20; "$PROGRAM" "$@" < /dev/null 2>&1) | sed -n 's/.*open files.*ulimit -n //p'
}

# Prints a command that reads just so many bytes.
takes() { echo "dd bs=1 count=$1 of=/dev/null 2> /dev/null"; }

# Prints so many records of 100 bytes, each of which begins with its number.
records() { seq -f "%04g $(printf '%094d' 0 | tr 0 x)" "$1"; }
