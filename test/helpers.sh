# What the scripts here share. Each starts in an empty folder, with the built program in $PROGRAM.
set -eu

# The readers' commands that several scripts use are copied to wherever a case runs.
commands=$(cd "$(dirname "$0")/commands" && pwd)
cp "$commands"/* .

# How many seconds a run may take. A script may set another limit.
time_limit=60

# Runs the program, and leaves its process ID in fanout.pid.
fanout() { timeout "$time_limit" sh -c 'echo $$ > fanout.pid; exec "$@"' sh "$PROGRAM" "$@"; }

# has_line PATTERN FILE
# A run of spaces in the file counts as one, so that a pattern needn't follow the account's columns.
has_line() { tr -s ' ' < "$2" | grep -q -- "$1"; }

# Most cases spend their time waiting, so they run side by side until `finish` is called.
cases=

# check NAME INPUT EXIT_CODE OUTPUT PATTERN_ON_STANDARD_ERROR ARGUMENTS...
# Starts a case that's one run of the program. The output goes through a pipe, so it includes what's
# printed after the program has exited.
check() {
  (
    name=$1 input=$2 expected_code=$3 output=$4 pattern=$5
    shift 5
    {
      code=0
      fanout "$@" < "$input" 2> "$name.err" || code=$?
      echo "$code" > "$name.code"
    } | cat > "$name.out"
    [ "$(cat "$name.code")" = "$expected_code" ] && printf "$output" | cmp -s - "$name.out" \
      && has_line "$pattern" "$name.err" && exit
    echo "$name: got exit code $(cat "$name.code" "$name.out" "$name.err")"
    exit 1
  ) &
  cases="$cases $!"
}

# Waits for every case that has been started, and fails if any did.
finish() {
  status=0
  for job in $cases; do wait "$job" || status=1; done
  cases=
  return "$status"
}

# Prints the limit on open files that the program asks for, to run with these arguments.
limit_needed() {
  (ulimit -n 20; "$PROGRAM" "$@" < /dev/null 2>&1) | sed -n 's/.*open files.*ulimit -n //p'
}

# Prints a command that reads just so many bytes.
takes() { echo "dd bs=1 count=$1 of=/dev/null 2> /dev/null"; }
