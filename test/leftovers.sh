#!/bin/sh
# What a reader leaves running is cut off if it quit, and kept if it took the whole stream.
set -eu

# An uploader that doesn't die of SIGTERM, and publishes when its input ends.
cat > up.sh <<'END'
trap '' TERM
cat > /dev/null
echo whole
END

cat > tidy.sh <<'END'
trap 'sleep 1; echo tidied; exit 1' TERM
cat > /dev/null
echo whole
END

cat > slow.sh <<'END'
read -r line
echo "$line"
sleep 2
cat
END

cat > job.sh <<'END'
trap 'exit 1' TERM
(sleep 0.5; kill $$) &
exec 3<&0
sh slow.sh <&3 | sh up.sh &
wait $!
END

printf 'one\ntwo\n' > short
yes "$(printf '%099d' 0 | tr 0 x)" | head -n 720 > long

# check NAME INPUT EXIT_CODE OUTPUT WORDS_IN_THE_ACCOUNT ARGUMENTS...
# The output goes through a pipe, so it includes what's printed after the program has exited.
cases=
check() {
  (
    name=$1 input=$2 expected_code=$3 output=$4 words=$5
    shift 5
    {
      code=0
      timeout 60 "$PROGRAM" "$@" < "$input" 2> "$name.err" || code=$?
      echo "$code" > "$name.code"
    } | cat > "$name.out"
    [ "$(cat "$name.code")" = "$expected_code" ] && printf "$output" | cmp -s - "$name.out" \
      && grep -q "$words" "$name.err" && exit
    echo "$name: got exit code $(cat "$name.code" "$name.out" "$name.err")"
    exit 1
  ) &
  cases="$cases $!"
}

check killed_script short 1 '' 'quit.*(exit code 1)' -e backup block 'sh job.sh'
check late_reader short 1 '' 'quit.*(exit code 1)' \
  -e b block 'exec 3<&0; (sleep 1; cat <&3; echo whole) & exit 1'
check optional short 0 'one\ntwo\n' 'quit.*(exit code 1)' -e backup block 'sleep 3; cat' \
  -o upload spill=1M 'exec 3<&0; (sleep 2; cat <&3; echo whole) & exit 1'
check tidies_up short 0 'one\ntwo\ntidied\n' 'quit.*(exit code 0)' -e backup block cat \
  -o upload block 'exec 3<&0; sh slow.sh <&3 | sh tidy.sh & sleep 0.5'
check skipping long 0 '720\n' 'quit.*(exit code 0)' -m 1K -e index block 'sleep 2; wc -l' \
  -o upload skip 'exec 3<&0; gzip <&3 | sh up.sh & sleep 0.5'

check server short 0 'alive\none\ntwo\n' 'server .* complete' -e backup block 'sleep 3; cat' \
  -o server block '(sleep 1; echo alive) & cat > /dev/null'
check failed_server short 0 'alive\none\ntwo\n' 'error (exit code 3)' \
  -e backup block 'sleep 3; cat' -o server skip '(sleep 1; echo alive) & cat > /dev/null; exit 3'

status=0
for pid in $cases; do wait "$pid" || status=1; done
exit "$status"
