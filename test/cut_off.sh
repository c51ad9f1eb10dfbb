#!/bin/sh
# Cuts off readers that are pipelines. The cases run side by side, since most take 5 seconds.
set -eu

# An uploader that doesn't die of SIGTERM, and publishes when its input ends.
cat > up.sh <<'END'
trap '' TERM
cat > /dev/null
echo whole
END

cat > tidy.sh <<'END'
trap 'sleep 1; echo tidied; exit 1' TERM
cat > /dev/null
echo whole
END

cat > slow.sh <<'END'
read -r line
echo "$line"
sleep 30
cat
END

(echo 'trap "exit 0" TERM'; cat slow.sh) > polite.sh
echo 'sh slow.sh | cat | sh up.sh' > job.sh

printf 'one\ntwo\n' > short
yes "$(printf '%099d' 0 | tr 0 x)" | head -n 720 > long
seq 1000000 > numbers

# check NAME INPUT EXIT_CODE OUTPUT WORD_IN_THE_ACCOUNT ARGUMENTS...
cases=
check() {
  (
    name=$1 input=$2 expected_code=$3 output=$4 word=$5
    shift 5
    code=0
    timeout 60 "$PROGRAM" "$@" < "$input" > "$name.out" 2> "$name.err" || code=$?
    [ "$code" = "$expected_code" ] && printf "$output" | cmp -s - "$name.out" \
      && grep -q "$word" "$name.err" && exit
    echo "$name: got exit code $code and: $(cat "$name.out" "$name.err")"
    exit 1
  ) &
  cases="$cases $!"
}

check index_fails numbers 1 '' stopped \
  -m 64K -e index block 'sleep 1; exit 1' -e backup block 'gzip | sh up.sh'
check small_memory long 1 '' stopped \
  -m 1K -e index block 'sleep 0.5; exit 1' -e backup block 'gzip | sh up.sh'
check drain short 0 'one\ntwo\n' drain \
  --drain 500ms -e backup block cat -o upload block 'sh slow.sh | sh up.sh'
check in_a_script short 0 'one\ntwo\n' drain \
  --drain 500ms -e backup block cat -o upload spill=1M 'sh job.sh'
check polite_writer short 0 'one\ntwo\n' drain \
  --drain 500ms -e backup block cat -o upload skip 'sh polite.sh | sh up.sh'
check tidies_up short 0 'one\ntwo\ntidied\n' drain \
  --drain 500ms -e backup block cat -o upload block 'sh slow.sh | sh tidy.sh'
check not_cut_off short 0 'whole\n' complete -e backup block 'gzip | sh up.sh'

status=0
for pid in $cases; do wait "$pid" || status=1; done
exit "$status"
