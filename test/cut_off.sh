#!/bin/sh
# Cuts off readers that are pipelines. The cases run side by side, since most take 5 seconds.
set -eu

# An uploader that doesn't die of SIGTERM, and publishes when its input ends.
cat > up.sh <<'END'
trap '' TERM
cat > /dev/null
echo whole
END

cat > tidy.sh <<'END'
trap 'sleep 1; echo tidied; exit 1' TERM
cat > /dev/null
echo whole
END

cat > slow.sh <<'END'
read -r line
echo "$line"
sleep 30
cat
END

(echo 'trap "exit 0" TERM'; cat slow.sh) > polite.sh
echo 'sh slow.sh | cat | sh up.sh' > job.sh

printf 'one\ntwo\n' > short
yes "$(printf '%099d' 0 | tr 0 x)" | head -n 720 > long
seq 1000000 > numbers

# check NAME INPUT EXIT_CODE OUTPUT WORD_IN_THE_ACCOUNT ARGUMENTS...
cases=
check() {
  (
    name=$1 input=$2 expected_code=$3 output=$4 word=$5
    shift 5
    code=0
    timeout 60 "$PROGRAM" "$@" < "$input" > "$name.out" 2> "$name.err" || code=$?
    [ "$code" = "$expected_code" ] && printf "$output" | cmp -s - "$name.out" \
      && grep -q "$word" "$name.err" && exit
    echo "$name: got exit code $code and: $(cat "$name.out" "$name.err")"
    exit 1
  ) &
  cases="$cases $!"
}

check index_fails numbers 1 '' stopped \
  -m 64K -e index block 'sleep 1; exit 1' -e backup block 'gzip | sh up.sh'
check small_memory long 1 '' stopped \
  -m 1K -e index block 'sleep 0.5; exit 1' -e backup block 'gzip | sh up.sh'
check drain short 0 'one\ntwo\n' drain \
  --drain 500ms -e backup block cat -o upload block 'sh slow.sh | sh up.sh'
check in_a_script short 0 'one\ntwo\n' drain \
  --drain 500ms -e backup block cat -o upload spill=1M 'sh job.sh'
check polite_writer short 0 'one\ntwo\n' drain \
  --drain 500ms -e backup block cat -o upload skip 'sh polite.sh | sh up.sh'
check tidies_up short 0 'one\ntwo\ntidied\n' drain \
  --drain 500ms -e backup block cat -o upload block 'sh slow.sh | sh tidy.sh'
check not_cut_off short 0 'whole\n' complete -e backup block 'gzip | sh up.sh'

# What a script reads with $(...) doesn't end either.
check captured short 0 '' drain \
  --drain 500ms -o upload block 'trap : TERM; part=$(sh slow.sh); echo whole'

# A command gets one SIGTERM, and the pipelines that it starts to tidy up end as usual.
cat > counts.sh <<'END'
trap 'echo "$(echo term | cat)" | cat' TERM
sleep 30
sleep 1
END
check one_signal short 0 'term\n' drain --drain 1s -o upload block 'sh counts.sh'

# Nor does SIGKILL end the input of a pipeline that was started after SIGTERM.
cat > late.sh <<'END'
trap 'for copy in 1 2 3 4 5 6 7 8; do sleep 30 | setsid -w sh reads.sh & done; wait' TERM
sleep 30
END
echo 'read -r line; echo whole' > reads.sh
check late_pipelines short 0 '' drain --drain 1s -o a block 'sh late.sh' -o b block 'sh late.sh'

# The backup is done long before the stubborn reader is killed.
check others_go_on numbers 0 '1000000\nstill there\n' 'used up' -m 64K -d . \
  -o stubborn spill=100K 'trap "" TERM; touch deaf; sleep 3; echo still there; sleep 30' \
  -e backup block 'until [ -e deaf ]; do sleep 0.1; done; wc -l'

# Scripts that keep starting pipelines are cut off, whatever they're in the middle of.
cat > chunks.sh <<'END'
trap : TERM
while :; do
  (head -c 1000; echo end) | sh -c 'trap "" TERM; tail -n 1 | grep -q end || echo fragment'
done
END
set --
for number in $(seq 20); do set -- "$@" -o "chunks$number" skip 'sh chunks.sh'; done
check busy /dev/zero 1 '' stopped --null -e index block 'timeout 1 cat > /dev/null' "$@"

status=0
for pid in $cases; do wait "$pid" || status=1; done

# A pipeline that dies of SIGTERM isn't given the rest of its 5 seconds.
timeout 4 "$PROGRAM" --drain 100ms -o upload block 'sh slow.sh | gzip | cat' < short > out 2> err \
  || { echo "a reader that had gone was waited for: $(cat err)"; status=1; }

exit "$status"
