#!/bin/sh
# Cuts off readers that are pipelines.
. "$(dirname "$0")/helpers.sh"

(echo 'trap "exit 0" TERM'; cat dawdler) > polite.sh
echo 'sh dawdler 30 | cat | sh uploader' > job.sh

printf 'one\ntwo\n' > short
yes "$(printf '%099d' 0 | tr 0 x)" | head -n 720 > long
seq 1000000 > numbers

check index_fails numbers 1 '' stopped \
  -m 64K -e index block 'sleep 1; exit 1' -e backup block 'gzip | sh uploader'
check small_memory long 1 '' stopped \
  -m 1K -e index block 'sleep 0.5; exit 1' -e backup block 'gzip | sh uploader'
check drain short 0 'one\ntwo\n' drain \
  --drain 500ms -e backup block cat -o upload block 'sh dawdler 30 | sh uploader'
check in_a_script short 0 'one\ntwo\n' drain \
  --drain 500ms -e backup block cat -o upload spill=1M 'sh job.sh'
check polite_writer short 0 'one\ntwo\n' drain \
  --drain 500ms -e backup block cat -o upload skip 'sh polite.sh 30 | sh uploader'
check tidies_up short 0 'one\ntwo\ntidied\n' drain \
  --drain 500ms -e backup block cat -o upload block 'sh dawdler 30 | sh tidier'
check not_cut_off short 0 'whole\n' complete -e backup block 'gzip | sh uploader'

# What a script reads with $(...) doesn't end either.
check captured short 0 '' drain \
  --drain 500ms -o upload block 'trap : TERM; part=$(sh dawdler 30); echo whole'

# A command gets one SIGTERM, and the pipelines that it starts to tidy up end as usual.
cat > counts.sh <<'END'
trap 'echo "$(echo term | cat)" | cat' TERM
sleep 30
sleep 1
END
check one_signal short 0 'term\n' drain --drain 1s -o upload block 'sh counts.sh'

# Nor does SIGKILL end the input of a pipeline that was started after SIGTERM.
cat > late.sh <<'END'
trap 'for copy in 1 2 3 4 5 6 7 8; do sleep 30 | setsid -w sh reads.sh & done; wait' TERM
sleep 30
END
echo 'read -r line; echo whole' > reads.sh
check late_pipelines short 0 '' drain --drain 1s -o a block 'sh late.sh' -o b block 'sh late.sh'

# The backup is done long before the stubborn reader is killed.
check others_go_on numbers 0 '1000000\nstill there\n' 'used up' -m 64K -d . \
  -o stubborn spill=100K 'trap "" TERM; touch deaf; sleep 3; echo still there; sleep 30' \
  -e backup block 'until [ -e deaf ]; do sleep 0.1; done; wc -l'

# Scripts that keep starting pipelines are cut off, whatever they're in the middle of.
cat > chunks.sh <<'END'
trap : TERM
while :; do
  (head -c 1000; echo end) | sh -c 'trap "" TERM; tail -n 1 | grep -q end || echo fragment'
done
END
set --
for number in $(seq 20); do set -- "$@" -o "chunks$number" skip 'sh chunks.sh'; done
check busy /dev/zero 1 '' stopped --null -e index block 'timeout 1 cat > /dev/null' "$@"

finish

# A pipeline that dies of SIGTERM isn't given the rest of its 5 seconds.
timeout 4 "$PROGRAM" --drain 100ms -o upload block 'sh dawdler 30 | gzip | cat' < short > out 2> err \
  || { echo "a reader that had gone was waited for: $(cat err)"; exit 1; }
