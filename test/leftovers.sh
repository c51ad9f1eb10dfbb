#!/bin/sh
# What a reader leaves running is cut off if it quit, and kept if it took the whole stream.
. "$(dirname "$0")/helpers.sh"

cat > job.sh <<'END'
trap 'exit 1' TERM
(sleep 0.5; kill $$) &
exec 3<&0
sh dawdler 2 <&3 | sh uploader &
wait $!
END

printf 'one\ntwo\n' > short
yes "$(printf '%099d' 0 | tr 0 x)" | head -n 720 > long
seq 1000000 > numbers

check killed_script short 1 '' 'quit.*(exit code 1)' -e backup block 'sh job.sh'
check late_reader short 1 '' 'quit.*(exit code 1)' \
  -e b block 'exec 3<&0; (sleep 1; cat <&3; echo whole) & exit 1'
check optional short 0 'one\ntwo\n' 'quit.*(exit code 1)' -e backup block 'sleep 3; cat' \
  -o upload spill=1M 'exec 3<&0; (sleep 2; cat <&3; echo whole) & exit 1'
check tidies_up short 0 'one\ntwo\ntidied\n' 'quit.*(exit code 0)' -e backup block cat \
  -o upload block 'exec 3<&0; sh dawdler 2 <&3 | sh tidier & sleep 0.5'
check skipping long 0 '720\n' 'quit.*(exit code 0)' -m 1K -e index block 'sleep 2; wc -l' \
  -o upload skip 'exec 3<&0; gzip <&3 | sh uploader & sleep 0.5'

check server short 0 'alive\none\ntwo\n' 'server .* complete' -e backup block 'sleep 3; cat' \
  -o server block '(sleep 1; echo alive) & cat > /dev/null'
check failed_server short 0 'alive\none\ntwo\n' 'error (exit code 3)' \
  -e backup block 'sleep 3; cat' -o server skip '(sleep 1; echo alive) & cat > /dev/null; exit 3'

# A script that sees its child paused pauses itself, and nothing would resume it.
cat > records.sh <<'END'
cat > /dev/null
script -qc "sleep 1; seq 100000; touch $1.done" "$1.log" < /dev/null > /dev/null 2>&1 &
sleep 0.3
END
for role in -e -o; do
  check "records$role" short 0 'done\n' 'job .* complete' "$role" job block "sh records.sh job$role" \
    -e watcher block "cat > /dev/null
      timeout 20 sh -c 'until [ -e job$role.done ]; do sleep 0.1; done' && echo done"
done

# What's kept gets no signal at all, whether or not it has the reader's pipe open.
cat > listens.sh <<'END'
trap 'echo signaled' CONT TERM HUP
touch "$1"
sleep 1
echo alive
END
for role in -e -o; do
  for policy in block spill=1M skip; do
    for pipe in '<&3' '3<&-'; do
      for code in 0 3; do
        name=listens$role$policy$code${#pipe}
        [ "$code" = 0 ] && result=complete || result=error
        [ "$role$code" = -e3 ] && exit_code=1 || exit_code=0
        check "$name" short "$exit_code" 'alive\n' "$result" "$role" server "$policy" \
          "cat > /dev/null; exec 3<&0; sh listens.sh $name $pipe &
          until [ -e $name ]; do sleep 0.1; done; exit $code"
      done
    done
  done
done

# The others don't wait for a leftover that takes all of its 5 seconds.
check others_go_on numbers 0 '1000000\nstill there\n' quit -m 64K -e backup block 'wc -l' \
  -o stubborn block 'trap "" TERM; exec 3<&0; (sleep 3; echo still there; sleep 30; echo late) &'

# This reader fails when it closes its input, and leaves a command behind later.
check closed_first numbers 0 'finished\n' 'quit.*(exit code 7)' \
  -o deaf block 'exec <&-; sleep 0.5; echo finished; (sleep 2; echo late) & exit 7'

# A command is found even if it keeps handing over to a child, or its parent has left the session.
echo 'if [ -e hops.code ]; then echo outlived; else sh hop.sh & fi' > hop.sh
check hops short 1 '' quit -e b block 'sh hop.sh'
check under_a_session short 1 '' quit -e b block \
  'exec 3<&0; ((sleep 2; sh uploader <&3) & exec setsid sleep 3) & sleep 0.5'

check shell_killed short 1 '' 'quit.*(signal 9)' \
  -e b block 'exec 3<&0; sh dawdler 2 <&3 | sh uploader & sleep 0.5; kill -9 $$'

# Reaping a daemon's first process leaves the rest of its group alone.
check daemon short 0 'alive\none\ntwo\n' 'server .* complete' -e backup block 'sleep 5; cat' \
  -o server block 'setsid sh -c "(sleep 3; echo alive) & sleep 0.5" & cat > /dev/null'

# A server that exits doesn't linger as a zombie.
check reaped short 0 '' complete -o server block 'sleep 1 & echo $! > pid; cat > /dev/null' \
  -e backup block 'cat > /dev/null; until [ -s pid ] && [ ! -e "/proc/$(cat pid)" ]; do sleep 0.1; done'

finish

# Nobody waits 5 seconds for a reader that left nothing, a command that dies of SIGTERM or a server.
for command in 'exit 1' 'sleep 30 &' 'sleep 5 & cat'; do
  timeout 4 "$PROGRAM" -o brief block "$command" < short > out 2> err \
    || { echo "$command was waited for: $(cat err)"; exit 1; }
done
