#!/bin/sh
# Tries every reason for a cut-off on every shape of pipeline, with both kinds of last command that
# survive SIGTERM. No command may see its input end, each has to get SIGTERM, and none may outlive
# the run. If nothing cuts them off, all of them have to see the end.
#
# One reason is that the reader's shell quits and leaves the pipeline running, either in the middle
# of the stream or with the last of it still in its pipe.
#
# Another is that the reader stalls. If it's then restarted, the new start must find them all gone.
#
# In two runs, the program is short of descriptors when the signal comes. With none, it can't pause
# the commands, and with a few it can't hold their pipes. They then get SIGKILL and no SIGTERM.
. "$(dirname "$0")/helpers.sh"
time_limit=100

# Like the uploader, each of these commands is given its reader's name, and leaves files that say
# what it has seen.
write_commands() {
  # Passes on the first line, and the rest only when it's told to.
  cat > front <<'END'
echo $$ >> "$1.pids"
read -r line
echo "$line"
touch "$1.started"
until [ -e go ]; do sleep 0.5; done
cat
END

  cat > catches <<'END'
trap 'touch "$1.term"' TERM
echo $$ >> "$1.pids"
touch "$1.ready"
until cat > /dev/null; do :; done
touch "$1.whole"
END

  cat > again <<'END'
for pid in $(cat "$1.pids"); do [ ! "/proc/$pid/cwd" -ef . ] || exit 1; done
cat > /dev/null
END
}

# In these lines for bash, FRONT and LAST stand for those commands.
shapes='
pair          FRONT | LAST
long          FRONT | cat | gzip | cat | LAST
middle        FRONT | LAST | cat
script        cat | sh -c "FRONT | (cat | LAST); true"
front_group   timeout 100 FRONT | LAST
last_group    FRONT | timeout 100 LAST
session       FRONT | setsid -w LAST
job_control   set -m; FRONT | LAST
orphan        (FRONT <&3 | LAST &) 3<&0; until [ -e NAME.whole ]; do sleep 0.5; done
named_pipe    mkfifo NAME.pipe; LAST < NAME.pipe & FRONT > NAME.pipe; wait
substituted   LAST < <(FRONT)
'

# A process in another folder has only been given the same ID.
survivors() { for pid in $(cat ./*.pids); do [ ! "/proc/$pid/cwd" -ef . ] || echo "$pid"; done; }

paused() { for pid in $(cat ./*.pids); do grep -s '^State:.T' "/proc/$pid/status" || true; done | wc -l; }

# Lets the program open just so many more files.
leave_descriptors() {
  limit=0 spare=$1
  while [ -L "/proc/$(cat fanout.pid)/fd/$limit" ] || [ $((spare -= 1)) -ge 0 ]; do limit=$((limit + 1)); done
  prlimit --pid "$(cat fanout.pid)" --nofile="$limit"
}

# Signals the program, and notes the most commands that were ever seen paused.
signal_and_watch() {
  kill "$(cat fanout.pid)"
  until [ -e ended ]; do paused; sleep 0.2; done | sort -n | tail -n 1 > most_paused
}

# Writes the stream, and brings the cut-off about once every command is ready for it.
produce() {
  echo first
  case $reason in quit_at_end*) echo second; exec > /dev/null ;; esac
  until [ "$(count '\.ready$')" = "$total" ] && [ "$(count '\.started$')" = "$total" ]; do
    [ ! -e ended ] || return 0
    sleep 0.1
  done

  case $reason in
    none) touch go ;;
    essential | quit_at_end*) touch quit; wait_for ended ;;
    quit_midway*) touch quit; until [ -e ended ]; do sleep 2; echo more; done ;;
    signal) kill "$(cat fanout.pid)"; wait_for ended ;;
    unpaused) leave_descriptors 0; signal_and_watch ;;
    unheld) leave_descriptors 4; signal_and_watch ;;
    allowance | disk | stall*) seq 300000 ;;
    drain) echo second ;;
  esac
}

# run REASON EXIT_CODE RESULT POLICY OPTIONS...
run() {
  reason=$1 expected_code=$2 result=$3 policy=$4
  shift 4
  write_commands
  total=0
  while read -r shape line; do
    [ -n "$shape" ] || continue

    # Unless they're paused, only the commands in the shell's own group die at once. See README.md.
    case $reason-$shape in unpaused-last_group | unpaused-session | unpaused-job_control) continue ;; esac

    # Its first cat takes the whole stream, so that reader hasn't quit.
    case $reason-$shape in quit_at_end*-script) continue ;; esac
    for last in uploader catches; do
      name=$shape-$last
      echo "$line" | sed "s/FRONT/sh front NAME/; s/LAST/sh $last NAME/; s/NAME/$name/g" > "$name"
      case $reason in
        quit*) command="exec 3<&0; bash $name <&3 & until [ -e quit ]; do sleep 0.5; done" ;;
        stall_restart)
          command="[ \$FANOUT_RESTARTS = 0 ] || exec sh again $name; bash $name"
          set -- "$@" --restart "$name" 1 ;;
        *) command="bash $name" ;;
      esac
      case $reason in stall*) set -- "$@" --stall "$name" 3s ;; esac
      set -- "$@" -o "$name" "$policy" "$command"
      total=$((total + 1))
    done
  done <<END
$shapes
END

  produce | {
    code=0
    fanout -m 64K -d . "$@" > out 2> err || code=$?
    echo "$code" > ended
  }

  expect 'the exit code' "$expected_code" "$(cat ended)"
  expect "readers with '$result'" "$total" "$(grep -c " optional .* $result" err)"
  case $reason in
    none) ends=$total terms=0 ;;
    unpaused) ends=0 terms=0; expect 'paused commands' 0 "$(cat most_paused)" ;;
    unheld) ends=0 terms=0; expect 'paused commands' "$((total * 2))" "$(cat most_paused)" ;;
    *) ends=0 terms=$((total / 2)) ;;
  esac

  expect 'ends of input' "$ends" "$(count '\.whole$')"
  expect SIGTERMs "$terms" "$(count '\.term$')"
  [ "$reason" = none ] || expect 'commands left' 0 "$(survivors | wc -l)"
}

# A limit on the size of files stands in for a full disk.
with_full_disk() { ulimit -f 200; "$@"; }

start run none 0 complete block
start run essential 1 'cut off' block -e index block 'until [ -e quit ]; do sleep 0.1; done'
start run signal 143 'cut off' skip
start run unpaused 143 '(signal 9)' skip
start run unheld 143 '(signal 9)' skip
start run drain 0 'ran out of time' block --drain 1ms
start run allowance 0 'used up' spill=100K
start with_full_disk run disk 0 'the disk failed' spill=1G
finish

for policy in block spill=1M skip; do
  start run "quit_midway_${policy%=*}" 0 'quit .*(exit code 0)' "$policy"
  start run "quit_at_end_${policy%=*}" 0 'quit .*(exit code 0)' "$policy"
done
finish

start run stall 0 'failed: stalled' block
start run stall_restart 0 'complete, restarts: 1' spill=1G
finish
