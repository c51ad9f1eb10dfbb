# fanout
Copies standard input to several commands, each with its own policy for falling behind, and ends with an account of what each was sent and what it missed. It's for Linux.

## Running it
Build it with `stet build`, which writes tmp/main, and put that on your PATH as `fanout`.

```sh
seq 3000000 | fanout \
  --essential backup  block    'gzip > events.gz' \
  --optional  indexer spill=1G 'sleep 2; wc -l > count' \
  --optional  preview skip=64K 'sleep 3; tail -n 1 > latest'
```
The account goes to standard error. How much the preview skips varies from run to run.
```
fanout: read 3,000,000 records (22,888,896 bytes)
reader   role       policy  records sent     missed  bytes sent      missed  result
backup   essential  block      3,000,000          0  22,888,896           0  complete
indexer  optional   spill      3,000,000          0  22,888,896           0  complete
preview  optional   skip          33,480  2,966,520     209,342  22,679,554  complete
```
Each reader has a name, a policy and a line for /bin/sh. It shares fanout's standard output and error.

| Policy | When the reader is further behind than the memory holds |
|-|-|
| `block` | The input waits for it, and so does everyone else. |
| `spill=SIZE` | Up to SIZE more is kept on disk. Past that, or if the disk is full, an optional reader is cut off, and an essential one makes the input wait. |
| `skip` | It skips its oldest whole records. |
| `skip=SIZE` | The same, but as soon as it's SIZE behind, which keeps a preview fresh. |

A `block` reader that stops reading but keeps its input open, as `head | less` does, holds everyone up until it exits, even if it's optional. Give such a reader `skip`, `spill` or `--stall`.

| Option | |
|-|-|
| `-e`, `--essential NAME POLICY COMMAND` | A reader whose failure fails the run. |
| `-o`, `--optional NAME POLICY COMMAND` | A reader whose failure is only reported. |
| `--restart NAME TIMES` | Start that reader again if it crashes or stalls, from 1 to 1,000,000 times. It can't be an optional `block` reader. |
| `--replay NAME SIZE` | After a restart, also send it the last SIZE that it read, up to 64M. It can't be a `skip` reader. |
| `--stall NAME DURATION` | Give up on that reader if there are bytes to write to it, and its pipe takes none for so long, such as `30s`. |
| `-m`, `--memory SIZE` | How much of the shared backlog to keep in memory. The default is 16M. |
| `-d`, `--spill-dir FOLDER` | Where to keep the rest. The default is $TMPDIR, or /var/tmp. The files have no names, so none is left behind. |
| `--drain DURATION` | How long to wait for optional readers once the input has ended and the essential ones have finished, or once every reader has failed, such as `10s`. By default there's no limit. |
| `--report FILE` | Also save the account as JSON. Its folder has to exist, and it can't be a file that standard input, output or error is redirected to or from. To add it to the output, name `/dev/stdout` or `/dev/stderr`. |
| `-0`, `--null` | Records end with a NUL, and not a newline. |

A reader is complete if it reads all that it's sent, up to the end of the stream, and exits with 0. It needn't wait to see that end, as `tar x` doesn't. If it exits with 0 having read all that it's due so far, fanout waits for what the input does next, even with no other reader left. If the input ends, the reader is complete. If another byte comes, or the run stops, it has quit early.

A record is a line, or with `--null` the bytes up to and including a NUL. Once the input has ended, any bytes after the last delimiter are one more record. Sizes are in powers of 1,024. A `skip` reader may miss a record that's over half of `--memory`.

When an essential reader fails with input still to read, the run stops and the others are cut off. If the input has ended, they finish.

Ctrl-C, SIGTERM and SIGHUP cut every reader off, and the account is still printed. To finish cleanly, end the input instead.

The exit code is 0 if every essential reader is complete, 1 if one failed, 2 for a mistake in the command line or too low a limit on open files, and 3 if the input couldn't be read or the report couldn't be saved.

## Restarting a reader that crashes
With `--restart`, a reader's command is started again when its shell exits with a code other than 0, or dies of a signal. What it left running is cut off first, and the new start comes a second after that has gone. Meanwhile the reader is merely slow, so its policy and `--drain` apply. There's no restart once it has failed or the run has stopped, or if the input had ended and there would be nothing to send it.

The new start begins with the first record that no earlier start took whole. Most commands read ahead of what they have handled, and that dies with them. So give `--replay` a SIZE that's more than the command ever reads ahead. The new start then goes back to the first record that begins within SIZE of the furthest point that any start read to. If the unfinished record began over 1M before that, the reader fails. For this, fanout keeps 1M, SIZE and 64K of the stream for each such reader, on top of `--memory`.

Each start has FANOUT_RESTARTS in its environment: 0, then 1, and so on. For `block` and `spill`, it also has FANOUT_FIRST_RECORD, the number of the first record that it's sent, counting from 1. This indexer writes a line for each record, and drops the records that already have one, so it handles each once across crashes:
```sh
# index.sh
[ "$FANOUT_RESTARTS" != 0 ] || : > index
awk -v first="$FANOUT_FIRST_RECORD" -v handled="$(wc -l < index)" '
  BEGIN { if (first > handled + 1) { print "--replay is too small"; exit 1 } }
  first + NR - 1 > handled { print $1 >> "index"; fflush("index") }'
```
```sh
seq 1000000 | fanout --restart indexer 10 --replay indexer 1M \
  --essential backup  block    'gzip > events.gz' \
  --essential indexer spill=1G 'sh index.sh'
```
**A restarted `gzip > file` overwrites the earlier part,** and is still reported complete. Only give `--restart` to a command that can carry on from the middle of the stream.

In the account, what's sent again counts once, and the result is that of the last start, as in `complete, restarts: 2`. In the report, each reader with `--restart` has `restarts`.

## Giving up on a reader that hangs
With `--stall`, a reader has stalled when fanout has had bytes to write to it, and its pipe has taken none, for DURATION on end. The time starts afresh whenever the pipe takes any, and with each start. It doesn't run while there's nothing to write, so a quiet stream, or a command that's finishing its work, is left alone.

A reader that stalls is cut off, and its result is `failed: stalled`. If it has a restart to spare, it's cut off and uses that instead, whatever it exits with, and resumes where a crashed reader would. The new start comes a second after the stall. It never overlaps the old one, so if that takes longer to go, it comes as soon as that has gone: about 5 seconds after the stall if SIGTERM is ignored.
```sh
seq 1000000 | fanout --stall indexer 30s --restart indexer 10 --replay indexer 1M \
  --essential backup  block    'gzip > events.gz' \
  --essential indexer spill=1G 'sh index.sh'
```
fanout only sees the pipe, so choose DURATION with these in mind:
- **A reader that reads less than 4K in DURATION can look stalled.** A full pipe only takes more once a whole page of it has been read, and a page is 4K on most systems (`getconf PAGESIZE`). A command that reads a large block, and then works on it for longer than DURATION, looks stalled too. So does one that's waiting for room for its own output.
- **A hang goes unnoticed while all that the reader is due fits in its pipe,** which usually holds 64K. On a slow stream that can be a long time. If the input ends first, the reader never stalls, and fanout waits for it, unless it's optional and `--drain` runs out.

## How many readers fit
fanout needs 32 open files, 12 more for each reader, and up to 171 for the largest `spill` allowance. It needs more if it inherits over half a dozen. That lets all the readers run, spill and be cut off at once, however often they restart. It raises its own limit to the hard one, `ulimit -Hn`. If that's too low, it starts nothing and reads nothing, and says what limit would do.

| Limit | With no `spill` | With `spill=1G` | With any allowance |
|-|-:|-:|-:|
| 256 | 18 | 11 | 4 |
| 1,024 | 82 | 75 | 68 |
| 4,096 | 338 | 331 | 324 |

## When a reader is cut off
Each of its commands gets SIGTERM, and SIGKILL 5 seconds later if it's still there. Meanwhile fanout keeps the reader's input open, and every pipe between its commands, including those inside scripts. So in `gzip | upload`, the uploader sees no end of input when gzip dies, and can't take part of the stream for the whole. The other readers carry on.

When a reader quits before the end of the stream, whatever its shell left running is cut off in the same way, and the account gives the shell's own exit code. A reader whose shell exits after it has taken the whole stream keeps what it left running, whatever its exit code, since that may be a server. That gets no signal from fanout. But before a restart, it's always cut off.

A shell puts off a trap until the foreground pipeline or the `$(…)` that it's in has ended. If that's waiting for an end of input, the shell is killed with its trap not run. To be sure that a script tidies up, have it run its work in the background and `wait`:
```sh
trap 'rm -f "$scratch"; exit 1' TERM
exec 3<&0
gzip <&3 | upload &
wait $!
```

Some things are out of fanout's reach. Where one of these applies, use a format that marks its own end, and check for that before you publish. A command that's out of reach may also still be running when its reader is restarted.
- **A command on another machine,** as behind `ssh`, or one that a service starts for the reader, as in a container. It may see its input end when the local command dies.
- **A command that's run as another user,** as by `sudo`. It may not get the signals, may outlive the run, and may then see its input end. A pipe is only held if fanout may look into a process at one of its ends, and may open it.
- **Commands that are joined by a socket or a terminal,** and not by a pipe. ksh93 joins its pipelines that way, and Node its children.
- **A script that carries on after one of its commands has died,** as `cat > file; publish file` does under a trap that doesn't exit. Write `&&`.
- **Commands that can't be found and paused,** as when fanout's limit on open files is lowered while it runs, or on a system without /proc/PID/task/TID/children, which the usual kernels have. They get SIGKILL after 5 seconds, and no SIGTERM. One that's in a process group of its own, as under `timeout` or `setsid`, dies a moment after the rest, and may see its input end first. If the shell had already quit, such a command may not be killed at all, and if the input had ended too, any of them may see it end early.
- **A command that has left the reader's session,** as by `setsid`, when the reader quits. It may be missed, and then runs on and sees its input end.
- **A reader whose shell itself dies of a signal.** Its commands may be killed with no time to tidy up. One that's in a process group of its own dies a moment after the rest, and may see its input end first.
- **fanout being killed outright,** by SIGKILL or a second Ctrl-C. Its readers are killed too, but may see their input end first. What a shell had already left behind isn't killed, and may stay paused.
- **A producer or a command that dies for some other reason.** To whatever reads from it, it looks like one that has finished. That includes a shell that quits while it's the one writing to a command, as after `exec > >(upload)`.

## What's proved
These hold whatever the order of events. They don't rule out a crash or a wait that never ends, and they rest on three things that are only tested:
- **The disk** gives back the bytes that were spilled to it.
- **What a command left unread** in its pipe is found, and handed on to the account or the restart. All else that went into the pipe counts as read.
- **A reader's commands** are found, and signals pause, resume and end them. Below, "gone" means that fanout finds none, or has given up on them after SIGKILL. One that's out of its reach may still be running.

**What a reader is sent**
- Every byte that's read joins the stream once, in order. A byte only counts as written to a reader once its pipe has taken it.
- A `block` or `spill` reader is sent the stream's bytes in order, with none left out, and all of them if it's reported complete. A restart may send some again.
- A `skip` reader is sent only whole records, in order, and none twice unless it's restarted. One that fails may be left with the start of a record.
- The backlog keeps all that a `block` or `spill` reader still needs, until that reader fails. No reader has more waiting in it than the memory plus its own allowance.
- fanout only asks to close a running reader's input once the stream has ended and the reader has been sent all that it's due.

**A restart**
- A reader is only restarted after a crash or a stall, while it hasn't failed, and at most TIMES times. Every start is counted.
- Every start begins at the beginning of a record, and no later than the earlier ones read to. A `block` or `spill` reader is sent the stream from there on.
- That record is the first that begins inside the replay, or the unfinished one if that's further back.
- fanout only gives up on going back if that record began over 1M before the replay, or the reader left more than 64K unread.
- The new start only comes once the old one's commands have gone. After a crash it comes at least a second later than that, and after a stall at least a second after the stall.

**A stall**
- Only a reader with `--stall` ever stalls. It stalls exactly when fanout tries a write after its time is up, and its pipe takes none of it.
- Whenever fanout feeds a reader, that time starts afresh if the pipe took anything, and stops if there's nothing left to write. Each start begins with the time stopped.
- A stall fails a reader if it has no restart to spare, and the input then never waits for it again. Otherwise it's marked for a restart. That the cut-off follows is only tested.

**The account**
- A reader is only reported complete if the input ended, it was sent all that it's due, it left nothing unread, and it exited with 0. That's also enough, unless it had already failed.
- A reader doesn't fail just by exiting with 0 once it has been sent all that there is so far. If it left nothing unread, it's complete when the input ends, however much later. It has quit if another byte comes first, or the run stops.
- Sent counts the bytes and the whole records that the command read, once each over all of its starts. Missed counts the rest, so they add up to what was offered. Bytes after the last delimiter only count as a record if the input has ended.
- The exit code of a run is only 0 if every essential reader is complete. If they all are, it's 0 unless the run was stopped or the report wasn't saved. Ending by a signal is only tested.

**One reader's effect on the others**
- The run is only stopped by a signal, a failed read of the input or an essential reader's own failure. Noticing a signal is only tested.
- No command is cut off until its reader has failed, or is to be restarted.
- Feeding an optional reader, or its exit, restart or failure, never fails another reader or moves its place in the stream.
- Feeding a reader only fails it if its pipe is closed, it stalls, or a read of the disk fails.
- While it feeds the readers, fanout never blocks on any one pipe, or on a print. It does wait for the disk, and for a helper or a restarted command to start.
- To make room for input, fanout only drops an optional `spill` reader, and only if that input would take it over its allowance, or a write to the disk fails. `--drain` only drops optional readers, once its time has run out.
- The input only waits while a `block` or essential `spill` reader is at least a full memory behind. That the `spill` reader gets to use its allowance first is only tested.

**fanout's own helper shells**
- Each is started with the environment cleared, apart from PATH and what fanout itself sets.

**A cut-off**
- It doesn't close the reader's input.
- It only sends SIGTERM once it has sent SIGSTOP to the commands that it found, and a helper has said that it holds their pipes open. That they have stopped, and that the helper does hold the pipes, is only tested.
- It only resumes them after SIGTERM, and then sends no signal until their time to tidy up is over. That they really get 5 seconds is only tested.

**What a shell leaves running**
- fanout chooses to keep it exactly when the reader was sent all that it's due, left nothing unread, hadn't failed and isn't to be restarted. Otherwise the run doesn't end until it has gone.
- What's kept is never paused. Only a cut-off sends signals, and none has begun for it.
- After a shell exits, fanout doesn't close its pipe to empty it until those commands have gone, since they'd see their input end. If it had already closed the pipe, it only waits until they're paused. That the pipe is held open if it's checked any earlier is only tested.

## What's only tested
Besides what's named above:
- That the disk's space is freed.
- That a `skip` reader skips no more than it has to, and that a full disk drops the right reader.
- That fanout wakes when a pipe has room, a command exits or a deadline passes, so that a stall is noticed on time and the others do go on to finish.
- That a cut-off which is due is carried out, through to SIGKILL, and that what's kept goes on running, with its input open until the stream ends.
- That the open files which a run asks for are enough.
- That each reader's bytes go to its own command, with fanout's environment.
- That a report is refused if it would replace a standard stream's file, or has no folder.
- That a reader which is due a restart gets it on time, and what a start is told in its environment.
- The command line, the account's text and JSON, and how the system's pipes, processes and signals behave.

The tests compare the bookkeeping with a plain record on generated events, run the whole program under simulated faults, and run the built one on real pipes with up to 350 MB. They cut off real pipelines of eleven shapes, for six different reasons and after their shell has quit, and also commands that can't be paused or whose pipes can't be held. They restart real readers after crashes and after stalls, with the largest replay, and 50 at once at their limit on open files. By hand, 10 GB went to four readers in 30 seconds, in 19 MB of memory.
