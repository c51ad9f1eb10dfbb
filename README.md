# fanout
fanout copies one stream to several commands that read at different speeds. You might use it to send an event log to a backup, an indexer and a live preview at once. With `tee`, the slowest command would set the pace for all of them. With fanout, you choose for each one what happens when it falls behind, and at the end you get an account of what each was sent and what it missed. It runs on Linux.

## Getting started
Build it in this folder, and put it on your PATH:
```sh
stet build
cp tmp/main tmp/fanout
export PATH="$PWD/tmp:$PATH"
```
Each command that gets the stream is called a *reader*. You give it a role, a name, a policy and a line for /bin/sh. This example sends the numbers from 1 to 100,000 to three readers:
```sh
seq 100000 | fanout \
  --essential backup  block    'gzip > numbers.gz' \
  --optional  sevens  spill=1G 'grep -c 7' \
  --optional  preview skip     'sleep 1; tail -n 1'
```
The first reader saves a compressed copy as numbers.gz in the current folder, which is the only file that the example writes. The second prints how many of the numbers have a 7 in them, and the third prints the last number. Readers share fanout's standard output and error. When they have all finished, fanout prints its account to standard error:
```
40951
100000
fanout: read 100,000 records (588,895 bytes)
reader   role       policy  records sent  missed  bytes sent  missed  result
backup   essential  block        100,000       0     588,895       0  complete
sevens   optional   spill        100,000       0     588,895       0  complete
preview  optional   skip         100,000       0     588,895       0  complete
```
A *record* is a line. Nobody missed any here, because the whole stream fit in memory.

## Roles and policies
The role says how much a reader matters. If an **essential** reader fails, the run fails. The other readers are then cut off, unless the input has already ended, in which case they finish. If an **optional** reader fails, fanout says so and carries on.

The policy says what happens when a reader is further behind than the memory holds.

| Policy | What happens |
|-|-|
| `block` | The input waits for the reader, and so does everyone else. |
| `spill=SIZE` | Up to SIZE more is kept on disk. Past that, or if the disk is full, an optional reader is cut off, and an essential one makes the input wait. |
| `skip` | The reader skips its oldest whole records, and never holds anyone up. |
| `skip=SIZE` | The reader skips as soon as it's SIZE behind, which keeps a preview fresh. |

## How a run ends
A reader is *complete* if it reads all that it's sent, up to the end of the stream, and exits with 0. To finish a run cleanly, end its input. Ctrl-C, SIGTERM and SIGHUP cut every reader off, and the account is still printed.

When a reader is *cut off*, each of its commands gets SIGTERM, and SIGKILL 5 seconds later if it's still there. Meanwhile fanout keeps the reader's input open, and every pipe between its commands. So in `gzip | upload`, the uploader sees no end of input when gzip dies, and can't take part of the stream for the whole.

| Exit code | Meaning |
|-|-|
| 0 | Every essential reader is complete. |
| 1 | An essential reader failed. |
| 2 | The command line has a mistake, or the limit on open files is too low. |
| 3 | The input couldn't be read, or the report couldn't be saved. |

## Options
Sizes, such as `64K` and `1G`, are in powers of 1,024. Durations are written like `30s`.

| Option | What it does |
|-|-|
| `-e`, `--essential NAME POLICY COMMAND` | Adds an essential reader. |
| `-o`, `--optional NAME POLICY COMMAND` | Adds an optional reader. |
| `-m`, `--memory SIZE` | Keeps this much of the stream in memory, for all the readers to share. The default is 16M. |
| `-d`, `--spill-dir FOLDER` | Spills to this folder, and leaves no file behind. The default is $TMPDIR, or /var/tmp. |
| `-0`, `--null` | Ends each record with a NUL, and not a newline. |
| `--report FILE` | Also saves the account as JSON. |
| `--drain DURATION` | Waits only this long for optional readers, once the input has ended and the essential ones have finished, or once every reader has failed. By default there's no limit. |
| `--restart NAME TIMES` | Starts that reader again if it crashes or stalls, from 1 to 1,000,000 times. It can't be an optional `block` reader. |
| `--replay NAME SIZE` | After a restart, also sends that reader the last SIZE that it read, up to 64M. It can't be a `skip` reader. |
| `--stall NAME DURATION` | Gives up on that reader if there are bytes to write to it, and its pipe takes none for this long. |

## Readers that crash or hang
With `--restart`, a reader is started again when its shell exits with a code other than 0, or dies of a signal. The new start begins with the first record that no earlier start took whole. **Only use this for a command that can carry on from the middle of the stream.** A restarted `gzip > file` overwrites the earlier part, and is still reported complete.

Most commands read ahead of what they have handled. **A restart without `--replay` loses what the command had read ahead, though the account counts it as sent.** So give `--replay` a SIZE that's more than the command ever reads ahead, and have the command drop the records that it has seen before.

To help with that, each start has FANOUT_RESTARTS in its environment, which is 0, then 1, and so on. For `block` and `spill`, it also has FANOUT_FIRST_RECORD, the number of the first record that it's sent, counting from 1. This indexer writes one line to the file `index` for each record, so it handles each once, however often it's restarted:
```sh
cat > index.sh <<'END'
[ "$FANOUT_RESTARTS" != 0 ] || : > index
awk -v first="$FANOUT_FIRST_RECORD" -v handled="$(wc -l < index)" '
  BEGIN { if (first > handled + 1) { print "--replay is too small"; exit 1 } }
  first + NR - 1 > handled { print $1 >> "index"; fflush("index") }'
END

seq 1000000 | fanout --restart indexer 10 --replay indexer 1M --stall indexer 30s \
  --essential indexer spill=1G 'sh index.sh'
```
The `--stall` there deals with a hang. If the indexer takes nothing for 30 seconds while bytes are waiting for it, it's cut off and restarted. A reader that stalls with no restart to spare has the result `failed: stalled`.

## What's proved, and what's only tested
Stet's compiler proves these rules for every order of events:
- A `block` or `spill` reader is sent the stream's bytes in order, with none left out, and all of them if it's reported complete. A restart may send some again.
- A `skip` reader is sent only whole records, in order, and none twice unless it's restarted. One that fails may be left with the start of a record.
- The account counts as sent just the bytes and the whole records that a command read, once each over all of its starts. It counts the rest as missed.
- A reader is only reported complete if the input ended, it was sent all that it's due, it left nothing unread, and it exited with 0. The exit code of a run is only 0 if every essential reader is complete.
- An optional reader's exit, restart or failure never fails another reader, and never stops the run.

The proofs don't rule out a crash or a wait that never ends. They also rest on three things that are only tested:
- The disk gives back the bytes that were spilled to it.
- What a command left unread in its pipe is found, and handed on to the account or the restart. All else that went into the pipe counts as read.
- A reader's commands are found, and signals pause, resume and end them.

The [last section](#more-on-the-proofs-and-the-tests) has the rest of what's proved and tested. All that follows is fine print.

## Limits

### Records and reports
- Once the input has ended, any bytes after the last delimiter are one more record.
- A `skip` reader may miss a record that's over half of `--memory`.
- A report's folder has to exist, and the report can't be a file that standard input, output or error is redirected to or from. To add it to the output, name `/dev/stdout` or `/dev/stderr`.

### Readers that stop early
- A `block` reader that stops reading but keeps its input open, as `head | less` does, holds everyone up until it exits, even if it's optional. Give such a reader `skip`, `spill` or `--stall`.
- A reader needn't wait to see the end of the stream, and `tar x` doesn't. If it exits with 0 having read all that it's due so far, fanout waits for the input to decide, even with no other reader left. If the input ends, the reader is complete. If another byte comes, or the run stops, it has quit early.
- When a reader quits early, whatever its shell left running is cut off, and the account gives the shell's own exit code. A reader that took the whole stream keeps what it left running, whatever its exit code, since that may be a server. Before a restart, though, that's always cut off.

### Restarts
- After a crash, the new start comes a second after the old one's commands have gone. Meanwhile the reader is merely slow, so its policy and `--drain` apply.
- There's no restart once the reader has failed or the run has stopped, or if the input had ended and there would be nothing to send.
- With `--replay`, the new start goes back to the first record that begins within SIZE of the furthest point that any start read to. If the unfinished record began over 1M before that, the reader fails. For this, fanout keeps 1M, SIZE and 64K of the stream for each reader with `--restart`, on top of `--memory`.
- The account gives the result of the last start, as in `complete, restarts: 2`. In the report, each reader with `--restart` has `restarts`.

### Stalls
- The time starts afresh whenever the pipe takes any bytes, and with each start. It doesn't run while there's nothing to write, so a quiet stream, or a command that's finishing its work, is left alone.
- A reader that stalls with a restart to spare is restarted whatever it exits with, and resumes where a crashed reader would. The new start comes a second after the stall, or as soon as the old one has gone if that's later. That takes about 5 seconds if SIGTERM is ignored.
- A reader that reads less than 4K in DURATION can look stalled. A full pipe only takes more once a whole page of it has been read, and a page is 4K on most systems (`getconf PAGESIZE`). A command also looks stalled if it works on a large block for longer than DURATION, or is waiting for room for its own output.
- A hang goes unnoticed while all that the reader is due fits in its pipe, which usually holds 64K. On a slow stream that can be a long time. If the input ends first, the reader never stalls, and fanout waits for it, unless it's optional and `--drain` runs out.

### Signals
- A signal while the readers are starting may be blamed on one of them.
- SIGTERM to every process at once, as systemd sends by default, goes round the cut-off. A command may then see its input end, or get no time to tidy up.
- `--drain` runs on while fanout is paused.
- Ctrl-\ kills fanout outright, and so do SIGKILL and a second Ctrl-C. Its readers are killed too, but may see their input end first. What a shell had already left behind isn't killed, and may stay paused.

### Cut-offs
A cut-off kills a daemon that the reader started, even if another reader shares it.

A reader that's itself a fanout gives its own readers no time to tidy up when it's cut off, and may save no report.

A shell puts off a trap until the foreground pipeline or the `$(…)` that it's in has ended. If that's waiting for an end of input, the shell is killed with its trap not run. To be sure that a script tidies up, have it run its work in the background and `wait`:
```sh
trap 'rm -f "$scratch"; exit 1' TERM
exec 3<&0
gzip <&3 | upload &
wait $!
```

A cut-off holds the pipes inside scripts too, but in the cases below a command may still take part of the stream for the whole. If one applies to you, use a format that marks its own end, and check for that before you publish. A command that's out of fanout's reach may also still be running when its reader is restarted.
- **A command runs on another machine,** as behind `ssh`, or a service starts it for the reader, as in a container. It may see its input end when the local command dies.
- **A command runs as another user,** as under `sudo`. It may not get the signals, may outlive the run, and may then see its input end. A pipe is only held if fanout may look into a process at one of its ends, and may open it.
- **Commands are joined by a socket or a terminal,** and not by a pipe. ksh93 joins its pipelines that way, and Node its children.
- **A script carries on after one of its commands has died,** as `cat > file; publish file` does under a trap that doesn't exit. Write `&&` instead.
- **The commands can't be found and paused.** That happens if fanout's limit on open files is lowered while it runs, or on an unusual kernel that has no /proc/PID/task/TID/children. They get SIGKILL after 5 seconds, and no SIGTERM. One that's in a process group of its own, as under `timeout` or `setsid`, dies a moment after the rest, and may see its input end first. If the shell had already quit, such a command may not be killed at all, and if the input had ended too, any of them may see it end early.
- **A command has left the reader's session,** as by `setsid`, when the reader quits. It may be missed, and then runs on and sees its input end.
- **The reader's shell itself dies of a signal.** Its commands may be killed with no time to tidy up. One that's in a process group of its own dies a moment after the rest, and may see its input end first.
- **The producer or a command dies for some other reason.** To whatever reads from it, it looks like one that has finished. That includes a shell that quits while it's the one writing to a command, as after `exec > >(upload)`.

### How many readers fit
fanout needs 32 open files, 12 more for each reader, and up to 171 for the largest `spill` allowance. It needs more if it inherits over half a dozen. It raises its own limit to the hard one, `ulimit -Hn`. If that's too low, it starts nothing and reads nothing, and says what limit would do.

| Limit | Readers with no `spill` | With `spill=1G` | With any allowance |
|-|-:|-:|-:|
| 256 | 18 | 11 | 4 |
| 1,024 | 82 | 75 | 68 |
| 4,096 | 338 | 331 | 324 |

## More on the proofs and the tests
The rules below are also proved, and rest on the same three things. A reader's commands have "gone" when fanout finds none, or has given up on them after SIGKILL. `stet prove --list-claims` prints every claim as it's written.

- **The stream.** Every byte that's read joins the stream once, in order. fanout keeps all that a `block` or `spill` reader still needs until that reader fails, and no reader has more waiting than the memory plus its own allowance. fanout only asks to close a running reader's input once the stream has ended and the reader has been sent all that it's due.
- **Waiting.** The input only waits while a `block` or essential `spill` reader is at least a full memory behind. While it feeds the readers, fanout never blocks on any one pipe, or on a print. It does wait for the disk, and for a child to start.
- **Failing.** Only a signal, a failed read of the input or an essential reader's own failure stops the run. Feeding a reader only fails it if its pipe is closed, it stalls, or a read of the disk fails. To make room, fanout only drops an optional `spill` reader, and only if it would go over its allowance or a write to the disk fails. `--drain` only drops optional readers, once its time has run out.
- **Exiting early.** A reader that exits with 0, having read all that there is so far, is complete when the input ends, however much later. It has quit if another byte comes first, or the run stops.
- **Restarts.** A reader is only restarted after a crash or a stall, at most TIMES times, and once its old commands have gone. Every start begins at the beginning of a record, and no later than the earlier ones read to. That record is the first inside the replay, or the unfinished one if that's further back.
- **Stalls.** Only a reader with `--stall` ever stalls. It stalls exactly when fanout tries a write after its time is up, and its pipe takes none of it. If it then fails, the input never waits for it again.
- **Cut-offs.** No command is cut off until its reader has failed, or is to be restarted. A cut-off doesn't close the reader's input. It only sends SIGTERM once it has sent SIGSTOP to the commands that it found, and a helper shell has said that it holds their pipes open. It only resumes them after SIGTERM, and then sends no signal until their time to tidy up is over.
- **What a shell leaves running.** fanout keeps it exactly when the reader took the whole stream, hadn't failed and isn't to be restarted, and it then gets no signal at all. Otherwise the run doesn't end until it has gone, and until then fanout doesn't close a pipe that was still open.
- **Helper shells.** The shells that fanout runs for itself get nothing from its environment but PATH.

These things are only tested:
- The disk's space is freed, an essential `spill` reader gets to use its whole allowance, and a full disk drops the right reader.
- A `skip` reader skips no more than it has to.
- fanout wakes when a pipe has room, a command exits, a deadline passes or a signal comes. So it's only tested that stalls and restarts come on time, that the other readers go on to finish, and that fanout ends by a signal.
- A cut-off that's due is carried out, through to SIGKILL. The commands really stop, their pipes really are held, and they really get 5 seconds.
- What's kept goes on running, with its input open until the stream ends, even while its pipe is checked.
- The open files that a run asks for are enough for all of its readers to run, spill, restart and be cut off at once.
- Each reader's bytes go to its own command, which gets fanout's environment and the right numbers for a restart.
- The command line is read correctly, a report in the wrong place is refused, and the account's text and JSON are right.

The tests compare the bookkeeping with a plain record on generated events, and run the whole program under simulated faults. The scripts in test/ run the built program on real pipes with up to 350 MB, cut off pipelines of eleven shapes, and restart up to 50 readers at once. To run all the checks, use `stet prove --thorough` and then `stet test --thorough --scripts`.
