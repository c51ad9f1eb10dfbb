# Reviews

## 2027-01-07, after --stall
**Tried,** on the built program:
- 1,000 random runs against a plain model, mixing policies, memory sizes, `--null`, crashes, quits, stalls and replays, with input from files, pipes and sockets. No byte was lost or miscounted.
- 1,700 Ctrl-Cs that hit the producer too, some on one core or under load. No reader saw its input end.
- A hangup, `nohup`, `timeout`, closed and full standard streams, a failing disk, reports to links and descriptors, odd names and durations, and commands that aren't UTF-8.
- A 2G record, 500 readers, and cutting off a reader with over 1,000 pipelines.
- fanout inside fanout, bash as the shell, and the gaps listed below.

### Bugs
**1. Where /bin/sh is bash and TMOUT is exported, an optional `block` reader loses part of the middle of the stream.** Fedora, RHEL and Arch have that shell, and hardened servers often export `TMOUT=600`. This machine has dash, so I preloaded a small library that made each /bin/sh run as bash under the name `sh`. fanout itself was unchanged.
```sh
(seq 10; sleep 3; seq 11 100000) | TMOUT=1 fanout -o p block 'cat > got && echo published'
```
- Right: `got` has all 100,000 lines and `p` is complete, as it is without TMOUT. It read to the end and exited with 0. By rule 5, it must never take part of the stream for the whole.
- Seen, in 5 runs of 6: the reader missed about 20,000 lines, in one run those from 2,684 to 21,652, and then saw a normal end of input. It printed `published`. The account blamed it, with `failed: quit before the end of the stream (exit code 0)`, and fanout exited with 0.

**2. When a reader is another fanout, a cut-off gives that one's readers no time to tidy up.**
```sh
echo "trap 'sleep 1; echo tidied; exit 1' TERM; cat > /dev/null" > tidy.sh
(echo a; sleep 2) | fanout -e k block 'sleep 1; exit 1' -e a block "fanout -e x block 'sh tidy.sh'"
```
- Right: `tidied` is printed, by rule 7 and README.md's "SIGTERM, and SIGKILL 5 seconds later". It is printed if `a` is plain `sh tidy.sh`, or if the inner fanout runs alone and gets SIGTERM. README.md excepts a shell that dies of a signal, but here the only signal is fanout's own cut-off.
- Seen, every time: the script is killed within a tenth of a second, and `tidied` is never printed. Standard error gets a stray `Exec: a child started with group: :tree exited, and the processes that it left running were killed`. SIGTERM to the outer fanout does the same.
- With `a` as `fanout --report inner.json -o x block 'cat > /dev/null'`, the inner fanout should print its account and save its report at once. In 5 runs of 5 it hung for 5 seconds and saved no report, and in 2 it printed no account either.

**3. On an empty input, a reader that exits with 0 at once can fail the run, depending on its place in the command line.**
```sh
: > empty
fanout -e a block true -e b block cat -e c block cat < empty
```
- Right: all three are complete, and the exit code is 0. The input had ended, and `a` missed nothing and exited with 0. That's the answer if `a` is alone or has `--restart`, and in 99 runs of 100 if it's named last.
- Seen, in 100 runs of 100: `a` is `failed: quit before the end of the stream (exit code 0)` with 0 missed, `b` and `c` are cut off, and the exit code is 1. With `head -n 0` for `true`, as in `head -n "$count"`, it was 77 runs of 100.

### Gaps for the owner to decide
Each of these follows README.md or NOTES.md, and I saw each happen.

**Data is lost, and the account says `complete` with 0 missed:**
- **A restart without `--replay` loses what the command had read ahead.** A Python indexer that stalled once wrote 98,190 of 100,000 lines, with exit code 0. Should `--replay` have a default, or its absence get a warning?
- **A restarted `gzip > file` overwrites the earlier part.** The backup had 555,557 of 1,000,000 lines, with exit code 0.
- **A producer that dies looks like one that has finished.** After `(seq 100; exit 1) | fanout …`, the reader published its part.

**A command takes part of the stream for the whole:**
- **Commands that are joined by a socket,** as Node's children are. The uploader published when its reader was cut off.
- **A command in the middle of a reader dies.** In `timeout -s KILL 1 cat | upload`, the uploader published, though the reader was reported as failed.
- **A command under `setsid`, when its shell crashes.** It saw its input end, and was still running after the new start had begun.

**A run stops, or doesn't end:**
- **An essential reader that exits at its format's own end mark stops the run, if the producer is slow to close.** In `(tar c FILES; sleep 0.3) | fanout -e restore block 'tar x -C out' -e backup block 'gzip > f'`, `restore` failed with 0 missed, and the backup was cut off at 131,072 of 593,920 bytes. Without the `sleep`, 200 runs of 200 passed.
- **`--stall` doesn't end every hang.** fanout went on waiting for `sleep 60` under `--stall NAME 1s` when the input fit in the pipe. So it did on a long input, for an optional `block` reader that closed its input first. For an essential reader, `--drain` is no help either.
- **`--stall` can end a reader that's working.** One that read about 90 short lines a second stalled under `2s`. So did a `skip` reader that had closed its input to finish its work.

**Smaller ones:**
- A trap behind a foreground pipeline whose last command ignores SIGTERM never runs, so that script leaves its scratch files.
- Ctrl-\ kills fanout outright, with no account, report or time to tidy up. README.md only names SIGKILL and a second Ctrl-C.
- A `skip` reader that keeps up still misses a 20M record under the default memory, and is complete. The account counts it, but only NOTES.md gives the rule.

## 2027-01-07, a second look
The code is the same, so the bugs and gaps above still stand.

**Tried,** on the built program:
- 4,000 random runs under load, in which a shell's exit, a signal, a stall, `--drain` and the end of the input came within milliseconds of each other. No command took part of the stream for the whole, or outlived its run.
- Cutting off commands under `strace`, `flock`, `script`, `xargs -P` and `bash -i`, and ones that were stopped, had zombies or had names that aren't UTF-8.
- What's kept after a complete reader, with 132,000 runs in which a server was starting just as its shell exited.
- Input from a terminal, a named pipe, /proc, /dev/zero, the middle of a file, and a socket that's also the output. Standard error as a full pipe, socket or terminal.
- Starting with signals blocked or ignored, with children of its own, and under `ulimit -f`. Signals during the start, and to the processes that `pidof` finds.
- Removing the program, its working folder and its spill folder during a run.
- A spilling reader catching up on 3.5 GB at full speed, memory over 1,500,000 small writes, and CPU use while waiting.

### Bugs
None of these loses any of the stream while fanout runs.

**1. What a complete reader leaves running can be left paused for good.**
```sh
seq 3 | fanout -e a block 'cat > got
  script -qc "sleep 1; seq 100000; touch done" log < /dev/null > /dev/null &
  sleep 0.3'
```
- Right: `done` appears about a second later, as it does under plain `sh -c`. README.md says that such a reader "keeps what it left running", and NOTES.md that the pause ends with SIGCONT.
- Seen, in 9 runs of 9: `a` is complete and the exit code is 0, but `script` is left in state T, and its job hangs. It was still so after 30 seconds. A SIGCONT by hand let it finish. Nothing warns of it.
- It also happens, rarely, to a server that's turning itself into a daemon as the shell exits. With `fanout -e a block 'cat; setsid -f sleep 0.3 &' < /dev/null`, 4 or 16 at a time, 8 runs of 30,000 left `setsid` in state T, with its command never run. With `(setsid sleep 0.3 &) &`, 3 of 30,000 left a shell in that state. With plain `setsid -f sleep 0.3` or `setsid sleep 0.3 &`, none did.

**2. When a run is stopped in the middle of a record, the account counts the fragment as a record sent.**
```sh
(printf 'one\ntw'; sleep 2; echo o) | timeout 1 fanout --report r.json -e b block 'cat > got'
```
- Right: 1 record sent. NOTES.md says "A record counts as sent once all of it has gone", and README.md that sent counts "whole records". NOTES.md does make a record of the bytes after the last delimiter, but this input hadn't ended, and the report itself says `"input_ended":false`. A restart already treats such a fragment as not taken.
- Seen, every time: 2 records sent and 0 missed, in the account and the report, while `got` ends in `tw`. Someone who resumes after the records sent loses the rest of `two`. A producer that writes in blocks, as most do to a pipe, is nearly always in the middle of a record.

**3. A signal that comes while the readers are being started is blamed on a reader.**
```sh
sleep 1 | timeout 0.03 fanout --report r.json $(seq -f '-e r%g block cat' 50)
```
- Right: `because a signal arrived`, with every reader `cut off when the run stopped`, as when the signal comes a moment later. No reader did anything wrong.
- Seen, in 20 runs of 20: a line such as `r27 failed: couldn't be started: it was stopped`, and `because r27 failed` in the account and the report. Neither names the signal, though fanout does end by it. The window is about a millisecond for each reader.

### Gaps for the owner to decide
I saw each of these happen.
- **SIGTERM to every process at once defeats the cut-off.** That's how systemd stops a service by default, though I sent the signals by hand. In `gzip | upload`, an uploader that catches SIGTERM published its part in 4 runs of 5, and a script's trap never finished. README.md's exceptions cover it, but don't name the case. Should it advise `KillMode=mixed`?
- **Cutting off an optional reader kills a daemon that it happened to start, even if an essential reader shares it.** Two readers used one tmux server. When the optional one stalled, the essential one lost its session and the run exited with 1. Here rule 7 outranks rule 3. I'd expect the same of ssh's ControlPersist.
- **`--drain` runs on while fanout is paused,** unlike `--stall`. After a 4-second pause under `--drain 3s`, a reader that needed 1 second was cut off with 976,304 of 1,000,000 lines missed.
- **`--report` isn't checked until the end,** unlike `--spill-dir`, so a mistyped folder only shows after the whole run. And `--report log … >> log` replaces the log and the readers' output in it, with no warning.
