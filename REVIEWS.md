# Reviews

## 2027-01-07, after --stall
**Tried,** on the built program:
- 1,000 random runs against a plain model, mixing policies, memory sizes, `--null`, crashes, quits, stalls and replays, with input from files, pipes and sockets. No byte was lost or miscounted.
- 1,700 Ctrl-Cs that hit the producer too, some on one core or under load. No reader saw its input end.
- A hangup, `nohup`, `timeout`, closed and full standard streams, a failing disk, reports to links and descriptors, odd names and durations, and commands that aren't UTF-8.
- A 2G record, 500 readers, and cutting off a reader with over 1,000 pipelines.
- fanout inside fanout, bash as the shell, and the gaps listed below.

### Bugs
**1. Where /bin/sh is bash and TMOUT is exported, an optional `block` reader loses part of the middle of the stream.** Fedora, RHEL and Arch have that shell, and hardened servers often export `TMOUT=600`. This machine has dash, so I preloaded a small library that made each /bin/sh run as bash under the name `sh`. fanout itself was unchanged.
```sh
(seq 10; sleep 3; seq 11 100000) | TMOUT=1 fanout -o p block 'cat > got && echo published'
```
- Right: `got` has all 100,000 lines and `p` is complete, as it is without TMOUT. It read to the end and exited with 0. By rule 5, it must never take part of the stream for the whole.
- Seen, in 5 runs of 6: the reader missed about 20,000 lines, in one run those from 2,684 to 21,652, and then saw a normal end of input. It printed `published`. The account blamed it, with `failed: quit before the end of the stream (exit code 0)`, and fanout exited with 0.

**2. When a reader is another fanout, a cut-off gives that one's readers no time to tidy up.**
```sh
echo "trap 'sleep 1; echo tidied; exit 1' TERM; cat > /dev/null" > tidy.sh
(echo a; sleep 2) | fanout -e k block 'sleep 1; exit 1' -e a block "fanout -e x block 'sh tidy.sh'"
```
- Right: `tidied` is printed, by rule 7 and README.md's "SIGTERM, and SIGKILL 5 seconds later". It is printed if `a` is plain `sh tidy.sh`, or if the inner fanout runs alone and gets SIGTERM. README.md excepts a shell that dies of a signal, but here the only signal is fanout's own cut-off.
- Seen, every time: the script is killed within a tenth of a second, and `tidied` is never printed. Standard error gets a stray `Exec: a child started with group: :tree exited, and the processes that it left running were killed`. SIGTERM to the outer fanout does the same.
- With `a` as `fanout --report inner.json -o x block 'cat > /dev/null'`, the inner fanout should print its account and save its report at once. In 5 runs of 5 it hung for 5 seconds and saved no report, and in 2 it printed no account either.

**3. On an empty input, a reader that exits with 0 at once can fail the run, depending on its place in the command line.**
```sh
: > empty
fanout -e a block true -e b block cat -e c block cat < empty
```
- Right: all three are complete, and the exit code is 0. The input had ended, and `a` missed nothing and exited with 0. That's the answer if `a` is alone or has `--restart`, and in 99 runs of 100 if it's named last.
- Seen, in 100 runs of 100: `a` is `failed: quit before the end of the stream (exit code 0)` with 0 missed, `b` and `c` are cut off, and the exit code is 1. With `head -n 0` for `true`, as in `head -n "$count"`, it was 77 runs of 100.

### Gaps for the owner to decide
Each of these follows README.md or NOTES.md, and I saw each happen.

**Data is lost, and the account says `complete` with 0 missed:**
- **A restart without `--replay` loses what the command had read ahead.** A Python indexer that stalled once wrote 98,190 of 100,000 lines, with exit code 0. Should `--replay` have a default, or its absence get a warning?
- **A restarted `gzip > file` overwrites the earlier part.** The backup had 555,557 of 1,000,000 lines, with exit code 0.
- **A producer that dies looks like one that has finished.** After `(seq 100; exit 1) | fanout …`, the reader published its part.

**A command takes part of the stream for the whole:**
- **Commands that are joined by a socket,** as Node's children are. The uploader published when its reader was cut off.
- **A command in the middle of a reader dies.** In `timeout -s KILL 1 cat | upload`, the uploader published, though the reader was reported as failed.
- **A command under `setsid`, when its shell crashes.** It saw its input end, and was still running after the new start had begun.

**A run stops, or doesn't end:**
- **An essential reader that exits at its format's own end mark stops the run, if the producer is slow to close.** In `(tar c FILES; sleep 0.3) | fanout -e restore block 'tar x -C out' -e backup block 'gzip > f'`, `restore` failed with 0 missed, and the backup was cut off at 131,072 of 593,920 bytes. Without the `sleep`, 200 runs of 200 passed.
- **`--stall` doesn't end every hang.** fanout went on waiting for `sleep 60` under `--stall NAME 1s` when the input fit in the pipe. So it did on a long input, for an optional `block` reader that closed its input first. For an essential reader, `--drain` is no help either.
- **`--stall` can end a reader that's working.** One that read about 90 short lines a second stalled under `2s`. So did a `skip` reader that had closed its input to finish its work.

**Smaller ones:**
- A trap behind a foreground pipeline whose last command ignores SIGTERM never runs, so that script leaves its scratch files.
- Ctrl-\ kills fanout outright, with no account, report or time to tidy up. README.md only names SIGKILL and a second Ctrl-C.
- A `skip` reader that keeps up still misses a 20M record under the default memory, and is complete. The account counts it, but only NOTES.md gives the rule.
