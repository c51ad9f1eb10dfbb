# Notes

## Open questions about the spec
None.

## Rules that must always hold
1. A lossless reader is sent every byte in order, or is reported as failed. If it's restarted, its starts leave no gap between them.
2. A skipping reader is sent only whole records, in order, and once each unless a restart sends one again. Every start of any reader begins at the beginning of a record.
3. Sent plus missed equals offered, in records and in bytes. What's sent again counts once, and a record whose end hasn't arrived is never counted.
4. An optional reader that quits, uses up its disk allowance or keeps crashing never stops the others or holds them up. A skipping reader never holds anyone up, and nor does any reader once it has stalled and failed.
5. The backlog keeps every byte that a lossless reader still needs, and stays within the memory and the disk that the user allowed.
6. When a reader is cut off, quits early or is restarted, none of its commands takes part of the stream for the whole, and no two of its starts run at once, within the limits that README.md gives.
7. A reader that's cut off can still tidy up on SIGTERM, and none of its commands outlives the run. The same goes for what a reader leaves running when it quits early. What a complete reader leaves running is never left paused.
8. A reader that's sent the whole stream, reads it all and exits with 0 is complete, however late the input closes, unless the run stops first. The exit code is 0 only if every essential reader is complete.
9. A reader never stalls while there's nothing to write to it, or if its pipe has taken bytes within the last DURATION.
10. A run that fanout accepts never fails a reader, or skips a step of a cut-off, because fanout used up its own descriptors, however often its readers restart.

## Other rules

### Memory and disk
- `--memory` is from 1 byte to 1T. It's reserved at the start, with what's kept for `--restart` and `--replay`, so an amount that the system refuses ends the program with 102 before any reader starts.
- Each reader also has up to 64K on its way to it, and what its pipe holds. A skipping reader's batch runs on to the end of a record. Those bytes don't count as lag, and are never skipped, even by a restart. Nor does the latest read of the input, of up to 64K, count towards `skip=SIZE`.
- A skipping reader always misses a record that's longer than all of `--memory`. Lossless readers take records of any length.
- Spilling readers share one copy on disk. Space is freed a file at a time, so it can exceed what they need by a third of the most that they have needed plus 128K, but never by more than a 64th of the largest allowance plus 64K.
- When a write to the disk fails, the reader that's furthest behind is treated as if it had used up its allowance. If a read fails, that reader fails.

### A reader that exits or closes its input
- Bytes that a command leaves in its pipe count as missed. To see them, fanout holds the pipe open, so it only notices that a command has quit when that exits. One that closes its input early and goes on working can therefore stall.
- An optional `block` reader would hold everyone up meanwhile, so it has quit at the first write after its shell and all of its commands have closed their input. It may finish its work, and what it leaves running is cut off when its shell exits.
- A helper shell checks the pipe of an optional `block` reader, and holds that of any reader whose leftovers may still read from it. Each takes one more process, and the other readers don't wait for it. If it can't be started, is killed or doesn't answer in 5 seconds, the reader fails, its pipe counts as sent, and what it left running is cut off.
- While the input has yet to decide for a reader that has exited, what that left running runs on, and sees no end of input. Any further byte means that the reader has quit, even one that a `skip` reader would have skipped.
- A `skip` reader that exits while the start of a record is being held back from it has quit at once, since it was due that record.
- A reader has taken the whole stream even if its shell exits first, so long as a background command has already emptied the pipe. Which comes first can vary from run to run, so a script should `wait`.
- When no reader is left, fanout stops reading, and the account covers only what was read.

### Restarts and stalls
- A start that crashes before the input ends hasn't taken a last record that has no delimiter, since it couldn't know that the record was over. The next start is sent it again.
- A reader that crashes before the input ends is restarted, even if the input then ends with nothing more for it.
- A command that enlarges its pipe, and leaves over 64K in it, has the excess taken off the 1M that's kept for its unfinished record.
- A restart counts once it's tried, so one that's called off during the wait doesn't. If the command can't be started, the reader fails and isn't tried again.
- `--replay NAME 0` is the same as none.
- A `skip` reader with `--restart` has no FANOUT_FIRST_RECORD, even if fanout was given one.
- A reader that read on while fanout was paused, or was waiting for the disk, hasn't stalled.
- A stall that leads to a restart is told as it happens, and nothing more is told at the new start. What the old start reads while it tidies up counts as taken.

### Commands and cut-offs
- A reader gets no descriptors but the three standard ones, so `>&3` doesn't reach one that fanout was given.
- A reader runs in a session of its own, so it can't ask for a password on the terminal.
- Helper shells look for `cat` in /usr/bin and /bin, and only then in PATH.
- What a reader leaves running becomes fanout's child until the run ends. A leftover that SIGKILL can't reach is given up on after 2 seconds.
- A cut-off holds every pipe that the reader's commands have open at that moment, even one that had been sent the whole stream. Pipes that they make afterwards, as to tidy up, end as usual.
- The commands are paused for a moment before SIGTERM, so they also get SIGCONT. If their pipes can't be held within 5 seconds, as when the system has no processes to spare, they get SIGKILL with no SIGTERM.
- Where a shell's trap waits for an end of input, rule 6 outranks rule 7.

### What fanout prints
- Each failure is told on standard error as it happens, or once there's room for it. The account waits for room, and the report is saved after it.
- A report whose name is a symbolic link to the file of standard output or error is added to that stream, as for `/dev/stdout`. A hard link to it is refused.
- After a signal, fanout ends by that signal, within 20 seconds even if the account is still waiting.
