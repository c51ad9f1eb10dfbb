# Notes

## Open questions about the spec
- **Has a `skip` reader read all that it's due, if the start of a record is being held back from it?** I say no, so if it exits then, it has quit at once. More bytes would mean that anyway, and an end of input would make that fragment a last record, which it was due and never read.

## Rules that must always hold
1. A lossless reader is sent every byte in order, or is reported as failed.
2. A skipping reader is sent only whole records, in order and once each unless a restart sends one again, and its records sent plus its records skipped equal the records offered.
3. An optional reader that quits or uses up its disk allowance never stops the others, and a skipping reader never holds anyone up.
4. The backlog keeps every byte that a lossless reader still needs, and stays within the memory and the disk that I allowed.
5. A reader that's cut off, or that quits early, never has any of its commands take part of the stream for the whole, within the limits that README.md gives.
6. The exit code is 0 only if every essential reader finished.
7. A reader that's cut off can still tidy up on SIGTERM, and none of its commands outlives the run. The same goes for what a reader leaves running when it quits early.
8. A run that fanout accepts never fails a reader, or skips a step of a cut-off, because fanout used up its own descriptors, however often its readers restart.
9. Every start of a reader begins at the beginning of a record. A lossless reader's starts leave no gap, so if it's complete, together they were sent every byte.
10. No two starts of one reader run at once, and none is shown an early end of input, within the limits that README.md gives.
11. Sent plus missed equals offered, and what's sent again counts once.
12. An optional reader that keeps crashing never holds the others up.
13. A reader never stalls while there's nothing to write to it, or if its pipe has taken bytes within the last DURATION.
14. A reader that stalls and fails holds nobody up from then on.
15. A record whose end hasn't arrived is never counted.
16. fanout never leaves paused what a complete reader left running.
17. A reader that's sent the whole stream, reads it all and exits with 0 is complete, however late the input closes, unless the run stops first.

## Other rules
- An essential reader that uses up its disk allowance holds the input up until it has caught up a little.
- When an essential reader fails with input still to read, the run stops and the others are cut off. If the input has ended, they finish.
- An optional reader with the policy `block` may hold everyone up, but only until it exits, or all of its commands and its shell have closed their input. One that keeps its input open is slow, and hasn't quit.
- A reader that fails only by closing its input may finish its work. What it leaves running is cut off when its shell exits.
- While the input has yet to decide for a reader that has exited, what that left running runs on, and sees no end of input. Any further byte means that the reader has quit, even one that a `skip` reader would have skipped.
- A reader has taken the whole stream even if its shell exits first, so long as a background command has already emptied the pipe. That command is kept. Which comes first can vary from run to run, so a script should `wait`.
- If there's no telling whether a reader took the whole stream, because a helper couldn't be started, was killed or didn't answer in 5 seconds, the reader fails and what it left running is cut off.
- A shell whose trap waits for an end of input is killed with its trap not run, so rule 5 outranks rule 7.
- A record is a line, or with `--null` the bytes up to and including a NUL. Once the input has ended, bytes after the last delimiter are one more record.
- Sizes are in powers of 1,024. `--memory` is from 1 byte to 1T, and is reserved at the start, so an amount that the system refuses ends the program with 102 before any reader starts.
- Each reader also has up to 64K on its way to it, and what its pipe holds. A skipping reader's batch runs on to the end of a record. Those bytes don't count as lag, and are never skipped. Nor does the latest read of the input, of up to 64K, count towards `skip=SIZE`.
- A record that's longer than half of `--memory` may be skipped even for a skipping reader that keeps up, and one that's longer than all of it always is. Lossless readers take records of any length.
- Spilling readers share one copy on disk. Space is freed a file at a time, so it can exceed what they need by a third of the most that they have needed plus 128K, but never by more than a 64th of the largest allowance plus 64K.
- When a write to the disk fails, the reader that's furthest behind is treated as if it had used up its allowance. If a read fails, that reader fails.
- Bytes that a command leaves in its pipe count as missed, and it has failed even if it exits with 0. To see them, fanout holds the pipe open, so it only notices that a command has quit when that exits.
- An optional `block` reader would hold everyone up meanwhile, so it's dropped at the first write after it closes its input. A helper shell counts what it left in its pipe, so it takes one more process, and if that helper is killed, the reader fails with its pipe counted as sent. So it does if the helper hasn't answered after 5 seconds. The other readers don't wait for it.
- A record counts as sent once all of it has gone. A failed skipping reader may have had the start of one more.
- When no reader is left, fanout stops reading, and exits with 0 if none was essential. The account covers only what was read.
- Each failure is told on standard error as it happens, or once there's room for it. The account waits for room, and the report is saved after it.
- A report whose name is a symbolic link to the file of standard output or error is added to that stream, as for `/dev/stdout`. A hard link to it is refused.
- After a signal, fanout ends by that signal, within 20 seconds even if the account is still waiting.
- Only readers' commands get fanout's environment. Its helper shells get just PATH, where they look for `cat` if /usr/bin and /bin have none.
- A reader gets no descriptors but the three standard ones, so `>&3` doesn't reach one that fanout was given.
- A reader runs in a session of its own, so it can't ask for a password on the terminal.
- What's kept gets no signal at all. While it's running, a helper shell holds the reader's pipe open for the check, which takes one more process for a moment.
- What a reader leaves running becomes fanout's child until the run ends. A leftover that SIGKILL can't reach is given up on after 2 seconds.
- A cut-off holds every pipe that the reader's commands have open at that moment, even one that had been sent the whole stream. Pipes that they make afterwards, as to tidy up, end as usual.
- The commands are paused for a moment before SIGTERM, so they also get SIGCONT. If they can't be paused and their pipes held within 5 seconds, as when the system has no processes to spare or none of them can be found, they get SIGKILL with no SIGTERM.
- A reader that's to be restarted has what it left running cut off, even if it took the whole stream and only `--replay` gives it more.
- A start that crashes before the input ends hasn't taken a last record that has no delimiter, since it couldn't know that the record was over. The next start is sent it again.
- The 1M for an unfinished record, and the SIZE of `--replay`, count back from the furthest point that any start has read to, however full the pipe was.
- A reader that crashes before the input ends is restarted, even if the input then ends with nothing more for it.
- What a skipping reader left in its pipe, and what was on its way to it, goes to its next start and is never skipped.
- A command that enlarges its pipe, and leaves over 64K in it, has the excess taken off the 1M that's kept for its unfinished record.
- A restart counts once it's tried, so one that's called off during the wait doesn't. If the command can't be started, the reader fails and isn't tried again.
- What's kept for `--restart` and `--replay` is reserved at the start, as `--memory` is. `--replay NAME 0` is the same as none.
- A `skip` reader with `--restart` has no FANOUT_FIRST_RECORD, even if fanout was given one.
- A reader only stalls at a write that its pipe refuses after DURATION is up. So one that read on while fanout was paused, or was waiting for the disk, hasn't stalled.
- A reader that closes its input early and goes on working can stall, since fanout holds its pipe open. An optional `block` reader has quit instead.
- A stall that leads to a restart is told as it happens, and nothing more is told at the new start. What the old start reads while it tidies up counts as taken.
- A reader that stalls with a restart to spare still fails if its unfinished record is too long to send again, as rule 9 requires.
