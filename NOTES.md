# Notes

## Open questions about the spec
- **What if an essential reader uses up its disk allowance?** The spec only says what an optional one mustn't do. Here the essential one holds the input up until it has caught up a little, since that loses nothing.
- **What becomes of the others when an essential reader fails?** If there's input still to read, the run stops and they're cut off. If the input has ended, they finish.
- **May an optional reader hold everyone up?** Yes, if the user gives it the policy `block`, and only for as long as it's reading.
- **What's a record?** A line, or with `--null` the bytes up to and including a NUL. Bytes after the last delimiter are one more record.

## Rules that must always hold
1. A lossless reader is sent every byte in order, or is reported as failed.
2. A skipping reader is sent only whole records, in order and once each, and its records sent plus its records skipped equal the records offered.
3. An optional reader that quits or uses up its disk allowance never stops the others, and a skipping reader never holds anyone up.
4. The backlog keeps every byte that a lossless reader still needs, and stays within the memory and the disk that I allowed.
5. A reader that's cut off isn't shown an end of input, so my backup can't take half a stream for the whole.
6. The exit code is 0 only if every essential reader finished.

## Other rules
- Sizes are in powers of 1,024. `--memory` is from 1 byte to 1T, and is reserved at the start, so an amount that the system refuses ends the program with 102 before any reader starts.
- Each reader also has up to 64K on its way to it, and what its pipe holds. A skipping reader's batch runs on to the end of a record. Those bytes don't count as lag, and are never skipped.
- A record that's longer than half of `--memory` may be skipped even for a skipping reader that keeps up, and one that's longer than all of it always is. Lossless readers take records of any length.
- Spilling readers share one copy on disk. It can exceed the largest allowance by a 64th of that plus 64K, since space is freed a file at a time.
- When a write to the disk fails, the reader that's furthest behind is treated as if it had used up its allowance. If a read fails, that reader fails.
- Bytes that a command leaves in its pipe count as missed, and it has failed even if it exits with 0. To see them, fanout holds the pipe open, so it only notices that a command has quit when that exits.
- An optional `block` reader is the exception, since it would hold everyone up meanwhile. It's dropped at the first write after it closes its input, and whatever was in its pipe counts as sent.
- A record counts as sent once all of it has gone. A failed skipping reader may have had the start of one more.
- When no reader is left, fanout stops reading, and exits with 0 if none was essential. The account covers only what was read.
- Each failure is told on standard error as it happens. After a signal, fanout ends by that signal.
- A reader runs in a session of its own, so it can't ask for a password on the terminal. What it leaves running after it exits by itself is left alone.
- Rule 5 has two limits. If fanout is killed outright (SIGKILL, or a second Ctrl-C), its readers are killed too, but may see their input end first. And a producer that dies looks like one that has finished.
