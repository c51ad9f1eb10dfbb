# Notes

## Open questions about the spec
- **What if an essential reader uses up its disk allowance?** The spec only says what an optional one mustn't do. Here the essential one holds the input up until it has caught up a little, since that loses nothing.
- **What becomes of the others when an essential reader fails?** If there's input still to read, the run stops and they're cut off. If the input has ended, they finish.
- **May an optional reader hold everyone up?** Yes, if the user gives it the policy `block`, and only for as long as it's reading.
- **What's a record?** A line, or with `--null` the bytes up to and including a NUL. Bytes after the last delimiter are one more record.

## Rules that must always hold
1. A lossless reader is sent every byte in order, or is reported as failed.
2. A skipping reader is sent only whole records, in order and once each, and its records sent plus its records skipped equal the records offered.
3. An optional reader that quits or uses up its disk allowance never stops the others, and a skipping reader never holds anyone up.
4. The backlog keeps every byte that a lossless reader still needs, and stays within the memory and the disk that I allowed.
5. A reader that's cut off isn't shown an end of input, so my backup can't take half a stream for the whole.
6. The exit code is 0 only if every essential reader finished.
