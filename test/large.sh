#!/bin/sh
# Sends about 350 MB through all three policies at once, and watches the disk that the backlog takes.
. "$(dirname "$0")/helpers.sh"
time_limit=120

stream() { seq 40000000; }

# Prints the total size of the unnamed files that the program has open in the spill folder.
disk_in_use() {
  find "/proc/$(cat fanout.pid)/fd" -lname '*/spill/*' -exec stat -Lc %s {} + \
    | awk '{ n += $1 } END { print n + 0 }'
}

is_disk_free() { [ "$(disk_in_use 2> /dev/null)" = 0 ]; }

mkdir spill
stream | cksum > expected

# The input stays open until the test has looked, and the two indexers wait to be told to start.
(stream; touch written; wait_for finish) | fanout -m 1M -d spill \
  -e backup block 'cksum > backup' \
  -e first spill=340M 'until [ -e go ]; do sleep 0.1; done; cksum > first' \
  -o second spill=340M 'until [ -e go ]; do sleep 0.1; done; cksum > second' \
  -o preview skip=64K "awk '\$0 <= last { exit 1 } { last = \$0 } END { print NR }' > preview" 2> err &
trap 'touch go finish; wait' EXIT

wait_for written

# The two indexers share one copy, and it's trimmed to nothing once they have caught up.
used=$(disk_in_use)
[ "$used" -gt 340000000 ]
[ "$used" -lt 350000000 ]
touch go
within 60 is_disk_free

touch finish
wait $!
for reader in backup first second; do cmp expected "$reader"; done
[ "$(tr -d , < err | awk '$1 == "preview" { print $4, $4 + $5, $8 }')" \
  = "$(cat preview) 40000000 complete" ]
