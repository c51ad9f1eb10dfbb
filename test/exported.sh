#!/bin/sh
# What's exported for a shell reaches the readers' commands, and none of fanout's own helpers.
. "$(dirname "$0")/helpers.sh"

command -v cc > /dev/null || { echo 'there is no C compiler' > "$SKIP_FILE"; exit 0; }

# This has each /bin/sh run as bash, as on Fedora or Arch.
cat > as_bash.c <<'END'
#include <string.h>
#include <sys/auxv.h>
#include <unistd.h>

__attribute__((constructor)) static void as_bash(int count, char **words) {
  if (!strcmp((char *)getauxval(AT_EXECFN), "/bin/sh")) execv(BASH, words);
}
END
cc -shared -fPIC -DBASH="\"$(command -v bash)\"" -o as_bash.so as_bash.c
library=$PWD/as_bash.so

# with SETTING ARGUMENTS...
with() {
  setting=$1
  shift
  timeout "$time_limit" env LD_PRELOAD="$library" "$setting" "$PROGRAM" "$@" > out 2> err
}

has_no_hole() {
  (seq 10; sleep 3; seq 11 100000) | with "$1" -o p block 'cat > got && echo published'
  seq 100000 | cmp - got
  expect_account 'p .* complete'
}

# The uploader is still there to be killed, long after gzip has died.
shows_no_end() {
  echo one | with "$1" --drain 1s -o p block '(cat; sleep 60) | gzip | sh uploader'
  [ -e uploader.ready ]
  [ ! -e uploader.whole ]
  expect_account 'p .* ran out of time to drain'
}

reaches_the_reader() {
  with "$1" -o p block 'echo "$TMOUT ${BASH_VERSION:+bash}"; cat' < /dev/null
  [ "$(cat out)" = '1 bash' ]
}

start has_no_hole TMOUT=1
start shows_no_end TMOUT=1
start reaches_the_reader TMOUT=1
finish
