#!/bin/sh
# A report that would destroy something, or has nowhere to go, is refused before the run starts.
. "$(dirname "$0")/helpers.sh"

fail() {
  echo "$*: got exit code $code: $(cat log err)"
  exit 1
}

# The program's limits don't let a link lead out of $TMPDIR.
export TMPDIR="$PWD/spill"

seq 3 > in
touch err

echo earlier > log
code=0
"$PROGRAM" --report log -e a block cat < in >> log 2> err || code=$?
[ "$code" = 2 ] && [ "$(cat log)" = earlier ] && grep -q ' log ' err || fail 'the log'

code=0
"$PROGRAM" --report missing/r.json -e a block cat < in > log 2> err || code=$?
[ "$code" = 2 ] && [ ! -s log ] && grep -q missing/r.json err || fail 'a missing folder'

# The report never takes the place of the input, by whatever name.
cp in a
ln -s a to_input
for name in a ./a to_input; do
  expect_exit 2 --report "$name" -e backup block 'cat > /dev/null' < a
  expect_account 'would overwrite the input'
  cmp in a
done
expect_exit 0 --report a -e backup block 'cat > /dev/null' < in
expect_exit 0 --report /dev/null -e backup block cat < /dev/null

# try NAME REDIRECTIONS
# Whatever the report is called and wherever the output goes, the log loses nothing. The run either
# touches nothing and names the file, or all of its output is kept.
try() {
  rm -f log hard_link started err
  echo earlier > log
  ln log hard_link
  code=0
  {
    eval '"$PROGRAM" --report "$1" -e a block "touch started; cat; echo noise >&2"' "$2" || code=$?
    cat > unread
  } < in >> err 2>&1

  [ "$(head -n 1 log)" = earlier ] || fail "$* lost the log"
  if [ "$code" = 2 ]; then
    [ ! -e started ] && cmp -s in unread && cat log err | grep -qF "$1" || fail "$* began"
  else
    [ "$(cat log err | grep -cx -e '[123]' -e noise)" = 4 ] || fail "$* lost output"
  fi
}

mkdir folder
ln -s . here
ln -s log link
ln -s /dev/stdout to_output
ln -s folder/new to_new
ln -s missing/r.json dangling
for redirections in '>> log' '2>> log' '>> log 2>&1'; do
  for name in log ./log "$PWD/log" folder/../log here/log hard_link \
    missing/r.json folder/missing/r.json missing/../r.json in/r.json /dev/missing/r.json dangling; do
    try "$name" "$redirections"
    [ "$code" = 2 ] || fail "$name $redirections"
  done

  # A link to a standard stream's file is written as that stream is, so it replaces nothing.
  for name in /dev/stdout /dev/stderr /dev/fd/1 /dev/fd/2 to_output link folder/log to_new; do
    try "$name" "$redirections"
    case $name in folder/log | to_new) saved=$name ;; *) saved='log err' ;; esac
    [ "$code" = 0 ] && grep -q '^{"offered"' $saved || fail "$name $redirections"
  done

  try /dev/null "$redirections"
  [ "$code" = 0 ] || fail "/dev/null $redirections"
done

# A file that's there already is replaced, whatever the streams are, and nothing more is said.
rm hard_link
for redirections in '> /dev/null' '>&-' '| cat'; do
  echo earlier > log
  eval '"$PROGRAM" --report log -e a block "cat > /dev/null" < in 2> err' "$redirections"
  grep -q '^{"offered"' log && [ "$(wc -l < err)" = 3 ] || fail "log $redirections"
done

"$PROGRAM" --report /dev/null -e a block cat < in > /dev/null 2>&1

# On standard output, the report is all that fanout itself prints.
printf 'one\ntwo' | expect_exit 0 --report /dev/stdout -e backup block 'cat > /dev/null' \
  -o index spill=1M 'cat > /dev/null; exit 5' -d . > out
counts='"sent":{"bytes":7,"records":2},"missed":{"bytes":0,"records":0}'
printf '%s%s%s%s\n' '{"offered":{"bytes":7,"records":2},"input_ended":true,"readers":[' \
  '{"name":"backup","essential":true,"policy":"block","status":"complete","exit_code":0,'"$counts}," \
  '{"name":"index","essential":false,"policy":"spill","status":"failed",' \
  '"reason":"ended with an error","exit_code":5,'"$counts}]}" | cmp - out

# Any other trouble is still found at the end.
code=0
"$PROGRAM" --report folder/r.json -e a block 'cat; rm -r folder' < in > log 2> err || code=$?
[ "$code" = 3 ] && cmp -s in log && grep -q complete err && grep -q "wasn't saved" err \
  || fail 'a folder that goes'
