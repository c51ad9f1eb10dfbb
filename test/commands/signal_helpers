# sh signal_helpers SIGNAL $PPID
# Run by a reader, this signals each of fanout's helper shells, and lists them in the file helpers.
fanout=$(cut -d ' ' -f 4 "/proc/$2/stat")
for pid in $(cat /proc/"$fanout"/task/*/children); do
  if [ "$(cat "/proc/$pid/comm")" = sh ]; then kill -s "$1" "$pid"; echo "$pid" >> helpers; fi
done
