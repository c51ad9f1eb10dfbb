# sh uploader [NAME]
# Doesn't die of SIGTERM, and publishes when its input ends. It leaves files that say how far it got.
trap '' TERM
name=${1:-uploader}
echo $$ >> "$name.pids"
touch "$name.ready"
cat > /dev/null
touch "$name.whole"
echo whole
