# sh dawdler SECONDS
# Passes on the first line, and the rest after so long.
read -r line
echo "$line"
sleep "$1"
cat
