# Publishes when its input ends. On SIGTERM it tidies up instead, for longer than a restart's delay.
trap 'sleep 2; echo tidied; exit 0' TERM
cat > /dev/null
echo whole
