#!/bin/sh
# Follows real files with the built program, $PROGRAM. It runs in an empty folder.
set -eu

# wait_for TEST...: waits up to twenty seconds for the test to pass.
wait_for() {
  for _ in $(seq 400); do
    if "$@"; then return; fi
    sleep 0.05
  done
  echo "still not true: $*"
  cat out
  exit 1
}

has_printed() { [ "$(cut -f2 out | tr '\n' ' ')" = "$* " ]; }

mkdir logs
echo one > logs/a.log
"$PROGRAM" logs --interval 20ms > out &
follower=$!
trap 'kill -KILL $follower 2> /dev/null || true' EXIT
wait_for has_printed one

# Two rotations happen while the follower isn't looking.
kill -STOP $follower
echo two >> logs/a.log
mv logs/a.log logs/a.log.1
echo three > logs/a.log
mv logs/a.log.1 logs/a.log.2
mv logs/a.log logs/a.log.1
echo four > logs/a.log
kill -CONT $follower
wait_for has_printed one two three four

# On ext4 the new file gets the old one's inode, and here it has the same bytes too.
kill -STOP $follower
rm logs/a.log
echo four > logs/a.log
kill -CONT $follower
wait_for has_printed one two three four four

kill -TERM $follower
status=0
wait $follower || status=$?
test $status = 143
