#!/bin/sh
# Follows real files with the built program, $PROGRAM. It runs in an empty folder.
set -eu

# wait_for TEST...: waits up to twenty seconds for the test to pass.
wait_for() {
  for _ in $(seq 400); do
    if "$@"; then return; fi
    sleep 0.05
  done
  echo "still not true: $*"
  cat out
  exit 1
}

has_printed() { [ "$(cut -f2 out | tr '\n' ' ')" = "$* " ]; }

is_holding() { ls -l /proc/$follower/fd | grep -q "/logs/$1\$"; }

mkdir logs
echo one > logs/a.log
"$PROGRAM" logs --interval 20ms --max-open 32 > out &
follower=$!
trap 'kill -KILL $follower 2> /dev/null || true' EXIT
wait_for has_printed one

# Two rotations happen while the follower isn't looking.
kill -STOP $follower
echo two >> logs/a.log
mv logs/a.log logs/a.log.1
echo three > logs/a.log
mv logs/a.log.1 logs/a.log.2
mv logs/a.log logs/a.log.1
echo four > logs/a.log
kill -CONT $follower
wait_for has_printed one two three four

# A held file is read to its end after it's deleted.
wait_for is_holding a.log
kill -STOP $follower
echo five >> logs/a.log
rm logs/a.log
echo six > logs/a.log
kill -CONT $follower
wait_for has_printed one two three four five six

kill -TERM $follower
status=0
wait $follower || status=$?
test $status = 143

# With no handle to spare, nothing keeps a deleted file's inode from being reused.
# Now and then the count is two more, depending on how the runtime's threads start. That refuses the
# lowest limit before anything is done, so such a run is tried again.
least=$(for _ in $(seq 30); do "$PROGRAM" logs --max-open 1 2>&1 || true; done |
  sed 's/.*it takes \([0-9]*\) to run.*/\1/' | sort -n | head -1)

run_once_with_no_spare() {
  for _ in $(seq 20); do
    if "$PROGRAM" "$@" --once --max-open "$least" 2> err; then return; fi
    grep -q 'too low' err
  done
  exit 1
}

has_begun() { [ -s out ] || grep -q 'too low' err; }

rm logs/*
echo ping > logs/a.log
for _ in $(seq 20); do
  : > out
  : > err
  "$PROGRAM" logs --interval 20ms --max-open "$least" --account account.tsv > out 2> err &
  follower=$!
  wait_for has_begun
  if [ -s out ]; then break; fi
done
wait_for has_printed ping

# On ext4 the new file gets the old one's inode, and here it has the same bytes too.
kill -STOP $follower
rm logs/a.log
echo ping > logs/a.log
kill -CONT $follower
wait_for has_printed ping ping

# A later run finds its place in a file that was rotated while nothing was following it.
mkdir resumed
echo one > resumed/a.log
run_once_with_no_spare resumed --state state > out2
echo two >> resumed/a.log
mv resumed/a.log resumed/a.log-20270109
echo three > resumed/a.log
run_once_with_no_spare resumed --state state | cat >> out2
printf 'a\tone\na\ttwo\na\tthree\n' | cmp - out2

# The stream can't be sent to one of the logs.
if "$PROGRAM" resumed --once > resumed/all.log 2> err; then exit 1; fi
grep -q 'one of the logs' err
"$PROGRAM" resumed --once > resumed/all.txt

# Nor can the account, even by way of a link.
ln -s resumed/a.log link.tsv
if "$PROGRAM" resumed --once --account link.tsv 2> err; then exit 1; fi
grep -q 'one of the logs' err
echo three | cmp - resumed/a.log

# A log's name may be too long to be given a number.
mkdir long
label=$(printf '%0251d' 0)
echo one > "long/$label.log"
"$PROGRAM" long --once > out2
printf '%s\tone\n' "$label" | cmp - out2
