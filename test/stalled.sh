#!/bin/sh
# While nobody reads the stream, the follower still surveys the folder and takes hold of new files.
set -eu

wait_for() {
  for _ in $(seq 400); do
    if "$@"; then return; fi
    sleep 0.05
  done
  echo "still not true: $*"
  cat account.tsv err
  exit 1
}

# has_account LOG COLUMN VALUE
has_account() {
  awk -v name="$1" -v column="$2" -v value="$3" '
    NR == 1 { for (i = 1; i <= NF; i++) index_of[$i] = i }
    $1 == name && $index_of[column] == value { found = 1 }
    END { exit !found }' account.tsv
}

mkdir logs
seq 100000 > logs/a.log
mkfifo pipe
"$PROGRAM" logs --interval 20ms --account account.tsv > pipe 2> err &
follower=$!
trap 'kill -KILL $follower 2> /dev/null || true' EXIT
exec 3< pipe
wait_for test -e account.tsv
wait_for has_account a held_files 1

# Each of these files is made and deleted while the pipe is full.
for generation in 2 3 4; do
  rm logs/a.log
  seq $((generation * 100000 - 99999)) $((generation * 100000)) > logs/a.log
  wait_for has_account a held_files $generation
done
rm logs/a.log

# A stop reads the deleted files before it lets them go.
kill -TERM $follower
cut -f2 <&3 > out
seq 400000 | cmp - out
has_account a lost_bytes 0
