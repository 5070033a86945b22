#!/bin/sh
# Saves a report of some 20 MB with the built program, $PROGRAM, and cuts it short in several ways.
set -eu

fail() {
  echo "$1"
  exit 1
}

# Runs a command, which has to end with the exit code $1.
ends_with() {
  expected=$1 code=0
  shift
  "$@" > out 2> err || code=$?
  [ "$code" = "$expected" ] || fail "$*: expected exit code $expected, but got $code: $(cat err)"
}

# The earlier report is still there, and no counts were printed.
expect_earlier() {
  cmp earlier reports/last.txt
  [ ! -s out ] || fail "$1, but it printed $(cat out)"
}

expect_no_other_file() {
  [ "$(ls -A reports)" = last.txt ] || fail "$1, and left $(ls -A reports)"
}

# Starts a slow check as $pid, and stops it once it has written part of its report. $1 may be a
# pattern for its hidden file's name.
pause_partway() {
  "$PROGRAM" check a.vol --tree --memory 64K --report reports/last.txt > out 2> err &
  pid=$!
  until [ -n "$(find reports -type f -name "${1:-.*~}" -size +0)" ]; do
    kill -0 "$pid" || fail "the check ended before it could be paused: $(cat err)"
  done

  kill -STOP "$pid"
}

# Resumes the check, which has to end with the exit code $1.
resume() {
  kill -CONT "$pid"
  code=0
  wait "$pid" || code=$?
  [ "$code" = "$1" ] || fail "$2, but the exit code was $code: $(cat err)"
}

mkdir reports
"$PROGRAM" simulate a.vol --files 500000 --faults 150000 --tree-faults 50000
ends_with 1 "$PROGRAM" check a.vol --tree
mv out printed
for allowance in 1M 64M; do
  ends_with 1 "$PROGRAM" check a.vol --tree --memory "$allowance" --report reports/last.txt
  cmp printed reports/last.txt
  tail -n 2 printed | cmp - out
  expect_no_other_file "it saved the report"
  rm reports/last.txt
done

echo "0 faults" | tee earlier > reports/last.txt

(ulimit -f 1000 && ends_with 3 "$PROGRAM" check a.vol --report reports/last.txt)
grep -q "can't save the report to \"reports/last.txt\": it's too large" err || fail "$(cat err)"
expect_earlier "the report was too large"
expect_no_other_file "the report was too large"

pause_partway
kill -KILL "$pid"
wait "$pid" 2> /dev/null || true
expect_earlier "it was killed"

# The next check removes what the killed one left, even if it's refused.
head -c 56 a.vol > damaged.vol
truncate -r a.vol damaged.vol
ends_with 3 "$PROGRAM" check damaged.vol --report reports/last.txt
expect_earlier "the volume was damaged"
expect_no_other_file "the volume was damaged"

# So it does if the killed one began while another was running.
pause_partway
first=$pid
pause_partway '*-2.saving~'
kill -KILL "$pid"
wait "$pid" 2> /dev/null || true
pid=$first
resume 1 "a later check was killed"
ends_with 1 "$PROGRAM" check a.vol --report reports/last.txt
expect_no_other_file "a later check was killed"
cp earlier reports/last.txt

pause_partway
touch -t 200001010000 a.vol
resume 3 "the volume changed"
tail -n 1 err | grep -q '^volcheck: "a.vol": .*changed' || fail "$(cat err)"
expect_earlier "the volume changed"
expect_no_other_file "the volume changed"

"$PROGRAM" simulate other.vol --files 100 --faults 5
cp a.vol copy.vol
pause_partway
mv other.vol a.vol
resume 3 "the volume was replaced"
tail -n 1 err | grep -q '^volcheck: "a.vol": .*changed' || fail "$(cat err)"
expect_earlier "the volume was replaced"
expect_no_other_file "the volume was replaced"

cp copy.vol a.vol
pause_partway
mv a.vol reports/last.txt
resume 3 "the volume was moved to the report's place"
cmp copy.vol reports/last.txt
mv reports/last.txt a.vol
cp earlier reports/last.txt

# A pipe's reader could be left with part of a report.
mkfifo pipe
ends_with 3 "$PROGRAM" check a.vol --report pipe

rm ./*.vol
