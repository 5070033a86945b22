#!/bin/sh
# Counts the passes that the built program, $PROGRAM, makes, and fails if a change has cost more than
# 5%. If a change saves passes, lower the numbers here. With the argument `huge`, it checks a volume
# of 50 million files instead, which takes 3.4 GB of disk.
set -eu

status=0

# Takes a volume, an allowance, and the passes on 1, 2, 4 and 8 cores. Each is written as those over
# the windows + those for paths.
expect_passes() {
  volume=$1 allowance=$2
  shift 2
  for cores in 1 2 4 8; do
    STET_CORES=$cores "$PROGRAM" check "$volume" --memory "$allowance" > /dev/null 2> err ||
      [ $? = 1 ]
    grep '^passes made' err > made
    read -r _ _ blocks _ _ files _ _ paths _ < made
    made="$((blocks + files))+$paths"
    if [ $((100 * (blocks + files))) -gt $((105 * ${1%+*})) ] ||
      [ $((100 * paths)) -gt $((105 * ${1#*+})) ]; then
      echo "$volume in $allowance on $cores cores took $made passes, where it used to take $1"
      status=1
    fi

    shift
  done
}

if [ "${1:-}" = huge ]; then
  "$PROGRAM" simulate huge.vol --files 50000000 --faults 1000
  expect_passes huge.vol 1M 114+2 130+2 159+2 169+2
else
  "$PROGRAM" simulate small.vol --files 200000 --faults 100
  expect_passes small.vol 16K 72+3 72+3 72+3 72+3

  "$PROGRAM" simulate large.vol --files 5000000 --faults 2000
  expect_passes large.vol 128K 111+4 158+4 158+4 158+4
  expect_passes large.vol 384K 31+3 34+3 37+3 45+3
  expect_passes large.vol 1M 10+2 11+2 11+2 12+2
  expect_passes large.vol 4M 3+2 3+2 3+2 3+2

  "$PROGRAM" simulate damaged.vol --files 500000 --faults 50000
  expect_passes damaged.vol 384K 4+13 4+23 4+24 4+27
  expect_passes damaged.vol 1M 2+4 2+5 2+5 2+5
fi

rm ./*.vol
exit $status
