#!/bin/sh
# Checks a volume of five million files with the built program, $PROGRAM, under allowances that are
# far below what a counter for each file would take. Then it compares the program's peak memory
# with each allowance.
set -eu

fail() {
  echo "$1"
  exit 1
}

# Checks a volume under an allowance in KB, and leaves its peak memory in KB in $peak.
check() {
  code=0
  /usr/bin/time -q -f %M -o peak "$PROGRAM" check "$1" --memory "$2K" > out 2> err || code=$?
  [ "$code" = 1 ] || fail "$1 in $2K: expected exit code 1, but got $code: $(cat err)"
  peak=$(cat peak)
}

if [ ! -x /usr/bin/time ]; then
  echo "GNU time is needed to measure memory" > "$SKIP_FILE"
  exit 0
fi

export STET_CORES=1

# What the program takes for its code and stack varies a little from run to run.
"$PROGRAM" simulate small.vol --files 100 --faults 5
check small.vol 1
overhead=$((peak + 512))

"$PROGRAM" simulate large.vol --files 5000000 --faults 2000
check large.vol 1000000
[ "$(tail -n 1 out)" = "2,000 faults" ] || fail "2,000 were planted, but it says $(tail -n 1 out)"
grep -q "1 for blocks, 1 for files, 2 for paths" err || fail "too many passes: $(cat err)"
mv out expected

check_allowances() {
  for allowance in 256 1024 4096; do
    check large.vol "$allowance"
    cmp expected out
    [ "$peak" -le $((allowance + overhead)) ] ||
      fail "it took ${peak}K on $STET_CORES cores when allowed ${allowance}K"
  done
}

check_allowances

# Each further core has a thread, with its own stack and heap. This allowance is enough for four.
export STET_CORES=4
"$PROGRAM" simulate medium.vol --files 200000 --faults 100
check medium.vol 192
overhead=$((peak - 192 + 512))
check_allowances

rm large.vol medium.vol
