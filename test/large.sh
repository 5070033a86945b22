#!/bin/sh
# Checks large volumes with the built program, $PROGRAM, under allowances that are far below what a
# counter for each file would take, and compares the program's memory with each allowance.
set -eu

fail() {
  echo "$1"
  exit 1
}

# Checks a volume under an allowance in KB, and leaves its peak memory in KB in $peak. It passes on
# $options.
check() {
  code=0
  /usr/bin/time -q -f %M -o peak "$PROGRAM" check "$1" --memory "$2K" $options > out 2> err ||
    code=$?
  [ "$code" = 1 ] || fail "$1 in $2K: expected exit code 1, but got $code: $(cat err)"
  peak=$(cat peak)
}

# The same, but $peak is the most that its heaps and stacks were seen to have. The kernel's own peak
# includes code, and is only right to within 128K for each CPU. This count is right to the page.
watch_check() {
  "$PROGRAM" check "$1" --memory "$2K" $options > out 2> err &
  pid=$! peak=0 code=0
  while kill -0 "$pid" 2> /dev/null; do
    now=$(grep '^Anonymous:' "/proc/$pid/smaps_rollup" 2> /dev/null) || continue
    now=${now#Anonymous:}
    now=$((${now%kB}))
    if [ "$now" -gt "$peak" ]; then peak=$now; fi
  done

  wait "$pid" || code=$?
  [ "$code" = 1 ] || fail "$1 in $2K: expected exit code 1, but got $code: $(cat err)"
}

if [ ! -x /usr/bin/time ] || [ ! -r /proc/self/smaps_rollup ]; then
  echo "GNU time and Linux's /proc are needed to measure memory" > "$SKIP_FILE"
  exit 0
fi

export STET_CORES=1
options=

# What the program takes for its code and stack varies a little from run to run.
"$PROGRAM" simulate small.vol --files 100 --faults 5
check small.vol 1
overhead=$((peak + 512))

# Makes a volume, and leaves what a check with plenty of memory prints in $1.expected.
simulate() {
  "$PROGRAM" simulate "$1" --files "$2" --faults "$3"
  check "$1" 1000000
  [ "$(tail -n 1 out | tr -d ,)" = "$3 faults" ] ||
    fail "$3 were planted, but it says $(tail -n 1 out)"
  grep -q "1 for blocks, 1 for files, 2 for paths" err || fail "too many passes: $(cat err)"
  mv out "$1.expected"
}

# In the first the tables take most of the memory. The second fills the queue of faults.
simulate large.vol 5000000 2000
simulate damaged.vol 500000 50000

for volume in large.vol damaged.vol; do
  for allowance in 256 1024 4096; do
    check "$volume" "$allowance"
    cmp "$volume.expected" out
    [ "$peak" -le $((allowance + overhead)) ] ||
      fail "$volume took ${peak}K on one core when allowed ${allowance}K"
  done
done

# A report that's saved isn't kept in memory. Saving runs more code, so that's measured again.
options="--report saved"
check small.vol 1
overhead=$((peak + 512))
check damaged.vol 256
cmp damaged.vol.expected saved
[ "$peak" -le $((256 + overhead)) ] || fail "saving a report took ${peak}K when allowed 256K"
options=

# The runtime has a stack and a heap for each core. An allowance of 384K is enough for eight.
check_on_each_crew() {
  for cores in 1 2 4 8; do
    export STET_CORES=$cores
    overhead=$((cores == 1 ? 384 : 768 + 256 * cores))
    for volume in "$@"; do
      for allowance in 384 1024 4096; do
        watch_check "$volume" "$allowance"
        cmp "$volume.expected" out
        [ "$peak" -le $((allowance + overhead)) ] ||
          fail "$volume took ${peak}K on $cores cores when allowed ${allowance}K"
      done
    done
  done
}

check_on_each_crew large.vol damaged.vol

options=--tree
"$PROGRAM" simulate tree.vol --files 2000000 --faults 2000 --tree-faults 20000
check tree.vol 1000000
[ "$(tail -n 1 out)" = "22,000 faults" ] || fail "22,000 were planted, but it says $(tail -n 1 out)"
mv out tree.vol.expected
check_on_each_crew tree.vol

rm large.vol damaged.vol tree.vol
