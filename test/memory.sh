#!/bin/sh
# A batch takes no more memory than usual, whatever happens to its table.
set -eu
export STET_CORES=4

# Prints $1 lines of about 1 KB, for different keys.
puts() { awk -v n="$1" 'BEGIN { for (i = 0; i < n; i++) printf "put\tk%d\t%01000d\n", i, i }'; }

# Runs the command after $1, which is the exit code that it should have. Prints the most memory that
# it used, in MB.
peak() {
  python3 -c '
import resource, subprocess, sys
code = subprocess.call(sys.argv[2:], stdout=subprocess.DEVNULL)
assert code == int(sys.argv[1]), f"{sys.argv[2:]} exited with {code}"
print(resource.getrusage(resource.RUSAGE_CHILDREN).ru_maxrss // 1024)' "$@"
}

within() { [ "$2" -le "$1" ] || { echo "$3 took $2 MB, and should take at most $1"; exit 1; }; }

# The table goes either before the batch needs temporary files, or after.
puts 400000 > batch
for start in 1000000 100000000; do
  for change in 'ln -sfn green live' 'mv blue moved' 'rm -r blue'; do
    rm -rf blue green moved live
    "$PROGRAM" init blue
    "$PROGRAM" init green
    ln -s blue live
    used=$(
      (head -c $start batch; $change; tail -c +$((start + 1)) batch; [ -e blue ] || "$PROGRAM" init blue) |
        peak 5 "$PROGRAM" apply live
    )
    within 200 "$used" "a batch with \`$change\` after $start bytes"
  done
done
