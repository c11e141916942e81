#!/bin/sh
# A batch takes no more memory than usual, whatever happens to its table, and however many lines
# its keys have.
set -eu
export STET_CORES=4

# Prints $1 lines of about 1 KB, for different keys.
puts() { awk -v n="$1" 'BEGIN { for (i = 0; i < n; i++) printf "put\tk%d\t%01000d\n", i, i }'; }

# Runs the command after $1, which is the exit code that it should have. Prints the most memory that
# it used, in MB.
peak() {
  python3 -c '
import resource, subprocess, sys
code = subprocess.call(sys.argv[2:], stdout=subprocess.DEVNULL)
assert code == int(sys.argv[1]), f"{sys.argv[2:]} exited with {code}"
print(resource.getrusage(resource.RUSAGE_CHILDREN).ru_maxrss // 1024)' "$@"
}

within() { [ "$2" -le "$1" ] || { echo "$3 took $2 MB, and should take at most $1"; exit 1; }; }

# The table goes either before the batch needs temporary files, or after.
puts 400000 > batch
for start in 1000000 100000000; do
  for change in 'ln -sfn green live' 'mv blue moved' 'rm -r blue'; do
    rm -rf blue green moved live
    "$PROGRAM" init blue
    "$PROGRAM" init green
    ln -s blue live
    used=$(
      (head -c $start batch; $change; tail -c +$((start + 1)) batch; [ -e blue ] || "$PROGRAM" init blue) |
        peak 5 "$PROGRAM" apply live
    )
    within 200 "$used" "a batch with \`$change\` after $start bytes"
  done
done

# Prints a log that goes $2 times round $1 keys, and then gives each the value "last".
log() {
  awk -v n="$1" 'BEGIN { for (i = 0; i < 1000000; i++) printf "put\tk%d\t%045d\n", i % n, i }' > turn
  for _ in $(seq $(($1 * $2 / 1000000))); do cat turn; done
  seq -f 'put	k%.0f	last' 0 $(($1 - 1))
}

# Applies such a log to the table `logged`, with any other arguments as options.
apply_log() {
  used=$(log "$1" "$2" | peak 0 "$PROGRAM" apply logged ${3-})
  within 200 "$used" "a log of $2 lines for each of $1 keys ${3-}"
  "$PROGRAM" dump logged | grep -c 'last$' | grep -qx "$1"
}

# The second is four times as long, and goes to a table that has those keys and others.
"$PROGRAM" init logged
apply_log 100000 200
puts 200000 | "$PROGRAM" apply logged > /dev/null
apply_log 100000 800
apply_log 10 1000000 --replace
