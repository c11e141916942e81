#!/bin/sh
# A million absent keys take seconds at most, however long the table's values are.
set -eu

head -c 10000000 /dev/zero | tr '\0' x > value
"$PROGRAM" init long --seed 1
for n in $(seq 30); do printf 'put\tk%s\t' "$n"; cat value; echo; done | "$PROGRAM" apply long > /dev/null

(seq -f 'no%.0f' 1000000; echo k7) > keys
(yes absent | head -n 1000000; printf 'found\t'; cat value; echo) > expected

# The limit is on the processor's time, so a busy machine doesn't matter.
ulimit -t 20
"$PROGRAM" lookup long < keys | cmp - expected
cat keys | "$PROGRAM" lookup long | cmp - expected
