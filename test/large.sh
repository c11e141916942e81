#!/bin/sh
# Runs the built program on a million keys, the largest shard and a very long record.
set -eu
. "$(dirname "$0")/batches.sh"

fail() { echo "$1"; exit 1; }

# Prints what a lookup should answer for the keys that `puts` stores, given the same arguments.
found() { seq "$1" "$2" | awk -v day="$3" '{ print "found\t" day "-" $1 }'; }

keys() { seq "$1" "$2" | sed 's/^/key-/'; }

"$PROGRAM" init big --seed 1
puts 1 1000000 monday | "$PROGRAM" apply big > /dev/null
(found 1 1000000 monday; yes absent | head -n 1000000) > expected
keys 1 2000000 | "$PROGRAM" lookup big | cmp - expected

# One change rebuilds one shard.
puts 1 1 tuesday | "$PROGRAM" apply big | grep -qx 'shards: 63 kept, 1 retired, 1 built'

# A reader keeps its edition while every shard is replaced and split.
mkfifo questions answers
"$PROGRAM" lookup big < questions > answers &
exec 3> questions 4< answers
echo key-1 >&3
read -r answer <&4
[ "$answer" = "$(found 1 1 tuesday)" ] || fail "the reader's first answer was $answer"

puts 1 1200000 wednesday | "$PROGRAM" apply big | grep -qx 'shards: 0 kept, 64 retired, 128 built'
keys 2 1000000 >&3 &
exec 3>&-
found 2 1000000 monday > expected
cmp - expected <&4
wait

# That edition had a manifest, 64 shards and a patch.
"$PROGRAM" clean big | grep -qx 'removed 66 files'
"$PROGRAM" verify big > /dev/null
puts 1 1200000 wednesday | LC_ALL=C sort > expected
"$PROGRAM" dump big | LC_ALL=C sort | cmp - expected

# A batch that waits in temporary files gives the same table from a file as from a pipe.
(puts 1 600000 monday; puts 300001 900000 tuesday; dels 1 1000) > batch
"$PROGRAM" init filed --seed 1
"$PROGRAM" init piped --seed 1
"$PROGRAM" apply filed batch | grep -qx 'keys: 899000 added, 0 replaced, 0 deleted'
cat batch | "$PROGRAM" apply piped > /dev/null
diff -r filed piped
(yes absent | head -n 1000; found 1001 300000 monday; found 300001 900000 tuesday) > expected
keys 1 900000 > asked
"$PROGRAM" lookup filed < asked | cmp - expected

# A frame around it changes nothing, and without its end the whole batch is refused.
"$PROGRAM" init framed --seed 1
(echo begin; cat batch) > unended
"$PROGRAM" apply framed unended 2>&1 | grep -q 'line 1201002: .* cut short'
cat unended | "$PROGRAM" apply framed 2>&1 | grep -q 'line 1201002: .* cut short'
(cat unended; echo end) | "$PROGRAM" apply framed > /dev/null
diff -r filed framed

# A framed dump copies a table. One that stops at its last shard changes nothing, framed or not.
"$PROGRAM" init copied --seed 1
last=$(ls framed/shard-* | tail -n 1)
echo junk > "$last"
for option in --framed ''; do
  "$PROGRAM" dump framed $option 2> /dev/null | "$PROGRAM" apply copied 2>&1 | grep -q '^sealed: line '
done
"$PROGRAM" dump filed --framed | "$PROGRAM" apply copied > /dev/null
diff -r filed copied

# A shard of the largest size needs no split.
"$PROGRAM" init full --shard-keys 32768
puts 1 32768 monday | "$PROGRAM" apply full --no-split | grep -qx 'shards: 0 kept, 0 retired, 1 built'
"$PROGRAM" verify full > /dev/null

# A record may be larger than a shard is meant to be.
(head -c 50000000 /dev/zero | tr '\0' x; echo) > expected
(printf 'put\tlong\t'; cat expected) | "$PROGRAM" apply full > /dev/null
"$PROGRAM" get full long | cmp - expected
"$PROGRAM" verify full > /dev/null
