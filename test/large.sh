#!/bin/sh
# Runs the built program on a million keys, the largest shard and a very long record.
set -eu

fail() { echo "$1"; exit 1; }

# Prints a batch that gives the keys from $1 to $2 a value that starts with $3.
puts() { seq "$1" "$2" | awk -v day="$3" '{ print "put\tkey-" $1 "\t" day "-" $1 }'; }

# Prints what a lookup of those keys should answer.
found() { seq "$1" "$2" | awk -v day="$3" '{ print "found\t" day "-" $1 }'; }

keys() { seq "$1" "$2" | sed 's/^/key-/'; }

"$PROGRAM" init big --seed 1
puts 1 1000000 monday | "$PROGRAM" apply big > /dev/null
(found 1 1000000 monday; yes absent | head -n 1000000) > expected
keys 1 2000000 | "$PROGRAM" lookup big | cmp - expected

# One change rebuilds one shard.
puts 1 1 tuesday | "$PROGRAM" apply big | grep -qx 'shards: 63 kept, 1 retired, 1 built'

# A reader keeps its edition while every shard is replaced and split.
mkfifo questions answers
"$PROGRAM" lookup big < questions > answers &
exec 3> questions 4< answers
echo key-1 >&3
read -r answer <&4
[ "$answer" = "$(found 1 1 tuesday)" ] || fail "the reader's first answer was $answer"

puts 1 1200000 wednesday | "$PROGRAM" apply big | grep -qx 'shards: 0 kept, 64 retired, 128 built'
keys 2 1000000 >&3 &
exec 3>&-
found 2 1000000 monday > expected
cmp - expected <&4
wait

"$PROGRAM" clean big | grep -qx 'removed 65 files'
"$PROGRAM" verify big > /dev/null
puts 1 1200000 wednesday | LC_ALL=C sort > expected
"$PROGRAM" dump big | LC_ALL=C sort | cmp - expected

# A shard of the largest size needs no split.
"$PROGRAM" init full --shard-keys 32768
puts 1 32768 monday | "$PROGRAM" apply full --no-split | grep -qx 'shards: 0 kept, 0 retired, 1 built'
"$PROGRAM" verify full > /dev/null

# A record may be larger than a shard is meant to be.
(head -c 50000000 /dev/zero | tr '\0' x; echo) > expected
(printf 'put\tlong\t'; cat expected) | "$PROGRAM" apply full > /dev/null
"$PROGRAM" get full long | cmp - expected
"$PROGRAM" verify full > /dev/null
