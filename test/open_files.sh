#!/bin/sh
# However many files a reader has opened for earlier keys, it answers the next ones, whether they
# come singly or in a flood. The counts run from no shards to more than it may have open.
set -eu
export STET_CORES=4

"$PROGRAM" init crowded --seed 1 --shard-keys 1
seq 200 | awk '{ print "put\t" $1 "\t" $1 }' | "$PROGRAM" apply crowded > /dev/null
seq 40000 > flood
awk '{ print ($1 <= 200 ? "found\t" $1 : "absent") }' flood > expected
mkfifo questions replies

# Asks for the first $1 keys one at a time. Each is in a shard of its own.
ask_singly() {
  for n in $(seq "$1"); do
    echo "$n" >&3
    read -r _ value <&4
    [ "$value" = "$n" ]
  done
}

for count in $(seq 0 70) 200; do
  (ulimit -n 64; exec "$PROGRAM" lookup crowded) < questions > replies &
  reader=$!
  exec 3> questions 4< replies
  for round in 1 2; do
    ask_singly "$count"
    cat flood >&3 &
    head -n 40000 <&4 | cmp - expected || { echo "flood $round failed, after $count keys"; exit 1; }
    wait $!
  done

  exec 3>&- 4<&-
  wait "$reader"
done
