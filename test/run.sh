#!/bin/sh
# Tests the output and exit codes of the built program, $PROGRAM. It runs in an empty folder.
set -eu

# Runs a command, and checks its exit code and what it prints. The text may use \t and \n.
expect() {
  expected_code=$1
  printf "$2" > expected
  shift 2
  code=0
  "$PROGRAM" "$@" > out 2> err || code=$?
  if [ "$code" != "$expected_code" ]; then
    echo "$*: expected exit code $expected_code, but got $code: $(cat err)"
    exit 1
  fi
  diff expected out
}

expect 2 '' stat airports
expect 0 '' init airports
expect 0 'edition 0\nkeys 0\nshards 0\n' stat airports

printf 'put\tLHR\tHeathrow\nput\tTXL\tTegel\ndel\tTXL\n' > monday
"$PROGRAM" apply airports monday > /dev/null
expect 0 'edition 1 is unchanged\n' apply airports < monday
expect 0 'put\tLHR\tHeathrow\n' dump airports
expect 0 'Heathrow\n' get airports LHR
expect 1 '' get airports TXL

# A batch may be a named pipe, and one that's cut short is refused.
mkfifo pipe
cat monday > pipe &
expect 0 'edition 1 is unchanged\n' apply airports pipe
printf 'put\tBER\tBranden' > pipe &
expect 2 '' apply airports pipe
wait

# Keys and values needn't be UTF-8.
printf 'put\t\377\t\376\n' | "$PROGRAM" apply airports > /dev/null
expect 0 '\376\n' get airports "$(printf '\377')"

# A builder and a reader cope with more shards than they may have open files.
expect 0 '' init crowded --shard-keys 2
seq 1000 | awk '{ print "put\t" $1 "\t" $1 }' > batch
(seq 1000; seq 1000) > keys
(
  ulimit -n 128
  "$PROGRAM" apply crowded batch > /dev/null
  cat keys | "$PROGRAM" lookup crowded > answers
)
awk '{ print "found\t" $1 }' keys | diff - answers
expect 0 'edition 1 is sound\n' verify crowded

# A block from a shard's earlier edition brings back no old value.
expect 0 '' init stale --seed 1 --shard-keys 1000
for day in mon tue; do
  seq 0 1999 | awk -v day=$day '{ print "put\tk" $1 "\t" day }' | "$PROGRAM" apply stale > /dev/null
  first=$(ls stale/shard-* | head -n 1)
  cp "$first" $day
done
dd if=mon of="$first" bs=4096 skip=1 seek=1 count=1 conv=notrunc 2> /dev/null
for n in $(seq 0 1999); do
  "$PROGRAM" get stale "k$n" 2> /dev/null || echo "exit $?"
done | sort -u > answers
printf 'exit 4\ntue\n' | diff - answers

# A reader that has opened all the files that it may can still answer a flood of keys.
mkfifo questions replies
seq 100000 > flood
(ulimit -n 128; exec "$PROGRAM" lookup crowded) < questions > replies &
exec 3> questions 4< replies
for n in $(seq 1000); do
  echo "$n" >&3
  read -r reply <&4
done
cat flood >&3 &
exec 3>&-
awk '{ print ($1 <= 1000 ? "found\t" $1 : "absent") }' flood > expected
cmp - expected <&4
wait
