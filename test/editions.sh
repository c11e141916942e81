#!/bin/sh
# Runs the built program on past editions: large ones, and as many as a table can keep.
set -eu
. "$(dirname "$0")/batches.sh"

# Checks that a command prints the lines on standard input, in any order.
prints() {
  LC_ALL=C sort > expected
  "$PROGRAM" "$@" > out
  LC_ALL=C sort out | cmp - expected
}

# A bad batch replaces and splits every shard of a million keys.
"$PROGRAM" init big --seed 1
"$PROGRAM" keep big 2
puts 1 1000000 monday | "$PROGRAM" apply big > /dev/null
(dels 1 1000; puts 500001 1200000 bad) | "$PROGRAM" apply big > /dev/null
(echo begin; dels 1 1000; puts 500001 1200000 bad; echo end) | prints diff big 1 2

# Its diff undoes it in a copy, and a rollback in the table itself.
"$PROGRAM" init copied --seed 2
"$PROGRAM" dump big --framed | "$PROGRAM" apply copied > /dev/null
"$PROGRAM" diff big 2 1 | "$PROGRAM" apply copied > /dev/null
puts 1 1000000 monday | prints dump copied
echo 'published edition 3' | prints rollback big 1
puts 1 1000000 monday | prints dump big

# The shards that it brought back outlast the edition that they were written for.
puts 1 1000000 tuesday | "$PROGRAM" apply big > /dev/null
puts 1 1000000 monday | prints dump big --edition 3

# Keys and values needn't be UTF-8, and may be empty.
printf 'put\t\377\t\376\nput\t\t\n' | "$PROGRAM" apply big > /dev/null
printf 'begin\nput\t\377\t\376\nput\t\t\nend\n' | prints diff big 4 5
printf 'begin\ndel\t\377\ndel\t\nend\n' | prints diff big 5 4

# A table can keep more editions than a command may have open files.
"$PROGRAM" init long
"$PROGRAM" keep long 1000
ulimit -n 128
for n in $(seq 1001); do printf 'put\tday\t%s\n' "$n" | "$PROGRAM" apply long > /dev/null; done
(echo 'keep 1000'; seq 2 1001 | sed 's/.*/edition & keys 1/') > expected
"$PROGRAM" editions long | cmp - expected
echo 2 | prints get long day --edition 2
"$PROGRAM" keep long 1
echo 'removed 1,998 files' | prints clean long
