#!/bin/sh
# Runs the built program on whole exports of a million keys.
set -eu
. "$(dirname "$0")/batches.sh"

# Checks that the table has just the records in a file.
holds() {
  LC_ALL=C sort "$1" > expected
  "$PROGRAM" dump big | LC_ALL=C sort | cmp - expected
  "$PROGRAM" verify big > /dev/null
}

# A small table is rebuilt in bulk, and loses the keys that the export hasn't.
"$PROGRAM" init big --seed 1
puts 999001 1003000 monday | "$PROGRAM" apply big > /dev/null
puts 1 1000000 monday > monday
"$PROGRAM" apply --replace big monday | grep -qx 'keys: 999000 added, 0 replaced, 3000 deleted'
holds monday

# The next day's comes by a pipe, and then again from a file.
(puts 5001 990000 monday; puts 990001 1002000 tuesday) > tuesday
cat tuesday | "$PROGRAM" apply big --replace | grep -qx 'keys: 2000 added, 10000 replaced, 5000 deleted'
"$PROGRAM" apply big tuesday --replace | grep -qx 'edition 3 is unchanged'
holds tuesday

# One withdrawn key rebuilds one shard.
tail -n +2 tuesday > wednesday
"$PROGRAM" apply big wednesday --replace | grep -qx 'shards: 63 kept, 1 retired, 1 built'

# An export that never arrives changes nothing.
"$PROGRAM" dump nosuch --framed 2> /dev/null | "$PROGRAM" apply big --replace 2>&1 | grep -q 'line 1: '
"$PROGRAM" apply big --replace < /dev/null 2>&1 | grep -q 'line 1: '
holds wednesday

# A tiny one drops nearly every shard.
puts 7000 7002 monday > few
"$PROGRAM" apply big few --replace | grep -qx 'keys: 0 added, 0 replaced, 996996 deleted'
holds few
