#!/bin/sh
# Runs README.md's examples in order, and checks that each prints just what's shown.
set -eu

sealed() { "$PROGRAM" "$@"; }

# The examples are the page's only indented blocks, and each command follows a "$ ".
sed -n 's/^    //p' "$(dirname "$0")/../README.md" > shown
sed -n 's/^\$ //p' shown > commands
[ -s commands ]

mkdir empty
while read -r command; do
  printf '$ %s\n' "$command"
  (cd empty; eval "$command") < /dev/null 2>&1
done < commands > printed
diff shown printed
