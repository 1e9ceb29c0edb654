#!/bin/sh
# Runs large crowds that pile up through the built program, $PROGRAM. Each takes a second or two, so
# the time limit catches work that grows with the square of a crowd.
set -eu

# Harmless work wins the forecast's trust, so that the whole crowd is let in. The second argument is
# awk that prints a crowd of size n.
crowd() {
  awk -v n=100000 'BEGIN {
    for (i = 0; i < 3000; i++) print "0 t calm" i ": work 1"
    '"$2"'
  }' > crowd
  timeout 30 "$PROGRAM" compare crowd > out || { echo "too slow, or failed: $1"; exit 1; }
  count=$(wc -l < crowd)
  grep -q "^committed  *$count  *$count\$" out || { echo "not all committed: $1"; exit 1; }
}

crowd "pairs that clear one at a time" '
  for (i = 0; i < n; i++) {
    print "100 t a" i ": set k" i " 1; work " i + 5
    print "100 t b" i ": set j" i " 1; set k" i " 2"
  }'
