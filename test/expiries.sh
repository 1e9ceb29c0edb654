#!/bin/sh
# Expires large crowds in the built program, $PROGRAM. Each should take no more than seconds.
set -eu
. "$(dirname "$0")/helpers.sh"
n=100000 seconds=30

crowd_expires() { compare_crowd "$@"; expect_row expired "$n $n"; }

# They go all at once, from the front, from the back, in no order, or from the middle outward.
for extra in "0" "i" "n - i" "i * 7919 % n" "(2 * i < n ? n - 2 * i : 2 * i - n + 1)"; do
  waiters='
    print "99 t holder: set hot 1; work " 2 * n
    for (i = 0; i < n; i++) print "101 t w" i " within " 5 + '"$extra"' ": add hot 1"'

  crowd_expires "behind one lock, within 5 + $extra" "$waiters"

  # This one keeps the share over its limit.
  crowd_expires "in line, within 5 + $extra" "$waiters"'
    print "99 t blocked: set own 1; set hot 2"'
done

crowd_expires "readers that are blocked, with a writer behind them" '
  print "99 t holder: set hot 1; work " 2 * n
  for (i = 0; i < n; i++) print "100 t r" i " within " 5 + i ": read rules; add hot 1"
  print "100 t writer: work " n / 2 "; set rules 1"'

crowd_expires "writers that give up one at a time, behind a crowd of readers" '
  for (i = 0; i < n; i++) print "100 t r" i ": read rules; work " 4 * n
  for (i = 0; i < n; i++) print 101 + 3 * i " t w" i " within 2: set rules 1"'
