#!/bin/sh
# Runs large crowds that pile up through the built program, $PROGRAM. Each takes a second or two, so
# the time limit catches work that grows with the square of a crowd.
set -eu
. "$(dirname "$0")/helpers.sh"
n=100000 seconds=30

all_commit() { compare_crowd "$@"; expect_all_committed; }

all_commit "pairs that clear one at a time" '
  for (i = 0; i < n; i++) {
    print "100 t a" i ": set k" i " 1; work " i + 5
    print "100 t b" i ": set j" i " 1; set k" i " 2"
  }'

all_commit "readers that hold up a writer, beside a queue" '
  for (i = 0; i < n; i++) print "100 t r" i ": read rules; work " 2 * n
  print "100 t writer: work 1; set rules 1"
  for (i = 0; i < n; i++) print "100 t q" i ": set own" i " 1; add hot 1"'

all_commit "readers that are blocked, and hold nobody up" '
  for (i = 0; i < n; i++) print "100 t r" i ": read rules; add hot 1"'

all_commit "chains of three, while the share creeps over its limit" '
  for (i = 0; i < n / 2; i++) {
    print "100 t a" i ": set k" i " 1; work " n
    print "100 t b" i ": set j" i " 1; set k" i " 2"
    print "100 t c" i ": work 2; read j" i
    print "100 t d" i ": set x" i " 1; set y" i " 1; work " i + 5
  }'

all_commit "the earliest holds another up, beside a queue" '
  print "100 t gone: work 1"
  print "100 t holder: set k 1; work " 2 * n
  print "99 t earliest: set j 1; work 1; set k 2"
  print "100 t behind: work 2; read j"
  for (i = 0; i < n; i++) print "100 t q" i ": set own" i " 1; add hot 1"'

all_commit "one long transaction that waits at every step" '
  printf "100 t long: work 1"
  for (i = 0; i < n; i++) printf "; set k%d 1", i
  print ""
  for (i = 0; i < n; i++) print 100 + 3 * i " t s" i ": set k" i " 2; work 2"'

# The search for deadlocks follows these chains. They grow at the back, at the front, or in pieces.
for delay in "0" "n - i" "i * 7919 % n"; do
  all_commit "a chain with someone behind each link, where link i waits from $delay" '
    print "100 t head: set k0 1; work " 2 * n
    for (i = 1; i <= n / 2; i++) {
      print "100 t link" i ": set k" i " 1; work " 2 + '"$delay"' "; set k" i - 1 " 2"
      print "100 t behind" i ": work 1; read k" i
    }'
done

# Each writer is the latest arrival in a ring of its own, so all are shed in one tick.
for length in "1" "n / 2"; do
  all_commit "writers ahead of a reader, in a ring with $length more" '
    print "100 t r0: read hall; work 3; set k1 1"
    for (i = 1; i < '"$length"'; i++) print "100 t r" i ": set k" i " 1; work 3; set k" i + 1 " 1"
    print "100 t reader: set k" '"$length"' " 1; work 5; read hall"
    for (i = 0; i < 3 * n; i++) print "100 t w" i ": work 1; set hall 1"'
done

all_commit "three crowds, each holding up the next" '
  print "99 t porter: set desk 1; work 20"
  for (i = 0; i < n / 2; i++) {
    print "100 t look" i ": read hall; read desk"
    print "100 t book" i ": read rules; work 3; add hall 1"
    print "100 t clerk" i ": read policy; set rules 2"
  }
  print "100 t boss: work 2; set policy 1"'
