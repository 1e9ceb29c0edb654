#!/bin/sh
# A wait shouldn't cost more for the crowds around it. This takes each way to wait n times, with each
# crowd that can be ahead of it and behind it, beside waits that have nothing to do with it. Each
# mixture takes the built program, $PROGRAM, a second or two, and minutes if it grows with n squared.
set -eu
. "$(dirname "$0")/helpers.sh"
n=40000 seconds=20

# One of these holds `hall`.
running_readers='for (i = 0; i < n; i++) print "100 t look" i ": read hall; work " 4 * n'
blocked_readers='for (i = 0; i < n; i++) print "100 t look" i ": read hall; read desk"'

# One of these holds `rules`, and waits.
crowd='for (i = 0; i < n; i++) print "100 t book" i ": read rules; work 2; add hall 1"'
one_at_a_time='
  for (i = 0; i < n; i++) {
    print "100 t book" i " within " 7 + 3 * i ": read rules; work " 4 + 3 * i "; add hall 1"
  }'
bulk='
  printf "100 t bulk: read rules"
  for (i = 0; i < n; i++) printf "; set k%d 1", i
  print "; add hall 1"
  for (i = 0; i < n; i++) print 100 + 3 * i " t edit" i ": set k" i " 2; work 2"'

# One of these waits for `rules`.
nobody=''
one_writer='print "100 t clerk: work 1; set rules 2"'
writers='for (i = 0; i < n; i++) print "100 t clerk" i ": work 1; set rules 2"'

for ahead in running_readers blocked_readers; do
  for waiting in crowd one_at_a_time bulk; do
    for behind in nobody one_writer writers; do
      eval "parts=\"\$$ahead; \$$waiting; \$$behind\""
      compare_crowd "$waiting, between $ahead and $behind" '
        print "99 t porter: set desk 1; work " 4 * n
        for (i = 0; i < n; i++) {
          print "100 t slow" i ": set p" i " 1; work " 4 * n
          print "100 t next" i ": set own" i " 1; set p" i " 2"
        }
        '"$parts"
      expect_all_committed_or_expired
    done
  done
done
