#!/bin/sh
# Runs large rushes and pileups through the built program, $PROGRAM. It runs in an empty folder.
set -eu
. "$(dirname "$0")/helpers.sh"
seconds=60

# Every seat is counted once, however often its transaction was shed.
"$PROGRAM" rush --students 3000 --ticks 1000 > day
"$PROGRAM" run db day > out
expect_equal ended 9000 $(($(row committed) + $(row 'rolled back')))
expect_equal seats 12000 "$("$PROGRAM" show db --prefix course/ | awk '{ n += $2 } END { print n }')"

# A whole crowd that collides. The arguments are its size, and its steps as a format for printf.
ambush() {
  n=$1
  compare_crowd "$2" 'for (i = 0; i < n; i++) printf "100 t t%d: '"$2"'\n", i, i + 1, i'
  expect_all_committed
}

ambush 50000 'set own%d %d; add hot 1'
ambush 50000 'set k%d 1; set k%d 2'
ambush 1000 'require hot >= 0; add hot %d; set seen %d'

# Each is due before all who are ahead of it, so every pick looks as far as it may.
n=100000
compare_rush "soonest first" '
  for (i = 0; i < n; i++) print "0 t t" i " within " 900000 - i ": work 1"
  ' --soonest-first --overtakes 4294967295
expect_all_committed
