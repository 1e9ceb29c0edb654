#!/bin/sh
# Runs large rushes and pileups through the built program, $PROGRAM. It runs in an empty folder.
set -eu

# Prints the first number in a row of the last table.
first_in_row() { sed -n "s/^$1  *\([0-9.]*\).*/\1/p" out | head -n 1; }

expect_equal() { [ "$2" = "$3" ] || { echo "$1: expected $2, but got $3"; exit 1; }; }

# Every seat is counted once, however often its transaction was shed.
"$PROGRAM" rush --students 3000 --ticks 1000 > day
"$PROGRAM" run db day > out
expect_equal ended 9000 $(($(first_in_row committed) + $(first_in_row 'rolled back')))
expect_equal seats 12000 "$("$PROGRAM" show db --prefix course/ | awk '{ n += $2 } END { print n }')"

# Harmless work wins the forecast's trust, and then a crowd is admitted that all collides.
ambush() {
  awk -v count="$1" -v steps="$2" 'BEGIN {
    for (i = 0; i < 3000; i++) print "0 t calm" i ": work 1"
    for (i = 0; i < count; i++) printf "100 t t%d: " steps "\n", i, i + 1, i
  }' > crowd
  timeout 60 "$PROGRAM" compare crowd > out
  expect_equal "$2" $((3000 + $1)) "$(first_in_row committed)"
}

ambush 50000 'set own%d %d; add hot 1'
ambush 50000 'set k%d 1; set k%d 2'
ambush 1000 'require hot >= 0; add hot %d; set seen %d'

# Each is due before all who are ahead of it, so every pick looks as far as it may.
awk 'BEGIN { for (i = 0; i < 100000; i++) print "0 t t" i " within " 900000 - i ": work 1" }' > crowd
timeout 60 "$PROGRAM" compare crowd --soonest-first --overtakes 4294967295 > out
expect_equal "soonest first" 100000 "$(first_in_row committed)"
