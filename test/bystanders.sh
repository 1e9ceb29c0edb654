#!/bin/sh
# Runs two rushes through the built program, $PROGRAM, in which each wait has a crowd around it that
# makes no difference to it. Each takes a few seconds, and minutes if a wait looks through its crowd.
set -eu
. "$(dirname "$0")/helpers.sh"
n=100000 seconds=40

compare_rush "one more writer" '
  for (i = 0; i < n; i++) print "100 t look" i ": read hall; work 10"
  for (i = 0; i < n; i++) print "100 t book" i ": read rules; work 2; add hall 1"
  print "100 t clerk: work 1; set rules 2"'
expect_row "committed" "200001 200001"
expect_row "all ended by tick" "166820 100112"
expect_row "mean wait for locks" "1.7 25004.1"
expect_row "shed for overload" "99999 0"

compare_rush "a bulk update, beside waits for other keys" '
  printf "0 t bulk: work 1"
  for (i = 0; i < n; i++) printf "; set k%d 1", i
  print ""
  for (i = 0; i < n; i++) {
    print 3 * i " t edit" i ": set k" i " 2; work 2"
    print "0 t slow" i ": set p" i " 1; work " 4 * n
    print "0 t next" i ": set p" i " 2"
  }'
expect_row "committed" "300001 300001"
expect_row "all ended by tick" "6400023 400002"
expect_row "mean wait for locks" "133320.6 133333.9"
expect_row "shed for overload" "0 0"
