#!/bin/sh
# Writes enough through the built program, $PROGRAM, for several checkpoints at their real size.
set -eu
. "$(dirname "$0")/helpers.sh"

# Five transactions commit in each tick. Each overwrites a 20 KB record, which is 20 MB in all.
awk 'BEGIN {
  for (i = 0; i < 2000; i++) filler = filler "0123456789"
  print "0 t first: set kept 1; set gone 1"
  print "5 t second: delete gone"
  for (i = 0; i < 1000; i++)
    printf "%d t t%d: set big/%d %d %s; add count/%d 1\n", 10 + int(i / 5) * 5, i, i % 5, i, filler, i % 5
}' > script

"$PROGRAM" run db script > out
[ "$(cat db/* | wc -c)" -lt 12000000 ] || fail "no checkpoint shortened the log"

shown=$("$PROGRAM" show db | awk '{ printf "%s=%s ", $1, $2 }')
big="big/0=995 big/1=996 big/2=997 big/3=998 big/4=999"
counts="count/0=200 count/1=200 count/2=200 count/3=200 count/4=200"
[ "$shown" = "$big $counts kept=1 " ] || fail "wrong records: $shown"

"$PROGRAM" run db script > out
grep -q "^skipping 1002 already committed" out || fail "a commit's name was lost"
