#!/bin/sh
# Kills the built program, $PROGRAM, in the middle of a run, and then runs the script again.
set -eu
. "$(dirname "$0")/helpers.sh"

# Each transaction moves 1 between two of ten accounts, and counts itself.
awk 'BEGIN {
  for (i = 0; i < 5000; i++)
    printf "%d move t%d: add account/%d -1; add account/%d 1; add moves 1\n", i, i, i % 10, i * 7 % 9
}' > moves

total() { "$PROGRAM" show db --prefix "$1" | awk '{ n += $2 } END { print n + 0 }'; }

# The trace is longer than the pipe, so the run can't finish before it's killed.
mkfifo trace
"$PROGRAM" run db moves --trace > trace &
runner=$!
exec 3< trace
head -n 2000 <&3 > seen
kill -9 "$runner"
wait "$runner" || true
exec 3<&-

reported=$(grep -c committed seen)
saved=$(total moves)
[ "$reported" -le "$saved" ] && [ "$saved" -lt 5000 ] || fail "$saved of $reported saved"
[ "$(total account/)" = 0 ] || fail "a move was saved in part"

"$PROGRAM" run db moves > out
grep -q "^skipping $saved already committed" out
[ "$(total moves) $(total account/)" = "5000 0" ] || fail "a move was lost or repeated"
