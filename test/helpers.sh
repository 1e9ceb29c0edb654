# What the scripts share. Each runs in an empty folder, with the built program in $PROGRAM.

fail() { echo "${name:+$name: }$1"; exit 1; }

# expect_equal WHAT EXPECTED ACTUAL
expect_equal() { [ "$2" = "$3" ] || fail "$1: expected $2, but got $3"; }

# compare_rush NAME AWK [OPTION...]
# The awk prints a rush of size $n. This compares it within $seconds, and leaves the table in `out`.
compare_rush() {
  name=$1
  awk -v n="$n" "BEGIN { $2 }" > rush
  count=$(($(wc -l < rush)))
  shift 2
  timeout "$seconds" "$PROGRAM" compare rush "$@" > out || fail "too slow, or failed"
}

# compare_crowd NAME AWK
# The same, after harmless work has won the forecast's trust, so that the whole crowd is let in.
compare_crowd() {
  compare_rush "$1" 'for (i = 0; i < 3000; i++) print "0 t calm" i ": work 1"; '"$2"
}

# Prints the numbers in the row of `out` that has this label, with one space between them.
row() { sed -n "s/^$1   *//p" out | tr -s ' '; }

# expect_row LABEL NUMBERS
expect_row() { expect_equal "$1" "$2" "$(row "$1")"; }

expect_all_committed() { expect_row committed "$count $count"; }

expect_all_committed_or_expired() {
  ended=$({ row committed; row expired; } | awk '{ a += $1; b += $2 } END { print a, b }')
  expect_equal "committed or expired" "$count $count" "$ended"
}
