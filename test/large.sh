#!/bin/sh
# Runs each command on a million points. Anything quadratic would run far past the time limit.
set -eu

moments() { timeout 20 "$PROGRAM" "$@"; }

expect_line() {
  grep -qE -- "$2" "$1" || { echo "expected '$2' in $1, but got: $(tail -n 30 "$1")"; exit 1; }
}

# Checks the best schedule's total, and that replaying it gives the same.
expect_total() {
  moments schedule "$1" --heap "$2" > best
  expect_line best "^# total $3\$"
  moments replay "$1" best --heap "$2" > replayed
  expect_line replayed "^total $3\$"
}

# 1,000 bytes stay live while 1,000 lists of 99,900 bytes are built and dropped.
awk 'BEGIN {
  print "alloc 0 1000"
  for (list = 0; list < 1000; list++) {
    for (node = 0; node < 999; node++) {
      print "alloc", ++id, 100
      if (node > 0) { print "link", id, 0, id - 1; print "drop", id - 1 }
      print "point build.c:" node % 50
    }
    print "drop", id
    print "point done.c:1"
  }
}' > lists

# Two lists fit in 256K, so it's best to collect after every second one.
expect_total lists 256K '499000 for 499 collections'
expect_total lists 64M '1000 for 1 collection'
moments report lists --heap 256K > report
expect_line report '^done.c:1 +1,000 +[0-9,]+ +1,000,000 +\+100.4%$'
moments live lists > live
expect_line live '^999999.[0-9]+.99901000.100900.build.c:48$'

# Each of 500,000 locations is visited twice, half a run apart, and every object dies at once.
awk 'BEGIN {
  print "alloc 0 1"
  for (i = 0; i < 1000000; i++) { print "alloc 1 8"; print "drop 1"; print "point f.c:" i % 500000 }
}' > scattered

expect_total scattered 9 '999999 for 999,999 collections'
moments report scattered --heap 17 > report
expect_line report '^when the heap is full +499,999 +499,999 +499,999 +0%$'
expect_line report '^No location is worth'

# With no cost for each byte, no point can be left out. With the largest heap, the gaps are longest.
moments report scattered --heap 17 --byte-cost 0 --fixed-cost 1 > report
expect_line report '^best schedule +499,999 +499,999$'
moments report scattered --heap 1G --rule points:1 > report
expect_line report '^every 1 point +1,000,000 +0 +1,000,000 +n/a$'

# Each of 10,000 locations is visited once. That's too few gaps for every jump to be worked out in
# advance, and each has about 70,000 collections.
awk '$1 == "point" { $2 = ++count % 100 ? "common" : "rare:" count } { print }' scattered > rare
moments report rare --heap 1G --rule points:7 > report
expect_line report '^every 7 points +142,857 +0 +142,857 +n/a$'

# Each of the 500,000 locations has a hint, and only the last one's can never ask.
awk 'BEGIN { for (i = 0; i < 500000; i++) print (i < 499999 ? 0 : 100), "f.c:" i }' > hints
moments report scattered --heap 1G --hints hints > report
expect_line report '^when the heap is full, with hints +999,998 +0 +999,998 +n/a$'

# One pattern with an exception gives the same collections, and so do 50,000 patterns.
moments simulate scattered --heap 1G --hints hints > written_out
printf '0 f.c:*\n100 f.c:499999\n' > one_pattern
awk 'BEGIN {
  for (i = 49999; i >= 0; i--) print 0, (i % 2 ? "f.c:" : "f*:") i "*"
  print "100 *"; print "100 f.c:499999"
}' > many_patterns
for hints in one_pattern many_patterns; do
  moments simulate scattered --heap 1G --hints $hints > listing 2>&1
  cmp listing written_out
done

# This is the most work for advise. It has all 30 candidates, every round finds a hint, and every
# trial collects at about half of the points, in no pattern.
awk 'function below(limit) { seed = seed * 48271 % 2147483647; return seed % limit }
BEGIN {
  seed = 1
  for (i = 0; i < 1000000; i++) {
    place = below(40)
    print "alloc 1", 1 + below(20); print "drop 1"
    print "alloc 2", place; print "point f.c:" place; print "drop 2"
  }
}' > mixed

moments advise mixed --heap 100 > hints
[ "$(grep -vc '^#' hints)" = 5 ] || { echo "expected 5 hints, but got: $(cat hints)"; exit 1; }
promised=$(sed -n '$s/^# //p' hints)
moments simulate mixed --heap 100 --hints hints > listing
expect_line listing "^# $promised\$"
moments replay mixed listing --heap 100 > replayed
expect_line replayed "^$promised\$"

# A list that's linked in a scrambled order, which no number of sweeps would settle quickly.
awk 'BEGIN {
  for (i = 0; i <= 1000000; i++) print "alloc", i, 8
  for (i = 0; i < 1000000; i++) {
    node = i * 618033 % 1000000
    print "link", node, 0, node + 1; print "point link.c:1"
  }
  for (i = 1; i <= 1000000; i++) print "drop", i
  print "point held"; print "drop 0"; print "point dropped"
}' > scrambled

moments live scrambled > live
expect_line live '.8000008.8000008.held$'
expect_line live '.8000008.0.dropped$'

# One list of a million objects, which all stay live through its head.
awk 'BEGIN {
  print "alloc 0 8"
  for (i = 1; i <= 1000000; i++) {
    print "alloc", i, 8; print "link", i - 1, 0, i; print "drop", i; print "point grow.c:1"
  }
}' > chain

expect_total chain 8000008 '0 for 0 collections'
code=0
moments report chain --heap 4000000 2> refusal || code=$?
[ "$code" = 1 ]
expect_line refusal 'from point 499999 .* to point 500000 .* needs --heap 8000008$'

# A table of a million entries hangs from the tail of a short, scrambled list, which is let go from
# its tail to its head.
awk 'BEGIN {
  print "alloc 100 8"
  for (i = 1000; i < 1001000; i++) {
    print "alloc", i, 8; print "link 100", i, i; print "drop", i; print "point fill.c:1"
  }
  for (i = 0; i < 100; i++) print "alloc", i, 8
  for (i = 0; i < 100; i++) print "link", i * 63 % 100, 300, i * 63 % 100 + 1
  for (i = 100; i > 0; i--) { print "drop", i; print "point held" }
  print "drop 0"; print "point dropped"
}' > table

moments live table > live
expect_line live '^1000100.[0-9]+.8000808.8000808.held$'
expect_line live '.8000808.0.dropped$'
