#!/bin/sh
# Runs the built program on pipelines at the limits of their file.
set -e

# The latest round and the most work, through a pipe.
echo 'task a count_kmers:1000000 at 1000000' | "$PROGRAM" --pipeline /dev/stdin > out
grep -Eq '^a +1000000 +1999999 +0\.0 +\(none\) +1999999$' out

# A long critical path.
awk 'BEGIN {
  print "task 1 find_seeds:1"
  for (n = 2; n <= 3000; n++) print "task", n, "find_seeds:1 after", n - 1
}' > chain
"$PROGRAM" --pipeline chain > out
grep -Fqx "Critical path: $(seq -s ' > ' 3000)" out

# The most tasks, the last of which waits for all the others.
awk 'BEGIN {
  for (n = 1; n < 1000000; n++) print "task", n, "find_seeds:1"
  printf "task merge merge_blocks:1 after"
  for (n = 999999; n >= 1; n--) printf " %d", n
  print ""
}' > wide
"$PROGRAM" --pipeline wide --cores 1000000 > out
grep -Eq '^learned +2 +500000\.00 +0\.0 +0$' out
grep -qx 'Critical path: 1 > merge' out

# The most tasks again, all bad neighbors. They meet in round 1, and then each has one turn alone.
awk 'BEGIN { for (n = 1; n <= 1000000; n++) print "task", n, "count_kmers:1" }' > kmers
"$PROGRAM" --pipeline kmers --cores 500000 --take-turns > out
grep -Eq '^learned +3 +333333\.33 +0\.5 +1$' out
grep -Eq '^arbitrary +4 ' out

# A very wide step leaves no debt to a task that comes after it.
{
  seq -f 'task a%g sort_block:1' 20000
  echo 'task solo run_network:100 at 10'
  seq -f 'task b%g run_network:100 at 11' 19999
} > after_wide
"$PROGRAM" --pipeline after_wide --cores 10000 --trace > out
grep -Eq '^solo +10 +21[6-8] +-?0\.[0-2] ' out
test "$(grep -c fairness out)" = 0

# One task too many.
echo 'task extra find_seeds:1' >> wide
status=0
"$PROGRAM" --pipeline wide --cores 1000000 > out 2> err || status=$?
test "$status" = 2
test ! -s out
grep -q 'line 1000001: there are more than 1,000,000 tasks' err
