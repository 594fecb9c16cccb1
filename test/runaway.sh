#!/bin/sh
# Keys that would run to a billion couplets have to be refused, without being made first.
set -eu

# Writes thirty genera that each have a feature of their own, and that nothing tells apart. Then it
# adds this many trees, which one couplet tells from all of those.
write_flora() {
  awk -v trees="$1" 'BEGIN {
    print "feature habit on plant (easy): herb, tree"
    for (g = 0; g < 30; g++) print "feature f" g " on plant: red, white"
    for (g = 0; g < 30; g++) {
      print "genus G" g "\n  habit: herb"
      print "species G" g " alba\n  f" g ": white\nspecies G" g " rubra\n  f" g ": red"
    }

    print "genus Quercus\n  habit: tree"
    for (s = 0; s < trees; s++) print "species Quercus s" s
  }' > runaway.flora
}

expect_refused() {
  code=0
  "$PROGRAM" runaway.flora > out 2> err || code=$?
  cat err
  [ "$code" -eq 4 ]
  [ ! -s out ]
  [ "$(head -n 1 err)" = "florakey: the main key needs more than $1 couplets" ]
}

write_flora 0
expect_refused 10000

write_flora 1140
expect_refused 12000

# The option can raise the limit too. The first 14 genera need 16,383 couplets.
sed '/^genus G14$/,$d' runaway.flora > fewer.flora
"$PROGRAM" --only main --max-couplets 16383 fewer.flora > out
[ "$(grep -c '^[0-9]*b\.' out)" -eq 16383 ]
