#!/bin/sh
# A runaway key for a flora of national size has to be refused within 30 seconds. README.md gives
# the memory that this takes, which is measured by hand.
set -eu

# Writes this many genera of ten species. Flowers tell the genera apart, and each has two leaf
# features of its own.
write_flora() {
  awk -v genera="$1" 'BEGIN {
    print "part leaves on plant\npart flowers on plant"
    for (f = 0; f < 9; f++) print "feature f" f " on flowers: v0, v1"
    for (g = 0; g < genera; g++) {
      print "feature x" g " on leaves: 0, 1, 2, 3\nfeature y" g " on leaves: 0, 1, 2"
      print "genus G" g
      for (f = 0; f < 9; f++) print "  f" f ": v" int(g / 2 ^ f) % 2
      for (s = 0; s < 10; s++) {
        print "species G" g " s" s "\n  x" g ": " s % 4 "\n  y" g ": " int(s / 4)
      }
    }
  }' > runaway.flora
}

# Takes the limit that the message should give, and then the options.
expect_refused() {
  limit=$1
  shift
  code=0
  timeout 30 "$PROGRAM" "$@" runaway.flora > out 2> err || code=$?
  echo "exit code $code: $(head -n 1 err)"
  [ "$code" -eq 4 ]
  [ ! -s out ]
  [ "$(head -n 1 err)" = "florakey: the flowerless key needs more than $limit couplets" ]
}

write_flora 200
expect_refused 20000

write_flora 500
expect_refused 100 --only flowerless --max-couplets 100
