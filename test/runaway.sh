#!/bin/sh
# A runaway key has to be refused within 30 seconds, even if it would run to a billion couplets or
# its flora is of national size. README.md gives the memory that this takes, which is measured by
# hand.
set -eu

# Takes the key and the limit that the message should give, and then the options.
expect_refused() {
  message="florakey: the $1 key needs more than $2 couplets"
  shift 2
  code=0
  timeout 30 "$PROGRAM" "$@" runaway.flora > out 2> err || code=$?
  echo "exit code $code: $(head -n 1 err)"
  [ "$code" -eq 4 ]
  [ ! -s out ]
  [ "$(head -n 1 err)" = "$message" ]
}

# Writes thirty genera that each have a feature of their own, and that nothing tells apart. Then it
# adds this many trees, which one couplet tells from all of those.
write_doubling_flora() {
  awk -v trees="$1" 'BEGIN {
    print "feature habit on plant (easy): herb, tree"
    for (g = 0; g < 30; g++) print "feature f" g " on plant: red, white"
    for (g = 0; g < 30; g++) {
      print "genus G" g "\n  habit: herb"
      print "species G" g " alba\n  f" g ": white\nspecies G" g " rubra\n  f" g ": red"
    }

    print "genus Quercus\n  habit: tree"
    for (s = 0; s < trees; s++) print "species Quercus s" s
  }' > runaway.flora
}

write_doubling_flora 0
expect_refused main 10000

write_doubling_flora 1140
expect_refused main 12000

# The option can raise the limit too. The first 14 genera need 16,383 couplets.
sed '/^genus G14$/,$d' runaway.flora > fewer.flora
"$PROGRAM" --only main --max-couplets 16383 fewer.flora > out
[ "$(grep -c '^[0-9]*b\.' out)" -eq 16383 ]

# Writes this many genera of ten species. Flowers tell the genera apart, and each has two leaf
# features of its own. The second argument may vary that:
#   numbers   they're a count and a measurement
#   parts     they're on a part that's also the genus's own
#   leafless  every other genus has no leaves, and has them on its stem
#   twins     the species are alike in pairs
#   variable  the species overlap in one of them
write_national_flora() {
  awk -v genera="$1" -v shape="${2:-}" 'BEGIN {
    print "part leaves on plant\npart flowers on plant"
    if (shape == "leafless") print "part stem on plant"
    for (f = 0; f < 9; f++) print "feature f" f " on flowers: v0, v1"
    for (g = 0; g < genera; g++) {
      part = shape == "parts" ? "p" g : shape == "leafless" && g % 2 == 1 ? "stem" : "leaves"
      if (shape == "parts") print "part " part " on leaves"
      if (shape == "numbers") print "count x" g " on " part "\nmeasure y" g " on " part ": mm"
      else print "feature x" g " on " part ": 0, 1, 2, 3\nfeature y" g " on " part ": 0, 1, 2"

      print "genus G" g
      if (part == "stem") print "  leaves: absent"
      for (f = 0; f < 9; f++) print "  f" f ": v" int(g / 2 ^ f) % 2
      for (s = 0; s < 10; s++) {
        n = shape == "twins" ? int(s / 2) : s
        print "species G" g " s" s "\n  x" g ": " n % 4
        print "  y" g ": " int(n / 4) (shape == "variable" ? " or 2" : "")
      }
    }
  }' > runaway.flora
}

# The first limit is enough to get to many endings, and the second only to the top of a wide key.
for shape in numbers parts leafless twins variable; do
  echo "$shape"
  write_national_flora 200 "$shape"
  expect_refused flowerless 4000 --only flowerless --max-couplets 4000
  write_national_flora 500 "$shape"
  expect_refused flowerless 100 --only flowerless --max-couplets 100
done

write_national_flora 200
expect_refused flowerless 20000

write_national_flora 500
expect_refused flowerless 100 --only flowerless --max-couplets 100
