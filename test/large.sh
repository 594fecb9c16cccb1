#!/bin/sh
# Makes three keys for a flora of national size: 5,000 species in 500 genera, with 60 features. Some
# species vary, and a tenth of the features go undescribed.
set -eu

awk '
  # A generator of our own, so that every awk makes the same flora.
  function below(n) { seed = seed * 16807 % 2147483647; return seed % n }

  function describe(f,    low) {
    if (below(10) == 0) return
    if (f % 3 == 0) { low = 1 + below(60); print "  f" f ": " low "-" low * 2 }
    else if (below(7) == 0) print "  f" f ": s" below(4) " or s" below(4)
    else print "  f" f ": s" below(4)
  }

  BEGIN {
    seed = 1
    split("plant leaves flowers petals", parts)
    split("easy moderate hard easy moderate", eases)
    print "part leaves on plant\npart flowers on plant\npart petals on flowers"
    for (f = 0; f < 60; f++) {
      place = " on " parts[1 + f % 4] " (" eases[1 + f % 5] "): "
      print (f % 3 == 0 ? "measure f" f place "mm" : "feature f" f place "s0, s1, s2, s3")
    }

    print "key bare without flowers, leaves"
    for (g = 0; g < 500; g++) {
      print "genus G" g
      if (below(5) == 0) print "  petals: present or absent"
      for (f = 0; f < 60; f++) describe(f)
      first = below(48)
      for (s = 0; s < 10; s++) {
        print "species G" g " s" s
        for (f = first; f < first + 12; f++) describe(f)
      }
    }
  }
' > large.flora

for edition in main flowerless bare; do
  "$PROGRAM" --only "$edition" large.flora > key
  named=$(grep -o 'G[0-9]* s[0-9]*$' key | sort -u | wc -l)
  couplets=$(grep -c '^[0-9]*b\.' key)
  echo "$edition: $named species in $couplets couplets"
  [ "$named" -eq 5000 ]

  # One couplet for each species is ideal. Variable species add some, but shouldn't swamp the key.
  [ "$couplets" -lt 25000 ]
done

# Looking up the page for each short name's genus gives back the same key. Here the genera have 26
# letters between them, and each species has an epithet of its own.
add_letters() {
  awk '/^(genus|species) / {
    g = substr($2, 2)
    $2 = sprintf("%cus%d", 65 + g % 26, g)
    if (NF == 3) $3 = $3 "-" g
  } { print }' large.flora
}

add_letters | "$PROGRAM" --only main > key
add_letters | "$PROGRAM" --only main --short-names > short
[ "$(grep -c ' [A-Z]\. s' short)" -gt 4000 ]
awk '$NF ~ /^s[0-9]+-[0-9]+$/ {
  letter = substr($(NF - 1), 1, 1)
  if ($(NF - 1) == letter ".") sub(letter "[.]", given[letter]); else given[letter] = $(NF - 1)
} { print }' short | cmp - key

# With nothing left to ask, every species shares one ending, and they differ in all 60 features.
sed 's/ on plant (/ on leaves (/' large.flora | "$PROGRAM" --only bare > key
[ "$(grep -c 'G[0-9]* s[0-9]*$' key)" -eq 5000 ]
[ "$(tail -n 1 key)" = "  (differ in: $(seq -s ', ' -f 'f%g' 0 59))" ]
