# Reviews

## 2027-01-07, of 92c30b1

I tried odd numbers, units, states and names, misplaced notes, wrong options, a file given twice, other
encodings, a full disk, and floras of up to 5,000 species in about ten shapes. I also generated 10,000
small floras with inheritance, nested parts, `--without` and `--short-names`, and followed fitting
specimens through their printed keys with a model of my own. No specimen went astray, nothing missing
was asked about, and every short name read back as its full one. The 24 given cases match.

### Bug 1: a runaway key takes minutes and many gigabytes to refuse

The input has `n` genera of ten species. Flowers tell the genera apart, and each genus has two leaf
features of its own. Save this as gen.awk, and run `awk -v n=200 -f gen.awk | tmp/main`.

    BEGIN {
      print "part leaves on plant\npart flowers on plant"
      for (f = 0; f < 9; f++) print "feature f" f " on flowers: v0, v1"
      for (g = 0; g < n; g++) {
        print "feature x" g " on leaves: v0, v1, v2, v3\nfeature y" g " on leaves: v0, v1, v2"
        print "genus G" g
        for (f = 0; f < 9; f++) print "  f" f ": v" int(g / 2 ^ f) % 2
        for (s = 0; s < 10; s++)
          print "species G" g " s" s "\n  x" g ": v" s % 4 "\n  y" g ": v" int(s / 4)
      }
    }

The right answer is exit 4 with `the flowerless key needs more than … couplets`, within seconds. The
owner asked "to be told promptly" (the ticket in 350f2ee), and a national herbarium could have such a
file. With `--only main`, it's keyed out in 0.4 s for 200 genera, and in 3 s for 500.

| Genera | Options | What it did |
|-|-|-|
| 100 | none | exit 4, after 24 s and 1.3 GB |
| 200 (a file of 106 KB) | none | exit 4, after 4.5 minutes and 9.6 GB |
| 500 (270 KB) | none | passed 11 GB in 28 s with no message, and I stopped it |
| 500 | `--only flowerless --max-couplets 100` | passed 11 GB in 20 s, and I stopped it |

README.md warns that reaching the limit is slow, but its worst figure is 45 s and half a gigabyte, for
200 genera of two species. Its advice to lower `--max-couplets` didn't help in the last row.

### Bug 2 (minor): a comma inside a state's parentheses is printed as "or"

    feature fruit on plant: capsule (dry, dehiscent), berry
    genus Viola
    species Viola a
      fruit: capsule (dry, dehiscent)
    species Viola b
      fruit: berry

The lead should have the state as it was written, or else line 1 should be reported as a mistake
(rule 6). A state may have parentheses, and nobody means `capsule (dry` as one. The program exits with
0 and prints `1a. Fruit: capsule (dry or dehiscent)`, which isn't what the botanist said.

### For the owner to decide

These follow the rules as they're written, or no rule covers them, but they could hurt a user.

- **The limit counts couplets, and not names.** With 5,000 species that have just three overlapping
  measurements outside their flowers, the keys are within the limit, but come to 10 million lines
  (730 MB). Should an ending with hundreds of names bring a warning?
- **Only a part called `flower` or `flowers` is floral by itself.** With `part petals on plant` or
  `part male flowers on plant`, the main key asks about them, and the flowerless key then says "The main
  key asks nothing about flowers, so use that." Should there be a warning if nothing is floral?
- **A specimen that fits no species can get a single name.** Of `9-13` and `15-22` mm, one of 80 mm is
  given the second. Of `1-2 or 8-9` and `4-5`, one of 9.1 mm is given the second too, though it's
  nearer the first. The printed key doesn't say to check the description.
- **The flowerless key can ask about fruit without asking whether there is any,** so a sterile specimen
  is stuck there. That's as you settled it, and `--without` avoids it.
- **Some species that a specimen rules out are still listed,** as in `10-50` and `10-55` for 53, or
  `unknown` and `red` for white. That's as you settled it too.
- **A `#` in a state starts a comment.** With the states `RHS #45, RHS #46, red`, there's just one,
  `RHS`. Species that are `RHS #45` and `RHS #46` share an ending, with no warning.
- **A heading takes the whole of its line as the name.** `species Viola x colour: red` makes a species
  of that name, with no colour. Should a colon in a name be a mistake?
- **A hybrid sign that's typed as a letter is taken for the initial.** `--short-names` turns
  `xFestulolium` into `x.`, though `×Festulolium` becomes `×F.`.

## 2027-01-07, of 2e8237a

A second review of the same code, so the two bugs above still stand. I tried links, pipes, a stalled
writer, closed streams, odd file names, the program's own output as input, and the example cut short
at every byte. I made 15,000 random edits to the example, and none caused a crash. In the keys of 9,685
generated floras, I found no couplet whose leads come to the same thing, and no cut at an ugly number.
I also tried subspecies, hybrids, `or` and `on` inside names, features with many states, very deep keys,
and floras of up to 40,000 species. No specimen that fits a species went astray.

### Bug 3: listing each species' provinces turns a second's work into minutes

The input has `n` species that 15 easy features tell apart. One hard feature lists where each grows, in
up to 12 of 34 provinces. Save this as gen.awk, and run `awk -v n=30000 -f gen.awk | tmp/main`.

    BEGIN {
      for (p = 1; p < 34; p++) provinces = provinces ", p" p
      print "feature province on plant (hard): p0" provinces
      for (f = 0; f < 15; f++) print "feature f" f " on plant (easy): v0, v1"
      print "genus G"
      for (s = 0; s < n; s++) {
        print "species G s" s
        for (f = 0; f < 15; f++) print "  f" f ": v" int(s / 2 ^ f) % 2
        line = "  province: p" s % 34
        for (i = 0; i < s % 12; i++) { x = (x * 16807 + 1) % 2147483647; line = line ", p" x % 34 }
        print line
      }
    }

The keys should come within seconds. They never ask about provinces, and they're the same, byte for
byte, as those of the file with its `province` lines removed. A large country's flora has about this
many species, and says where each grows. The keys are right, but slow:

| Species | Without the `province` lines | With them |
|-|-|-|
| 5,000 | 0.1 s | 5.5 s |
| 30,000 (a file of 6 MB) | 0.9 s | 2 minutes 47 s |

Even `--max-couplets 1` takes 52 s to refuse the larger file, though `--without province` keys it out
in 0.9 s. These provinces are picked at random. In another flora of 30,000 species, whose ranges were
mostly a few neighbouring provinces, the keys took 23 s. README.md only warns of slow keys that run
away, and this one has the fewest couplets possible.

### For the owner to decide

These follow the rules as they're written, or no rule covers them, but they could hurt a user.

- **A subspecies inherits from its genus, and not from its species.** Say Viola is `violet`,
  `Viola lutea` is `yellow`, and `Viola lutea subsp. sudetica` has no line for colour. The subspecies is
  keyed out as violet, so a yellow specimen of it is given just `Viola lutea`, with no warning.
- **An unknown colour can make a species flowerless.** Say Viola has `colour: violet`, on flowers, and
  `Viola nova` has `colour: unknown`. That drops the genus's flowers as well, so the main key starts
  with `Flowers absent ... Viola nova`, and a violet that's out of flower gets that name alone. Writing
  `flowers: present` for the genus avoids it. Should `unknown` keep the parts that the genus implies?
- **An `or` inside a state cuts it in two.** `shorter than or equal to sepals, longer than sepals`
  declares three states. If another species is `equal to sepals or longer than sepals`, a whole lead
  reads `Petals: shorter than`. There's no warning, and no way to quote a state.
- **Nothing can be put on a part that has `on` in its name.** After `part hairs on stem on stem`,
  `feature glands on hairs on stem: …` is a feature of the stem, called `glands on hairs`. So the key
  asks about the glands without asking about hairs, and a hairless specimen is stuck.
- **Two species can be enough for a runaway key.** Say they have 8 parts that are `present or absent`,
  each `5-9` mm in one and `8-14` in the other. The key has 765 couplets, and with 12 parts it's refused.
  Should a lead be able to point to a couplet that's already in the key?
- **A genus that's spelt out inside a hybrid's name doesn't count for `--short-names`.** Below
  `Linum bienne` and then `Festuca pratensis × Lolium perenne`, `Linum perenne` is printed as
  `L. perenne`, which reads as the Lolium.
