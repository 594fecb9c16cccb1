# Notes

## Open questions about the spec
None.

## Rules that must always hold
1. In every key, if my specimen fits a species' description in all that it shows, the key takes me to
   an ending that names that species.
2. I'm never asked about something until the part that I put it on is known to be there, and exactly
   one of the two choices is true of my specimen. A part is known to be there if a lead above says so,
   or if every species that's still possible always has it.
3. No key asks about anything that's missing from it, not even whether it's present, and each keeps
   the other rules for what the specimen shows. All that's floral is missing from the flowerless key.
4. Species that can't be separated, by this rule or by the quarter rule in README.md, are listed
   together. Two never are if my specimen shows a feature that both can have, and either
   - they have no state or number of it in common, or
   - one's description gives my specimen's state, and the other's doesn't allow it.
5. A species has its genus's features, and a subspecies, variety or form has its species', except
   where its own description says otherwise.
6. A mistake in my descriptions is reported with its line, and is never turned into a key.
7. My keys are printed whole or not at all. None is ever longer than the limit, which only decides
   whether a key is printed, and never changes what it says.
8. `--short-names` changes nothing but how names are written, and no key shortens a genus before it
   has given it in full.

## Other rules
These are the ones that neither SPEC.md nor README.md gives.

### Reading a file
- A line ends with LF or CR LF. Any other line break between its words is a mistake, even in a comment.
- A feature, a count or a measurement whose whole name is `flower` or `flowers` is floral.
- What's inside parentheses has no effect on the commas and `or`s outside. So
  `pod (two or more seeds) or berry` declares two states, and a lead lists them with no comma.
- A unit's parentheses hold it together as a state's do, but needn't pair up. A unit can't start or end
  with a note, such as `(easy)`.
- Units aren't converted, and any but the declared one is a mistake. Numbers can't be negative.
- It's a mistake to describe something on a part that the same description, or a line that it
  inherits, calls absent, even if that something is a part that's `present or absent`. A species or a
  subspecies may still lack a part that its inherited lines describe.
- A genus that has no species is left out of the keys, without a warning.

### Choosing a question
- The next question is the one that tells apart the most pairs of species for its effort, marked down
  for each species that it doesn't settle. A moderate feature counts as three easy ones, and a hard
  one as nine. Asking first whether its part is there adds that part's effort.
- Between equal questions, a state or a count beats a measurement, a wide gap beats a narrow one, and
  then the feature that was declared first wins. A gap that starts at 0 is as good as a state.
- A measurement is cut at the roundest number in the middle half of the gap between two ranges. A
  lead that picks out one species' own ranges, such as `1-2 or 8-9` from `4-5`, stops at their ends.
- Once the species that are left all overlap, one is split off, on the first lead, in one of three
  ways. The largest share of its values for the effort is asked first. Numbers that end are next to no
  share of a range that doesn't, so they come last.
  - By the quarter rule, if two species describe the feature differently.
  - By any state that only it has. A species for which the feature is unknown has every state, but is
    never split off by one.
  - By whether a part is there, if no other species can have it and this one describes something on
    it, even if its line for the part is `unknown`.
- After that, any state that rule 4 still needs is asked about, with the easiest feature first.
- A lead only lists the states or counts of species that are still possible, so a specimen that fits
  no description may match neither lead.

### Keys for incomplete specimens
- What's on a missing part is missing even if it's declared below the `key` line. Descriptions mean the
  same in every key, so one of a missing feature still says that its part is present.
- "Flowers absent" means that the species has none, in any key that asks it. The flowerless key may ask
  about fruit without asking whether there is any, unless the fruit is marked `floral` or is
  `present or absent`.
- A `key` line is a bad declaration if it's malformed, or reuses a key's name, including `main` and
  `flowerless`. It may use the name `incomplete`.
- Every comma in a `key` line separates two things, so a name that has a comma can only be given to
  `--without`. Case doesn't matter after `--only` or `--without`.
- A heading lists each thing once, spelt as declared, even if it's on another that's listed. They're in
  the order given, starting with what the key after `--only` lacks. Everything floral is `flowers`.
- Two keys only read alike if their `differ in` lines do too. A repeat names the first such key, but
  any key that's printed alone is given in full.

### Printing
- Names that share an ending are sorted by their characters' codes, so `Z` is before `a`, and `z`
  before `é`. A lead starts with a capital, even if its feature is `pH`.
- A short name's letter is written as on the species' own line, along with any sign before it. A genus
  with no letter, or with only one character after its first letter, is left in full.
- Genera have the same letter whatever its case, but `É` and `E` are different letters.

### Refusals
- Every bad indented line is reported, but reading stops at a bad declaration or heading. Lines
  about an absent part are only reported once the rest of the file has no mistakes.
- Mistakes are reported first, then an unknown name after `--only` or `--without`, which is a wrong
  option, and then a key that's too long. If several keys are, the message names the first.
- The N of `--max-couplets` is written in digits alone, and can be as large as I like.
- A runaway key for 200 genera of ten species, each with two leaf features of its own, is refused
  within 30 seconds and 1 GB. So is one for 500 genera, with `--only flowerless --max-couplets 100`.
