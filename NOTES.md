# Notes

## Open questions about the spec
None.

## Rules that must always hold
1. In every key, if my specimen fits a species' description in all that it shows, the key takes me to
   an ending that names that species.
2. I'm never asked about something until the part that I put it on is known to be there, and exactly
   one of the two choices is true of my specimen.
3. No key asks about anything that's missing from it, not even whether it's present, and each keeps
   the other rules for what the specimen shows. All that's floral is missing from the flowerless key.
4. Species that can't be separated, by this rule or by the quarter rule below, are listed together.
   Two never are if my specimen shows a feature that both can have, and either
   - they have no state or number of it in common, or
   - one's description gives my specimen's state, and the other's doesn't allow it.
5. A species has its genus's features, and a subspecies, variety or form has its species', except
   where its own description says otherwise.
6. A mistake in my descriptions is reported with its line, and is never turned into a key.
7. My keys are printed whole or not at all, and none is ever longer than the limit.
8. The limit only decides whether a key is printed, and never changes what it says.
9. No key shortens a genus before it has given it in full.
10. `--short-names` changes how names are written, and nothing else.

## Other rules
- A part is known to exist if a lead above says so, or if every species that's still possible always
  has it.
- A description's silence means unknown, so any value fits.
- A specimen shows all that its plant has, other than what's missing from its key. So the flowerless
  key may ask about fruit without asking whether there is any, unless the fruit is marked `floral` or
  is `present or absent`.
- What a `key` line or `--without` names is missing, and so is all that's on it, wherever that's
  declared. `flowers` or `flower` stands for everything floral, even if no part has that name. Any
  other floral part, even `male flowers`, stands just for itself. No species is dropped, and
  descriptions mean the same.
- A feature, a count or a measurement whose whole name is `flower` or `flowers` is floral too.
- Declared keys follow the usual two, in order. One that would read exactly like a key above it, down
  to its `differ in` lines, just names the first such key. A key that's printed alone is given in full.
- `--without` makes one key, called `incomplete`. It lacks what the key after `--only` does, and then
  those things. A `key` line may use that name too.
- A heading lists each thing once, in the order given and spelt as declared, even if it's on another
  that's listed. Everything floral is called `flowers`.
- A shared ending lists each missing part or feature in which some two of its species have no state or
  number in common, in the order declared. A species only counts if its description and the leads
  above allow it every part that the thing is on.
- The next question is the one that tells apart the most pairs of species for its effort, marked down
  for each species that it doesn't settle. A moderate feature counts as three easy ones, and a hard
  one as nine. Asking first whether its part is there adds that part's effort.
- Between equal questions, a state or a count beats a measurement, a wide gap beats a narrow one, and
  then the feature that was declared first wins. A gap that starts at 0 is as good as a state.
- A measurement is cut at the roundest number in the middle half of the gap between two ranges. A
  lead that picks out one species' own ranges, such as `1-2 or 8-9` from `4-5`, stops at their ends.
- Among species that all overlap, one is split off by any state that only it has, unless the feature
  is unknown for it. A species for which it's unknown has every state.
- The quarter rule: one is also split off by numbers of its own that make up at least a quarter of
  its remaining range, or by any at all if that range has no end. Species for which the feature is
  unknown are left out in deciding that, and go down both leads. Those whose remaining ranges are the
  same count as one. It takes two species that describe the feature differently.
- If just one of the species that are left can have a part, and it describes something on it, the key
  may ask whether the part is there, even if its line for the part is `unknown`.
- Of those splits, the largest share for its effort is asked first, and the first lead has what's
  split off. Numbers that end are next to no share of a range that doesn't, so they come last.
- After that, any state that rule 4 still needs is asked about, with the easiest feature first.
- A lead only lists the states or counts of species that are still possible, so a specimen that fits
  no description may match neither lead. It may also reach a name, since not every feature is asked.
- In the main key, "Flowers absent" means that the species has none. So it does in any key
  that asks it.
- A line that allows a part to be absent, such as `petals: absent`, doesn't imply the part that it's on.
- It's a mistake to describe something on a part that the same description, or a line that it
  inherits, calls absent. That includes a part that's `present or absent`. A species or a subspecies
  may still lack a part that its inherited lines describe.
- In a declaration, `or` separates states as a comma does, unless the text between two commas has
  `or more`, `or less` or `or fewer` in it. So `more or less round` and `two or more` are one each.
- What's inside parentheses has no effect on the commas and `or`s outside. So
  `pod (two or more seeds) or berry` declares two states, and a lead lists them with no comma. A unit's
  parentheses hold it together too, but needn't pair up.
- Case doesn't matter anywhere in a `key` line, or in a name after `--only` or `--without`. Every comma
  in the line separates two things, so a name that has a comma can only be given to `--without`.
- A `key` line is a bad declaration if it's malformed, lists `plant` or something that isn't declared
  above, or reuses a key's name, including `main` and `flowerless`.
- Notes go before a declaration's colon. A unit or a list of states can't start or end with `(easy)`,
  `(moderate)`, `(hard)` or `(floral)`, so a state such as `nut (hard)` can't be the last one.
- Units aren't converted, and any but the declared one is a mistake. Numbers can't be negative.
- A line ends with LF or CR LF. Any other line break between its words is a mistake, even in a comment.
- Every bad indented line is reported, but reading stops at a bad declaration or heading. Lines
  about an absent part are only reported once the rest of the file has no mistakes.
- Mistakes are reported first, then an unknown name after `--only` or `--without`, which is a wrong
  option, and then a key that's too long. If several keys are, the message names the first.
- A runaway key for 200 genera of ten species, each with two leaf features of its own, is refused
  within 30 seconds and 1 GB. So is one for 500 genera, with `--only flowerless --max-couplets 100`.
- The N of `--max-couplets` is written in digits alone, and can be as large as I like.
- A genus that has no species is left out of the keys, without a warning.
- Names that share an ending are sorted by their characters' codes, so `Z` is before `a`, and `z`
  before `é`. A lead starts with a capital, even if its feature is `pH`.
- With `--short-names`, the first name in each genus is in full, reading down each key afresh. Later
  ones have just the genus's first letter, with any accent and as on the species' own line, and a full
  stop. A genus of one or two letters is left in full.
- A sign before that letter stays, so `×Festulolium` becomes `×F.`. A genus with no letter, or with
  only one character after its first, is left in full.
- A short form stands for the nearest genus above it that's in full and has that letter, whatever its
  case. So after `Geum urbanum`, the next Geranium is in full again. `É` and `E` are different letters.
- Species that would have the same short name, such as `Galium sylvaticum` and `Geranium sylvaticum`,
  are always in full.
