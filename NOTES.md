# Notes

## Open questions about the spec
- **Should a lone species' numbers lead to a question about their part?** If just one of the species
  that are left can have a part, and it describes something on it, the key asks whether the part is
  there, even if its line for the part is `unknown`. Two species with the same numbers there aren't
  asked about, since a couplet needs two that describe the feature differently.

## Rules that must always hold
1. If my specimen fits a species' description, the key takes me to an ending that names that species.
2. I'm asked about a feature only once its part is known to be there, and exactly one of the two
   choices is true of my specimen.
3. The key for specimens without flowers never asks about flowers, and keeps the other rules.
4. Species that can't be separated, by this rule or by the quarter rule below, are listed together.
   Two never are if my specimen shows a feature that both can have, and either
   - they have no state or number of it in common, or
   - one's description gives my specimen's state, and the other's doesn't allow it.
5. A species has its genus's features, except where its own description says otherwise.
6. A mistake in my descriptions is reported with its line, and is never turned into a key.
7. My keys are printed whole or not at all, and none is ever longer than the limit.
8. The limit only decides whether a key is printed, and never changes what it says.

## Other rules
- A part is known to exist if a lead above says so, or if every species that's still possible always
  has it.
- A description's silence means unknown, so any value fits.
- A specimen without flowers has every part that isn't floral. So that key may ask about fruit without
  asking whether there is any, unless the fruit is marked `floral` or is `present or absent`.
- The next question is the one that tells apart the most pairs of species for its effort, marked down
  for each species that it doesn't settle. A moderate feature counts as three easy ones, and a hard
  one as nine. Asking first whether its part is there adds that part's effort.
- Between equal questions, a state or a count beats a measurement, a wide gap beats a narrow one, and
  then the feature that was declared first wins. A gap that starts at 0 is as good as a state.
- A measurement is cut at the roundest number in the middle half of the gap between two ranges. A
  lead that picks out one species' own ranges, such as `1-2 or 8-9` from `4-5`, stops at their ends.
- Among species that all overlap, one is split off by any state that only it has, unless the feature
  is unknown for it. A species for which it's unknown has every state.
- The quarter rule: one is also split off by numbers of its own that make up at least a quarter of
  its remaining range, or by any at all if that range has no end. Species for which the feature is
  unknown are left out in deciding that, and go down both leads. Those whose remaining ranges are the
  same count as one. It takes two species that describe the feature differently.
- Of those splits, the largest share for its effort is asked first, and the first lead has what's
  split off. Numbers that end are next to no share of a range that doesn't, so they come last.
- After that, any state that rule 4 still needs is asked about, with the easiest feature first.
- A lead only lists the states or counts of species that are still possible, so a specimen that fits
  no description may match neither lead. It may also reach a name, since not every feature is asked.
- In the main key, "Flowers absent" means that the species has none. The other key never asks it.
- A line that allows a part to be absent, such as `petals: absent`, doesn't imply the part that it's on.
- It's a mistake to describe something on a part that the same description, or its genus, calls
  absent. That includes a part that's `present or absent`. A species may still lack a part that its
  genus describes.
- In a declaration, `or` separates states as a comma does, unless the text between two commas has
  `or more`, `or less` or `or fewer` in it. So `more or less round` and `two or more` are one each.
- Notes go before a declaration's colon. A unit or a list of states can't start or end with `(easy)`,
  `(moderate)`, `(hard)` or `(floral)`, so a state such as `nut (hard)` can't be the last one.
- Units aren't converted, and any but the declared one is a mistake. Numbers can't be negative.
- A line ends with LF or CR LF. Any other line break between its words is a mistake, even in a comment.
- Every bad indented line is reported, but reading stops at a bad declaration or heading. Lines
  about an absent part are only reported once the rest of the file has no mistakes.
- Mistakes are reported before a key is found to be too long. If both keys are, the message names
  the main one.
- The N of `--max-couplets` is written in digits alone, and can be as large as I like.
- A genus that has no species is left out of the keys, without a warning.
- Names that share an ending are sorted by their characters' codes, so `Z` is before `a`, and `z`
  before `é`. A lead starts with a capital, even if its feature is `pH`.
