# Notes

## Open questions about the spec
- **When is a part "known to exist"?** Here, when a lead above says that it's present, or when every
  species that's still possible always has it. Asking in the second case would give a lead that goes
  nowhere.
- **When can species "not be separated"?** Here, when their descriptions overlap in every feature
  that the key may use. If much of a range belongs to just one of them, the key splits that off
  first. It doesn't list every combination of overlaps, which would make it many times longer.
- **What does a description's silence mean?** Here, that the feature is unknown, so any value fits.
  That makes a key longer, but never wrong.

## Rules that must always hold
1. If my specimen fits a species' description, the key takes me to an ending that names that species.
2. I'm asked about a feature only once its part is known to be there, and exactly one of the two
   choices is true of my specimen.
3. The key for specimens without flowers never asks about flowers, and keeps the other rules.
4. Species that can't be separated are listed together, and two that a feature tells apart never are.
5. A species has its genus's features, except where its own description says otherwise.
6. A mistake in my descriptions is reported with its line, and is never turned into a key.
