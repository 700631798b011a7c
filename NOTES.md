# Notes

## Open questions about the spec
- **Does a range of unordered states include the states in between?** As I know DELTA, only an
  ordered character's range does. SPEC.md makes no exception, so here `1-3` always includes state 2.
- **What if the controlling character doesn't apply itself,** because it's ruled out or coded `-`?
  The taxon then has none of its states, so none allows the dependent character, and that's omitted
  too. No wings rules out wing spots, and so the color of the spots.
- **Is `U` (unknown) "coded anyway"?** Here it is, and gets the warning. A plain `-` (not
  applicable) agrees with the rule, and gets none.

## Rules that must always hold
1. Nothing that I write inside a comment is read as data, however deeply it's nested.
2. A range of states means every state from one end to the other, both in the description and when
   it controls another character.
3. A character is omitted only when every state that my taxon may have rules it out.
4. Whatever I coded is either in the description or named in a warning.
5. My numbers are printed as I wrote them, and never rounded.
6. A mistake in my files is reported with its file and line, and no description is printed from them.
