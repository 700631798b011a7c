# Notes

## Open questions about the spec
- **Should a second comment in a taxon's name be a remark, as it is after a text?** It isn't, so
  `# Poa <L.> <not checked>/` is "Poa L. not checked". The comments of a feature or a state that has
  nothing else are joined in the same way.
- **Should a comment that's printed lose its space after a `(` too?** It keeps it, so with `U`,
  `hairs (<mostly> simple)` gives "Hairs ( (mostly) simple) unknown".

## Rules that must always hold
1. Nothing that I write inside a comment is read as data, or warned of as lost data, however deeply
   it's nested, and whatever marks it has. No mark ever opens or closes a comment.
2. A range of states means every state from one end to the other, both in the description and when
   it controls another character.
3. A character is omitted only when every state that my taxon may have rules it out, however many
   states its controller has.
4. Whatever I coded is either in the description or named in a warning, unless I chose to leave it
   out.
5. My numbers are printed as I wrote them, and never rounded.
6. A mistake in my files is reported with its file and line, and no description is printed from them.
7. Every taxon in my items is either described or has a warning at its line, whatever directives
   stand among them, unless I chose to leave it out.
8. Coding `-` for a character that's ruled out anyway changes no description, of that taxon or of
   its variants.
9. Choosing never changes a value: for a chosen taxon and character, what's described, omitted or
   warned of is just as when everything is chosen.
10. Paragraphs and headings never lose, repeat or reorder a value.
11. A heading is printed exactly once for a taxon if a character that it covers is described, and
    otherwise never.
12. Putting words in italics or bold never changes a description or a warning.
13. Reading marks changes no answer for a file that has none.
14. A remark after a text is never printed as part of that text.

## Other rules
- Characters are described in the list's order, and neighbors with the same subject share a sentence
  if they're in the same paragraph.
- A paragraph begins at each character that has a heading or is in `*NEW PARAGRAPHS AT CHARACTERS`,
  described or not. A heading covers the characters up to the next heading's, chosen or not.
- A heading isn't given a capital. Only comments may follow its slash. One that a later heading
  replaces is still checked.
- What isn't chosen is still read and checked, rules out other characters and is inherited. Of the
  warnings, it loses only the one that a coded character is ruled out.
- A taxon that a directive took in has no number, and `--taxon` doesn't match it.
- `--taxon` compares exactly, so case and spaces count. Every NAME that matches no chosen taxon is
  named, after the warnings. Any mistake in the data is reported in place of that.
- Directives that leave no taxon are reported at the last `*EXCLUDE ITEMS` that lists something. The
  warnings come before that error, and before any mistake in `*INCLUDE ITEMS` or `*EXCLUDE ITEMS`.
- Only the feature decides its capital, so `x` gets one even if its state is `= 7`. A letter's accents
  are part of it, as in "x̄ =", and U+2010 and U+2011 are hyphens too.
- An item's comments are printed in parentheses, and so are comments nested in any printed comment.
  A comment in a taxon's name is taken for its author, and printed without them.
- A text is its character's first comment that isn't blank, and any later one is a remark. With `U`,
  `V` or `-` there's no text, so every comment is a remark.
- A feature's comment is left out, unless the sentence would be unclear without it: for text, `V`,
  `U`, `-`, or a number whose unit is one word or none. A state's or a unit's comment is left out.
  A feature or a state that's only a comment is printed as that comment.
- A blank comment is left out everywhere, and leaves no stray space either. `(<about> .5)` gives
  "(.5)". The space between a feature and its state, or a number and its unit, always stays.
- A character that isn't coded isn't mentioned. One that's coded with only a comment is unknown,
  unless it's text or has an implicit value for that case.
- A range includes the states in between for unordered characters too.
- What depends on a controller that's omitted, or coded only `-`, is omitted.
- An explicit `U` counts as coded, and gets the warning if it's ruled out. So does a lone `-` with a
  comment that isn't blank. Any other lone `-` agrees with the rule, and gets none.
- A slip that's still valid DELTA gets no warning, such as `# A/# B/`, which is one taxon. The
  exception is a typed `>` before a number. What's on each side of it is judged after marks are read.
  Each gets its own warning, chosen or not, ahead of the warnings about its file's directives.
- Of two settings for a character's type or implicit value, the later counts, with no warning.
- Implicit and inherited values are printed like coded ones, but get no warning if they're ruled out.
- A variant doesn't inherit a lone `-`, with or without comments, for a character that's ruled out in
  its main item, so an implicit value applies. It inherits every other value, even one that was
  omitted from the main item, or a `-` that no rule accounts for.
- Rules about the same two characters add up. Each controller is judged by itself, so a character
  that only a combination of controllers would rule out is kept.
- A family of 11,000 species, whose genus has 700 states and controls 2,100 characters, takes a few
  seconds at most, with any dependency directive and with `--taxon`.
- In an item, a range of states may run downward, as in `3-1`. Numbers, and ranges in a directive,
  have to go from low to high.
- Characters and states have to be numbered 1, 2, 3 and so on.
- These are errors too: a character that's coded twice in an item, a fraction for an integer
  character, rules that depend on each other in a circle, and data with no characters or no taxa.
- A slash ends a name, a feature, a state or a unit only before a blank, a comment or the end, so
  "and/or" is ordinary text. `#` and `*` have their meaning only at the start of a word.
- In an ignored directive, such as `*COMMENT`, each word before the first `#` gets a warning if it
  may be data: one like `3,1` anywhere, a lone number among the items, and a closing slash after a
  character list. Text in angle brackets gets none.
- An ignored or skipped directive is *among the items* if `*ITEM DESCRIPTIONS` comes before it in
  its file, with no `*CHARACTER LIST` between them. There, a skipped one gets those warnings too,
  and in both each `#` that would have begun a taxon gets one, with the taxon's name if that can be
  made out. Elsewhere, an ignored one gets a warning for just its first `#`, and a skipped one only
  its own.
- A variant that's read is an error if its main item, the last `#` without `+` through the files as
  they're named, was taken in by a directive among the items. That `#` needn't have a name,
  and may be one of `*CHARACTER NOTES`, since a note's `#` can't be told from a taxon's.
- Typesetting marks are read before anything else, so one that stands for a digit, a blank or DELTA's
  punctuation acts as that does, except for the signs `<` and `>`. Those are like any letter, so a
  slash before one doesn't end a phrase. A mark's code may have any number of leading zeros.
- Lines are counted in the file as it's saved. `\u10?` and `\u13?` part words as a line end does, but
  add no line, and a CR and an LF with a mark between them are two line ends.
- A mistake in a phrase or an attribute is reported at the line of the word that's wrong, and one
  about a whole taxon at its `#`. A line ends with LF, CR LF or CR. Data with no characters or no
  taxa has no line to report.
- A comment that's empty or blank can't stand for a value, a name, a feature or a state.
- A comment can't come between a taxon's closing slash and its first attribute. In a name, a feature,
  a state or a unit, a typed `>` just before a digit or `=` is refused as a sign for "more than", so
  `<usually> 3-lobed` needs its space. No space is put after a comment that has none.
- Control characters in the data are printed as U+FFFD.
