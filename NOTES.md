# Notes

## Rules that must always hold
1. Nothing that I write inside a comment is read as data, or warned of as lost data, however deeply
   it's nested, and whatever marks it has. No mark ever opens or closes a comment.
2. A range of states means every state from one end to the other, even for an unordered character,
   both in the description and when it controls another character.
3. A character is omitted only when every state that my taxon may have rules it out, however many
   states its controller has.
4. Unless I chose to leave it out, whatever I coded is either in the description or named in a
   warning. That includes every taxon in my items, whatever directives stand among them, and a
   taxon's warning is at its own line.
5. My numbers are printed as I wrote them, and never rounded.
6. A mistake in my files is reported with its file and line, and no description is printed from them.
7. Coding `-` for a character that's ruled out anyway changes no description, of that taxon or of
   its variants.
8. Choosing never changes a value: for a chosen taxon and character, what's described, omitted or
   warned of is just as when everything is chosen.
9. Paragraphs and headings never lose, repeat or reorder a value. A heading is printed exactly once
   for a taxon if a character that it covers is described, and otherwise never.
10. Putting words in italics or bold never changes a description or a warning.
11. A remark after a text is never printed as part of that text.

## Other rules

### Reading
- A slash ends a name, a feature, a state or a unit only before a blank, a comment or the end, so
  "and/or" is ordinary text. `#` and `*` have their meaning only at the start of a word. The signs
  `\u60?` and `\u62?` are like any letter there.
- A mark's code may have any number of leading zeros.
- In an item, a range of states may run downward, as in `3-1`. Numbers, and ranges in a directive,
  have to go from low to high.
- Of two settings for a character's type or implicit value, the later counts, with no warning.
- A text is its character's first comment that isn't blank, and any later one is a remark. With `U`,
  `V` or `-` there's no text, so every comment is a remark.
- A character that isn't coded isn't mentioned. One that's coded with only a comment is unknown,
  unless it's text or has an implicit value for that case.

### Wording
- Neighbors with the same subject share a sentence if they're in the same paragraph.
- A new paragraph or a heading counts even if the character that it names isn't chosen or described.
  A heading isn't given a capital.
- Only the feature decides its capital, so `x` gets one even if its state is `= 7`. A letter's accents
  are part of it, as in "x̄ =", and U+2010 and U+2011 are hyphens too.
- An item's comments are printed in parentheses, and so are comments nested in any printed comment.
  But all the comments in a taxon's name are taken for its author, and joined without parentheses, so
  `# Poa <L.> <not checked>/` is "Poa L. not checked". A feature or a state that has only comments is
  printed in the same way.
- Otherwise a state's or a unit's comment is left out. So is a feature's, unless the sentence would be
  unclear without it: for text, `V`, `U`, `-`, or a number whose unit is one word or none.
- A comment that's printed has a space before it, even after a `(`, so with `U`,
  `hairs (<mostly> simple)` gives "Hairs ( (mostly) simple) unknown". No space is put after a comment
  that has none.
- A blank comment is left out everywhere, with the same spacing as any other that's left out.
  `(<about> .5)` gives "(.5)". The space between a feature and its state, or a number and its unit,
  always stays.

### Omission and variants
- Rules about the same two characters add up. Each controller is judged by itself, so a character
  that only a combination of controllers would rule out is kept.
- An explicit `U` counts as coded, and gets the warning if it's ruled out.
- Implicit and inherited values are printed like coded ones.
- Where a variant doesn't inherit a lone `-`, with or without comments, an implicit value applies. It
  inherits every other value, even one that was omitted from the main item, or a `-` that no rule
  accounts for.
- A family of 11,000 species, whose genus has 700 states and controls 2,100 characters, takes a few
  seconds at most, with any dependency directive and with `--taxon`.

### What a directive takes in
- In an ignored directive, or a skipped one among the items, each word before the first `#` gets a
  warning if it may be data: one like `3,1` anywhere, a lone number among the items, and a closing
  slash after a character list.
- Among the items, each `#` that either kind takes in gets a warning, even if no name can be made
  out. Elsewhere, an ignored one gets a warning for just its first `#`, and a skipped one only its own.
- A variant's main item is the last `#` without `+`, through the files as they're named. One that a
  directive among the items took in counts, even if it has no name.
- A taxon that a directive took in has no number, and `--taxon` doesn't match it.

### Mistakes and messages
- Characters and states have to be numbered 1, 2, 3 and so on.
- These are errors too: a character that's coded twice in an item, a fraction for an integer
  character, and data with no characters or no taxa.
- A comment that's empty or blank can't stand for a value, a name, a feature or a state.
- A comment can't come between a taxon's closing slash and its first attribute.
- Only comments may follow a heading's slash. A heading that a later one replaces is still checked.
- In a name, a feature, a state or a unit, a typed `>` just before a digit or `=` is refused as a sign
  for "more than", so `<usually> 3-lobed` needs its space.
- For the warning about a typed `>`, what's on each side of it is judged after marks are read. Each
  gets its own warning, ahead of the warnings about its file's directives.
- What isn't chosen keeps all of its warnings, except the one that a coded character is ruled out.
- `--taxon` compares exactly, so case and spaces count. Every NAME that matches no chosen taxon is
  named, after the warnings. Any mistake in the data is reported in place of that.
- A mistake in a phrase or an attribute is reported at the line of the word that's wrong, and one
  about a whole taxon at its `#`. Directives that leave no taxon are reported at the last
  `*EXCLUDE ITEMS` that lists something. Data with no characters or no taxa has no line to report.
- A line ends with LF, CR LF or CR. A CR and an LF with a mark between them are two line ends.
- Control characters in the data are printed as U+FFFD, except where an error quotes the word that it
  found. There, a terminal's escape code for color or style, such as ESC `[8m`, is passed on as it
  is. Any other control character or direction mark is printed as its bytes, such as `\x00`.
