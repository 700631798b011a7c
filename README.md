# delta

Prints a readable description of each taxon in a DELTA (Description Language for Taxonomy) data set.

Build it with `stet release -o out/delta`, and name the files that hold your specifications,
character list and items. They can be in any order, or all in one file. `-` is standard input.

    $ out/delta example/specs example/chars example/items
    example/items:7: warning: Repens niger Jones: omitted character 4 'wings (color)', which is coded but is ruled out by character 3 'wings (development)'
    Volatus varius Smith, 1902
      Body (4–)5–7.5 mm long; yellow to orange to brown. Wings absent to short to
      fully developed; clear or smoky (rarely, 1/10 of males (see #4)). Antennae
      clubbed; 10–11 segments long. Habitat: Hedges, and under bark.

    Repens niger Jones
      Body 3 mm long; black. Wings absent. Antennae threadlike; 11 segments long.

`--width N` wraps at column N in place of 80, and `--width 0` doesn't wrap. `--taxon NAME`
describes only the taxa whose printed name is NAME, or begins with NAME and a space. It can be
repeated.

Warnings and errors go to standard error. The exit code is 0 if the descriptions were printed, even
with warnings. It's 1 for a mistake in the data, and then only the first mistake is printed. If that
is that no taxon was read, or is in the choice of items, the warnings come before it, since they may
say why. It's 2 for a wrong option, a file that can't be read or a NAME that matches no chosen taxon,
and 101 if the descriptions couldn't be written.

## What it reads

| Directive | Example |
|-|-|
| `*CHARACTER LIST` | `#1. wings <color>/ 1. red/ 2. blue/` and `#2. body/ mm long/` |
| `*ITEM DESCRIPTIONS` | `# Name <author>/ 1,2 2,5-7`. After `#+`, a variant codes only how it differs from the last main item |
| `*CHARACTER TYPES` | `2,RN 3-5,OM`. The types are UM (the default), OM, EUM, EOM, IN, RN and TE |
| `*DEPENDENT CHARACTERS`, `*INAPPLICABLE CHARACTERS` | `1,2/4:5-7:9`: states 2 and 4 of character 1 rule out characters 5 to 7, and 9 |
| `*APPLICABLE CHARACTERS` | The same form, but it's the other states that rule them out |
| `*IMPLICIT VALUES` | `6,1:2`: state 1 if an item leaves character 6 out, and 2 if it gives just `6` |
| `*NUMBER OF CHARACTERS`, `*NUMBERS OF STATES` | Optional. What they declare is checked against the list |
| `*ITEM SUBHEADINGS` | `#1. Habit/ #3. Leaves./` |
| `*NEW PARAGRAPHS AT CHARACTERS` | `7 10-12` |
| `*INCLUDE CHARACTERS`, `*EXCLUDE CHARACTERS`, `*INCLUDE ITEMS`, `*EXCLUDE ITEMS` | `1 4-6` |

`*SHOW`, `*COMMENT`, `*DATA BUFFER SIZE` and `*MAXIMUM NUMBER OF ITEMS` or `STATES` are ignored.
Each word of a directive's name can be cut to three letters.

Every directive runs to the next `*`, even one that's ignored or skipped. So after a `*COMMENT` among
your items, write `*ITEM DESCRIPTIONS` again before the next taxon. Each file of items needs its own
`*ITEM DESCRIPTIONS` too. What looks like data in an ignored directive gets a warning, unless it's in
angle brackets.

A directive is among the items if `*ITEM DESCRIPTIONS` comes before it in its file, with no
`*CHARACTER LIST` between them. There, a skipped directive gets those warnings too, and each taxon
that either kind takes in is named in a warning at its own line. If it's a main item, a variant of it
that is read is an error. A note's `#` can't be told from a taxon's, so put `*CHARACTER NOTES` before
the items, or in a file of their own.

| Attribute | Description |
|-|-|
| `1,1/3` | white or red |
| `1,1&3` | white and red |
| `1,1-3` | white to pink to red |
| `1<when dry>,3<rarely <if ever>>` | (when dry) red (rarely (if ever)) |
| `2,(1-)2-4.5(-9)` | (1–)2–4.5(–9) mm long |
| `3<any text>` | any text |
| `1,V`, `1,U`, `1,-` | variable, unknown, not applicable |

A dependent character is omitted only when every state that the taxon may have rules it out. That
counts each alternative, both sides of an `&`, and the states inside a range. A controlling character
that's unknown, variable or not coded may have any state. One that doesn't apply has none, so its
dependents are omitted too. A variant doesn't inherit a lone `-` for a character that's ruled out in
its main item.

A slip that's still valid DELTA gets no warning. Without its first slash, `1. red 2. blue/` is one
state, and `1. < 5 mm/ 2. > 5 mm/` is the one state "5 mm", since the rest is a comment. Declare
`*NUMBERS OF STATES` to catch a missing slash between states.

## Typesetting marks

| Mark | Stands for |
|-|-|
| `\i{}`, `\i0{}` | Nothing. They turn italics on and off, and needn't pair up |
| `\b{}`, `\b0{}` | Nothing. They do the same for bold |
| `\u`, decimal digits and `?` | The Unicode character with that code. `\u246?` is ö, and `\u177?` is ± |

A mark is read wherever it stands, as if you'd typed what it stands for. So descriptions, messages and
`--taxon` go by the cleaned words, and `\u60?` and `\u62?` are a comment's brackets. The lines in
messages are still those of your file, even after a `\u10?`. The NAME of `--taxon` is taken as typed.

Anything else with a backslash stays as written, with no warning. That includes `\par{}`, `\I{}`, `\i`,
`\u246`, `\u-3913?` and a code that no character has (55296 to 57343, or above 1114111). What cleaning
leaves isn't cleaned again, so `\u92?i{}` prints `\i{}`.

## Paragraphs and headings

A paragraph begins at each character that `*ITEM SUBHEADINGS` or `*NEW PARAGRAPHS AT CHARACTERS`
names, and is left out if it has nothing to describe. A heading covers the characters up to the next
heading's. It's printed once, in front of the first of them that's described, without its comments,
and gets a period unless it ends in `.`, `:`, `!` or `?`. Of two for a character, the later counts.

    $ echo '*ITEM SUBHEADINGS #1. Form/ #6. Head:/ *EXCLUDE CHARACTERS 3-5 8' |
        out/delta --taxon Volatus example/specs example/chars example/items -
    Volatus varius Smith, 1902
      Form. Body (4–)5–7.5 mm long; yellow to orange to brown.

      Head: Antennae clubbed; 10–11 segments long.

## Choosing characters and taxa

Everything is chosen, unless an INCLUDE of its kind lists something. Repeated directives add up, and
EXCLUDE wins wherever it stands. The items that are read are numbered from 1, variants included,
through the files as you name them. It's an error if the directives leave no taxon, and `--taxon`
narrows those that they do leave. The order of printing never changes.

What isn't chosen is still read and checked. Such a character still rules out others, and such a
main item still passes its values to its variants. The warning that a coded character is ruled out is
given only if both it and the taxon are chosen.

## What's left out

- Every other directive, such as `*CHARACTER NOTES`, `*KEY STATES` or `*INPUT FILE`. Each is
  skipped with a warning, though its angle brackets still have to pair up.
- Other typesetting marks, such as `\par{}`, and coded comments, such as `<@probably>`. They're
  printed as ordinary text.
- `<` and `>` as signs for less and more. They always mark a comment.
- Numbers with exponents, and comments in the middle of a numeric range.
- Checks that are particular to a type of states: `&` is accepted for exclusive characters too.
- Encodings other than UTF-8. Convert an older file first, as with `iconv -f cp1252 -t utf-8`.

## What's proved, and what's tested

The proofs cover every input, for calls that return. Each is about one step. The parsers as a whole,
and the code that passes one step's answer to the next, are only tested.

**Typesetting marks**
- Proved: the text that's parsed is the file with just the marks above replaced, in one pass. A file
  with no marks is left as it is. A mark for italics or bold makes no difference to that text,
  unless it's put in the middle of another mark.
- Only tested: that whole descriptions, warnings and errors are then the same as for typed text.
  Each style is put at every position of a data set, and generated ones are saved with marks.

**Comments**
- Proved: once a file's marks are cleaned, exactly the bytes inside its comments are hidden before
  it's parsed, at any depth, and that step fails if and only if the brackets don't pair up. Writing
  more into a comment only adds hidden bytes, if its brackets pair up, counting those that are marks.
  The compiler checks that just two functions can see them: one turns text into prose, and the other
  quotes a word in an error.
- Only tested: that those two functions' words are just printed. A generated comment is put at every
  position of a data set, and has to give the same result as a plain one, apart from its own words.
  At some positions both are refused.

**Ranges**
- Proved: a range of states stands for both its ends and each state between them, once and in order,
  and for no others. No attribute can exist with a gap in a range. A range in a directive has every
  number from one end to the other.
- Only tested: reading the digits and the `-`, `&` and `/` between them.

**Omission**
- Proved: once the dependency settings are read, there's a rule for just the pairs of characters
  that they link. It covers all of the controller's states, and rules out just what the settings do
  together, with the complement for `*APPLICABLE CHARACTERS`. Rules in a circle are refused.
- Proved: a character is omitted if and only if one of its controllers is omitted too, or has no
  possible state that allows it. No smaller set of omissions would heed the rules. Coding `-` for a
  character that's ruled out anyway has no effect on which of that taxon's characters are omitted.
- Only tested: reading the settings, including which directive each came from, and that rules with
  no circle are accepted. That's tried on every way to link four characters to each other.

**What's described, and what's warned of**
- Proved: a taxon keeps every attribute that's read for it. Implicit and inherited values only fill
  its gaps, and are marked as such. The step that prepares a main item for its variants drops each
  lone `-` that's ruled out, and nothing else.
- Proved: when a taxon is described, so are its chosen values that aren't omitted, each once and in
  the characters' order. A paragraph has all of its values' states, numbers, units and comments, in
  order.
- Proved: each of its chosen values that's omitted gets one warning, which has its place and names
  its character, unless it's implicit, inherited or a lone `-` with no comment. Then it gets none,
  and nor does a value that's described or isn't chosen.
- Only tested: that all of an item's attributes and comments are read, and that a blank comment
  counts as none; that data in an ignored directive gets a warning, and that every taxon is
  described or warned of when ignored or skipped directives are among the items; which item a
  variant inherits from, that it's refused if that item is lost, and that inheriting comes before
  implicit values; that a `-` for what's ruled out anyway changes no description of a taxon or its
  variants; that a paragraph has no other states or numbers; the rest of the wording, including
  features and "or", "and" and "to"; which controller a warning names; and the wrapping and printing
  of every paragraph and warning.

**Paragraphs, headings and choosing**
- Proved: dividing a taxon's values into paragraphs loses, repeats and reorders none. They're parted
  just where a heading or a new paragraph was asked for, and no paragraph is empty.
- Proved: a heading is put in front of exactly one paragraph if a character that it covers is
  described, and otherwise of none. It covers all of that paragraph's characters.
- Proved: a number is chosen if it's not excluded, and either it's included or nothing is. The step
  that describes a taxon gets the omissions that follow from all of its values, and only filters out
  the values and warnings of characters that aren't chosen.
- Proved: which names a NAME matches, and that no description is printed if one was found to match
  nothing. That the directives leave a taxon is checked on every run.
- Only tested: reading the six directives, and a heading's wording; that a heading is on the first
  paragraph that it covers; numbering the items, picking the taxa and finding unmatched names; and
  that an item that isn't chosen is still checked and inherited from.

**Numbers**
- Proved: a numeric value holds exactly the signs, digits and points that were read, and its
  paragraph has each of its numbers unchanged.
- Only tested: the dashes and parentheses around them, and the checks that they're whole or go from
  low to high.

**Mistakes**
- Proved: the file and line that are given for a parser's position are right, in the file as it's
  saved with its marks. No description is printed until all the data has been accepted, and refused
  data ends with a message and exit code 1.
- Only tested: that each mistake is noticed, that the position is the mistake's own, the message's
  text, and the lines of unpaired brackets and bad UTF-8. Over 40 mistakes are planted, one at a
  time, in three files with generated layouts.

Whole reports are also compared with a simple model, on generated data sets. Those have several
taxa, variants, implicit values, numbers, text, all three dependency directives, headings,
paragraphs, choices, marks, and comments that are full of punctuation. Other tests damage the input,
and run a million attributes, four million marks and a comment that's nested a million deep. Indexes
and arithmetic that the compiler couldn't prove are checked at run time. It hasn't been compared with
other DELTA programs.
