# delta

Prints a readable description of each taxon in a DELTA (Description Language for Taxonomy) data set.

Build it with `stet release -o out/delta`, and name the files that hold your specifications,
character list and items. They can be in any order, or all in one file. `-` is standard input.

    $ out/delta example/specs example/chars example/items
    example/items:7: warning: Repens niger Jones: omitted character 4 'wings (color)', which is coded but is ruled out by character 3 'wings (development)'
    Volatus varius Smith, 1902
      Body (4–)5–7.5 mm long; yellow to orange to brown. Wings absent to short to
      fully developed; clear or smoky (rarely, 1/10 of males (see #4)). Antennae
      clubbed; 10–11 segments long. Habitat: Hedges, and under bark.

    Repens niger Jones
      Body 3 mm long; black. Wings absent. Antennae threadlike; 11 segments long.

`--width N` wraps at column N in place of 80, and `--width 0` doesn't wrap. `--taxon NAME`
describes only the taxa whose printed name is NAME, or begins with NAME and a space. It can be
repeated.

Warnings and errors go to standard error. The exit code is 0 if the descriptions were printed, even
with warnings. It's 1 for a mistake in the data, and then only the first mistake is printed. If that
is that no taxon was read, or is in the choice of items, the warnings come before it, since they may
say why. It's 2 for a wrong option, a file that can't be read or a NAME that matches no chosen taxon,
and 101 if the descriptions couldn't be written.

## What it reads

| Directive | Example |
|-|-|
| `*CHARACTER LIST` | `#1. wings <color>/ 1. red/ 2. blue/` and `#2. body/ mm long/` |
| `*ITEM DESCRIPTIONS` | `# Name <author>/ 1,2 2,5-7`. After `#+`, a variant codes only how it differs from the last main item |
| `*CHARACTER TYPES` | `2,RN 3-5,OM`. The types are UM (the default), OM, EUM, EOM, IN, RN and TE |
| `*DEPENDENT CHARACTERS`, `*INAPPLICABLE CHARACTERS` | `1,2/4:5-7:9`: states 2 and 4 of character 1 rule out characters 5 to 7, and 9 |
| `*APPLICABLE CHARACTERS` | The same form, but it's the other states that rule them out |
| `*IMPLICIT VALUES` | `6,1:2`: state 1 if an item leaves character 6 out, and 2 if it gives just `6` |
| `*NUMBER OF CHARACTERS`, `*NUMBERS OF STATES` | Optional. What they declare is checked against the list |
| `*ITEM SUBHEADINGS` | `#1. Habit/ #3. Leaves./` |
| `*NEW PARAGRAPHS AT CHARACTERS` | `7 10-12` |
| `*INCLUDE CHARACTERS`, `*EXCLUDE CHARACTERS`, `*INCLUDE ITEMS`, `*EXCLUDE ITEMS` | `1 4-6` |

`*SHOW`, `*COMMENT`, `*DATA BUFFER SIZE` and `*MAXIMUM NUMBER OF ITEMS` or `STATES` are ignored.
Each word of a directive's name can be cut to three letters.

Every directive runs to the next `*`, even one that's ignored or skipped. So after a `*COMMENT` among
your items, write `*ITEM DESCRIPTIONS` again before the next taxon. Each file of items needs its own
`*ITEM DESCRIPTIONS` too. What looks like data in an ignored directive gets a warning, unless it's in
angle brackets.

A directive is among the items if `*ITEM DESCRIPTIONS` comes before it in its file, with no
`*CHARACTER LIST` between them. There, a skipped directive gets those warnings too, and each taxon
that either kind takes in is named in a warning at its own line. If it's a main item, a variant of it
that is read is an error. A note's `#` can't be told from a taxon's, so put `*CHARACTER NOTES` before
the items, or in a file of their own.

| Attribute | Description |
|-|-|
| `1,1/3` | white or red |
| `1,1&3` | white and red |
| `1,1-3` | white to pink to red |
| `1<when dry>,3<rarely <if ever>>` | (when dry) red (rarely (if ever)) |
| `2,(1-)2-4.5(-9)` | (1–)2–4.5(–9) mm long |
| `3<any text>` | any text |
| `3<any text> <a remark>` | any text (a remark) |
| `1,V`, `1,U`, `1,-` | variable, unknown, not applicable |

A dependent character is omitted only when every state that the taxon may have rules it out. That
counts each alternative, both sides of an `&`, and the states inside a range. A controlling character
that's unknown, variable or not coded may have any state. One that doesn't apply has none, so its
dependents are omitted too. A variant doesn't inherit a lone `-` for a character that's ruled out in
its main item.

A sentence begins with its feature, which gets a capital unless that could change a symbol. It gets
none if, as it's printed, its first letter is followed at once by a hyphen, a comma or a slash, or
by `=` with or without a space: "n-alkanes", "α,β-unsaturated", "n =". Nor does a word such as "pH",
or one that begins with its only Greek letter. This goes by spelling alone, so "v-shaped mark" stays
small too, while "n value" and "n (haploid) =" get a capital.

A comment that's left out leaves no space before a `,`, `;`, `)`, `.`, `:`, `!` or `?` that follows
it at once, or after a `(` that it follows at once. So `hairs (<mostly> simple) <adult>:` gives
"Hairs (simple):". A period before a digit keeps its space, as in "about .5 mm", and so does
punctuation that you set off from the comment with a space.

Most slips that are still valid DELTA get no warning. Without its first slash, `1. red 2. blue/` is
one state. Declare `*NUMBERS OF STATES` to catch a missing slash between states.

A typed `<` or `>` is always a bracket. So `1. < 5 mm/ 2. > 5 mm/` is the one state "5 mm", since
the rest is a comment. Write `\u60?` and `\u62?` for the signs. A typed `>` gets a warning if it has
a blank or a line end before it, and after it a digit, or one space and a digit. That's so at any
depth and in any directive, even if you did mean a bracket, as in `1,1<rarely > 2,1`.

The warning doesn't catch a `>` with no blank before it (`length>8`, `(>8`), or one that's followed by
anything else (`>half`, `>=8`, `>.5`, `> -2`, two spaces or a line end). The data between such a `>`
and an earlier `<` can still be lost silently.

## Typesetting marks

| Mark | Stands for |
|-|-|
| `\i{}`, `\i0{}` | Nothing. They turn italics on and off, and needn't pair up |
| `\b{}`, `\b0{}` | Nothing. They do the same for bold |
| `\u`, decimal digits and `?` | The Unicode character with that code. `\u246?` is ö, and `\u177?` is ± |

A mark is read wherever it stands, as if you'd typed what it stands for. So descriptions, messages and
`--taxon` go by the cleaned words. The lines in messages are still those of your file, even after a
`\u10?`. The NAME of `--taxon` is taken as typed.

The exceptions are `\u60?` and `\u62?`, which are the ordinary signs < and >. They're printed so,
needn't pair up, and never open or close a comment: `1,1<if \u60? 5 mm>` gives "red (if < 5 mm)".

Anything else with a backslash stays as written, with no warning. That includes `\par{}`, `\I{}`, `\i`,
`\u246`, `\u-3913?` and a code that no character has (55296 to 57343, or above 1114111). What cleaning
leaves isn't cleaned again, so `\u92?i{}` prints `\i{}`.

## Paragraphs and headings

A paragraph begins at each character that `*ITEM SUBHEADINGS` or `*NEW PARAGRAPHS AT CHARACTERS`
names, and is left out if it has nothing to describe. A heading covers the characters up to the next
heading's. It's printed once, in front of the first of them that's described, without its comments,
and gets a period unless it ends in `.`, `:`, `!` or `?`. Of two for a character, the later counts.

    $ echo '*ITEM SUBHEADINGS #1. Form/ #6. Head:/ *EXCLUDE CHARACTERS 3-5 8' |
        out/delta --taxon Volatus example/specs example/chars example/items -
    Volatus varius Smith, 1902
      Form. Body (4–)5–7.5 mm long; yellow to orange to brown.

      Head: Antennae clubbed; 10–11 segments long.

## Choosing characters and taxa

Everything is chosen, unless an INCLUDE of its kind lists something. Repeated directives add up, and
EXCLUDE wins wherever it stands. The items that are read are numbered from 1, variants included,
through the files as you name them. It's an error if the directives leave no taxon, and `--taxon`
narrows those that they do leave. The order of printing never changes.

What isn't chosen is still read and checked. Such a character still rules out others, and such a
main item still passes its values to its variants. The warning that a coded character is ruled out is
given only if both it and the taxon are chosen.

## What's left out

- Every other directive, such as `*CHARACTER NOTES`, `*KEY STATES` or `*INPUT FILE`. Each is
  skipped with a warning, though its angle brackets still have to pair up.
- Other typesetting marks, such as `\par{}`, and coded comments, such as `<@probably>`. They're
  printed as ordinary text.
- Typed `<` and `>` as signs for less and more. They always mark a comment.
- Numbers with exponents, and comments in the middle of a numeric range.
- Checks that are particular to a type of states: `&` is accepted for exclusive characters too.
- Encodings other than UTF-8. Convert an older file first, as with `iconv -f cp1252 -t utf-8`.

## What's proved, and what's tested

Each proof is about one step of the program, and holds for any input that the step finishes with.
These are only tested, for every rule below: that your files are understood correctly as a whole,
that good data is accepted, that each step's answer reaches the next, and that nothing crashes or
hangs.

**Typesetting marks**
- Proved: the text that's parsed is the file with just the marks above replaced, in one pass. A file
  with no marks is left as it is. A mark for italics or bold makes no difference to that text, or to
  which of its `<` and `>` are signs, unless it's put in the middle of another mark.
- Only tested: that descriptions, warnings and errors are then the same as for typed text. Their
  line numbers can differ, if a mark stands for a line end or comes between a CR and an LF.

**Comments**
- Proved: nothing in a comment is data, whatever marks it has. Comments go by the brackets that you
  typed, so no mark opens or closes one. All that's inside one, at any depth, is hidden before the
  file is parsed. So are the signs `\u60?` and `\u62?`, and nothing else is. That step refuses a UTF-8
  file if and only if its typed brackets don't pair up. Whatever you add to a comment is hidden too,
  if its own typed brackets pair up. A typed `<` and a later `>` are brackets even if you meant them
  as signs, and all the data between them is hidden.
- Proved: a comment's words are taken out again in just two places, to word text for printing and to
  quote it in an error.
- Only tested: that those words are then just printed, and change nothing else. Generated comments
  are tried at every position of a data set. The warning about a `>` before a number is only tested
  too. It's the one other thing that looks inside a comment.

**Ranges**
- Proved: a range of states stands for both its ends and each state between them, once and in order,
  and for no others. A range in a directive has every number from one end to the other.
- Only tested: reading the digits and the `-`, `&` and `/` between them.

**Omission**
- Proved: once your dependency rules are read, a state rules out just what they say together. For
  `*APPLICABLE CHARACTERS`, it's the states that aren't listed that do so. Rules in a circle are
  refused.
- Proved: a character is omitted if and only if a character that controls it is omitted too, or has
  no possible state that allows it. Coding `-` for a character that's ruled out anyway has no effect
  on which of that taxon's characters are omitted.
- Only tested: reading the rules, including which directive each came from, and that rules with no
  circle are accepted. That's tried on every way to link four characters to each other.

**What's described, and what's warned of**
- Proved: a taxon keeps every attribute that's read for it. Implicit and inherited values only fill
  its gaps. What a main item sets aside for its variants is all of its values, except a lone `-` for
  a character that's ruled out.
- Proved: a taxon's description has each chosen value that isn't omitted, once and in the characters'
  order. A paragraph has all of its values' states, numbers, units and comments, in order.
- Proved: a chosen value that's omitted gets one warning, with its file and line, unless it's
  implicit, inherited or a lone `-` with no comment. No other value gets that warning.
- Only tested:
  - that all of an item's attributes and comments are read, and that a blank comment counts as none;
  - that a remark after a text is in parentheses of its own;
  - that data in an ignored directive gets a warning, and that every taxon is described or warned of
    when ignored or skipped directives are among the items;
  - which item a variant inherits from, that it's refused if a directive among the items took that
    item in, and that inheriting comes before implicit values;
  - that a `-` for what's ruled out anyway changes no description of a taxon or its variants;
  - that a paragraph has no extra states or numbers, and the rest of its wording, including features
    and "or", "and" and "to", which features get a capital, and the spaces around punctuation;
  - a warning's wording, including which character it says was omitted and which ruled it out;
  - the wrapping and printing of every paragraph and warning.

**Paragraphs, headings and choosing**
- Proved: dividing a taxon's values into paragraphs loses, repeats and reorders none. They're parted
  just where a heading or a new paragraph was asked for, and no paragraph is empty.
- Proved: a heading is put in front of exactly one paragraph if a character that it covers is
  described, and otherwise of none. It covers all of that paragraph's characters.
- Proved: a character or an item is chosen just when it's not excluded, and either it's included or
  nothing of its kind is. Leaving a character out removes only its own value and its warning of being
  ruled out. It still rules out others.
- Proved: `--taxon NAME` matches just the names that are NAME, or begin with NAME and a space. No
  description is printed once a NAME is found to match nothing.
- Checked on every run: that the directives leave a taxon.
- Only tested: reading the six directives, and a heading's wording; that a heading is on the first
  paragraph that it covers; numbering the items, picking the taxa and finding unmatched names; and
  that an item that isn't chosen is still checked and inherited from.

**Numbers**
- Proved: a numeric value is kept exactly as it's written, and its paragraph has each of its numbers
  unchanged.
- Only tested: telling a minus sign from a range's dash, the dashes and parentheses that are printed,
  and the checks that numbers are whole or go from low to high.

**Mistakes**
- Proved: the place that a message points to is given its right file and line, in the file as it's
  saved with its marks. No description is printed until all the data has been accepted, and refused
  data ends with a message and exit code 1.
- Only tested: that each mistake is noticed, that the place is the mistake's own, the message's
  text, and the lines of unpaired brackets and bad UTF-8. Over 40 mistakes are planted, one at a
  time, in three files with generated layouts.

Whole reports are also compared with a simple model, on generated data sets. Those have several
taxa, variants, implicit values, numbers, text, all three dependency directives, headings,
paragraphs, choices, marks, and comments that are full of punctuation and signs. Other tests damage
the input, and run a million attributes, four million marks, a comment that's nested a million deep,
and 11,000 species whose genus has 700 states and controls 2,100 characters. The program hasn't been
compared with other DELTA programs.
