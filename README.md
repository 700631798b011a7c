# delta

DELTA, the Description Language for Taxonomy, is a text format in which biologists record what
organisms look like. A *character list* numbers the features, such as wing color or body length, and
gives their possible *states* or their units. An *item* codes the values for one *taxon*, which is a
species or another group. Those codes are hard to read, so this program turns them into a prose
description of each taxon.

## Describing a data set

The folder example/ has a small data set in three files. Each is made of *directives*, which begin
with `*`. Anything in angle brackets is a comment, and comments can nest.

example/chars is the character list.

    *CHARACTER LIST
    #1. body <length>/ mm long/
    #2. body <color>/
        1. yellow/
        2. orange/
        3. brown/
        4. black/
    #3. wings <development>/
        1. absent/
        2. short <hidden by the elytra <wing cases>>/
        3. fully developed/
    #4. wings <color>/
        1. clear/
        2. smoky/
        3. dark/
    #5. wings <markings>/
        1. plain/
        2. spotted and/or barred/
    #6. antennae <shape>/
        1. threadlike/
        2. clubbed/
    #7. antennae <number of segments>/ segments long/
    #8. <habitat>/

example/items codes two taxa. Each word after a name is an *attribute*, so `6,2` says that character 6
has state 2.

    *ITEM DESCRIPTIONS
    # Volatus varius <Smith, 1902>/
    1,(4-)5-7.5 2,1-3 3,1-3 4,1/2<rarely, 1/10 of males <see #4>> 6,2 7,10-11
    8<Hedges, and under bark>

    # Repens niger <Jones>/
    1,3 2,4 3,1 4,3 7,11

example/specs has the specifications. They say which characters are numbers or text, that antennae
are threadlike unless an item says otherwise, and that having no wings rules out characters 4 and 5.

    *SHOW Some invented beetles: specifications.
    *NUMBER OF CHARACTERS 8
    *CHARACTER TYPES 1,RN 2,OM 4,OM 7,IN 8,TE
    *NUMBERS OF STATES 2,4 3,3 4,3
    *IMPLICIT VALUES 6,1
    *DEPENDENT CHARACTERS 3,1:4-5

Build the program with `stet release -o out/delta`, and give it the files.

    $ out/delta example/specs example/chars example/items
    example/items:7: warning: Repens niger Jones: omitted character 4 'wings (color)', which is coded but is ruled out by character 3 'wings (development)'
    Volatus varius Smith, 1902
      Body (4–)5–7.5 mm long; yellow to orange to brown. Wings absent to short to
      fully developed; clear or smoky (rarely, 1/10 of males (see #4)). Antennae
      clubbed; 10–11 segments long. Habitat: Hedges, and under bark.

    Repens niger Jones
      Body 3 mm long; black. Wings absent. Antennae threadlike; 11 segments long.

The first line is a warning, since Repens niger has no wings but was given a wing color.

You can name the files in any order, or have everything in one file. `-` is standard input.

`--width N` wraps at column N in place of 80, and `--width 0` doesn't wrap. `--taxon NAME`
describes only the taxa whose printed name is NAME, or begins with NAME and a space. It can be
repeated.

Warnings and errors go to standard error.

| Exit code | Meaning |
|-|-|
| 0 | The descriptions were printed, perhaps with warnings. |
| 1 | The data has a mistake, and only the first is reported. If it's that no taxon was read, or is in the choice of items, the warnings come before it, since they may say why. |
| 2 | An option is wrong, a file can't be read, or a NAME matches no chosen taxon. |
| 101 | The descriptions couldn't be written. |

## Writing the data

### Directives

| Directive | Example |
|-|-|
| `*CHARACTER LIST` | `#1. wings <color>/ 1. red/ 2. blue/` and `#2. body/ mm long/` |
| `*ITEM DESCRIPTIONS` | `# Name <author>/ 1,2 2,5-7`. After `#+`, a variant codes only how it differs from the last main item |
| `*CHARACTER TYPES` | `2,RN 3-5,OM`. The types are UM (the default), OM, EUM, EOM, IN, RN and TE |
| `*DEPENDENT CHARACTERS`, `*INAPPLICABLE CHARACTERS` | `1,2/4:5-7:9`: states 2 and 4 of character 1 rule out characters 5 to 7, and 9 |
| `*APPLICABLE CHARACTERS` | The same form, but it's the other states that rule them out |
| `*IMPLICIT VALUES` | `6,1:2`: state 1 if an item leaves character 6 out, and 2 if it gives just `6` |
| `*NUMBER OF CHARACTERS`, `*NUMBERS OF STATES` | Optional. What they declare is checked against the list |
| `*ITEM SUBHEADINGS` | `#1. Habit/ #3. Leaves./` |
| `*NEW PARAGRAPHS AT CHARACTERS` | `7 10-12` |
| `*INCLUDE CHARACTERS`, `*EXCLUDE CHARACTERS`, `*INCLUDE ITEMS`, `*EXCLUDE ITEMS` | `1 4-6` |

`*SHOW`, `*COMMENT`, `*DATA BUFFER SIZE` and `*MAXIMUM NUMBER OF ITEMS` or `STATES` are ignored.
Any other directive is skipped with a warning. Each word of a directive's name can be cut to three
letters, and each file of items needs its own `*ITEM DESCRIPTIONS`.

IN is a whole number, RN is any number, and TE is text. The other types have states.

### Attributes

| Attribute | Description |
|-|-|
| `1,1/3` | white or red |
| `1,1&3` | white and red |
| `1,1-3` | white to pink to red |
| `1<when dry>,3<rarely <if ever>>` | (when dry) red (rarely (if ever)) |
| `2,(1-)2-4.5(-9)` | (1–)2–4.5(–9) mm long |
| `3<any text>` | any text |
| `3<any text> <a remark>` | any text (a remark) |
| `1,V`, `1,U`, `1,-` | variable, unknown, not applicable |

### Dependent characters

A dependent character is omitted only when every state that the taxon may have rules it out. That
counts each alternative, both sides of an `&`, and the states inside a range. A controlling character
that's unknown, variable or not coded may have any state. One that doesn't apply has none, so its
dependents are omitted too. A variant doesn't inherit a lone `-` for a character that's ruled out in
its main item.

### Paragraphs and headings

A paragraph begins at each character that `*ITEM SUBHEADINGS` or `*NEW PARAGRAPHS AT CHARACTERS`
names, and is left out if it has nothing to describe. A heading covers the characters up to the next
heading's. It's printed once, in front of the first of them that's described, without its comments,
and gets a period unless it ends in `.`, `:`, `!` or `?`. Of two for a character, the later counts.

    $ echo '*ITEM SUBHEADINGS #1. Form/ #6. Head:/ *EXCLUDE CHARACTERS 3-5 8' |
        out/delta --taxon Volatus example/specs example/chars example/items -
    Volatus varius Smith, 1902
      Form. Body (4–)5–7.5 mm long; yellow to orange to brown.

      Head: Antennae clubbed; 10–11 segments long.

### Choosing characters and taxa

Everything is chosen, unless an INCLUDE of its kind lists something. Repeated directives add up, and
EXCLUDE wins wherever it stands. The items that are read are numbered from 1, variants included,
through the files as you name them. It's an error if the directives leave no taxon, and `--taxon`
narrows those that they do leave. The order of printing never changes.

What isn't chosen is still read and checked. Such a character still rules out others, and such a
main item still passes its values to its variants. The warning that a coded character is ruled out is
given only if both it and the taxon are chosen.

### Typesetting marks

| Mark | Stands for |
|-|-|
| `\i{}`, `\i0{}` | Nothing. They turn italics on and off, and needn't pair up |
| `\b{}`, `\b0{}` | Nothing. They do the same for bold |
| `\u`, decimal digits and `?` | The Unicode character with that code. `\u246?` is ö, and `\u177?` is ± |

A mark is read wherever it stands, as if you'd typed what it stands for. So descriptions, messages and
`--taxon` go by the cleaned words. The lines in messages are still those of your file, even after a
`\u10?`. The NAME of `--taxon` is taken as typed.

The exceptions are `\u60?` and `\u62?`, which are the ordinary signs < and >. They're printed so,
needn't pair up, and never open or close a comment: `1,1<if \u60? 5 mm>` gives "red (if < 5 mm)".

Anything else with a backslash stays as written, with no warning. That includes `\par{}`, `\I{}`, `\i`,
`\u246`, `\u-3913?` and a code that no character has (55296 to 57343, or above 1114111). What cleaning
leaves isn't cleaned again, so `\u92?i{}` prints `\i{}`.

### Capitals and spaces

A sentence begins with its feature, which gets a capital unless that could change a symbol. It gets
none if, as it's printed, its first letter is followed at once by a hyphen, a comma or a slash, or
by `=` with or without a space: "n-alkanes", "α,β-unsaturated", "n =". Nor does a word such as "pH",
or one that begins with its only Greek letter. This goes by spelling alone, so "v-shaped mark" stays
small too, while "n value" and "n (haploid) =" get a capital.

A comment that's left out leaves no space before a `,`, `;`, `)`, `.`, `:`, `!` or `?` that follows
it at once, or after a `(` that it follows at once. So `hairs (<mostly> simple) <adult>:` gives
"Hairs (simple):". A period before a digit keeps its space, as in "about .5 mm", and so does
punctuation that you set off from the comment with a space.

### Directives among the items

Every directive runs to the next `*`, even one that's ignored or skipped. So after a `*COMMENT` among
your items, write `*ITEM DESCRIPTIONS` again before the next taxon. What looks like data in an
ignored directive gets a warning, unless it's in angle brackets.

A directive is among the items if `*ITEM DESCRIPTIONS` comes before it in its file, with no
`*CHARACTER LIST` between them. There, a skipped directive gets those warnings too, and each taxon
that either kind takes in is named in a warning at its own line. If it's a main item, a variant of it
that is read is an error. A note's `#` can't be told from a taxon's, so put `*CHARACTER NOTES` before
the items, or in a file of their own.

## Limits

### Parts of DELTA that are left out
- Other directives, such as `*CHARACTER NOTES`, `*KEY STATES` and `*INPUT FILE`, are skipped, though
  their angle brackets still have to pair up.
- Other typesetting marks, such as `\par{}`, and coded comments, such as `<@probably>`, are printed
  as ordinary text.
- A number can't have an exponent, and a numeric range can't have a comment in the middle.
- All types of states are treated alike, so `&` is accepted for exclusive characters too.

### Data that can be misread or lost
- Most slips that are still valid DELTA get no warning. Without its first slash, `1. red 2. blue/` is
  one state. `*NUMBERS OF STATES` catches that, but it checks only the characters that it lists.
- Only the first three letters of a directive's words count, so `*EXCEPTIONAL ITEMS 2` excludes a
  taxon.
- A `*COMMENT` inside a list of numbers hides the rest of the list, so
  `*INCLUDE ITEMS 1 *COMMENT and the alpine ones: 2-3` includes only the first taxon.
- A directive that's read can take a taxon's attributes for its own settings. In
  `# A/ *IMPLICIT VALUES 1,1 2,2`, the `2,2` is an implicit value, even if you meant it for A alone.
- If a directive before a file's `*ITEM DESCRIPTIONS` takes in a main item, its variant inherits from
  an earlier taxon. In a second file of items, `*SHOW more # B/ 2,1 *ITEM DESCRIPTIONS #+ B2/` gives
  B2 the values of the first file's last main item.
- A typed `<` or `>` is always a bracket. So `1. < 5 mm/ 2. > 5 mm/` is the one state "5 mm", since
  the rest is a comment. Write `\u60?` and `\u62?` for the signs. A typed `>` gets a warning if it has
  a blank or a line end before it, and after it a digit, or one space and a digit. That's so at any
  depth and in any directive, even if you did mean a bracket, as in `1,1<rarely > 2,1`.
- That warning doesn't catch a `>` with no blank before it (`length>8`, `(>8`), or one that's followed
  by anything else (`>half`, `>=8`, `>.5`, `> -2`, two spaces or a line end). The data between such a
  `>` and an earlier `<` can still be lost silently.
- Features or states that differ only in a comment can read alike, so `1. red <dark>/ 2. red <pale>/`
  can give "red or red". A unit that's only a comment, as in `#1. body length/ <mm>/`, is lost.

### Encodings and invisible characters
- Files have to be in UTF-8. Convert an older one first, as with `iconv -f cp1252 -t utf-8`.
- A no-break space isn't a space, either in the data or for `--taxon`.
- Direction marks, such as U+200E, print as U+FFFD in a description, as control characters do. But an
  error that quotes a word can pass a terminal's color codes on.
- A byte-order mark is skipped only at the start of a file. Elsewhere it hides the `*` after it, so
  name your files separately and don't join them with `cat`.

## What's proved, and what's tested

A proof is checked by the compiler and covers every input, while a test tries only some. Each proof
here is about one step of the program, and holds whenever that step finishes. For every rule below,
it's only tested that your files are understood correctly as a whole, that good data is accepted,
that each step's answer reaches the next, and that nothing crashes or hangs.

**Typesetting marks**
- Proved: the text that's parsed is the file with just the marks above replaced, in one pass. A file
  with no marks is left as it is. A mark for italics or bold makes no difference to that text, or to
  which of its `<` and `>` are signs, unless it's put in the middle of another mark.
- Only tested: descriptions, warnings and errors are then the same as for typed text. Their
  line numbers can differ, if a mark stands for a line end or comes between a CR and an LF.

**Comments**
- Proved: nothing in a comment is data, whatever marks it has. Comments go by the brackets that you
  typed, so no mark opens or closes one. All that's inside one, at any depth, is hidden before the
  file is parsed. So are the signs `\u60?` and `\u62?`, and nothing else is. That step refuses a UTF-8
  file if and only if its typed brackets don't pair up. Whatever you add to a comment is hidden too,
  if its own typed brackets pair up. A typed `<` and a later `>` are brackets even if you meant them
  as signs, and all the data between them is hidden.
- Proved: a comment's words are taken out again in just two places, to word text for printing and to
  quote it in an error.
- Only tested: those words are then just printed, and change nothing else. Generated comments
  are tried at every position of a data set. The warning about a `>` before a number is only tested
  too. It's the one other thing that looks inside a comment.

**Ranges**
- Proved: a range of states stands for both its ends and each state between them, once and in order,
  and for no others. A range in a directive has every number from one end to the other.
- Only tested: the digits, and the `-`, `&` and `/` between them, are read correctly.

**Omission**
- Proved: once your dependency rules are read, a state rules out just what they say together. For
  `*APPLICABLE CHARACTERS`, it's the states that aren't listed that do so. Rules in a circle are
  refused.
- Proved: a character is omitted if and only if a character that controls it is omitted too, or has
  no possible state that allows it. Coding `-` for a character that's ruled out anyway has no effect
  on which of that taxon's characters are omitted.
- Only tested: each rule is read correctly, as its directive means it, and rules with no circle are
  accepted. That's tried on every way to link four characters to each other.

**What's described, and what's warned of**
- Proved: a taxon keeps every attribute that's read for it. Implicit and inherited values only fill
  its gaps. What a main item sets aside for its variants is all of its values, except a lone `-` for
  a character that's ruled out.
- Proved: a taxon's description has each chosen value that isn't omitted, once and in the characters'
  order. A paragraph has all of its values' states, numbers, units, texts and comments, in order.
- Proved: a chosen value that's omitted gets one warning, with its file and line, unless it's
  implicit, inherited or a lone `-` with no comment. No other value gets that warning.
- Only tested:
  - All of an item's attributes and comments are read, and a blank comment counts as none.
  - A remark after a text is in parentheses of its own.
  - Data in an ignored directive gets a warning, and every taxon is described or warned of when
    ignored or skipped directives are among the items.
  - A variant inherits from the right item, and is refused if a directive among the items took that
    item in. Inheriting comes before implicit values.
  - A `-` for what's ruled out anyway changes no description of a taxon or its variants.
  - A paragraph has no extra states or numbers, and the rest of its wording is right. That includes
    its features, "or", "and" and "to", its capitals, and the spaces around punctuation.
  - A warning is worded correctly, including which character was omitted and which ruled it out.
  - Every paragraph is wrapped and printed, and every warning is printed.

**Paragraphs, headings and choosing**
- Proved: dividing a taxon's values into paragraphs loses, repeats and reorders none. They're parted
  just where a heading or a new paragraph was asked for, and no paragraph is empty.
- Proved: a heading is put in front of exactly one paragraph if a character that it covers is
  described, and otherwise of none. It covers all of that paragraph's characters.
- Proved: a character or an item is chosen just when it's not excluded, and either it's included or
  nothing of its kind is. Leaving a character out removes only its own value and its warning of being
  ruled out. It still rules out others.
- Proved: `--taxon NAME` matches just the names that are NAME, or begin with NAME and a space. No
  description is printed once a NAME is found to match nothing.
- Checked on every run: the directives leave a taxon.
- Only tested: the six directives are read correctly, and a heading has the right words and is on the
  first paragraph that it covers. The items are numbered and picked correctly, and unmatched names
  are found. An item that isn't chosen is still checked and inherited from.

**Numbers**
- Proved: a numeric value is kept exactly as it's written, and its paragraph has each of its numbers
  unchanged.
- Only tested: a minus sign is told from a range's dash, and the right dashes and parentheses are
  printed. A fraction for a whole number is refused, and so is a range from high to low.

**Mistakes**
- Proved: the place that a message points to is given its right file and line, in the file as it's
  saved with its marks. No description is printed until all the data has been accepted, and refused
  data ends with a message and exit code 1.
- Only tested: each mistake is noticed, and gets the right message at its own place. Unpaired brackets
  and bad UTF-8 get the right lines. Over 40 mistakes are planted, one at a time, in four files with
  generated layouts.

Whole reports are also compared with a simple model, on generated data sets. Those have several
taxa, variants, implicit values, numbers, text, all three dependency directives, headings,
paragraphs, choices, marks, and comments that are full of punctuation and signs. Other tests damage
the input, and run a million attributes, four million marks, a comment that's nested a million deep,
and 11,000 species whose genus has 700 states and controls 2,100 characters. The program hasn't been
compared with other DELTA programs.

## Working on the program

Run `stet test` as you work. A change has to pass `stet prove --thorough`, and then
`stet test --thorough --scripts`. NOTES.md has the rules that it has to keep.

The data goes through the modules of src/ in this order.

| Modules | Their job |
|-|-|
| main, report | They run the command, and call the rest. |
| source, marks, comments, lines, byte_sets | They read the marks, hide the comments and scan what's left. |
| directives, losses, settings | They split a file, warn of lost data and read lists of settings. |
| data_set, characters, dependencies, choices | They work out what the directives say. |
| items, attributes, values, measures | They read each taxon's values. |
| applicability | It decides what's omitted. |
| paragraphs, sentences, prose, draft, layout | They word the descriptions, and wrap them. |

Most tests are beside their modules, and helpers.tests has what they share. main.tests runs the whole
command, and model.tests has the model. The scripts in test/ run the built program.
