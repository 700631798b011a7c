# delta

Prints a readable description of each taxon in a DELTA (Description Language for Taxonomy) data set.

Build it with `stet release -o out/delta`, and name the files that hold your specifications,
character list and items. They can be in any order, or all in one file. `-` is standard input.

    $ out/delta example/specs example/chars example/items
    example/items:7: warning: Repens niger Jones: omitted character 4 'wings (color)', which is coded but is ruled out by character 3 'wings (development)'
    Volatus varius Smith, 1902
      Body (4–)5–7.5 mm long; yellow to orange to brown. Wings absent to short to
      fully developed; clear or smoky (rarely, 1/10 of males (see #4)). Antennae
      clubbed; 10–11 segments long. Habitat: Hedges, and under bark.

    Repens niger Jones
      Body 3 mm long; black. Wings absent. Antennae threadlike; 11 segments long.

`--width N` wraps at column N in place of 80, and `--width 0` doesn't wrap.

Warnings and errors go to standard error. The exit code is 0 if the descriptions were printed, even
with warnings. It's 1 for a mistake in the data, and then only the first mistake is printed. It's 2
for a wrong option or a file that can't be read.

## What it reads

| Directive | Example |
|-|-|
| `*CHARACTER LIST` | `#1. wings <color>/ 1. red/ 2. blue/` and `#2. body/ mm long/` |
| `*ITEM DESCRIPTIONS` | `# Name <author>/ 1,2 2,5-7`. After `#+`, a variant codes only how it differs from the last main item |
| `*CHARACTER TYPES` | `2,RN 3-5,OM`. The types are UM (the default), OM, EUM, EOM, IN, RN and TE |
| `*DEPENDENT CHARACTERS`, `*INAPPLICABLE CHARACTERS` | `1,2/4:5-7:9`: states 2 and 4 of character 1 rule out characters 5 to 7, and 9 |
| `*APPLICABLE CHARACTERS` | The same form, but it's the other states that rule them out |
| `*IMPLICIT VALUES` | `6,1:2`: state 1 if an item leaves character 6 out, and 2 if it gives just `6` |
| `*NUMBER OF CHARACTERS`, `*NUMBERS OF STATES` | Optional. What they declare is checked against the list |

`*SHOW`, `*COMMENT`, `*DATA BUFFER SIZE` and `*MAXIMUM NUMBER OF ITEMS` or `STATES` are ignored.
Each word of a directive's name can be cut to three letters.

| Attribute | Description |
|-|-|
| `1,1/3` | white or red |
| `1,1&3` | white and red |
| `1,1-3` | white to pink to red |
| `1<when dry>,3<rarely <if ever>>` | (when dry) red (rarely (if ever)) |
| `2,(1-)2-4.5(-9)` | (1–)2–4.5(–9) mm long |
| `3<any text>` | any text |
| `1,V`, `1,U`, `1,-` | variable, unknown, not applicable |

A dependent character is omitted only when every state that the taxon may have rules it out. That
counts each alternative, both sides of an `&`, and the states inside a range. A controlling character
that's unknown, variable or not coded may have any state. One that doesn't apply has none, so its
dependents are omitted too.

## What's left out

- Every other directive, such as `*CHARACTER NOTES`, `*ITEM SUBHEADINGS` or `*INPUT FILE`. Each is
  skipped with a warning, though its angle brackets still have to pair up.
- Typesetting marks, such as `\i{}`, and coded comments, such as `<@probably>`. They're printed as
  ordinary text.
- `<` and `>` as signs for less and more. They always mark a comment.
- Numbers with exponents, and comments in the middle of a numeric range.
- Checks that are particular to a type of states: `&` is accepted for exclusive characters too.
- Encodings other than UTF-8. Convert an older file first, as with `iconv -f cp1252 -t utf-8`.

## What's proved, and what's tested

Proved, for every input:
- Before a file is parsed, exactly the bytes inside its comments are hidden, at any depth. That step
  fails only if the brackets don't pair up, and then it always does.
- Once a range of states is read, it stands for both its ends and every state between them, and for
  no others.
- Given the rules and a taxon's values, a character is omitted if and only if one of its controllers
  is omitted too, or has no possible state that allows it.
- Each value that an item codes is chosen either for the description or for a warning, unless it's
  a lone `-` for an omitted character.

Only tested: the parsers, including that they decide by the text with its comments hidden; turning
directives into rules; implicit values and variants; the wording and order of what's printed; and
error messages. Besides examples, whole reports are compared with a simple model on generated data
sets whose comments are full of punctuation. Other tests damage the input, and run a million
attributes and a comment that's nested a million deep. Indexes and arithmetic that the compiler
couldn't prove are checked at run time. It hasn't been compared with other DELTA programs.
