# Reviews

## 2027-01-06, after typesetting marks (628b37a)

One small bug was found. No description was wrong, apart from the known gaps below.

**What was tried,** all through the built program:
- The edges of marks, ranges, numbers, dependencies, variants, implicit values and choosing, and
  comments that are full of DELTA.
- 5,000 generated data sets against a model written for this review, 10,000 damaged ones, and each
  of those again with marks. All agreed, and none panicked.
- A data set cut at every character, a file named twice, joined files, a link, a pipe, a folder,
  UTF-16, a full disk, and the program's own output.
- Large inputs. A chain of 100,000 dependencies and a text of 40 MB each took under a second. The
  slowest was 11,000 taxa with 1,100 characters and many rules, at under 10 s.

Below, `HEAD` stands for `*CHA LIS #1. wings/ 1. short/ 2. long/ *ITE DES`.

### Bug
**An error that quotes a word passes its color codes to the terminal** (minor).
- Input: `HEAD # A/ 1,\u27?[8m`, or the same with a real escape byte.
- Right answer: `… but found '�[8m'`. NOTES.md says that control characters in the data are printed
  as U+FFFD, and they are in descriptions and warnings.
- What it did: standard error has the raw escape and `[8m`, a terminal's code to hide all the text
  that follows. Other control characters in such a word are harmless, but come out as `\x00` or
  `\x1a` and not as U+FFFD.

### For the owner to decide
Each of these follows README.md or NOTES.md, but could hurt a user. The worst is first.

1. **A "less than" and a later "more than" can swallow taxa, with exit code 0 and no warning.**
   This prints only A, as "Wings short (rarely (5 mm) # B/ 1,2(usually )8 mm).":

       HEAD
       # A/ 1,1<rarely <5 mm>
       # B/ 1,2<usually >8 mm>

   `\u60?` and `\u62?` do the same, which is the open question in NOTES.md. With the signs in two
   `*COMMENT`s (`small, <5 mm` and `large, >5mm`), the taxa between them leave no trace at all. And
   `1. <half as long/ 2. >half as long/` makes state 1 "half as long". Should these get a warning?
2. **A variant can still get another taxon's values.** Name a second file of items that has
   `*SHOW more # B/ 2,1 # C/ 2,2 *ITEM DESCRIPTIONS #+ C2/ 1,4` after the example's files. C2 is
   given the values of Repens niger. The only warning is for B's `#`, and C gets none. Should C2 be
   refused, as it is when the directive is among the items?
3. **Leaving out comments can make different things read alike.** With `leaves <basal>/ cm long/` and
   `leaves <cauline>/ cm long/`, a taxon gets "Leaves 5 cm long; 2 cm long.", and one that codes only
   the second gets "Leaves 3 cm long.". `1. red <dark>/ 2. red <pale>/` gives "red or red". Should a
   comment be kept where it's the only difference?
4. **`*NUMBERS OF STATES` checks only the characters that it lists.** DELTA files usually leave out
   those with two states. So `1. red 2. blue/` still prints "Petals red 2. blue." with no warning.
   Should an unlisted character have to have two?
5. **A no-break space isn't a space,** typed or as `\u160?`. `--taxon Poa` doesn't find
   `\i{}Poa\i0{}\u160?annua`. `1. red/\u160?2. blue/` is one state, and a name that's only `\u160?`
   isn't blank. Should it count as a space in those places?
6. **A byte-order mark is skipped only at the start of a file.** If `cat` joins a file that ends in
   `*SHOW Beetles` to one that has a byte-order mark and `*EXCLUDE ITEMS 2`, the exclusion is lost
   with no warning. Naming the files separately works.
7. **A one-letter symbol gets a capital.** The features `n =` and `n-alkanes` print as "N = 14" and
   "N-alkanes", which mean something else. Should they be left alone, as "β-carotene" is?
8. **Italics between a CR and an LF change a warning's line,** despite rule 12. Putting each line of
   a CR LF file in italics with `sed 's/.*/\\i{}&\\i0{}/'` moved a warning from line 4 to line 7.

## 2027-01-06, a second look at the same code (70c8e73)

Three bugs were found: one takes minutes, and two are small slips in wording. The bug and the eight
questions above still stand, and aren't repeated.

**What was tried,** all through the built program, and chosen to differ from the review above:
- Large data of other shapes: a controlling character with hundreds of states (bug 1), 3,000 states
  with 300 alternatives a taxon (under 1 s), 20,000 files with 256 descriptors allowed (under 1 s),
  400,000 directives (under 1 s), and 3,000 implicit values for 10,000 taxa (13 s, for 360 MB).
- Capitals in other scripts, invisible characters, and punctuation next to a comment that's left out.
- Wrapping, on 1,500 generated texts with wide and combining characters. All agreed with a model.
- The lines of mistakes that are spread over several lines, odd numbers, hybrids' names, names that
  resemble a directive's, and directives that interrupt one another.
- Odd options, names that aren't UTF-8, `-` twice, and each standard stream closed.

`HEAD` is as above.

### Bugs
**1. A controlling character with many states makes a small data set take minutes.**
- Input: a large family, with 700 genera and 11,000 species, where each genus has three characters
  that apply only to it. The file is 320 KB, and each taxon codes two characters.

      awk -v G=700 'BEGIN {
        print "*CHARACTER LIST #1. genus/"; for (g = 1; g <= G; g++) print g ". G" g "/"
        for (c = 2; c <= 3*G+1; c++) print "#" c ". part" c "/ 1. red/ 2. blue/"
        print "*APPLICABLE CHARACTERS"; for (g = 1; g <= G; g++) print "1," g ":" 3*g-1 "-" 3*g+1
        print "*ITEM DESCRIPTIONS"
        for (t = 0; t < 11000; t++) { g = t % G + 1; print "# T" t "/ 1," g, 3*g ",1" }
      }' > family

- Right answer: the descriptions, in seconds. Without the `*APPLICABLE CHARACTERS` lines, the very
  same output takes 0.2 s.
- What it did: the release build printed nothing for 214 s, and then the right descriptions.
  `--taxon T5`, for one taxon, took 220 s. With `G` at 100, 200 and 400 it took 2.6, 12 and 43 s. The
  same rules as `*DEPENDENT CHARACTERS` were as slow, with `G` at 200.

**2. A Greek symbol gets a capital if its word has a second Greek letter** (minor).
- Input: `*CHA LIS #1. α,β-unsaturated lactones/ 1. present/ *ITE DES # A/ 1,1`.
- Right answer: "α,β-unsaturated lactones present." NOTES.md says that a word such as "β-carotene"
  gets no capital.
- What it did: "Α,β-unsaturated lactones present.", whose capital alpha reads as a Latin A. Likewise
  `α/β-amyrin` became "Α/β-amyrin", and `ω-3/ω-6 ratio` became "Ω-3/ω-6 ratio".

**3. A comment that's left out leaves a space before a period or a colon** (cosmetic).
- Input: `*ITEM SUBHEADINGS #1. Form <adult>./ HEAD # A/ 1,1`.
- Right answer: "Form. Wings short.", as `Form <adult>/` and `Form. <adult>/` give. No space is left
  before a comma or a semicolon.
- What it did: "Form . Wings short." The feature `leaves <adult>: hairs` gives "Leaves : hairs", and
  `hairs (<mostly> simple)` gives "Hairs ( simple)".

### For the owner to decide
Each of these gives exit code 0 and no warning. The worst is first.

1. **A remark after a text becomes part of the text.** With `1<Hedges>` for the text character
   "habitat", and `<not checked>` on the next line, the description is "Habitat: Hedges not checked."
   A taxon that's commented out there gives "Habitat: Hedges # B/ 1(Marshes).". After any other value
   the remark is in parentheses. Should it be here too?
2. **A `*COMMENT` in a list of numbers hides the rest of the list.** `*INCLUDE ITEMS 1 *COMMENT and
   the alpine ones: 2-3` describes only taxon 1, and an exclusion is lost in the same way. NOTES.md
   warns of a lone number only among the items. Should it after the directives that list numbers?
3. **A directive that's read can take in a taxon's attributes as its own settings.** In `# A/ 1,1
   *IMPLICIT VALUES 1,1`, with A's `2,2` on the next line, every taxon that leaves out character 2
   gets state 2. It's valid DELTA, but should such a directive among the items get a warning?
4. **A number can lose its unit, or what it measures.** `#1. body length/ <mm>/` gives "Body length
   5.", though a feature or a state that's only a comment is printed. `#1. seeds <oil content>/ per
   cent/` gives "Seeds 5 per cent.", since the unit has two words. Should those comments be kept?
5. **Only the first three letters of a directive's words are looked at,** as in DELTA, though
   README.md says just that they can be cut. So `*EXCEPTIONAL ITEMS 2` excludes taxon 2, and
   `*COMMON NAMES` is a `*COMMENT`. Should a longer word have to be a start of the real one?
6. **Direction marks print as U+FFFD,** like control characters. Hebrew or Arabic text that has the
   invisible U+200E or U+200F gets a visible "�" for each. Should they be kept, or dropped?
