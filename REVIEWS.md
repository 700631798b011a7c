# Reviews

## 2027-01-06, after typesetting marks (628b37a)

One small bug was found. No description was wrong, apart from the known gaps below.

**What was tried,** all through the built program:
- The edges of marks, ranges, numbers, dependencies, variants, implicit values and choosing, and
  comments that are full of DELTA.
- 5,000 generated data sets against a model written for this review, 10,000 damaged ones, and each
  of those again with marks. All agreed, and none panicked.
- A data set cut at every character, a file named twice, joined files, a link, a pipe, a folder,
  UTF-16, a full disk, and the program's own output.
- Large inputs. A chain of 100,000 dependencies and a text of 40 MB each took under a second. The
  slowest was 11,000 taxa with 1,100 characters and many rules, at under 10 s.

Below, `HEAD` stands for `*CHA LIS #1. wings/ 1. short/ 2. long/ *ITE DES`.

### Bug
**An error that quotes a word passes its color codes to the terminal** (minor).
- Input: `HEAD # A/ 1,\u27?[8m`, or the same with a real escape byte.
- Right answer: `… but found '�[8m'`. NOTES.md says that control characters in the data are printed
  as U+FFFD, and they are in descriptions and warnings.
- What it did: standard error has the raw escape and `[8m`, a terminal's code to hide all the text
  that follows. Other control characters in such a word are harmless, but come out as `\x00` or
  `\x1a` and not as U+FFFD.

### For the owner to decide
Each of these follows README.md or NOTES.md, but could hurt a user. The worst is first.

1. **A "less than" and a later "more than" can swallow taxa, with exit code 0 and no warning.**
   This prints only A, as "Wings short (rarely (5 mm) # B/ 1,2(usually )8 mm).":

       HEAD
       # A/ 1,1<rarely <5 mm>
       # B/ 1,2<usually >8 mm>

   `\u60?` and `\u62?` do the same, which is the open question in NOTES.md. With the signs in two
   `*COMMENT`s (`small, <5 mm` and `large, >5mm`), the taxa between them leave no trace at all. And
   `1. <half as long/ 2. >half as long/` makes state 1 "half as long". Should these get a warning?
2. **A variant can still get another taxon's values.** Name a second file of items that has
   `*SHOW more # B/ 2,1 # C/ 2,2 *ITEM DESCRIPTIONS #+ C2/ 1,4` after the example's files. C2 is
   given the values of Repens niger. The only warning is for B's `#`, and C gets none. Should C2 be
   refused, as it is when the directive is among the items?
3. **Leaving out comments can make different things read alike.** With `leaves <basal>/ cm long/` and
   `leaves <cauline>/ cm long/`, a taxon gets "Leaves 5 cm long; 2 cm long.", and one that codes only
   the second gets "Leaves 3 cm long.". `1. red <dark>/ 2. red <pale>/` gives "red or red". Should a
   comment be kept where it's the only difference?
4. **`*NUMBERS OF STATES` checks only the characters that it lists.** DELTA files usually leave out
   those with two states. So `1. red 2. blue/` still prints "Petals red 2. blue." with no warning.
   Should an unlisted character have to have two?
5. **A no-break space isn't a space,** typed or as `\u160?`. `--taxon Poa` doesn't find
   `\i{}Poa\i0{}\u160?annua`. `1. red/\u160?2. blue/` is one state, and a name that's only `\u160?`
   isn't blank. Should it count as a space in those places?
6. **A byte-order mark is skipped only at the start of a file.** If `cat` joins a file that ends in
   `*SHOW Beetles` to one that has a byte-order mark and `*EXCLUDE ITEMS 2`, the exclusion is lost
   with no warning. Naming the files separately works.
7. **A one-letter symbol gets a capital.** The features `n =` and `n-alkanes` print as "N = 14" and
   "N-alkanes", which mean something else. Should they be left alone, as "β-carotene" is?
8. **Italics between a CR and an LF change a warning's line,** despite rule 12. Putting each line of
   a CR LF file in italics with `sed 's/.*/\\i{}&\\i0{}/'` moved a warning from line 4 to line 7.
