# Notes

## Rules that must always hold
1. A claim is called fully covered only when I've confirmed, in one single document, a passage for
   every one of its features, including those it inherits.
2. A range that only overlaps the claimed one is never shown as inside it, nor the other way round.
   No rounding decides it.
3. Every verdict is one that I gave, on the very feature and passage that I was shown.
4. What I answer for a claim counts for every claim that depends on it, and I'm not asked again.
5. A question that could complete a claim comes before one that couldn't.
6. A verdict that the screen has accepted is never lost.
7. The chart says what each document covers, and leaves out no feature that's still unfound, unless
   only withdrawn claims have it.
8. One end of a range, or a limit, is never shown as a single value where its clause marks it as such.
9. A range that's drawn has every end that its wording gives it, on the screen and in the chart alike.
10. No claim is called fully covered while it leaves out the claim that its own wording refers to.
11. Mending my claims file's headings loses none of my saved verdicts.
12. No verdict is recorded on a passage that wasn't on my screen before I pressed the key.
13. A claim is "within" a document only if, for each claimed range, own or inherited, I chose a contained
    one in a passage that I confirmed there.
14. The program never chooses a range for me, even where there's only one.
15. A choice never changes whether a claim is fully covered.
16. A withdrawn claim has no finding but "Withdrawn".
17. When I remove the mark, the claim has all my earlier verdicts and choices again.
18. A passage's place in its document never stops its ranges from counting toward suggesting it.
19. A save never erases verdicts that were put in the file earlier in the sitting.
20. Limits on two differently named ingredients never make one range.

## Other rules
### Claims and documents
- A claim needs a feature of its own, and its heading holds nothing but numbers and "(withdrawn)".
  A preamble counts only if it's listed as a feature. Claims may be numbered like 4a or 4/2.
- "Depends on 2 or 3" is refused, with the advice to write each alternative as a claim of its own.
- A claim doesn't meet a mention of itself, so "the gel of claim 3" under a plain "Claim 3a" is refused.
- "Claim(s) 1" and "claim no. 1" are mentions too. The amount in "claim 2 and 1 to 5 wt% oil" or
  "claim 2 and 1 drop" isn't part of one.
- "Claim 1 or claim 2" is one mention, and so is "claim 1, claim 2 or claim 3". "Claim 1 and claim 2" is two.
- Changing a claim's "depends on" keeps its verdicts. Turning "Claim 3" into "Claim 3/2" makes another
  claim, so they're kept in the file but not counted.
- An indented line is a heading if it begins with "Claim", or with "claim" and has "depends on" in it.
- A comment, an `also:` line or a `range:` line is refused if it has a lone CR or another unusual line
  break within it.
- One claim's passages may come from different examples in a document. The chart cites each passage.
- The same words in two claims are two features, and each is asked about.
- Documents are D1, D2 and so on in the order of their file names, so adding one can renumber them.
- Hidden files in documents/ are ignored. Anything else there that's empty or isn't UTF-8 text stops
  the program, as does a link that leaves the case's folder.
- A passage is a paragraph, which ends at a blank line or where a line begins with a number such as
  [0012]. A number in the middle of a sentence counts only if it's the next in turn. One in the middle
  of a line never does, so a document that has lost its line breaks is all cited by its first number.
- A paragraph of over 600 bytes is cut between sentences, and a sentence of over 300 words between
  words. A passage that's repeated in a document is kept once, and cited at its first place.

### Withdrawn claims
- The space before "(withdrawn)" may be left out, and a comma there is ignored, as anywhere in a heading.
- A feature that a pending claim inherits from a withdrawn one keeps its questions, rows and quotations. It
  drops out once every claim that inherits it is withdrawn too.
- A withdrawn claim's cells are blank. "Claim 4, with all of claim 3" names claim 3 even if it's withdrawn.
- A verdict on a withdrawn claim gets no warning even if its feature, passage or document has changed,
  unless a claim that isn't withdrawn inherits from that one. The warning comes once the mark is removed.

### The queue
- Up to five passages are suggested for each feature and document. The count of waiting questions is
  of features and documents, and not of passages.
- A passage is suggested by its share of the feature's words, with a bonus for a contained range and a
  smaller one for an overlap. Of two that are equal in both, the earlier comes first.
- First come the questions for a claim that nothing covers yet, by fewest answers to go. Then come
  those that would give a covered claim another document, then the rest, then those about a feature
  that the document is already confirmed to have, and last the skipped ones.
- One confirmed passage ends the questions about that feature in that document, except while its grade
  there is overlapping or outside. Those further questions count as waiting.
- Skips and undo last for one sitting.
- The wait for a verdict key begins again whenever a question comes back to the screen, as after `u`,
  `b`, `c` or `r`. A passage's preview in `b` doesn't count toward it.
- A key that's held can still give one more verdict, if the keyboard pauses for over a fifth of a second
  before it repeats.
- A question opens with at least the start of its passage on the screen. A verdict counts even if I
  haven't scrolled to the rest, or have scrolled past it.
- A feature that would push its passage out of view is cut short, and given in full below the passage.
  A window that's too small for the start of both says so, and takes no verdict.

### Ranges
- The program only shows how two ranges lie. An overlap counts only if I confirm it.
- "About" is taken as exact, with a warning.
- A number that its own clause doesn't mark is a point, like the 12 in "at most 20 wt%, preferably
  12 wt%". After a limit that isn't drawn, as in "the upper limit is 20 wt%", it's taken for another limit.
- A value, a range or an upper limit that its clause goes on to open with "or more", "and higher", "or even
  thicker" or the like is drawn as a whole limit or not at all. So "up to 12 wt% or more" isn't drawn. The
  same goes for "or less", except that "10 to 12 wt% or less" is drawn as 10 to 12.
- "Or more preferably" and the like bring in another amount. If none follows, the amount before them isn't
  drawn, and nor is the 5 in "5% or more preferably 8% or more".
- "5 to 10" and "between 5 and 10" include both ends. "Less than" and "more than" leave the end out.
- A range with only an upper limit starts at zero, unless it's a temperature or its unit is missing
  or unknown. A percentage by weight, volume or moles with only a lower limit stops at 100.
- Shares by weight, volume and moles aren't compared with each other, whether they're in %, ppm or ppb.
  A plain one is compared with any of them, with a warning. The basis has to stand next to the unit, so
  "5 ppm of water by mole" is plain. An unknown unit is compared only with the same words.
- Capitals count in a symbol, so mW isn't MW, and "Mbar" isn't mbar. Units such as "g L-1", "cm-1" and
  "g/10 min" are unknown ones, and aren't converted. So are "mm Hg", "mg KOH/g" and "% v/w".
- An M that may be mega is never read as milli, even in text that's all capitals, so "MG/ML" isn't converted.
- A unit's later words are part of it, as in "Shore A", "ohm cm", "bar gauge", "molar equivalents", "at%" and
  "% by area". Such a unit isn't converted, so "degree Celsius" isn't compared with °C, nor "bar gauge" with bar.
- A K straight after a number, or in a molecular weight, may mean thousands. So "77K" isn't drawn, but
  "77 K" is.
- "1,500" is fifteen hundred, and "1,5" and "0,500" are decimals.
- Wording that could be read two ways, such as "10-3 M" or "at least 5, 10 or 15%", isn't drawn. Nor
  are "1 to 5 million", the ratio "1:2-10", or "- 20 °C" with its space.
- A limit that comes soon after "isn't", or straight after "free of", isn't drawn. Nor is either one
  in "not less than 5% or more than 9%".
- "0.5% or less (excluding 0%)" leaves zero out. A range that's followed by any other exclusion of a
  number or an end, such as "(exclusive)", isn't drawn.
- Numbers such as "1½", "0·5", "10'000" and "1 h 30 min" aren't read, in whole or in part.
- A range whose ends can't be converted to one unit, such as "100 MPa to 2 GPa", isn't drawn. An unknown
  unit may measure anything, so neither are the two amounts in "5 mmol to 100 mL".
- Nor is a number that's joined to an end which can't be read, as in "5 to almost 10%", "5 ÷ 10%",
  "twelve to 24 hours" and "80 °C to reflux".
- A range with a choice of ends, such as "from 6 or 8 to 20 or 30%", isn't drawn. Nor is "5 to 10% or
  12%", which may be one.
- A limit isn't drawn alone if its sentence gives the same thing another end that can't be read with
  it, as in "at least 5%, preferably at least 8%, and preferably at most 20%".
- An ingredient's name includes its label, whose capitals count, so (a) isn't (A). Two limits each get a bar if
  the names plainly differ, as "silicon" and "silicon carbide" do. They get none if the names may or may not be
  the same, as with "carbon" and "carbon black", or if the ends of one "from" or "between" are named differently.
- A name before the first limit counts too, so "a solids content of at least 10% and less than 12% of water" isn't
  drawn. After such a name, "12% of the gel" is taken to say what it's a share of.
- A clause ends at a full stop or a semicolon, or at a comma or a conjunction that brings a new subject.
- Brackets that restate a value or a range in another unit get no bar. Nor does a number in an aside
  between a range's ends. A single value's restatement keeps its bar if the units can't be compared.
- The letter in "0 < x < 1" isn't matched with the feature's: every number with no unit is drawn.
- A range's words go below its bar if they don't fit beside it.
- Bars are to scale, except that ends which differ are moved apart until that can be seen.

### Claimed ranges, choices and grades
- A feature's claimed ranges are those read in its wording, or else those of its `range:` line. The word
  search favors passages by the same ones.
- A number that's misread as a range, like the 80 of "polysorbate 80 surfactant" or the 5-7 of "claims 1, 2
  and 5-7", is a claimed range. The feature is "unstated" until it has a `range:` line.
- Two claimed ranges with the same words each have their own choice, by their order. If an edit to `range:`
  changes how many have those words, their choices are kept but not counted. Naming each, as in "1 to 3 wt%
  zinc", avoids that.
- Several `range:` lines add up, but `none` has to stand alone. An empty line of ranges is refused.
- A range that I type, or give in a `range:` line, is read by itself. So a pH needs its "pH", and a single
  number with no unit is written like "x = 12". Its words are all that I wrote for it.
- A feature with no `range:` line may hide a range if it has a digit outside its read ranges and its
  mentions of claims. Its confirmed passages are then "unstated". ½, ² and ₂ count as digits.
- `r` starts on the choice that I have, or else on "unstated". Typing moves to what I type, and Enter
  takes whatever is pointed at.
- Only `y` saves choices, and `p`, `n` and `x` remove them. Unsaved ones outlast a look at `b` or `c`, but
  not another question or an undo.
- A choice counts only while its claimed range has the same words and can be compared with it. It's kept
  meanwhile, even through another `y`. So one that was saved for "40 to 60 Shore", before all of "Shore A" was
  read, has to be made again. Its verdict still counts.
- From best to worst, the grades are within, overlapping, outside and unstated. A passage has its worst
  range's, a feature its best passage's, and a claim its worst feature's.

### Files
- A verdict on a feature, passage or document that has since been changed or renamed isn't counted.
  It stays in verdicts.json, and counts again if the wording comes back. The chart lists it, except as
  "Withdrawn claims" says.
- A verdict that can't be saved is refused, and a damaged verdicts.json stops the program untouched.
- Only one copy of the program can have a case open. If its folder is replaced, a second can open the new
  one, and once either has saved, the other's verdicts are refused.
- A changed verdicts.json is noticed by its bytes, at each save. If it changes back or goes missing, saving
  works again. The chart isn't written while verdicts.json can't be read, either.
- chart.md is overwritten, so keep edits in a copy. After a kill it's out of date until the next sitting
  ends.
- The exit code is 0 after `q`, 130 after Ctrl-C, 2 for a wrong command line, and 1 if the case can't
  be opened or the chart can't be written.
