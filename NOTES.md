# Notes

## Rules that must always hold
1. A claim is called fully covered only when I've confirmed, in one single document, a passage for
   every one of its features, including those it inherits. A choice of range never changes that.
2. A range that only overlaps the claimed one is never shown as inside it, nor the other way round.
   No rounding decides it.
3. Every verdict is one that I gave, on the very feature and passage that were on my screen before I
   pressed the key.
4. What I answer for a claim counts for every claim that depends on it, and I'm not asked again.
5. A question that could complete a claim comes before one that couldn't.
6. A verdict is never lost, whether the screen accepted it or it was put in verdicts.json earlier in the
   sitting.
7. The chart says what each document covers, and leaves out no feature that's still unfound, unless
   only withdrawn claims have it.
8. A range that's drawn has every end that its wording gives it, on the screen and in the chart alike. So
   one end of a range, or a limit, is never shown as a single value where its clause marks it as such.
9. Limits on two differently named ingredients never make one range.
10. No claim is called fully covered while it leaves out the claim that its own wording refers to.
11. Mending my claims file's headings loses none of my saved verdicts or choices. So when I remove
    "(withdrawn)", the claim has them all again.
12. A claim is "within" a document only if, for each claimed range, own or inherited, I chose a contained
    one in a passage that I confirmed there. The program never chooses for me, even where there's only one.
13. A withdrawn claim has no finding but "Withdrawn".
14. A passage's place in its document never stops its ranges from counting toward suggesting it.

## Other rules
### Claims and documents
- A claim needs a feature of its own, and its heading holds nothing but numbers and "(withdrawn)".
  A preamble counts only if it's listed as a feature. Claims may be numbered like 4a or 4/2.
- "Depends on 2 or 3" is refused, with the advice to write each alternative as a claim of its own.
- A mention is like "claim 1 or 2" or "claims 1 to 3". It's met by a claim that's included directly or through
  others, and 3a and 3/2 count as claim 3. Any "depends on" meets "previous claim". The program never adds a
  dependency itself.
- A claim doesn't meet a mention of itself, so "the gel of claim 3" under a plain "Claim 3a" is refused.
- "Claim(s) 1" and "claim no. 1" are mentions too. The amount in "claim 2 and 1 to 5 wt% oil" or
  "claim 2 and 1 drop" isn't part of one.
- "Claim 1 or claim 2" is one mention, and so is "claim 1, claim 2 or claim 3". "Claim 1 and claim 2" is two.
- Turning "Claim 3" into "Claim 3/2" makes another claim, so its verdicts are kept in the file but not counted.
- An indented line is a heading if it begins with "Claim", or with "claim" and has "depends on" in it.
- An `also:` or `range:` line begins with its word, and a feature's wording that comes after one is refused.
- A comment, an `also:` line or a `range:` line is refused if it has a lone CR or another unusual line
  break within it.
- One claim's passages may come from different examples in a document. The chart cites each passage.
- The same words in two claims are two features, and each is asked about.
- Hidden files in documents/ are ignored. Anything else there that's empty or isn't UTF-8 text stops
  the program, as does a link that leaves the case's folder.
- A passage is a paragraph, which ends at a blank line or where a line begins with a number such as
  [0012]. A number in the middle of a sentence counts only if it's the next in turn.
- A paragraph of over 600 bytes is cut between sentences, and a sentence of over 300 words between
  words. A passage that's repeated in a document is kept once.

### Withdrawn claims
- The mark may be in any capitals, and the space before it may be left out. A comma there is ignored, as anywhere
  in a heading. The mark is refused anywhere else in a heading, and so is a file in which every claim has it.
- A withdrawn claim's lines are still read and checked.
- A withdrawn claim keeps its row, with blank cells. It's left out of the count in the title and of lists such as
  "Needed by", and the queue does nothing for its sake. "Claim 4, with all of claim 3" names claim 3 even if it's
  withdrawn.
- A verdict on a withdrawn claim gets no warning even if its feature, passage or document has changed,
  unless a claim that isn't withdrawn inherits from that one. The warning comes once the mark is removed.

### The queue
- Up to five passages are suggested for each feature and document. The count of waiting questions is
  of features and documents, and not of passages.
- A passage is suggested by its share of the feature's words, with a bonus for a contained range and a
  smaller one for an overlap. Of two that are equal in both, the earlier comes first.
- First come the questions for a claim that nothing covers yet, by fewest answers to go. Then come
  those that would give a covered claim another document, then the rest, then those about a feature
  that the document is already confirmed to have, and last the skipped ones.
- One confirmed passage ends the questions about that feature in that document, apart from those for a better
  grade, which count as waiting.
- Skips and undo last for one sitting.
- The wait for a verdict key begins again whenever a question comes back to the screen, as after `u`,
  `b`, `c` or `r`. A passage's preview in `b` doesn't count toward it. Other keys don't wait.
- A question opens with at least the start of its passage on the screen. A verdict counts even if I
  haven't scrolled to the rest, or have scrolled past it.
- A feature that would push its passage out of view is cut short, and given in full below the passage.
  A window that's too small for the start of both says so, and takes no verdict.

### Ranges
- "About" is taken as exact, with a warning.
- A number that its own clause marks as a limit or an end is drawn as the whole range or not at all. Such words
  include "from", "between", "range", "up to", "limit", "maximum", "at most", "or less" and the inequality signs. So
  "0 < x < 1" and "12 wt% glycerol or less" each get one bar, and "the upper limit is 12 wt%" gets none.
- Any other number is a point, except that after a limit that isn't drawn, it's taken for another limit, like the
  12 in "the upper limit is 20 wt%, preferably 12 wt%".
- A value, a range or an upper limit that its clause goes on to open with "or more", "and higher", "or even
  thicker" or the like is drawn as a whole limit or not at all. So "up to 12 wt% or more" isn't drawn. The
  same goes for "or less", except after a range.
- "Or more preferably" and the like bring in another amount. If none follows, the amount before them isn't
  drawn, and nor is the 5 in "5% or more preferably 8% or more".
- "5 to 10" and "between 5 and 10" include both ends. "Less than" and "more than" leave the end out.
- A range with only an upper limit starts at zero, unless it's a temperature or its unit is missing
  or unknown. A percentage by weight, volume or moles with only a lower limit stops at 100.
- A unit is converted exactly, or else compared only with the same words. A number with no unit is compared with
  any other that has none, with a warning.
- Shares by weight, volume and moles aren't compared with each other, whether they're in %, ppm or ppb.
  A plain one is compared with any of them, with a warning. The basis has to stand next to the unit, so
  "5 ppm of water by mole" is plain.
- Capitals count in a symbol, so mW isn't MW, and "Mbar" isn't mbar. Units such as "g L-1", "cm-1" and
  "g/10 min" are unknown ones, and aren't converted. So are "mm Hg", "mg KOH/g" and "% v/w".
- An M that may be mega is never read as milli, even in text that's all capitals, so "MG/ML" isn't converted.
- A unit's later words are part of it, as in "Shore A", "ohm cm", "bar gauge", "molar equivalents", "at%" and
  "% by area". Such a unit isn't converted, so "degree Celsius" isn't compared with °C, nor "bar gauge" with bar.
- A K straight after a number, or in a molecular weight, may mean thousands. So "77K" isn't drawn, but
  "77 K" is.
- "1,500" is fifteen hundred, and "1,5" and "0,500" are decimals.
- Wording that could be read two ways, such as "10-3 M" or "at least 5, 10 or 15%", isn't drawn. Nor
  are "1 to 5 million", the ratio "1:2-10", or "- 20 °C" with its space.
- A limit that comes soon after "isn't", or straight after "free of", isn't drawn. Nor is either one
  in "not less than 5% or more than 9%".
- "0.5% or less (excluding 0%)" leaves zero out. A range that's followed by any other exclusion of a
  number or an end, such as "(exclusive)", isn't drawn.
- Numbers such as "1½", "0·5", "10'000" and "1 h 30 min" aren't read, in whole or in part.
- A range whose ends can't be converted to one unit, such as "100 MPa to 2 GPa", isn't drawn. An unknown
  unit may measure anything, so neither are the two amounts in "5 mmol to 100 mL".
- Nor is a number that's joined to an end which can't be read, as in "5 to almost 10%", "5 ÷ 10%",
  "twelve to 24 hours" and "80 °C to reflux".
- A range with a choice of ends, such as "from 6 or 8 to 20 or 30%", isn't drawn. Nor is "5 to 10% or
  12%", which may be one.
- A limit isn't drawn alone if its sentence gives the same thing another end that can't be read with
  it, as in "at least 5%, preferably at least 8%, and preferably at most 20%".
- An ingredient's name includes its label, whose capitals count, so (a) isn't (A). Two limits each get a bar if
  the names plainly differ, as "silicon" and "silicon carbide" do. They get none if the names may or may not be
  the same, as with "carbon" and "carbon black", or if the ends of one "from" or "between" are named differently.
- A name before the first limit counts too, so "a solids content of at least 10% and less than 12% of water" isn't
  drawn. After such a name, "12% of the gel" is taken to say what it's a share of.
- A clause ends at a full stop or a semicolon, or at a comma or a conjunction that brings a new subject.
- "pH" gives its meaning to the numbers with no unit that follow it in its sentence, as far as a clause with a new
  subject. That's a comma or a conjunction, then a name, and then a known verb or "of" and a number. So "the pH is
  adjusted and the HLB is 10 to 12" has no pH range. "Molecular weight" is read in the same way.
- Brackets that restate a value or a range in another unit get no bar. Nor does a number in an aside
  between a range's ends. A single value's restatement keeps its bar if the units can't be compared.
- The letter in "0 < x < 1" isn't matched with the feature's: every number with no unit is drawn.
- A range's words go below its bar if they don't fit beside it.
- Bars are to scale, except that ends which differ are moved apart until that can be seen.

### Claimed ranges, choices and grades
- The word search favors passages by the claimed ranges, including those of a `range:` line.
- A number that's misread as a range, like the 80 of "polysorbate 80 surfactant" or the 5-7 of "claims 1, 2
  and 5-7", is a claimed range. The feature is "unstated" until it has a `range:` line.
- Two claimed ranges with the same words each have their own choice, by their order. If an edit to `range:`
  changes how many have those words, their choices are kept but not counted. Naming each, as in "1 to 3 wt%
  zinc", avoids that.
- Several `range:` lines add up, but `none` has to stand alone. An empty line of ranges is refused. Editing them
  keeps the feature's verdicts.
- A range that I type, or give in a `range:` line, is read by itself, and has to be one range with no digit left
  over. So a pH needs its "pH", and a single number with no unit is written like "x = 12". Its words are all that
  I wrote for it. One that I type is refused unless it can be compared with the claimed range.
- The digits in a mention of claims don't call for a `range:` line. ½, ² and ₂ count as digits.
- `r` starts on the choice that I have, or else on "unstated". Typing moves to what I type, and Enter
  takes whatever is pointed at.
- Unsaved choices outlast a look at `b` or `c`, but not another question or an undo.
- A choice counts only while its claimed range has the same words and can be compared with it. It's kept
  meanwhile, even through another `y`.
- A finding names every document that covers the claim, as in "Fully covered by D1 (within), and by D2 (outside:
  1.2, 2.1)". Unless the grade is "within", it names just the features that have that grade.

### Files
- A verdict on a feature, passage or document that has since been changed or renamed isn't counted.
  It stays in verdicts.json, and counts again if the wording comes back. The chart lists it, except as
  "Withdrawn claims" says.
- A verdict that can't be saved is refused, and a damaged verdicts.json stops the program untouched.
- Only one copy of the program can have a case open. If its folder is replaced, a second can open the new
  one, and once either has saved, the other's verdicts are refused.
- A changed verdicts.json is noticed by its bytes, at each save. Every verdict, withdrawal and undo is then refused,
  and the chart isn't written. If the file changes back or goes missing, the next verdict saves them all again. The
  chart isn't written while verdicts.json can't be read, either.
- After a kill, chart.md is out of date until it's next written.
- The exit code is 0 after `q`, 130 after Ctrl-C, 2 for a wrong command line, and 1 if the case can't
  be opened or the chart can't be written.
