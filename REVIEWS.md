# Reviews
Fixed since: bugs 1, 2, 5 and 6 of the first review, bugs 2 and 3 of the second, and its point about the first
20 matches. The owner has settled that a claim keeps the features that it inherits from a withdrawn one.

## 2027-01-07, at 7a211d0
Tried, in the built program on a pseudo-terminal: about 270 wordings of ranges; odd headings and mentions of
claims; marking and unmarking claims between sittings; 60,000 random passages; random keys and window sizes;
held and pasted keys; signals; two windows; and files that were cut short, replaced or linked. Nothing
panicked or was slow, and I found no fault in coverage, the queue or withdrawn claims.

### Bugs
For 1 to 5, claims.txt is "Claim 1" with the one feature, and the one document is the passage. Press `r`,
Down, Enter and `y`, then quit and read chart.md. None of them shows a warning.

1. **"Or more" is lost before some ingredients, so a range that only overlaps is called contained.**
   - Feature "8 to 14 wt% poly(vinyl alcohol)", passage "The film has 10 wt% or more poly(vinyl alcohol)."
   - Right: "overlaps", as it gives for "or more of poly(vinyl alcohol)", or else no bar (SPEC.md, and rules 2
     and 8 in NOTES.md).
   - Seen: a point marked "inside". The chart has "“10 wt%” is contained in the claimed 8 to 14 wt%" and
     "Fully covered by D1 (within)".
   - It's a point too in "10 wt% or more poly-L-lysine", "or more finely divided silica", "or more partially
     hydrolyzed PVA" and "or greater poly(ethylene glycol)".
   - Features are misread too. For "10 wt% or more poly(vinyl alcohol)", the passage "The film has 20 wt%
     poly(vinyl alcohol)." should be within, and gives "Fully covered by D1 (outside: 1.1)".
2. **"Or higher" after the ingredient is lost if the sentence goes on.**
   - Feature "8 to 14 wt% glycerol", passage "The gel has 10 wt% glycerol or higher relative to the total
     weight."
   - Right: "overlaps", as it gives when the sentence ends at "higher", or else no bar (rules 2 and 8).
   - Seen: a point marked "inside", and "Fully covered by D1 (within)". "10 wt% glycerol or lower depending
     on the use" is a contained point too.
3. **"Equal to or below" leaves its end out.**
   - Feature "less than 10 wt% water", passage "The water content is equal to or below 10 wt%."
   - Right: "broader", since only the passage allows 10 wt% (rules 2 and 9).
   - Seen: "same", "“below 10 wt%” is the same as the claimed less than 10 wt%", and "(within)". The chart's
     quotation of the range drops the words that show the mistake.
   - As a feature, "a water content equal to or below 10 wt%" calls "The water content is 10 wt%." outside.
   - The end is also left out by "equal to or above", "equals or exceeds", "at or over", "at or under",
     "at or less than", "equal to, or greater than 10 wt%" and "=<".
4. **A tolerance that isn't straight after its number is dropped.**
   - Feature "heating at 60 to 90 °C", passage "Heating is at 80 °C (± 15 °C)."
   - Right: 65 to 95 °C, which overlaps, or else no bar (rules 2 and 9). Without brackets, ± is read.
   - Seen: a point marked "inside", and "(within)". "12 wt% (±3 wt%) glycerol" and "12 wt% glycerol ± 3 wt%"
     are each called contained in 8 to 14 wt% too.
5. **"Or even more" after a range is dropped.**
   - Feature "8 to 14 wt% glycerol", passage "The gel has 10 to 12 wt% or even more of glycerol."
   - Right: no bar, as it gives for "10 to 12 wt% or more", or else "overlaps" (rule 2).
   - Seen: "“10 to 12 wt%” is contained in the claimed 8 to 14 wt%", and "(within)".
6. **Verdicts are erased without warning if verdicts.json or the case's folder is replaced during a sitting,**
   as a restore or a file-syncing program might do.
   - Open the case `f` from TICKET.md, with no marks, and confirm the gel. Leave it open, and run
     `mv f g; cp -r g f`. Open `f` in a second window, confirm the betaine and the pump, and quit. Press `n`
     in the first window.
   - Right: one of the windows refuses, or the verdicts are kept (rule 6, and "Only one copy of the program
     can have a case open").
   - Seen: both windows accepted every key, and verdicts.json has neither of the second window's yeses.
     Likewise, a verdicts.json that's copied in during a sitting is overwritten by the next verdict.

### For the owner to decide
I saw each of these, and each could mislead you. README.md or NOTES.md names most of them, but not the last
three.
- A claim is called fully covered while claim 1 is unfound, if it says "the gel of claim one", "of claim (1)"
  or "of any of the foregoing claims" and has no "depends on". So is one that says "the parts of claims 1 and
  2" and depends only on 2. Should those be refused?
- With the features "1 to 3 wt% betaine" and "at most two percent water", a yes to "It has 40 percent water."
  still leaves the claim "within".
- Limits in unknown words are points, and are called contained in 8 to 14 wt%. Some are common: "10 wt% and
  higher", "less or equal to 10 wt%", "below or equal to 10 wt%", "upto 10 wt%" and "NMT 12 wt%".
- "Outside 9 to 10 wt%", "70 °C above the melting point" and "80 °C to the flash point" are drawn as if the
  numbers stood alone. "The pH is adjusted to give an HLB of 10 to 12" is drawn as a pH.
- A `y` that's held, on a keyboard that waits half a second to repeat, confirms the next passage as well.
- The chart cites a repeated passage only at its first place, which may be a comparative example. A document
  that has lost its line breaks is all cited as [0001].
- A claim that depends on a withdrawn one keeps that one's questions, which is the open question in NOTES.md.
- "The upper limit is 10 to 12 wt%", "10 to 12 wt% or less" and "at least 10 to 12 wt%" are all drawn as 10 to
  12, and called contained in 8 to 14 wt%. Should a range of limits get no bar?
- "10 to 12% (w:v)" and "10 to 12 % in volume" are compared with wt%, with only the warning for a plain %.
- If chart.md is a link to one of the case's documents, quitting overwrites that document.

## 2027-01-07, at 2c3cf04
A second look, where the first didn't go. Its six bugs aren't repeated here, and the code hasn't changed since.
Tried, in the built program on a pseudo-terminal: unknown units, two ingredients in one sentence, brackets,
typed ranges, edits to `range:` between sittings, how passages are cut, cited and suggested, skipping, escape
sequences that end in a verdict's letter, 30 documents in a window of 80 by 24, odd paths and file names, and
single passages of up to 1 MB. Nothing panicked, was slow or lost a verdict.

### Bugs
For 1 to 7, claims.txt is "Claim 1" with the one feature, and the one document is the passage. Press `r`,
Down, Enter and `y`, then quit and read chart.md. Each case that's given in full ends as "Fully covered by D1
(within)", with no warning.

1. **"Over" before a time, and "under" before a pressure, are dropped even where they can only be limits.**
   - Feature "a half-life of 8 to 12 hours", passage "The drug has a half-life of over 10 hours."
   - Right: "overlaps", as it gives for "more than 10 hours", or else no bar (SPEC.md, and rules 2 and 8).
     "Added over 30 minutes" is no limit, but this is.
   - Seen: a point marked "inside", and "“10 hours” is contained in the claimed 8 to 12 hours". "Stable for
     over 30 days" and "must stay under 5 bar" are points too.
   - The feature "stirring for over 30 minutes" calls 45 minutes outside, and 30 minutes the same.
   - She can't mend it in those words, since `range: over 30 min` and a typed "over 30 min" are points too.
2. **Limits on two different ingredients are joined into one range.**
   - Feature "8 to 14 wt% of component (a)", passage "The blend has at least 10 wt% of component (a) and at
     most 12 wt% of component (b)."
   - Right: two bars that each overlap, as it gives for "(A)" and "(B)", or else no bar (rule 2).
   - Seen: one bar from 10 to 12, marked "inside". The same goes for "component (1)" and "(2)", "silicon" and
     "silicon carbide", and "a solids content of at least 10 wt% and less than 12 wt% of water".
   - As a feature, "at least 10 wt% silicon and at most 12 wt% silicon carbide" has one claimed range. So "It
     has 11 wt% silicon and 40 wt% silicon carbide." is "within" (rule 13).
3. **Different units are compared as if they were one.**
   - Feature "a resistance of 1 to 10 MΩ", passage "The film has a resistance of 5 mΩ."
   - Right: no bar, as it gives for MW and mW, or else "outside" ("Capitals count in a symbol" in NOTES.md).
   - Seen: "“5 mΩ” is contained in the claimed 1 to 10 MΩ". Mrad and mrad, and Mohm and mohm, match too.
   - So do units that share only their first word. "50 Shore D" is contained in "40 to 60 Shore A", "70 degree
     Fahrenheit" in "60 to 90 degree Celsius", "5 atomic ppm" in "1 to 10 atomic %", and "300 square centimeters
     per gram" in "200 to 400 square meters per gram". The chart says "the claimed 40 to 60 Shore".
4. **A feature's second quantity is neither claimed nor noticed, if it's in brackets.**
   - Feature "at least 5 wt% silica (10 to 50 nm) and at most 10 wt%", passage "It has 7 wt% silica (500 nm)."
   - Right: "outside" or "unstated", since nothing was chosen for 10 to 50 nm (rule 13). NOTES.md lets an aside
     go without a bar, but a digit that's in no claimed range should then make the feature "unstated".
   - Seen: it asks about the wt% alone, and doesn't ask for a `range:` line. The same goes for "10 wt%
     polyethylene glycol (Mw 200 to 600) or less" against Mw 8000, and "silica at 5 to 10 wt% (20 nm)" against
     500 nm.
5. **A second end in brackets is lost, if it's in another unit.**
   - Feature "heating for at least 30 minutes (at most 2 hours)", passage "Heating lasts 5 hours."
   - Right: "outside", or "unstated" as it gives for "(at most 120 minutes)" (rules 9 and 13).
   - Seen: a claimed bar with no upper end, and "“5 hours” is contained in the claimed at least 30 minutes (at
     most 2 hours)". "30 minutes or longer (up to 2 hours)" is the same, and passages lose that end too.
6. **A decimal with no leading zero is read ten times too large, straight after "(" or "~".**
   - Feature "1 to 6 wt% glycerol", passage "The gel has glycerol (.5 wt%)."
   - Right: "outside", as it gives for "The gel has .5 wt% glycerol.", or else no bar.
   - Seen: "“5 wt%” is contained in the claimed 1 to 6 wt%". "(.5 to 2 wt%)" is drawn from 2 to 5 and marked
     "inside", and the feature "glycerol (.5 wt%)" calls 5 wt% the same.
7. **Nitric oxide is taken for the word "no", which turns its limit round.**
   - Feature "an exhaust with NO < 10 ppm", passage "The exhaust has 500 ppm NO."
   - Right: "outside", as it gives for CO.
   - Seen: a claimed bar from 10 ppm upward, and 500 ppm "inside". "NO below 10 ppm" is turned round too, in a
     feature or a passage.
8. **The chart cites the wrong paragraph after a cross-reference that wraps.**
   - Feature "8 to 14 wt% glycerol". The document has two lines, "[0040] The base is known, see paragraphs" and
     "[0012]–[0015] of WO 99/1. Our gel has 10 wt% glycerol.", with an en dash. Press `y` and quit.
   - Right: [0040], as it gives with a hyphen ("A number in the middle of a sentence counts only if it's the
     next in turn").
   - Seen: "[0012], line 2: **confirmed**", with a quotation that begins "–[0015] of WO 99/1". It's also cited
     as [0012] for "see para. / [0012] of", "see US 2005/0123456 / [0012] for that" and "see paragraph / [0012]
     (Example 1)", where the spaced slash is the line break.
9. **A passage that she found herself and skipped never comes round again, though the screen says it will.**
   - Feature "a gel", document "A jelly." Press `c`, Down, Enter, Enter and `s`.
   - Right: it waits in the queue, or the notice doesn't promise that.
   - Seen: "Skipped, with no verdict. It'll come round again.", with "0 questions waiting". The chart has 1.1
     unfound, with nothing left to judge. Skipping a confirmed passage gives the same notice, and it stays
     confirmed.

### For the owner to decide
I saw each of these. README.md or NOTES.md allows for them, at least in general terms, but each could mislead you.
- Only the first 20 equally good matches are checked for ranges. After 20 paragraphs that mention glycerol, "The
  gel has 8 to 14 wt% glycerol." is never suggested for that very feature. After five noes, the chart calls it
  unfound with nothing left to judge. After 19, it's the first question. Examples usually come last in a patent.
- With files named D1.txt to D10.txt, D10.txt is called D2, D2.txt is called D3, and so on. "Fully covered by D2"
  then means your D10. An editor's backup, such as a.txt~, is a document too, and renumbers those after it.
- A long paragraph can be cut within a sentence, after "Inc." or "deg.". "From 10 wt% glycerol (ex Dow Inc. USA)
  to 30 wt% glycerol" overlaps 25 to 35 wt% in a short paragraph. Where the cut falls there, 30 wt% is "inside".
- "The gel of the preceding claim", under "Claim 3 depends on 1", is fully covered while claim 2 is unfound.
- Text from a scan or a patent database is misread. "0. 5 to 2 wt%" is drawn from 2 to 5. ".ltoreq.10 wt%",
  "20.+-.10 wt%" and "the maxi- mum glycerol content is 10 wt%" are each the point 10.
- "To prevent the mixture from exceeding 80 °C" is called contained in "above 70 °C". "The max. Mn content is
  1.2 wt%" is a point, "negative 20 °C" is 20 °C, and "10% weight to volume" is wt%.
- "At least 95%" only overlaps "a purity of at least 90 wt%", since a plain percentage doesn't stop at 100.
