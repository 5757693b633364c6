# Reviews

## 2027-01-07, at 7a211d0
Tried, in the built program on a pseudo-terminal: about 270 wordings of ranges; odd headings and mentions of
claims; marking and unmarking claims between sittings; 60,000 random passages; random keys and window sizes;
held and pasted keys; signals; two windows; and files that were cut short, replaced or linked. Nothing
panicked or was slow, and I found no fault in coverage, the queue or withdrawn claims.

### Bugs
For 1 to 5, claims.txt is "Claim 1" with the one feature, and the one document is the passage. Press `r`,
Down, Enter and `y`, then quit and read chart.md. None of them shows a warning.

1. **"Or more" is lost before some ingredients, so a range that only overlaps is called contained.**
   - Feature "8 to 14 wt% poly(vinyl alcohol)", passage "The film has 10 wt% or more poly(vinyl alcohol)."
   - Right: "overlaps", as it gives for "or more of poly(vinyl alcohol)", or else no bar (SPEC.md, and rules 2
     and 8 in NOTES.md).
   - Seen: a point marked "inside". The chart has "“10 wt%” is contained in the claimed 8 to 14 wt%" and
     "Fully covered by D1 (within)".
   - It's a point too in "10 wt% or more poly-L-lysine", "or more finely divided silica", "or more partially
     hydrolyzed PVA" and "or greater poly(ethylene glycol)".
   - Features are misread too. For "10 wt% or more poly(vinyl alcohol)", the passage "The film has 20 wt%
     poly(vinyl alcohol)." should be within, and gives "Fully covered by D1 (outside: 1.1)".
2. **"Or higher" after the ingredient is lost if the sentence goes on.**
   - Feature "8 to 14 wt% glycerol", passage "The gel has 10 wt% glycerol or higher relative to the total
     weight."
   - Right: "overlaps", as it gives when the sentence ends at "higher", or else no bar (rules 2 and 8).
   - Seen: a point marked "inside", and "Fully covered by D1 (within)". "10 wt% glycerol or lower depending
     on the use" is a contained point too.
3. **"Equal to or below" leaves its end out.**
   - Feature "less than 10 wt% water", passage "The water content is equal to or below 10 wt%."
   - Right: "broader", since only the passage allows 10 wt% (rules 2 and 9).
   - Seen: "same", "“below 10 wt%” is the same as the claimed less than 10 wt%", and "(within)". The chart's
     quotation of the range drops the words that show the mistake.
   - As a feature, "a water content equal to or below 10 wt%" calls "The water content is 10 wt%." outside.
   - The end is also left out by "equal to or above", "equals or exceeds", "at or over", "at or under",
     "at or less than", "equal to, or greater than 10 wt%" and "=<".
4. **A tolerance that isn't straight after its number is dropped.**
   - Feature "heating at 60 to 90 °C", passage "Heating is at 80 °C (± 15 °C)."
   - Right: 65 to 95 °C, which overlaps, or else no bar (rules 2 and 9). Without brackets, ± is read.
   - Seen: a point marked "inside", and "(within)". "12 wt% (±3 wt%) glycerol" and "12 wt% glycerol ± 3 wt%"
     are each called contained in 8 to 14 wt% too.
5. **"Or even more" after a range is dropped.**
   - Feature "8 to 14 wt% glycerol", passage "The gel has 10 to 12 wt% or even more of glycerol."
   - Right: no bar, as it gives for "10 to 12 wt% or more", or else "overlaps" (rule 2).
   - Seen: "“10 to 12 wt%” is contained in the claimed 8 to 14 wt%", and "(within)".
6. **Verdicts are erased without warning if verdicts.json or the case's folder is replaced during a sitting,**
   as a restore or a file-syncing program might do.
   - Open the case `f` from TICKET.md, with no marks, and confirm the gel. Leave it open, and run
     `mv f g; cp -r g f`. Open `f` in a second window, confirm the betaine and the pump, and quit. Press `n`
     in the first window.
   - Right: one of the windows refuses, or the verdicts are kept (rule 6, and "Only one copy of the program
     can have a case open").
   - Seen: both windows accepted every key, and verdicts.json has neither of the second window's yeses.
     Likewise, a verdicts.json that's copied in during a sitting is overwritten by the next verdict.

### For the owner to decide
I saw each of these, and each could mislead you. README.md or NOTES.md names most of them, but not the last
three.
- A claim is called fully covered while claim 1 is unfound, if it says "the gel of claim one", "of claim (1)"
  or "of any of the foregoing claims" and has no "depends on". So is one that says "the parts of claims 1 and
  2" and depends only on 2. Should those be refused?
- With the features "1 to 3 wt% betaine" and "at most two percent water", a yes to "It has 40 percent water."
  still leaves the claim "within".
- Limits in unknown words are points, and are called contained in 8 to 14 wt%. Some are common: "10 wt% and
  higher", "less or equal to 10 wt%", "below or equal to 10 wt%", "upto 10 wt%" and "NMT 12 wt%".
- "Outside 9 to 10 wt%", "70 °C above the melting point" and "80 °C to the flash point" are drawn as if the
  numbers stood alone. "The pH is adjusted to give an HLB of 10 to 12" is drawn as a pH.
- A `y` that's held, on a keyboard that waits half a second to repeat, confirms the next passage as well.
- The chart cites a repeated passage only at its first place, which may be a comparative example. A document
  that has lost its line breaks is all cited as [0001].
- A claim that depends on a withdrawn one keeps that one's questions, which is the open question in NOTES.md.
- "The upper limit is 10 to 12 wt%", "10 to 12 wt% or less" and "at least 10 to 12 wt%" are all drawn as 10 to
  12, and called contained in 8 to 14 wt%. Should a range of limits get no bar?
- "10 to 12% (w:v)" and "10 to 12 % in volume" are compared with wt%, with only the warning for a plain %.
- If chart.md is a link to one of the case's documents, quitting overwrites that document.
