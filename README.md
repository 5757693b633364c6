# claimchart

This is a full-screen terminal program for a patent examiner who has split an application's claims
into features. It pairs each feature with likely passages of earlier documents, draws their ranges
against each other, and asks for your verdict. It asks first about what could complete a claim, and
carries each answer down to the dependent claims. It then writes a chart of what each document covers
and what remains unfound. It never gives a verdict or chooses a range for you.

## A first sitting

Build the program, and open the example case, which is about a shampoo:

    stet build
    tmp/main example

The first question is whether a passage of document D1 discloses "8 to 14 wt% sodium laureth sulfate".
Below the passage, its two ranges are drawn against the claimed one:

    claimed           [━━━━━━━━━━━━━]                 8 to 14 wt% sodium laureth sulfate
    broader    [━━━━━━━━━━━━━━━━━━━━━━━━━━━━━━━━━━]   5 to 20% by weight
    inside            ┊    [━━━]    ┊                 10 to 12% by weight

Let each question appear before you answer it.

1. Press `r`, Down, Down and Enter to rely on "10 to 12% by weight". Then press `y` to confirm the passage.
2. The betaine comes next. Press `r`, Down, Down, Enter and `y` to rely on "2.5 wt%".
3. For the zinc pyrithione, press `r`, Down, Enter and `y` to rely on "1.0 wt%".
4. "An aqueous shampoo composition" has no range, so just press `y`.
5. The title now says "1 of 5 claims fully covered". Press `q` to quit.

The file example/chart.md now has this line, which ends with how many of the claim's features each
document has:

    | Claim 1 | Fully covered by D1 (within) | 4/4 | 0/4 |

Each verdict is saved at once in example/verdicts.json, and the next sitting carries on from there.
Delete that file to start again.

## Your own case

A case is a folder with a file named claims.txt and a folder named documents. Each earlier document
is a plain text file in UTF-8. The program adds verdicts.json and chart.md, and overwrites the chart
whenever you leave, so keep your edits in a copy.

### Writing claims.txt

    # A line that begins with # is a comment, and an indented line continues a feature.
    Claim 1
    - an aqueous shampoo composition
    - 8 to 14 wt% sodium laureth sulfate
      also: SLES; sodium lauryl ether sulfate

    Claim 2 (withdrawn) depends on 1
    - a pH of 5.5 to 6.5

    Claim 3 depends on 1 and 2
    - a maximum salt content of 2 wt%
      range: at most 2 wt%

Each dash begins a feature. A claim also has all the features of the claims that it depends on. If a
feature mentions claims, as in "the gel of claim 1 or 2", its own claim has to include one of them, or
the file is refused.

An `also:` line gives other names to search for. A `range:` line replaces the ranges that are read in
the feature's wording, as in `range: at most 2 wt%; pH 5 to 7` or `range: none`. The program asks for
that line when a feature has a digit outside the ranges that it could read. Both lines come after all
of the feature's wording.

To withdraw a claim, put "(withdrawn)" straight after its own number. Its finding is then "Withdrawn",
and its features leave the queue and the chart. The other claims are called pending. A pending claim
that depends on a withdrawn one still needs all of its features, so those are still asked about.

### Keys

| Key | What it does |
|-|-|
| `y` `p` `n` | Says that the passage discloses the feature, does so only in part, or doesn't. Only `y` counts toward a claim. |
| `r` | Chooses the ranges that a yes rests on. |
| `s` | Skips the question for now. |
| `u` | Undoes the last verdict. |
| `x` | Withdraws the verdict on the passage that's shown. |
| `b` | Browses and searches all of the document's passages, so that you can judge any of them. |
| `c` | Shows the chart. The arrows move, and Enter lists a document's passages for a feature. |
| Up, Down | Scrolls a long question. |
| Esc | Goes back. |
| `w` | Writes chart.md. |
| `q` | Writes chart.md and quits. |

`y`, `p`, `n` and `x` count only once their question has been on the screen for a fifth of a second.
A key that comes sooner is dropped, the screen says so, and the wait starts again.

`r` takes you through the feature's claimed ranges in turn. For each, point at a bar or at "unstated",
or type a range that wasn't read, and press Enter. Page Up and Page Down scroll the passage, and Esc
abandons what you chose since `r`. Only `y` saves your choices. `p`, `n` and `x` remove them, and `u`
restores them.

### Grades

A claim is fully covered when one document has a confirmed passage for each of its features. Its grade
then says how the ranges that you chose lie against the claimed ones. These are the grades, from best
to worst:

| Grade | On the `c` screen | What it means |
|-|-|-|
| within | FULL● | Your choice is the same as the claimed range, or inside it. |
| overlapping | FULL◐ | It's broader, overlaps or touches. |
| outside | FULL○ | It shares no value with the claimed range. |
| unstated | FULL? | You haven't chosen, or the feature still needs a `range:` line. |

A passage has its worst range's grade, a feature its best confirmed passage's, and a claim its worst
feature's. A feature without ranges has no grade. So "Fully covered by D2 (overlapping: 1.2)" says that
the second feature of claim 1 only overlaps. While a feature is overlapping or outside, its other likely
passages wait in the queue, after all the other questions that you haven't skipped.

## What can still mislead you

**A misread range can give a false "within", with no warning.** Ranges are read by lists of English words
and by punctuation, in features as well as passages. So read the words before you rely on a bar. Every
range of the right kind is drawn, whichever ingredient it's about.

**A limit can be drawn as a single value.**
- Its words may be unknown, as in "NMT 12 wt%", "upto 10 wt%", "below or equal to 10 wt%" and "80 °C to the
  flash point".
- "Over" before a time and "under" before a pressure are never limits, even in "a half-life of over 10 hours".
  Write "more than" in a `range:` line or a range that you type.
- It may be marked only in another clause, sentence or table heading, like the 12 in "at most 20 wt%,
  preferably 12 wt%". The point in "The max. Mn content is 1.2 wt%" is taken to end a sentence.
- An "or more" may seem to be about something else, as in "10 wt% glycerol and higher loadings". In "5 wt%,
  10 wt% or more", it opens only the last amount.
- A tolerance that isn't straight after its number is dropped, as in "80 °C (± 15 °C)".

**A range can have the wrong ends.**
- "Equal to or below 10 wt%" leaves out the 10.
- "80 °C overnight or longer" is drawn as a limit, from 80 °C up.
- A second end in brackets is lost if it has another unit, as in "at least 30 minutes (at most 2 hours)".
- Two ends are drawn apart if they're in different sentences or passages, or name the ingredient differently.
  A long paragraph can even be cut within a sentence, as after the "Inc." of "from 10 wt% (Dow Inc. USA) to
  30 wt%".
- Limits on two ingredients may be joined, as in "silicon is at least 10 wt% and at most 12 wt% of the binder".
- A range of limits is drawn as a plain range, as in "the upper limit is 10 to 12 wt%" and "10 to 12 wt% or less".
- A limit can be turned round, as in "to prevent the mixture from exceeding 80 °C". So is "NO < 10 ppm", since
  nitric oxide is taken for the word "no".
- A plain percentage doesn't stop at 100, so "at least 95%" only overlaps "at least 90 wt%".

**A number or its unit can be misread.**
- "(.5 wt%)" is read as 5 wt%, and "negative 20 °C" as 20 °C.
- Text from a scan or a database isn't mended. "0. 5 to 2 wt%" runs from 2 to 5, and ".ltoreq.10 wt%" is just 10.
- Words further off are ignored, as in "outside 9 to 10 wt%", "70 °C above the melting point" and "5 g of
  salt per litre".
- "10% weight to volume" is taken for wt%. "10% (w:v)" and "10% in volume" are compared with wt%, with only the
  warning that a plain percentage gets.
- Two units can be taken for one if a later word isn't known, as with "seconds Saybolt" and "seconds Redwood",
  or could be the ingredient, as with "5 mm of water" and "5 mm". "A Shore D hardness of 50" has no unit.
- Another quantity can be taken for a pH, as in "the pH is adjusted to give an HLB of 10 to 12".

**A range can be missed.**
- No bar doesn't mean no disclosure. "The pH is 7 during mixing" gets no bar, and nor does "the maximum yield
  is reached at 12 wt%". "The pH is measured and the result is 10 to 12" gets none against a pH.
- A feature's number in words, such as "at most two percent water", is neither read nor noticed. Nor is the size
  in "at least 5 wt% silica (10 to 50 nm) and at most 10 wt%". The claim can be "within" with no regard to
  either, until you add a `range:` line.

**A claim can be called covered without a claim that it refers to.**
- "Claim one", "claim (1)" and "the foregoing claims" aren't noticed as mentions.
- Depending on one claim is enough for "the parts of claims 1 and 2". Depending on any is enough for "the
  preceding claim", even if claim 3 depends only on claim 1.

**A passage can be missed or wrongly cited.**
- The search goes by words, so it doesn't find "a jelly" for "a gel". Use `b` before you rely on "unfound".
- If you find that passage yourself and skip it, it never comes round again, though the screen says that it will.
- A passage that's repeated is cited only at its first place, which may be a comparative example.
- A document that has lost its line breaks is all cited by its first number, such as [0001]. A cross-reference
  that wraps, so that a line begins with "[0012]–[0015]", is taken for the start of paragraph [0012].
- Documents are numbered in the order of their file names, so D10.txt comes before D2.txt and may be called D2.
  Adding a file can renumber the rest, and an editor's backup such as a.txt~ is a document too.

**A key or a save can go wrong.**
- If you hold `y` on a keyboard that waits half a second to repeat, it confirms the next passage as well.
- If something else changes verdicts.json during a sitting, as file syncing may, nothing more is saved until you
  quit and reopen the case. But a change in the very instant of a save can be lost.
- If chart.md is a link to one of the case's documents, writing the chart overwrites that document.

## What's proved, and what's only tested

`stet prove` checks the proofs, and `stet test --scripts` runs the tests. The files named `*_meaning.stet` spell
out the proofs' terms. A proof is about the calls that finish, so none rules out a crash.

**Reading a range from its words is only tested,** and so is deciding which units can be compared. The proofs
about ranges and grades hold for the ranges as they were read. These things are proved:

- If claims.txt is accepted, each claim has the dependencies and the features that were written for it, and is
  withdrawn exactly when its heading says so.
- A pending claim is found fully covered exactly when one document has a confirmed passage for each of its
  features, including inherited ones. A saved chart has every claim's finding, what each document covers, and
  every feature of a pending claim that's still unfound.
- One range is called contained in another exactly when every number in it is in the other. Converting a unit
  rounds nothing, and a bar has each end that was read for it.
- A claim is "within" only if each feature with claimed ranges has a confirmed passage in that document, with a
  contained choice for every one of them. A choice is made only on Enter, and saved only by `y`.
- Among the questions that you haven't skipped, one that could complete a claim comes before one that couldn't.
  That goes by the suggested passages that are still unjudged.
- During a sitting, a verdict changes only by undo, or by its own key once its question has waited a fifth of a
  second. It's accepted only after it has been saved. Neither file is saved without first checking that
  verdicts.json is unchanged or missing.
- If the files are unchanged, the next sitting begins with exactly the verdicts and choices that were saved.

These things are only tested:

- A good claims file is accepted, and its indented lines, mentions of claims and stray digits are recognized.
- Documents are cut into passages, cited and suggested as they should be.
- The screen shows the question that's being asked before its wait begins, and Enter takes what's pointed at.
- A good choice gets its grade, and isn't left "unstated".
- The chart is written when you leave, and has the right names and quotations.
- Saved verdicts survive a kill or a power cut.
- A case with 100 claims and 30 documents of about 100 pages each can be worked through.
