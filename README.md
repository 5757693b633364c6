# claimchart

A full-screen terminal program for a patent examiner. It pairs each feature of an application's
claims with likely passages of earlier documents, draws their ranges against each other and takes her
verdict, along with the range that it rests on. It asks first what could complete a claim, carries each
answer down to the dependent claims, and writes a chart of what each document covers and what remains
unfound.

    ╭ Ranges ──────────────────────────────────────────────────────────╮
    │ claimed         [━━━━━━━━━━]              8 to 14 wt%            │
    │ broader    [━━━━━━━━━━━━━━━━━━━━━━━━━━]   5 to 20% by weight     │
    │ inside          ┊   [━━━]  ┊              10 to 12% by weight    │
    ╰──────────────────────────────────────────────────────────────────╯

## Running it

    stet build
    tmp/main example

Its one argument is a case's folder:

| In the folder | What it is |
|-|-|
| claims.txt | The claims, split into features, as below |
| documents/ | The earlier documents, each a plain text file in UTF-8 |
| verdicts.json | Saved at each verdict. The next sitting carries on from it |
| chart.md | The chart, written on `w` and on leaving |

    # A line that begins with # is a comment, and an indented line continues a feature.
    Claim 1
    - an aqueous shampoo composition
    - 8 to 14 wt% sodium laureth sulfate
      also: SLES; sodium lauryl ether sulfate

    Claim 2 depends on 1
    - a pH of 5.5 to 6.5
    - a maximum salt content of 2 wt%
      range: at most 2 wt%

`also:` gives other names to search for, and `range:` your own ranges, as below. Each such line begins
with its word, and wording that comes after it is refused. A claim can include several others, as in
`Claim 4 depends on 2 and 3`.

A feature may mention claims, as in "the gel of claim 1 or 2", "claim 1 or claim 2" or "claims 1 to 3".
For each mention, its own claim has to include at least one of them, directly or through others, or the
file is refused. 3a and 3/2 count as claim 3, and any "depends on" will do for "preceding claim" or
"previous claim". The program never adds a dependency itself. It doesn't notice other wordings, such as
"claim one" or "the foregoing claims".

| Key | What it does |
|-|-|
| `y` `p` `n` | The passage discloses the feature, does so only in part, or doesn't. Only `y` counts toward a claim |
| `r` | Chooses the ranges that a yes rests on |
| `s` | Skips the question for now |
| `u` `x` | Undoes the last verdict, or withdraws the verdict on the passage that's shown |
| `b` | Browses and searches all of the document's passages, to judge any of them |
| `c` | Shows the chart. Arrows move, and Enter lists a document's passages for a feature |
| Up, Down, Esc | Scroll a long question, and go back |
| `w` `q` | Write the chart, and quit |

`y`, `p`, `n` and `x` count only once their question has been on the screen for a fifth of a second.
One that comes sooner is dropped, the screen says so, and the wait starts again, so keys that are held
or typed ahead can't run through the queue. Other keys don't wait.

The search goes by words, and can miss a passage, so use `b` before you rely on "unfound". Every
range of the right kind in a passage is drawn, whichever ingredient it's about. NOTES.md says how
ranges are read.

## If verdicts.json changes
If something else changes verdicts.json during a sitting, as a restore or file syncing may, every verdict,
withdrawal and undo is refused, and chart.md isn't written. Quit, which exits with 1, and reopen the case.
If the file has only gone missing, the next verdict saves them all again. A change that another program makes
in the very instant of a save can still be lost.

## Withdrawn claims
Put "(withdrawn)" straight after a claim's own number, in any capitals, as in `Claim 3 (withdrawn)` or
`Claim 4 (withdrawn) depends on 3`. It's refused anywhere else in a heading, and so is a file in which
every claim has it. The claim's lines are still read and checked.

A withdrawn claim keeps its row, with the finding "Withdrawn" and blank cells. It's left out of the count
in the title and of lists such as "Needed by", and the queue does nothing for its sake. Its features drop
out of the queue, the chart and the `c` screen. Your verdicts and choices on it stay saved, with no
warning, and count again when you remove the mark.

The mark is for just that claim, and the others are called pending. **A pending claim that depends on a
withdrawn one still needs all of its features,** so those are still asked about and charted. To drop
them, mark the dependent claim too.

## Which range a yes rests on
`r` takes you through the feature's claimed ranges in turn. For each, point at a bar or at "unstated"
with Up and Down, or type a range that wasn't read, and press Enter. What you type has to read as one
range that can be compared with the claimed one, with no digit left over. Page Up and Page Down scroll
the passage, and Esc abandons what you chose since `r`. Only `y` saves your choices. `p`, `n` and `x`
remove them, and `u` restores them.

| Grade | On the `c` screen | Your choice |
|-|-|-|
| within | FULL● | is the same as the claimed range, or inside it |
| overlapping | FULL◐ | is broader, overlaps or touches |
| outside | FULL○ | shares no value with it |
| unstated | FULL? | hasn't been made |

A confirmed passage has the worst grade among its feature's claimed ranges, a feature the best among its
confirmed passages in a document, and a covered claim the worst among its features, including inherited
ones. So a finding reads "Fully covered by D1 (within), and by D2 (overlapping: 1.2, 2.1)". While a
feature is overlapping or outside, the queue goes on to its other likely passages, after all other
questions that you haven't skipped.

The claimed ranges are those read in the feature's wording. A `range:` line replaces them, as in
`range: at most 2 wt%; pH 5 to 7` or `range: none`, and editing it keeps your verdicts. A feature with no
such line is always "unstated" if it has a digit outside its read ranges and its mentions of claims, and
its question asks for the line. **Numbers in words escape this.** "At most two percent water" is neither
read nor noticed, so a claim can be "within" with no regard to it until you add the line. Any other
feature without ranges has no grade.

## Limits and single values
Where the words of a number's own clause mark it as a limit or as one end of a range, it's drawn as
the whole range or not at all, and never as a point. Such words include "from", "between", "range",
"up to", "limit", "maximum", "minimum", "at most", "or less" and the inequality signs. So
"0 < x < 1", "from pH 6 to pH 8" and "12 wt% glycerol or less" each get one bar, and "the upper limit
is 12 wt%" gets none. An example's "12 wt% glycerol" is a point. Features are read in the same way.

The rule goes by a list of English words and by punctuation, so read the passage before you cite a
bar. It can still miss:
- A limit in words that it doesn't know, such as "glycerol tops out at 12 wt%", or a range with none
  of those words and an end that it doesn't know, such as "80 °C to the flash point". Each is drawn as
  a point.
- An "or more" that seems to be about something else, as in "10 wt% glycerol at room temperature or higher",
  "10 wt% glycerol and higher loadings" or "10 wt% or more typically 12 wt%". One at the end of a list, as in
  "5 wt%, 10 wt% or more", opens only the last amount.
- A limit that's marked only in another clause, another sentence or a table's heading. That includes
  the 12 in "at most 20 wt%, preferably 12 wt%", which is drawn as a point.
- The other end of a range, if that's in another sentence or passage, or calls the ingredient by
  another name. Each end is then drawn by itself, as a limit or a point.
- Two ingredients that are told apart only further off, or where the second could be the whole, as in "silicon is
  at least 10 wt% and at most 12 wt% of the binder". Their limits are drawn as one range.
- Words further off that change what a number means, as in "outside 5 to 10%", "20 °C above the melting
  point" or "5 g of salt per litre". Each is drawn as if it stood alone.

It can also leave out a real value that shares its clause with such a word, as in "the maximum yield
is reached at 12 wt%". No bar doesn't mean no disclosure.

## Units
A unit is converted exactly, or else compared only with the same words. Those go by lists too, so it can
still take two for one if they differ only in a later word that it doesn't know, as "seconds Saybolt" and
"seconds Redwood" do, or in one that could be the ingredient, as "5 mm of water" and "5 mm" do. A scale
that's named before its number, as in "a Shore D hardness of 50", isn't read. That's a number with no
unit, and is compared with any other, with a warning.

## Which numbers are a pH
"pH" gives its meaning to the numbers with no unit that follow it in its sentence, but doesn't reach
into a clause that has a new subject. That's a comma or a conjunction, then a name, and then a verb or
"of" and a number. So "the pH is adjusted and the HLB is 10 to 12" has no pH range, and "the pH is
adjusted with soda and is then 10 to 12" has one. "Molecular weight" is read in the same way.

This too goes by lists of words. Another quantity is still taken for a pH if no comma or conjunction
comes before it, as in "the pH is adjusted to give an HLB of 10 to 12", if its verb isn't a known one,
or if a comma parts it from its verb. And a real pH is read as a number with no unit after a subject
that only restates it, as in "the pH is measured and the result is 10 to 12".

## What's proved
Each proof is about the calls that finish, so none rules out a crash. The files named `*_meaning.stet`
spell out the terms.

**Reading a range from its words is only tested.** That covers its digits, its unit, the words that make it a
limit, and whether its ends are included. The rules below on ranges and grades hold for the ranges as they
were read, so a misread one can still be called "inside" or "within". REVIEWS.md has examples.

**Reading claims.txt**
- If the file is accepted, each heading gives one claim, which depends on exactly the claims that the
  heading numbers. Each dash below it gives one feature, with all of its wording. Only comments, blank
  lines, `also:` lines and `range:` lines are left out, and no wording comes from below either of the
  last two. Tidying a line's spaces, telling whether it's indented, reading the ranges of a `range:` line
  and accepting a good file are only tested.
- A claim is withdrawn exactly when "(withdrawn)" follows its own number. The file is refused if that word
  comes later in a heading, or if every claim is withdrawn.
- The file is refused if a feature has a mention such as "claim 1 or 2", and its own claim includes none of
  those claims. One is enough even for "claims 1 and 2". Finding the mentions, and matching their numbers to
  claims, are only tested.

**Coverage**
- A withdrawn claim's finding is "Withdrawn", and no other claim's is. It has no tally or FULL, and is in
  neither of the title's numbers.
- A pending claim is found fully covered by a document exactly when that one document has a confirmed
  passage for each of its features, and for those of every claim that it depends on, however far back.
- The list of unfound features has exactly those that a pending claim has, as its own or by inheritance,
  with no confirmed passage in any document.
- "Fully covered by", "Fully covers", "FULL", "unfound", "confirmed", ✓, a tally such as 2/3 and the
  count in the title all follow those findings. So do "With a yes, D1 fully covers" and "It now fully
  covers". Which claims, features and documents a sentence is about is proved, and the names that are
  printed for them are only tested.
- A chart that's saved has every claim's finding, every unfound feature and what each document covers.
- It has an entry for every passage that's confirmed for a pending claim's feature. Where the passage has
  ranges to compare, the entry gives the one that you chose, marked "relied on", or else all of them.

The rest of the chart is only tested: that it's saved when you leave, that an entry quotes the right words
and place under the right heading, that a range you typed appears where none was read, and that there's
nothing extra. So are which features have rows, there and on the `c` screen, and the lists after "Needed by"
and "inherited by".

**Choices and grades**
- A claim is found "within" a document only if each of its features that has ranges, inherited or not,
  has one confirmed passage there with a contained choice for every claimed range. It's never "within" if a
  feature with no `range:` line was found to have a digit outside its ranges. Finding that is only tested.
- A choice is graded by the numbers in the two ranges. That a good choice is never passed over, leaving
  "unstated", is only tested.
- A passage has its worst range's grade, a feature its best passage's, and a claim its worst feature's.
  Unless that's "within", the finding names exactly the features that have it.
- No two of a feature's claimed ranges can share a choice.
- Choices never change which documents cover a claim.
- A choice is made only on Enter, on the screen that `r` opens. Only `y` saves it, for the question that
  it was made on, and `p`, `n` and `x` leave none. That Enter takes what's pointed at, that the pointer
  starts on nothing new, and how choices are marked on the screen are only tested.

**Ranges**
- Given two ranges, one is called contained in the other exactly when every number in it is in the
  other, and they're called apart exactly when they share none. That covers open and missing ends.
- Each of a feature's claimed ranges is compared with every range of its kind that was read in the
  passage. Which kinds can be compared is only tested, such as that wt% is never set against vol%,
  or Shore A against Shore D.
- The word beside a bar, such as "inside" or "overlaps", and the chart's "is contained in" and the
  like, are true of the two ranges that were read.
- A bar runs from one end of its range to the other, with the right mark on each. Among the bars under
  one claimed bar, ends that differ are in different columns, in their exact order.
- Converting a unit rounds nothing. Every spelling in the table has the factor and offset that are
  worked out separately from the SI prefixes and the unit's definition.

**Limits and ends**
- A range that's drawn has each end that was read for it, converted from that end's own unit, and its
  quotation reaches the last. A limit that was read alone is never a point, apart from "at most 0".
- The 5 of "5 to 10%" or "5-10%" isn't read as a single value, if the second number is of its kind or has an
  unknown unit. The proof leaves out a second number that's a pH, and a carbon chain such as "C10-14".
- A number isn't drawn as a single value straight after "between" or "from" (but not "made from" or the like).
- Nor is it after a word that was recognized as marking a limit, such as "maximum" or "at most", with no other
  number, comma, conjunction or full stop in between. Those two also count after a passage's last number.
  This leaves out "above", "below", "over" and "under", and idioms such as "at least one". That "or more",
  "or higher" and their like are never lost is only tested.
- A lower and an upper limit that would make one range aren't drawn apart, if they're within twelve
  numbers of each other and were found to be about the same thing. Finding that is only tested.

The rest of rules 8 and 9 in NOTES.md is only tested: the lists of words, a mark that reaches past a
comma or another number, asides, inequalities, choices of ends, denials, excluded ends, and ends that
can't be read. So is that an ordinary range gets a bar at all, that limits on two ingredients aren't
joined, and which numbers are a pH.

**The queue**
- Among the questions that you haven't skipped, one that could complete a claim comes before one that
  couldn't. A claim that nothing covers comes first, and then the one with fewer answers to go. "Could"
  means that the claim is pending, and that a yes to suggested passages that are still unjudged would
  cover it.
- The queue is never out of date. It asks about just the features that pending claims have, including those
  inherited from a withdrawn claim, and never about a passage that's judged.
- Each of those features has a question for each document that still has an unjudged suggested passage, until
  it's confirmed there. After that it has one just while its grade there is overlapping or outside, and that
  comes after all other unskipped questions.

**Verdicts**
- During a sitting, a verdict is given or withdrawn only on its own key, and only for the question
  that's being asked. Undo restores only what the latest change replaced. No other command changes one.
- `y`, `p`, `n` and `x` change a verdict or its choices only after a wait of a fifth of a second for that
  very question. The rest is only tested: the wait begins once the start of the passage is on the screen, it
  begins again after a dropped key or another screen, and a key in good time counts.
- The program accepts a changed verdict only after saving it has succeeded.
- It saves verdicts, or the chart, only after finding that verdicts.json is missing or holds just what this
  sitting last read or saved. That it does save then, and what it says otherwise, are only tested.
- If verdicts.json is as the program wrote it and the case is unchanged, the next sitting begins with
  exactly the verdicts and choices that were saved.
- After an edit, a saved verdict counts exactly when the case still has a feature and a passage with the
  same words, in the same claim and document. The others are set aside, and are saved again each time.
  Adding or removing "(withdrawn)" sets none aside. Which of those set aside get a warning is only tested.

That no two documents have the same name is checked each time that a case is opened.

## What's only tested
Besides what's named above: loading every document and cutting it into passages, choosing the passages to
suggest, the order of equally urgent questions, what verdicts.json holds after a kill or a power cut, the
chart's other remarks and its escaping, that the screen shows the question that's being asked, and how
it's laid out. The suggestions, the chart, the overview, the grades and a whole sitting are each compared
with a plain model. test/large.py runs 100 claims against 30 documents of about 100 pages each, which open
in a second or two, and then again with 9,000 choices, with 99 claims withdrawn, and with every passage
naming every feature's ingredient. test/number_runs.py times documents with 40,000 numbers in a row,
test/stalled.py presses keys while the terminal takes no output, and test/replaced.py replaces a case's
folder under an open window.
