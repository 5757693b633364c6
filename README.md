# claimchart

A full-screen terminal program for a patent examiner. It pairs each feature of an application's
claims with likely passages of earlier documents, draws their ranges against each other and takes her
verdict. It asks first what could complete a claim, carries each answer down to the dependent claims,
and writes a chart of what each document covers and what remains unfound.

    ╭ Ranges ──────────────────────────────────────────────────────────╮
    │ claimed         [━━━━━━━━━━]              8 to 14 wt%            │
    │ broader    [━━━━━━━━━━━━━━━━━━━━━━━━━━]   5 to 20% by weight     │
    │ inside          ┊   [━━━]  ┊              10 to 12% by weight    │
    ╰──────────────────────────────────────────────────────────────────╯

## Running it

    stet build
    tmp/main example

Its one argument is a case's folder:

| In the folder | What it is |
|-|-|
| claims.txt | The claims, split into features, as below |
| documents/ | The earlier documents, each a plain text file in UTF-8 |
| verdicts.json | Saved at each verdict. The next sitting carries on from it |
| chart.md | The chart, written on `w` and on leaving |

    # A line that begins with # is a comment, and an indented line continues a feature.
    Claim 1
    - an aqueous shampoo composition
    - 8 to 14 wt% sodium laureth sulfate
      also: SLES; sodium lauryl ether sulfate

    Claim 2 depends on 1
    - a pH of 5.5 to 6.5

`also:` gives other names to search for. A claim can include several, as in `Claim 4 depends on 2 and 3`.

| Key | What it does |
|-|-|
| `y` `p` `n` | The passage discloses the feature, does so only in part, or doesn't. Only `y` counts toward a claim |
| `s` | Skips the question for now |
| `u` `x` | Undoes the last verdict, or withdraws the verdict on the passage that's shown |
| `b` | Browses and searches all of the document's passages, to judge any of them |
| `c` | Shows the chart. Arrows move, and Enter lists a document's passages for a feature |
| Up, Down, Esc | Scroll a long question, and go back |
| `w` `q` | Write the chart, and quit |

The search goes by words, and can miss a passage, so use `b` before you rely on "unfound". Every
range of the right kind in a passage is drawn, whichever ingredient it's about. NOTES.md says how
ranges are read.

## Limits and single values
Where the words of a number's own clause mark it as a limit or as one end of a range, it's drawn as
the whole range or not at all, and never as a point. Such words include "from", "between", "range",
"up to", "limit", "maximum", "minimum", "at most", "or less" and the inequality signs. So
"0 < x < 1", "from pH 6 to pH 8" and "12 wt% glycerol or less" each get one bar, and "the upper limit
is 12 wt%" gets none. An example's "12 wt% glycerol" is a point. Features are read in the same way.

The rule goes by a list of English words and by punctuation, so read the passage before you cite a
bar. It can still miss:
- A limit in words that it doesn't know, such as "glycerol tops out at 12 wt%", or a range with none
  of those words and an end that isn't a number, such as "80 °C to reflux". Each is drawn as a point.
- A limit that's marked only in another clause, another sentence or a table's heading. That includes
  the 12 in "at most 20 wt%, preferably 12 wt%", which is drawn as a point.
- The other end of a range, if that's in another sentence or passage, or calls the ingredient by
  another name. Each end is then drawn as a limit of its own.

It can also leave out a real value that shares its clause with such a word, as in "the maximum yield
is reached at 12 wt%". No bar doesn't mean no disclosure.

## What's proved
- A claim is found fully covered by a document exactly when that one document has a confirmed
  passage for each of its features, and for those of every claim that it depends on, however far back.
- The list of unfound features has exactly those with no confirmed passage in any document.
- Given two ranges, one is called contained in the other exactly when every number in it is in the
  other, and they're called apart exactly when they share none. That covers open and missing ends.
- During a sitting, a verdict is given or withdrawn only on its own key, and only for the question
  that's being asked. Undo restores only what the latest change replaced. No other command changes one.
- The program accepts a changed verdict only after saving it has succeeded.
- A saved verdict is matched only to a feature and a passage with the same words, in the same claim
  and document.

## What's only tested
Reading claims.txt and the documents, reading ranges out of prose (with the rule on limits above)
and converting their units, choosing passages, the order of the queue (against a model), what
verdicts.json holds after a kill or a power cut, and all that's drawn on the screen or worded in the
chart. test/large.py runs 100 claims against 30 documents of about 100 pages each, which open in
about 3 seconds.
