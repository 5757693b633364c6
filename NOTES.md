# Notes

## Open questions about the spec
- **Does an overlapping range disclose a feature?** That's a legal judgment, so the program only
  shows how the ranges lie, and counts whatever the examiner confirms.
- **May a claim depend on "claim 2 or 3"?** The spec speaks only of claims that include all the
  features of earlier ones. So "2 and 3" inherits from both, and "2 or 3" is refused, with the
  advice to write each alternative as a claim of its own.
- **How wide is "about"?** The spec doesn't say. The numbers are compared as they're written, with a
  warning beside them.

## Rules that must always hold
1. A claim is called fully covered only when I've confirmed, in one single document, a passage for
   every one of its features, including those it inherits.
2. A range that only overlaps the claimed one is never shown as inside it, nor the other way round.
   No rounding decides it.
3. Every verdict is one that I gave, on the very feature and passage that I was shown.
4. What I answer for a claim counts for every claim that depends on it, and I'm not asked again.
5. A question that could complete a claim comes before one that couldn't.
6. A verdict that the screen has accepted is never lost.
7. The chart says what each document covers, and leaves out no feature that's still unfound.
