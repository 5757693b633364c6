#!/usr/bin/env python3
"""Opens documents that hold a very long run of numbers."""
import tempfile
import time
from pathlib import Path

from driver import Program


def seconds_to_open(run):
    case = Path(tempfile.mkdtemp(dir="."))
    (case / "documents").mkdir()
    (case / "claims.txt").write_text("Claim 1\n- a gel with 5 to 10 wt% glycerol\n")
    (case / "documents/a.txt").write_text(f"A gel with glycerol {run} wt%.")
    start = time.monotonic()
    program = Program(case)
    program.press("", "A gel with glycerol")
    seconds = time.monotonic() - start
    program.quit()
    return seconds


seconds = seconds_to_open(" ".join(["123"] * 40_000))
assert seconds < 3, f"40,000 three-digit numbers took {seconds:.1f} s"

seconds = seconds_to_open("7 wt% " + "one or more " * 10_000)
assert seconds < 3, f"10,000 times \"one or more\" took {seconds:.1f} s"

# Four-digit numbers are never joined into one numeral, so they set the pace for every other run.
usual = seconds_to_open(" ".join(["1234"] * 40_000))
for numbers in [["123"], ["100", "000"], ["012"], ["12"], ["1.5", "123"], ["1,234"]]:
    for gap in [" ", "\t", ",", "."]:
        seconds = seconds_to_open(gap.join(numbers * (40_000 // len(numbers))))
        report = f"{numbers} with {gap!r}: {seconds:.2f} s, against {usual:.2f} s"
        print(report)
        assert seconds < 3 * usual + 1, report
