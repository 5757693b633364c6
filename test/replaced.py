#!/usr/bin/env python3
"""Replaces a case's folder under an open window, so that a second window can open it too."""
import shutil
import time
from pathlib import Path

from driver import TIME_TO_READ, Program


def files():
    return {path.name: path.read_bytes() for path in Path("case").iterdir() if path.is_file()}


Path("case/documents").mkdir(parents=True)
Path("case/claims.txt").write_text("Claim 1\n- a gel\nClaim 2\n- a pump\nClaim 3\n- a valve\n")
Path("case/documents/a.txt").write_text("A gel.\n\nA pump.\n\nA valve.\n")

first = Program("case")
first.press("", "A gel.")
first.confirm(1)
Path("case").rename("moved")
shutil.copytree("moved", "case")

second = Program("case")
second.press("", "1 of 3 claims")
second.confirm(2)
second.quit()
left = files()

for key in "nuw":
    first.press("s", "Skipped")  # This clears the last notice.
    time.sleep(TIME_TO_READ)
    first.press(key, "verdicts.json has changed")
    assert files() == left, key
first.quit(exit_code=1)
assert files() == left

third = Program("case")
third.press("", "3 of 3 claims fully covered")
third.quit()
