#!/usr/bin/env python3
"""Types into the built program."""
import json
from pathlib import Path

from driver import Program

Path("case/documents").mkdir(parents=True)
Path("case/documents/abel.txt").write_text("Glycerol is 8 wt%.\n")
Path("case/claims.txt").write_text("Claim 1\n- 5 to 15 wt% glycerol\n")
program = Program("case")
program.press("", "glycerol")
program.press("y", "now fully covers")
program.quit()

assert "Fully covered by D1" in Path("case/chart.md").read_text()
saved = json.loads(Path("case/verdicts.json").read_text())["verdicts"]
assert [record["verdict"] for record in saved] == ["discloses"], saved
