#!/usr/bin/env python3
"""Works through the example case in the built program, over two sittings."""
import json
import shutil
from pathlib import Path

from driver import Program

example = Path(__file__).parent.parent / "example"
shutil.copytree(example, "case", ignore=shutil.ignore_patterns("verdicts.json", "chart.md"))

program = Program("case")
program.press("", "broader")
program.confirm(3)
program.press("", "With a yes, D1 fully covers claim 1.")
program.quit()
assert "Fully covered" not in Path("case/chart.md").read_text()

program = Program("case")
program.press("", "With a yes, D1 fully covers claim 1.")
program.confirm(1)
program.press("", "1 of 5 claims fully covered")
program.quit()
assert "| Claim 1 | Fully covered by D1 (unstated: 1.2, 1.3, 1.4) | 4/4 | 0/4 |" in Path("case/chart.md").read_text()
saved = json.loads(Path("case/verdicts.json").read_text())["verdicts"]
assert [record["verdict"] for record in saved] == ["discloses"] * 4, saved
