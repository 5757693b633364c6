#!/usr/bin/env python3
"""Works through the example case in the built program, over two sittings and then as README.md does."""
import json
import shutil
from pathlib import Path

from driver import Program

example = Path(__file__).parent.parent / "example"
shutil.copytree(example, "case", ignore=shutil.ignore_patterns("verdicts.json", "chart.md"))

program = Program("case")
program.press("", "broader")
program.confirm(3)
program.press("", "With a yes, D1 fully covers claim 1.")
program.quit()
assert "Fully covered" not in Path("case/chart.md").read_text()

program = Program("case")
program.press("", "With a yes, D1 fully covers claim 1.")
program.confirm(1)
program.press("", "1 of 5 claims fully covered")
program.quit()
assert "| Claim 1 | Fully covered by D1 (unstated: 1.2, 1.3, 1.4) | 4/4 | 0/4 |" in Path("case/chart.md").read_text()
saved = json.loads(Path("case/verdicts.json").read_text())["verdicts"]
assert [record["verdict"] for record in saved] == ["discloses"] * 4, saved

# The first sitting in README.md.
DOWN = "\x1b[B"
Path("case/verdicts.json").unlink()
program = Program("case")
for feature, downs, amount in [("1.2", 2, "10 to 12% by weight"), ("1.3", 2, "2.5 wt%"), ("1.4", 1, "1.0 wt%")]:
    program.press("", f"Feature {feature}")
    program.press(f"r{DOWN * downs}\r", f"Chosen: {amount}.")
    program.confirm(1)
program.press("", "an aqueous shampoo composition")
program.confirm(1)
program.press("", "1 of 5 claims fully covered")
program.quit()
assert "\n| Claim 1 | Fully covered by D1 (within) | 4/4 | 0/4 |\n" in Path("case/chart.md").read_text()
