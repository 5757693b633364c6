#!/usr/bin/env python3
"""Types into the built program."""
from pathlib import Path

from driver import Program

Path("case").mkdir()
Path("case/claims.txt").write_text("Claim 1\n- 5 to 15 wt% glycerol\n")
program = Program("case")
program.press("", "glycerol")
program.quit()
