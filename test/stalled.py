#!/usr/bin/env python3
"""Presses y while the terminal takes no output, so that the next question can't be drawn."""
import os
import termios
import time
from pathlib import Path

from driver import Program

Path("case/documents").mkdir(parents=True)
Path("case/claims.txt").write_text("Claim 1\n- a gel\n- glycerol\n")
Path("case/documents/a.txt").write_text("A gel.\n\nNo glycerol is used.\n")

program = Program("case")
program.press("", "A gel.")
terminal = os.open(program.terminal_name, os.O_RDWR | os.O_NOCTTY)
termios.tcflow(terminal, termios.TCOOFF)
for _ in range(2):
    time.sleep(1.5)
    os.write(program.keyboard, b"y")
time.sleep(0.5)
termios.tcflow(terminal, termios.TCOON)
os.close(terminal)

program.press("", "No glycerol is used.")
time.sleep(1)
assert program.saved_verdicts() == 1, "a passage that wasn't drawn was confirmed"
program.press("", "wasn't counted")
program.confirm(1)
program.quit()
