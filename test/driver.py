"""Runs the built program, $PROGRAM, on a pseudo-terminal, for the scripts in this folder."""
import fcntl
import json
import os
import pty
import re
import select
import struct
import subprocess
import termios
from pathlib import Path

ROWS, COLUMNS = 30, 100
TIME_TO_READ = 0.4  # Seconds. The program asks for 0.2.
END_OF_FRAME = b"\x1b[?2026l"  # Ends a synchronized update.


def screen_text(output):
    """Plays the output on a grid, since the program sends only the cells that have changed."""
    grid = [[" "] * COLUMNS for _ in range(ROWS)]
    row = column = 0
    pattern = r"\x1b\[([0-9;?<>]*)[ $]?([A-Za-z])|([^\x00-\x1f])"
    for numbers, command, char in re.findall(pattern, output.decode(errors="ignore")):
        if command == "H":
            row, column = (int(number) - 1 for number in (numbers or "1;1").split(";"))
        elif command == "K":
            start = 0 if numbers == "2" else column
            grid[row][start:] = " " * (COLUMNS - start)
        elif char and column < COLUMNS:
            grid[row][column] = char
            column += 1
    return "\n".join("".join(cells) for cells in grid)


class Program:
    def __init__(self, folder):
        self.keyboard, terminal = pty.openpty()
        fcntl.ioctl(terminal, termios.TIOCSWINSZ, struct.pack("4H", ROWS, COLUMNS, 0, 0))
        command = [os.environ["PROGRAM"], folder]
        self.process = subprocess.Popen(command, stdin=terminal, stdout=terminal)
        self.terminal_name = os.ttyname(terminal)
        os.close(terminal)
        self.folder = folder
        self.output = b""

    def read(self):
        """Returns the next output, or nothing once the program has closed the terminal."""
        if not select.select([self.keyboard], [], [], 60)[0]:
            self.process.kill()
            raise TimeoutError(f"the program went quiet, showing:\n{screen_text(self.output)}")
        try:
            return os.read(self.keyboard, 65536)
        except OSError:
            return b""

    def read_frame(self):
        """Reads to the end of a frame. One can come in pieces, and isn't drawn until the last."""
        while True:
            output = self.read()
            assert output, f"it ended, showing:\n{screen_text(self.output)}"
            self.output += output
            if self.output.endswith(END_OF_FRAME):
                return

    def press(self, keys, expected):
        """Types the keys, and waits until the program has drawn a frame with the expected text."""
        os.write(self.keyboard, keys.encode())
        while expected not in screen_text(self.output):
            self.read_frame()

    def confirm(self, count):
        """Says yes to this many questions, leaving each on the screen for long enough."""
        for _ in range(count):
            while select.select([self.keyboard], [], [], TIME_TO_READ)[0]:
                self.read_frame()
            before = self.saved_verdicts()
            os.write(self.keyboard, b"y")
            self.read_frame()
            assert self.saved_verdicts() == before + 1, screen_text(self.output)

    def saved_verdicts(self):
        path = Path(self.folder, "verdicts.json")
        return len(json.loads(path.read_text())["verdicts"]) if path.exists() else 0

    def quit(self, keys="q", exit_code=0):
        os.write(self.keyboard, keys.encode())
        while self.read():
            pass
        assert self.process.wait() == exit_code
