"""Runs the built program, $PROGRAM, on a pseudo-terminal, for the scripts in this folder."""
import fcntl
import os
import pty
import select
import struct
import subprocess
import termios


class Program:
    def __init__(self, folder):
        self.keyboard, terminal = pty.openpty()
        fcntl.ioctl(terminal, termios.TIOCSWINSZ, struct.pack("4H", 30, 100, 0, 0))
        command = [os.environ["PROGRAM"], folder]
        self.process = subprocess.Popen(command, stdin=terminal, stdout=terminal)
        os.close(terminal)

    def read(self):
        """Returns the next output, or nothing once the program has closed the terminal."""
        if not select.select([self.keyboard], [], [], 60)[0]:
            self.process.kill()
            raise TimeoutError("the program went quiet")
        try:
            return os.read(self.keyboard, 65536)
        except OSError:
            return b""

    def press(self, keys, expected):
        """Types the keys, and waits until the program draws the expected text."""
        os.write(self.keyboard, keys.encode())
        drawn = b""
        while expected.encode() not in drawn:
            output = self.read()
            assert output, f"it ended without showing {expected!r}: {drawn!r}"
            drawn += output

    def quit(self, keys="q"):
        os.write(self.keyboard, keys.encode())
        while self.read():
            pass
        assert self.process.wait() == 0
