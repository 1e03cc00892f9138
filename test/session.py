"""Runs the built program, $PROGRAM, on a pseudo-terminal."""
import fcntl
import os
import pty
import re
import select
import struct
import subprocess
import termios
import time

ROWS, COLUMNS = 30, 120


def screen_after(output):
    """The program sends only the cells that change, so this plays its output onto a screen."""
    cells, row, column = [[" "] * COLUMNS for _ in range(ROWS)], 0, 0
    for numbers, command, char in re.findall(r"\x1b\[([0-9;?<>]*)([@-~])|([^\x00-\x1f])", output):
        if command == "H":
            row, column = (int(number) - 1 for number in (numbers or "1;1").split(";"))
        elif command == "K":
            start = 0 if numbers == "2" else column
            cells[row][start:] = " " * (COLUMNS - start)
        elif char and column < COLUMNS:
            cells[row][column] = char
            column += 1
    return "\n".join("".join(line) for line in cells)


class Editor:
    def __init__(self, *arguments):
        self.keyboard, terminal = pty.openpty()
        fcntl.ioctl(terminal, termios.TIOCSWINSZ, struct.pack("4H", ROWS, COLUMNS, 0, 0))
        self.program = subprocess.Popen(
            [os.environ["PROGRAM"], *arguments],
            stdin=terminal,
            stdout=terminal,
            stderr=terminal,
            start_new_session=True,
            preexec_fn=lambda: fcntl.ioctl(0, termios.TIOCSCTTY, 0),
        )
        os.close(terminal)
        self.output = b""

    def type(self, keys, until):
        """Types the keys, and returns the screen once it shows the text `until`."""
        os.write(self.keyboard, keys.encode())
        deadline = time.monotonic() + 40
        while until not in (screen := screen_after(self.output.decode(errors="ignore"))):
            if not select.select([self.keyboard], [], [], max(deadline - time.monotonic(), 0))[0]:
                self.program.kill()
                raise AssertionError(f"it didn't show {until!r}, but:\n{screen}")
            self.output += os.read(self.keyboard, 65536)
        return screen

    def quit(self, key="\x11"):
        os.write(self.keyboard, key.encode())
        try:
            while os.read(self.keyboard, 65536):
                pass
        except OSError:
            pass  # On Linux, this is how a read says that the program has closed the terminal.
        assert self.program.wait() == 0

    def hang_up(self):
        os.close(self.keyboard)
        self.program.wait()
