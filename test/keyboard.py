"""Runs the built program, $PROGRAM, on a terminal, for the scripts beside this file."""
import contextlib
import fcntl
import os
import pty
import re
import select
import signal
import struct
import termios
import time


class Terminal:
    def __init__(self, folder, rows, columns):
        self.rows, self.columns, self.drawn = rows, columns, b""
        self.program, self.keyboard = pty.fork()
        if self.program == 0:
            fcntl.ioctl(0, termios.TIOCSWINSZ, struct.pack("4H", rows, columns, 0, 0))
            os.execv(os.environ["PROGRAM"], ["one-new-word", folder])

    def screen(self):
        """Only the cells that change are sent, so this plays back all that has been drawn."""
        cells, row, column = [[" "] * self.columns for _ in range(self.rows)], 0, 0
        for place, code, text in re.findall(r"\x1b\[([\d;?]*)(\w)|([^\x1b]+)", self.drawn.decode(errors="ignore")):
            if code == "H":
                row, column = (int(n) - 1 for n in (place or "1;1").split(";"))
            elif code == "K":
                cells[row][column:] = " " * (self.columns - column)
            cells[row][column : column + len(text)] = text
            column += len(text)
        return "\n".join("".join(line) for line in cells)

    def press(self, keys, expected):
        """Returns how many seconds the screen took to show what's expected."""
        start = time.monotonic()
        os.write(self.keyboard, keys.encode())
        while expected not in self.screen():
            assert select.select([self.keyboard], [], [], 30)[0], f"no {expected} in\n{self.screen()}"
            self.drawn += os.read(self.keyboard, 1 << 16)
        seconds = time.monotonic() - start
        print(f"{keys!r}: {seconds:.3f} s")
        return seconds

    def hang_up(self):
        """Returns the program's wait status, as `terminate` and `wait` do."""
        os.close(self.keyboard)
        return os.waitpid(self.program, 0)[1]

    def terminate(self):
        os.kill(self.program, signal.SIGTERM)
        return self.wait()

    def wait(self):
        """Reads to the end, since the program can't end while the terminal's buffer is full."""
        with contextlib.suppress(OSError):
            while output := os.read(self.keyboard, 1 << 16):
                self.drawn += output
        return self.hang_up()
