"""Runs the built program, $PROGRAM, on a terminal of its own, for the scripts in this folder."""
import fcntl
import os
import pty
import select
import struct
import subprocess
import sys
import termios
import time


class Run:
    def __init__(self, design_path):
        self.keyboard, terminal = pty.openpty()
        fcntl.ioctl(terminal, termios.TIOCSWINSZ, struct.pack("4H", 50, 160, 0, 0))
        command = [os.environ["PROGRAM"], design_path]
        self.program = subprocess.Popen(command, stdin=terminal, stdout=terminal)
        os.close(terminal)
        select.select([self.keyboard], [], [], 60)  # Keys are lost until it has taken over.
        self.press("", "Situation")

    def press(self, keys, expected):
        """Returns how many seconds it took to show `expected`."""
        began, shown = time.monotonic(), b""
        # Only what changes is sent, so Ctrl-L asks for the whole screen. Even then spaces may be
        # skipped, so `expected` is one word.
        os.write(self.keyboard, keys.encode() + b"\x0c")
        while expected.encode() not in shown:
            if not select.select([self.keyboard], [], [], 60)[0]:
                self.program.kill()
                sys.exit(f"{keys!r} didn't show {expected!r}")
            shown += os.read(self.keyboard, 65536)
        seconds = time.monotonic() - began
        print(f"{keys!r}: {seconds:.2f} s")
        return seconds

    def quit(self):
        os.write(self.keyboard, b"q")
        try:
            while os.read(self.keyboard, 65536):
                pass
        except OSError:
            pass  # On Linux, this is how a read says that the program has closed the terminal.
        assert self.program.wait() == 0
