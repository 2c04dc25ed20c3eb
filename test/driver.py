"""What the scripts share. It drives the built program, $PROGRAM, on a pseudo-terminal, for an
office that has a long list.
"""
import datetime
import fcntl
import os
import pty
import select
import struct
import subprocess
import termios
import time

PLACES = [f"Reach {n}" for n in range(1, 31)]
GEAR = [f"net {n}" for n in range(1, 9)]
FIRST_DAY = datetime.date(datetime.date.today().year + 2, 1, 1)
F2, EXPORT, QUIT = "\x1bOQ", "\x18\x19", "\x11"


def written(day):
    """The date that's this many days after FIRST_DAY, as a sentence gives it."""
    return (FIRST_DAY + datetime.timedelta(day)).strftime("%B %d, %Y")


def pasted(text):
    return f"\x1b[200~{text}\x1b[201~"


class Office:
    def __init__(self, is_new=True):
        self.keyboard, terminal = pty.openpty()
        fcntl.ioctl(terminal, termios.TIOCSWINSZ, struct.pack("4H", 45, 160, 0, 0))
        command = [os.environ["PROGRAM"], "office"]
        self.program = subprocess.Popen(command, stdin=terminal, stdout=terminal)
        os.close(terminal)

        self.press("", "Draft of notice ")
        if not is_new:
            return
        self.press(F2, "Places and gear")
        names = "\n".join(["Places:", *PLACES, "Gear:", *GEAR, ""])
        self.press(pasted(names) + F2, "Draft of notice 1")

    def press(self, keys, expected):
        os.write(self.keyboard, keys.encode())
        drawn = b""
        while expected.encode() not in drawn:
            assert select.select([self.keyboard], [], [], 60)[0], f"it didn't show {expected}"
            drawn += os.read(self.keyboard, 65536)

    def issue(self, number, lines):
        self.press(pasted("\n".join(lines)) + EXPORT, f"Draft of notice {number + 1} ")

    def time_keys_after(self, closure):
        self.press(pasted(closure), "Closes")
        started = time.monotonic()
        for _ in range(5):
            self.press("\r", "This line")
            self.press("\x7f", "Sentence 1")
        print(f"a key takes {(time.monotonic() - started) * 100:.0f} ms")

    def quit(self):
        os.write(self.keyboard, QUIT.encode())
        try:
            while os.read(self.keyboard, 65536):
                pass
        except OSError:
            pass  # On Linux, this is how a read says that the program has closed the terminal.
        assert self.program.wait() == 0
