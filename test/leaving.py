#!/usr/bin/env python3
"""Leaves the built program, PROGRAM, in ways that need a real terminal and a real disk."""
import fcntl, os, pty, resource, select, signal, struct, termios, time


class Sitting:
    def __init__(self, *arguments):
        self.pid, self.terminal = pty.fork()
        if self.pid == 0:
            fcntl.ioctl(0, termios.TIOCSWINSZ, struct.pack("4H", 24, 80, 0, 0))
            os.execv(os.environ["PROGRAM"], ["lunchtin", *arguments])

    def press(self, keys, text):
        """Types the keys, and waits for the program to write the text."""
        os.write(self.terminal, keys.encode())
        output, deadline = b"", time.monotonic() + 20
        while text.encode() not in output:
            assert time.monotonic() < deadline, f"it didn't show {text}, but {output}"
            if select.select([self.terminal], [], [], 1)[0]:
                output += os.read(self.terminal, 65536)

    def exit_code(self):
        return os.waitstatus_to_exitcode(os.waitpid(self.pid, 0)[1])


def begin(file):
    sitting = Sitting("--seed", "5", "--save", file)
    sitting.press("", "with 0 tins")
    sitting.press(" TP1\rKS", "K S · ·")
    return sitting


def come_back(file, tins, lid):
    sitting = Sitting("--save", file)
    sitting.press("", f"with {tins} marked")
    sitting.press(" ", lid)
    os.write(sitting.terminal, b"\x03")
    assert sitting.exit_code() == 130


sitting = begin("closed")
os.close(sitting.terminal)
assert sitting.exit_code() == -signal.SIGHUP
come_back("closed", "1 tin", "K S · ·")

sitting = begin("terminated")
os.kill(sitting.pid, signal.SIGTERM)
assert sitting.exit_code() == -signal.SIGTERM
come_back("terminated", "1 tin", "K S · ·")

# The folder goes away, and comes back.
os.mkdir("d")
sitting = begin("d/a")
os.rename("d", "away")
sitting.press("\r", "Not saved")
os.rename("away", "d")
sitting.press("X\rYZ", "Y Z · ·")
sitting.press("\x1b", "The game saves itself")
os.write(sitting.terminal, b"q")
assert sitting.exit_code() == 0
come_back("d/a", "3 tins", "Y Z · ·")

# Every write is cut short.
if hasattr(resource, "prlimit"):
    sitting = begin("limited")
    resource.prlimit(sitting.pid, resource.RLIMIT_FSIZE, (100, 100))
    sitting.press("\r", "Not saved")
    sitting.press("\x1b", "Saving isn't working")
    sitting.press("q", "Not saved to limited")
    assert sitting.exit_code() == 1
    come_back("limited", "1 tin", "Imran Joshi")
