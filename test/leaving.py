#!/usr/bin/env python3
"""Leaves the built program, PROGRAM, in ways that need a real terminal and a real disk, and
checks which files it wrote."""
import fcntl, os, pty, resource, select, signal, stat, struct, subprocess, termios, time


class Sitting:
    def __init__(self, *arguments):
        self.pid, self.terminal = pty.fork()
        if self.pid == 0:
            fcntl.ioctl(0, termios.TIOCSWINSZ, struct.pack("4H", 24, 80, 0, 0))
            os.execv(os.environ["PROGRAM"], ["lunchtin", *arguments])

    def press(self, keys, *texts):
        """Types the keys, and waits for the program to write each of the texts."""
        os.write(self.terminal, keys.encode())
        output, deadline = b"", time.monotonic() + 20
        while not all(text.encode() in output for text in texts):
            assert time.monotonic() < deadline, f"it didn't show {texts}, but {output}"
            if select.select([self.terminal], [], [], 1)[0]:
                output += os.read(self.terminal, 65536)

    def exit_code(self):
        return os.waitstatus_to_exitcode(os.waitpid(self.pid, 0)[1])


def begin(file):
    sitting = Sitting("--seed", "5", "--save", file)
    sitting.press("", "with 0 tins")
    sitting.press(" TP1\rKS", "K S · ·")
    return sitting


def come_back(file, tins, lid):
    sitting = Sitting("--save", file)
    sitting.press("", f"with {tins} marked")
    sitting.press(" ", lid)
    os.write(sitting.terminal, b"\x03")
    assert sitting.exit_code() == 130


sitting = begin("closed")
os.close(sitting.terminal)
assert sitting.exit_code() == -signal.SIGHUP
come_back("closed", "1 tin", "K S · ·")

sitting = begin("terminated")
os.kill(sitting.pid, signal.SIGTERM)
assert sitting.exit_code() == -signal.SIGTERM
come_back("terminated", "1 tin", "K S · ·")

# The folder goes away, and comes back.
os.mkdir("d")
sitting = begin("d/a")
os.rename("d", "away")
sitting.press("\r", "Not saved")
os.rename("away", "d")
sitting.press("X\rYZ", "Y Z · ·")
sitting.press("\x1b", "The game saves itself")
os.write(sitting.terminal, b"q")
assert sitting.exit_code() == 0
come_back("d/a", "3 tins", "Y Z · ·")

# With no key pressed, a backup is put back and moved away again.
sitting = begin("restored")
os.link("restored", "backup")
sitting.press("\r\x1b", "with 2 tins")
os.rename("backup", "restored")
sitting.press("", "Moving that away")
os.rename("restored", "backup")
sitting.press("", "home-cooked")
os.kill(sitting.pid, signal.SIGKILL)
assert sitting.exit_code() == -signal.SIGKILL
come_back("restored", "2 tins", "Cyrus Shaikh")
come_back("backup", "1 tin", "Imran Joshi")

# A named pipe takes the place of a save whose name is just too long for the pause.
name = "abcdefghijklmnopqrstuvwxyz0123456789AB"
sitting = Sitting("--seed", "5", "--save", name)
sitting.press("", "with 0 tins")
os.mkfifo("pipe")
os.rename("pipe", name)
sitting.press(
    "",
    "Not saved to abcdefghijklmnopq…uvwxyz0123456789AB:",
    "a pipe, a socket or a device",
    "Moving that away lets this game be saved.",
)
sitting.press("Q", f"lunchtin: Not saved to {name}: ")
assert sitting.exit_code() == 1 and stat.S_ISFIFO(os.stat(name).st_mode)
os.remove(name)  # The checks below read every file, and would wait for a pipe forever.

# Every write is cut short.
if hasattr(resource, "prlimit"):
    sitting = begin("limited")
    resource.prlimit(sitting.pid, resource.RLIMIT_FSIZE, (100, 100))
    sitting.press("\r", "Not saved")
    sitting.press("\x1b", "Saving isn't working")
    sitting.press("q", "Not saved to limited")
    assert sitting.exit_code() == 1
    come_back("limited", "1 tin", "Imran Joshi")


def files(folder):
    """Every file and link below the folder, with what it holds."""
    paths = [os.path.join(at, name) for at, _, names in os.walk(folder) for name in names]
    return {p: os.readlink(p) if os.path.islink(p) else open(p, "rb").read() for p in paths}


def check_writes(file, written):
    """Plays and comes back, and checks that just these files were made or changed."""
    before = files(".")
    sitting = begin(file)
    sitting.press("\tTP1\rTP2\r", "TP1 is now TP2.")
    os.write(sitting.terminal, b"\x03")
    assert sitting.exit_code() == 130
    come_back(file, "1 tin", "TP1 is now TP2.")
    changed = {path for path, _ in before.items() ^ files(".").items()}
    assert changed == {"./" + path for path in written}, f"{file} changed {changed}"


# A start with no terminal writes nothing.
before = files(".")
for arguments in [["--save", "n"], []]:
    command = [os.environ["PROGRAM"], *arguments]
    run = subprocess.run(command, input=b"", capture_output=True, env={"HOME": "."}, timeout=20)
    assert run.returncode == 1 and b"can't use the terminal" in run.stderr and files(".") == before

# The limits in package.stet let a save be at any depth, or behind a link.
for depth in range(30):
    folder = "deep/" + ".d/" * depth
    os.makedirs(folder)
    check_writes(folder + "a", [folder + "a", folder + "a.lock"])

for link, target in [("near", "deep/b"), ("far", folder + "b")]:
    os.symlink(os.path.abspath(target), link)
    check_writes(link, [link + ".lock", target, target + ".lock"])

# They don't let a link lead out of a place that they list, as README.md says.
for link in ["link.lock", folder + "c"]:
    os.symlink(os.path.abspath("deep/c"), link)
    before = files(".")
    sitting = Sitting("--save", link)
    sitting.press("", "access is denied")
    assert sitting.exit_code() == 1 and files(".") == before
