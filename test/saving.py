#!/usr/bin/env python3
"""Plays the built program, PROGRAM, against what a simulated machine only imitates: real signals,
a terminal that closes, writes that fail, and the limits on which files it may touch."""
import fcntl
import json
import os
import pty
import re
import resource
import select
import signal
import struct
import subprocess
import tempfile
import termios
import time
from pathlib import Path

PROGRAM = os.path.abspath(os.environ["PROGRAM"])
README = Path(__file__).parent.parent / "README.md"
RIGHT = "\x1b[C"


def screen(output):
    """The text that this output leaves on a terminal."""
    rows = [[" "] * 80 for _ in range(24)]
    row = column = 0
    pieces = re.findall(r"\x1b\[([0-9;?]*)([a-zA-Z])|([^\x1b])", output.decode(errors="ignore"))
    for numbers, command, char in pieces:
        if command == "H":
            row, column = (int(number) - 1 for number in numbers.split(";"))
        elif command == "K":
            start = 0 if numbers == "2" else column
            rows[row][start:] = " " * (80 - start)
        elif char and column < 80:
            rows[row][column] = char
            column += 1
    return "\n".join("".join(cells) for cells in rows)


class Sitting:
    def __init__(self, start_in=".", **folders):
        self.pid, self.terminal = pty.fork()
        if self.pid == 0:
            fcntl.ioctl(0, termios.TIOCSWINSZ, struct.pack("HHHH", 24, 80, 0, 0))
            # Python ignores this signal, and a shell doesn't.
            signal.signal(signal.SIGXFSZ, signal.SIG_DFL)
            os.chdir(start_in)
            os.execve(PROGRAM, [PROGRAM], {"TERM": "xterm", **folders})
        self.output = b""
        self.wait_for("quit")

    def read(self):
        assert select.select([self.terminal], [], [], 30)[0], screen(self.output)
        self.output += os.read(self.terminal, 65536)

    def wait_for(self, text):
        while text not in screen(self.output):
            self.read()

    def press(self, keys):
        os.write(self.terminal, keys.encode())

    def exit_code(self):
        try:
            while self.terminal is not None:
                self.read()
        except OSError:
            self.close_terminal()
        return os.waitstatus_to_exitcode(os.waitpid(self.pid, 0)[1])

    def close_terminal(self):
        os.close(self.terminal)
        self.terminal = None

    def quit(self, keys="q"):
        self.press(keys)
        assert self.exit_code() == 0


def new_folder():
    return tempfile.mkdtemp(dir=os.getcwd())


def placed(state, puzzle):
    body = Path(state, "pack4d/game").read_text().splitlines()[1]
    return json.loads(body)["games"][puzzle - 1]["placed"]


def kill_later(sitting):
    time.sleep(2)
    os.kill(sitting.pid, signal.SIGKILL)


def test_endings():
    for end, code in [
        (kill_later, -signal.SIGKILL),
        (lambda sitting: sitting.press("\x03"), 130),
        (lambda sitting: os.kill(sitting.pid, signal.SIGTERM), -signal.SIGTERM),
        (Sitting.close_terminal, -signal.SIGHUP),
    ]:
        state = new_folder()
        first = Sitting(XDG_STATE_HOME=state)
        first.press("pB4ds D N5d N")
        first.wait_for("N is set down")
        end(first)
        assert first.exit_code() == code
        assert placed(state, 12) == [1, 3, 13]

        second = Sitting(XDG_STATE_HOME=state)
        second.wait_for("N is set down")
        second.quit("uq")
        assert placed(state, 12) == [1, 3]


def test_failing_writes():
    state = new_folder()
    sitting = Sitting(XDG_STATE_HOME=state)
    sitting.press(" ")
    time.sleep(2)
    usual = resource.getrlimit(resource.RLIMIT_FSIZE)
    resource.prlimit(sitting.pid, resource.RLIMIT_FSIZE, (0, usual[1]))
    sitting.press(RIGHT + " ")
    sitting.wait_for("Not saved")
    sitting.press("q")
    sitting.wait_for("lose your progress?")
    assert placed(state, 1) == [0]
    resource.prlimit(sitting.pid, resource.RLIMIT_FSIZE, usual)
    sitting.quit("ndq")
    assert placed(state, 1) == [0, 1]


def test_suspended_copy():
    state = new_folder()
    first = Sitting(XDG_STATE_HOME=state)
    os.kill(first.pid, signal.SIGSTOP)
    try:
        second = Sitting(XDG_STATE_HOME=state)
        second.wait_for("Another copy was running when this one started, so this one can't save.")
        second.wait_for("If you left it with Ctrl-Z, fg brings it back.")
        second.quit(" qy")
    finally:
        os.kill(first.pid, signal.SIGCONT)
    first.quit("B q")
    assert b"Another copy" not in first.output and placed(state, 1) == [1]


def test_linked_game():
    state = new_folder()
    Sitting(XDG_STATE_HOME=state).quit(" q")
    link, moved = Path(state, "pack4d/game"), Path(state, "pack4d/moved")
    link.rename(moved)
    link.symlink_to("moved")
    saved = moved.read_bytes()

    sitting = Sitting(XDG_STATE_HOME=state)
    for words in ["Not saved", "A fits here.", "This box is an ordinary solid one"]:
        sitting.wait_for(words)
    sitting.quit(" qy")
    assert os.readlink(link) == "moved" and moved.read_bytes() == saved
    assert sorted(os.listdir(link.parent)) == ["game", "lock", "moved"]


def test_folders():
    for unset in [{}, {"XDG_STATE_HOME": ""}]:
        home = new_folder()
        Sitting(HOME=home, **unset).quit(" q")
        paths = Path(home).rglob("*")
        files = sorted(str(path.relative_to(home)) for path in paths if path.is_file())
        assert files == [".local/state/pack4d/game", ".local/state/pack4d/lock"]

    home = new_folder()
    Sitting(HOME=home, XDG_STATE_HOME=f"{home}/not/there").quit(" q")
    assert placed(f"{home}/not/there", 1) == [0] and os.listdir(home) == ["not"]

    file = Path(new_folder(), "file")
    file.write_text("an ordinary file")
    for folders in [{"XDG_STATE_HOME": str(file), "HOME": home}, {}]:
        sitting = Sitting(**folders)
        sitting.wait_for("Not saved")
        sitting.press(" q")
        sitting.wait_for("lose your progress?")
        sitting.quit("y")
    assert file.read_text() == "an ordinary file" and os.listdir(home) == ["not"]


def wipe(start_in, **folders):
    """Runs the command that README.md gives for wiping the game."""
    [command] = [part for part in README.read_text().split("\n\n") if "rm -r" in part]
    settings = {"PATH": os.defpath, **folders}
    subprocess.run(["sh", "-c", command], cwd=start_in, env=settings, check=True)


def test_relative_state_home():
    for state in ["~/state", "state", "./state"]:
        home, here, there = new_folder(), new_folder(), new_folder()
        folders = {"HOME": home, "XDG_STATE_HOME": state}
        Sitting(here, **folders).quit(" q")
        second = Sitting(there, **folders)
        second.wait_for("Blocks")
        second.quit()
        assert b"B overlaps A." in second.output and b"Not saved" not in second.output
        assert os.listdir(here) == os.listdir(there) == []
        assert placed(f"{home}/.local/state", 1) == [0]

        wipe(there, **folders)
        third = Sitting(here, **folders)
        third.wait_for("A fits here.")
        third.quit()


def test_relative_home():
    here, state = new_folder(), new_folder()
    sitting = Sitting(here, HOME="home", XDG_STATE_HOME="state")
    sitting.wait_for("Not saved")
    sitting.quit(" qy")
    Sitting(here, HOME="home", XDG_STATE_HOME=state).quit(" q")
    assert placed(state, 1) == [0] and os.listdir(here) == []
    wipe(here, HOME="home", XDG_STATE_HOME=state)
    assert os.listdir(state) == []

    # Games that were saved under relative paths are left alone.
    left = [Path(here, folder, "pack4d/game") for folder in ["state", "home/.local/state"]]
    for game in left:
        game.parent.mkdir(parents=True)
        game.write_text("an old game")
    Sitting(here, HOME="home", XDG_STATE_HOME="state").quit(" qy")
    wipe(here, HOME="home", XDG_STATE_HOME="state")
    assert all(game.read_text() == "an old game" for game in left)


test_endings()
test_failing_writes()
test_suspended_copy()
test_linked_game()
test_folders()
test_relative_state_home()
test_relative_home()
