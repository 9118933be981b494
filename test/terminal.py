#!/usr/bin/env python3
"""Types into the built program, PROGRAM, on a real pseudo-terminal."""
import fcntl
import os
import pty
import random
import signal
import struct
import termios
import threading
import time
from pathlib import Path

KEYS = "abcdefghijklmnopqrstuvwxyz0123456789`-=[]\\;',./"
# Ctrl with C, D, O, Q, S, Z and \, and then Tab, Space, Up, Left, Delete, Up with Enter, and Ctrl
# with C and M.
STRAYS = ["\x03", "\x04", "\x0f", "\x11", "\x13", "\x1a", "\x1c", "\t", " ", "\x1b[A", "\x1b[D",
          "\x1b[3~", "\x1b[A\r", "\x03\r"]
QUIT = "\x11\x1b[C\r"


class Session:
    def __init__(self, path, *options, first_shown="Pollen tally"):
        self.output = bytearray()
        self.pid, self.terminal = pty.fork()
        if self.pid == 0:
            fcntl.ioctl(0, termios.TIOCSWINSZ, struct.pack("HHHH", 24, 80, 0, 0))
            program = os.environ["PROGRAM"]
            os.execve(program, [program, path, *options], {**os.environ, "TERM": "xterm"})
        self.reader = threading.Thread(target=self.read, daemon=True)
        self.reader.start()
        self.wait_for(first_shown)

    def read(self):
        try:
            while piece := os.read(self.terminal, 65536):
                self.output.extend(piece)
        except OSError:  # This is how Linux says that the program has ended.
            pass

    def wait_for(self, text):
        wait_until(lambda: text.encode() in self.output, f"the screen shows {text}")

    def type(self, keys):
        rest = keys.encode()
        while rest:
            rest = rest[os.write(self.terminal, rest):]

    def exit_code(self):
        _, status = os.waitpid(self.pid, 0)
        self.reader.join()
        return os.waitstatus_to_exitcode(status)


def wait_until(condition, what):
    deadline = time.monotonic() + 60
    while not condition():
        assert time.monotonic() < deadline, f"gave up waiting until {what}"
        time.sleep(0.02)


def saved_grains(path):
    with open(path) as file:
        return "".join(line[6] for line in file if line.startswith("grain ") and line.endswith("\n"))


def a_burst_counts_once_and_survives_a_kill():
    rng = random.Random(1)
    taps = "".join(rng.choices(KEYS, k=5000))
    session = Session("burst.tally")
    session.type("".join(tap + (rng.choice(STRAYS) if rng.random() < 0.1 else "") for tap in taps))
    session.wait_for("5,000 grains")
    wait_until(lambda: saved_grains("burst.tally") == taps, "every tap is saved, in order")
    os.kill(session.pid, signal.SIGKILL)
    assert session.exit_code() == -signal.SIGKILL

    resumed = Session("burst.tally")
    resumed.type("pp\x7f" + QUIT)
    assert resumed.exit_code() == 0 and b"Total\t5001" in resumed.output


def a_million_grains_can_be_resumed():
    with open("large.tally", "w") as file:
        file.write("pollen-tally 1\n")
        file.writelines(f"grain {key}\n" for key in random.Random(2).choices(KEYS, k=1_000_000))

    session = Session("large.tally")
    session.wait_for("YOU CAN STOP")
    session.type("?")
    session.wait_for("KEEP COUNTING")
    session.type(QUIT)
    assert session.exit_code() == 0 and b"Total\t1000001" in session.output


def a_million_grains_have_a_concentration_at_the_largest_spike():
    with open("spiked.tally", "w") as file:
        file.write("pollen-tally 1\n" + "grain p\n" * 1_000_000)

    session = Session("spiked.tally", "--marker", "l", "--added", "100000000", "--volume", "0.001")
    session.type("lff\x1b[A\x0f")
    session.wait_for("100,000,000,000,000,000 (99,900,000,000,000")
    session.type(QUIT)
    assert session.exit_code() == 0
    assert b"Total\t1000000\t\t\t\t100000000000000000\t99900000000000\t\r\n" in session.output
    assert b"Outside the sum\r\nf\t2\t" in session.output and b"\nEnough for" in session.output


def an_open_count_of_a_million_grains_passes_on_only_its_keys():
    names = "".join(f"name {key} Taxon {key}\n" for key in KEYS)
    original = f"pollen-tally 1\n{names}move-out f\n" + "grain p\n" * 1_000_000
    os.mkdir("core")
    Path("core/first.tally").write_text(original)
    first = Session("core/first.tally")

    second = Session("second.tally", "--like", "core/first.tally")
    second.type("pf" + QUIT)
    assert second.exit_code() == 0
    assert b"Total\t1\r\nOutside the sum\r\nf Taxon f\t1\t" in second.output

    first.type("b" + QUIT)
    assert first.exit_code() == 0 and Path("core/first.tally").read_text() == original + "grain b\n"


def a_count_is_not_like_itself_under_any_name():
    original = "pollen-tally 1\ngrain p\ngra"
    Path("own.tally").write_text(original)
    os.symlink("own.tally", "soft.tally")
    os.link("own.tally", "hard.tally")
    for alias in ["own.tally", os.path.abspath("own.tally"), "soft.tally", "hard.tally"]:
        for path, other in [(alias, "own.tally"), ("own.tally", alias)]:
            session = Session(path, "--like", other, first_shown="this count's own file")
            assert session.exit_code() == 1 and Path("own.tally").read_text() == original


def only_a_file_can_pass_on_keys():
    os.mkdir("folder")
    os.mkfifo("pipe")
    os.symlink("unmade.tally", "dangling")
    for other in ["folder", "pipe", "dangling", "missing.tally", "nowhere/missing.tally"]:
        session = Session("unmade.tally", "--like", other, first_shown=other)
        assert session.exit_code() == 1 and not os.path.exists("unmade.tally")
        assert (b"a pipe" in session.output) == (other == "pipe")


a_burst_counts_once_and_survives_a_kill()
a_million_grains_can_be_resumed()
a_million_grains_have_a_concentration_at_the_largest_spike()
an_open_count_of_a_million_grains_passes_on_only_its_keys()
a_count_is_not_like_itself_under_any_name()
only_a_file_can_pass_on_keys()
