#!/usr/bin/env python3
"""Types into the built program, PROGRAM, on a real pseudo-terminal."""
import os
import random
import signal
from pathlib import Path

from session import QUIT, Session, saved_grains, wait_until

KEYS = "abcdefghijklmnopqrstuvwxyz0123456789`-=[]\\;',./"
# Ctrl with C, D, O, Q, S, Z and \, and then Tab, Space, Up, Left, Delete, Up with Enter, and Ctrl
# with C and M.
STRAYS = ["\x03", "\x04", "\x0f", "\x11", "\x13", "\x1a", "\x1c", "\t", " ", "\x1b[A", "\x1b[D",
          "\x1b[3~", "\x1b[A\r", "\x03\r"]


def a_burst_counts_once_and_survives_a_kill():
    rng = random.Random(1)
    taps = "".join(rng.choices(KEYS, k=5000))
    session = Session("burst.tally")
    session.type("".join(tap + (rng.choice(STRAYS) if rng.random() < 0.1 else "") for tap in taps))
    session.wait_for("5,000 grains")
    wait_until(lambda: saved_grains("burst.tally") == taps, "every tap is saved, in order")
    os.kill(session.pid, signal.SIGKILL)
    assert session.exit_code() == -signal.SIGKILL

    resumed = Session("burst.tally")
    resumed.type("pp\x7f" + QUIT)
    assert resumed.exit_code() == 0 and b"Total\t5001" in resumed.output


def a_million_grains_can_be_resumed():
    with open("large.tally", "w") as file:
        file.write("pollen-tally 1\n")
        file.writelines(f"grain {key}\n" for key in random.Random(2).choices(KEYS, k=1_000_000))

    session = Session("large.tally")
    session.wait_for("YOU CAN STOP")
    session.type("?")
    session.wait_for("KEEP COUNTING")
    session.type(QUIT)
    assert session.exit_code() == 0 and b"Total\t1000001" in session.output


def a_million_grains_have_a_concentration_at_the_largest_spike():
    with open("spiked.tally", "w") as file:
        file.write("pollen-tally 1\n" + "grain p\n" * 1_000_000)

    session = Session("spiked.tally", "--marker", "l", "--added", "100000000", "--volume", "0.001")
    session.type("lff\x1b[A\x0f")
    session.wait_for("100,000,000,000,000,000 (99,900,000,000,000")
    session.type(QUIT)
    assert session.exit_code() == 0
    assert b"Total\t1000000\t\t\t\t100000000000000000\t99900000000000\t\r\n" in session.output
    assert b"Outside the sum\r\nf\t2\t" in session.output and b"\nEnough for" in session.output


def an_open_count_of_a_million_grains_passes_on_only_its_keys():
    names = "".join(f"name {key} Taxon {key}\n" for key in KEYS)
    original = f"pollen-tally 1\n{names}move-out f\n" + "grain p\n" * 1_000_000
    os.mkdir("core")
    Path("core/first.tally").write_text(original)
    first = Session("core/first.tally")

    second = Session("second.tally", "--like", "core/first.tally")
    second.type("pf" + QUIT)
    assert second.exit_code() == 0
    assert b"Total\t1\r\nOutside the sum\r\nf Taxon f\t1\t" in second.output

    first.type("b" + QUIT)
    assert first.exit_code() == 0 and Path("core/first.tally").read_text() == original + "grain b\n"


def a_count_is_not_like_itself_under_any_name():
    original = "pollen-tally 1\ngrain p\ngra"
    Path("own.tally").write_text(original)
    os.symlink("own.tally", "soft.tally")
    os.link("own.tally", "hard.tally")
    for alias in ["own.tally", os.path.abspath("own.tally"), "soft.tally", "hard.tally"]:
        for path, other in [(alias, "own.tally"), ("own.tally", alias)]:
            session = Session(path, "--like", other, first_shown="this count's own file")
            assert session.exit_code() == 1 and Path("own.tally").read_text() == original


def only_a_file_can_pass_on_keys():
    os.mkdir("folder")
    os.mkfifo("pipe")
    os.symlink("unmade.tally", "dangling")
    for other in ["folder", "pipe", "dangling", "missing.tally", "nowhere/missing.tally"]:
        session = Session("unmade.tally", "--like", other, first_shown=other)
        assert session.exit_code() == 1 and not os.path.exists("unmade.tally")
        assert (b"a pipe" in session.output) == (other == "pipe")


a_burst_counts_once_and_survives_a_kill()
a_million_grains_can_be_resumed()
a_million_grains_have_a_concentration_at_the_largest_spike()
an_open_count_of_a_million_grains_passes_on_only_its_keys()
a_count_is_not_like_itself_under_any_name()
only_a_file_can_pass_on_keys()
