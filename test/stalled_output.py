#!/usr/bin/env python3
"""Counts on a real pseudo-terminal that has stopped taking output."""
import multiprocessing
import os
import random
import signal
import termios
import time
from pathlib import Path

from session import QUIT, Session, saved_grains, wait_until

BACKSPACE = "\x7f"

# Taps, an undo, a put-back, a name, a move, a precision, a stray key and a redraw.
ACTS = ["p", "b", "ø", BACKSPACE, "\x12\x1b[C\r", "\x1b[A\x0eAlnus\r", "\x1b[A\x0f", "\x1b[D\x10",
        "\t", "\x0c", signal.SIGWINCH, signal.SIGCONT]


def taps_survive_a_signal(path, ending, last_keys, rows):
    session = Session(path)
    session.type("a")
    session.wait_for("1 grain")
    session.set_flow(termios.TCOOFF)
    session.type_slowly("b" * 20 + last_keys, 0.1)
    time.sleep(3)
    os.kill(session.pid, ending)
    session.exit_code()
    resumed = Session(path).quit()
    assert resumed == rows, resumed


def the_screen_catches_up(path):
    session = Session(path)
    session.is_reading.clear()
    session.type_slowly("pb" * 200, 0.02)
    wait_until(lambda: saved_grains(path) == "pb" * 200, "every tap is saved")
    session.is_reading.set()
    session.wait_for("400 grains")
    wait_until(lambda: session.output.rfind(b" saved ") > session.output.rfind(b" saving "),
               "the title says saved")
    assert session.quit() == ["p|200|50.0|44.9|55.1", "b|200|50.0|44.9|55.1", "Total|400"]


def saved_text(path):
    return Path(path).read_text(errors="replace") if os.path.exists(path) else ""


def a_stall_changes_nothing_that_is_saved(path, seed):
    """Two sessions get the same keys, and one's output stops, perhaps before it has begun."""
    rng = random.Random(seed)
    acts = rng.choices(ACTS, k=60)
    stall_at = None if seed % 3 == 0 else rng.randrange(20)
    flowing = Session(f"flowing-{path}", "--precision", "3")
    stalled = Session(path, "--precision", "3", is_stopped=stall_at is None)
    wait_until(lambda: saved_text(path).endswith("precision 3.0\n"), "the option is saved")
    for at, act in enumerate(acts):
        if at == stall_at:
            stalled.set_flow(termios.TCOOFF)
        for session in flowing, stalled:
            session.type(act) if isinstance(act, str) else os.kill(session.pid, act)
        time.sleep(0.02)

    for last_keys, last_line in [("y", "grain y\n"), ("z" + QUIT, "grain z\n")]:
        flowing.type(last_keys)
        stalled.type(last_keys)
        wait_until(lambda: saved_text(path).endswith(last_line), "the last tap is saved")
        wait_until(lambda: saved_text(path) == saved_text(f"flowing-{path}"), "the files match")

    stalled.set_flow(termios.TCOON)
    assert stalled.printed_rows() == flowing.printed_rows()
    assert stalled.output.count(b"\x07") == flowing.output.count(b"\x07")


TWENTY = ["b|20|95.2|76.1|99.9", "a|1|4.8|0.1|23.9", "Total|21"]
NINETEEN = ["b|19|95.0|75.1|99.9", "a|1|5.0|0.1|24.9", "Total|20"]
CASES = [
    (taps_survive_a_signal, signal.SIGKILL, "", TWENTY),
    (taps_survive_a_signal, signal.SIGTERM, "", TWENTY),
    (taps_survive_a_signal, signal.SIGHUP, "", TWENTY),
    (taps_survive_a_signal, signal.SIGKILL, BACKSPACE, NINETEEN),
    (the_screen_catches_up,),
    *((a_stall_changes_nothing_that_is_saved, seed) for seed in range(9)),
]

# The cases mostly wait, so they run side by side.
runs = [multiprocessing.get_context("fork").Process(target=case, args=(f"{at}.tally", *arguments))
        for at, (case, *arguments) in enumerate(CASES)]
for run in runs:
    run.start()
for run in runs:
    run.join()
assert all(run.exitcode == 0 for run in runs)
