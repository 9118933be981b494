#!/usr/bin/env python3
"""Counts on a real pseudo-terminal that has stopped taking output."""
import multiprocessing
import os
import signal
import termios
import time

from session import Session, saved_grains, wait_until

BACKSPACE = "\x7f"


def taps_survive_a_signal(path, ending, last_keys, rows):
    session = Session(path)
    session.type("a")
    session.wait_for("1 grain")
    session.set_flow(termios.TCOOFF)
    session.type_slowly("b" * 20 + last_keys, 0.1)
    time.sleep(3)
    os.kill(session.pid, ending)
    session.exit_code()
    resumed = Session(path).quit()
    assert resumed == rows, resumed


def the_screen_catches_up(path):
    session = Session(path)
    session.is_reading.clear()
    session.type_slowly("pb" * 200, 0.02)
    wait_until(lambda: saved_grains(path) == "pb" * 200, "every tap is saved")
    session.is_reading.set()
    session.wait_for("400 grains")
    wait_until(lambda: session.output.rfind(b" saved ") > session.output.rfind(b" saving "),
               "the title says saved")
    assert session.quit() == ["p|200|50.0|44.9|55.1", "b|200|50.0|44.9|55.1", "Total|400"]


TWENTY = ["b|20|95.2|76.1|99.9", "a|1|4.8|0.1|23.9", "Total|21"]
NINETEEN = ["b|19|95.0|75.1|99.9", "a|1|5.0|0.1|24.9", "Total|20"]
CASES = [
    (taps_survive_a_signal, signal.SIGKILL, "", TWENTY),
    (taps_survive_a_signal, signal.SIGTERM, "", TWENTY),
    (taps_survive_a_signal, signal.SIGHUP, "", TWENTY),
    (taps_survive_a_signal, signal.SIGKILL, BACKSPACE, NINETEEN),
    (the_screen_catches_up,),
]

# The cases mostly wait, so they run side by side.
runs = [multiprocessing.get_context("fork").Process(target=case, args=(f"{at}.tally", *arguments))
        for at, (case, *arguments) in enumerate(CASES)]
for run in runs:
    run.start()
for run in runs:
    run.join()
assert all(run.exitcode == 0 for run in runs)
