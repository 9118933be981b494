"""Runs the built program, PROGRAM, on a real pseudo-terminal, for the scripts beside this file."""
import fcntl
import os
import struct
import termios
import threading
import time

QUIT = "\x11\x1b[C\r"


class Session:
    def __init__(self, path, *options, first_shown="Pollen tally", is_stopped=False):
        self.output = bytearray()
        self.is_reading = threading.Event()
        self.is_reading.set()
        self.terminal, device = os.openpty()
        self.device_name = os.ttyname(device)
        if is_stopped:
            self.set_flow(termios.TCOOFF)
        self.pid = os.fork()
        if self.pid == 0:
            os.login_tty(device)
            fcntl.ioctl(0, termios.TIOCSWINSZ, struct.pack("HHHH", 24, 80, 0, 0))
            program = os.environ["PROGRAM"]
            os.execve(program, [program, path, *options], {**os.environ, "TERM": "xterm"})
        os.close(device)
        self.reader = threading.Thread(target=self.read, daemon=True)
        self.reader.start()
        if not is_stopped:
            self.wait_for(first_shown)

    def read(self):
        try:
            while self.is_reading.wait() and (piece := os.read(self.terminal, 65536)):
                self.output.extend(piece)
        except OSError:  # This is how Linux says that the program has ended.
            pass

    def wait_for(self, text):
        wait_until(lambda: text.encode() in self.output, f"the screen shows {text}")

    def type(self, keys):
        rest = keys.encode()
        while rest:
            rest = rest[os.write(self.terminal, rest):]

    def type_slowly(self, keys, gap):
        for key in keys:
            self.type(key)
            time.sleep(gap)

    def set_flow(self, action):
        device = os.open(self.device_name, os.O_RDWR | os.O_NOCTTY)
        termios.tcflow(device, action)
        os.close(device)

    def quit(self):
        self.type(QUIT)
        return self.printed_rows()

    def printed_rows(self):
        """Waits for the end, and returns the table's rows with a bar for each tab."""
        assert self.exit_code() == 0
        printed = self.output[self.output.rindex(b"Type\t"):].decode()
        return printed.replace("\t", "|").splitlines()[1:-1]

    def exit_code(self):
        _, status = os.waitpid(self.pid, 0)
        self.is_reading.set()
        self.reader.join()
        return os.waitstatus_to_exitcode(status)


def wait_until(condition, what):
    deadline = time.monotonic() + 60
    while not condition():
        assert time.monotonic() < deadline, f"gave up waiting until {what}"
        time.sleep(0.02)


def saved_grains(path):
    with open(path) as file:
        return "".join(line[6] for line in file if line.startswith("grain ") and line.endswith("\n"))
