"""Runs the example client."""
import os
import signal
import subprocess
import sys
import time
from subprocess import PIPE

from .hurried import MEET, SPEED
from .relay import PORT, address_at

started = []

# If the script was started with these signals ignored, its clients would ignore them too.
for number in [signal.SIGINT, signal.SIGHUP]:
    signal.signal(number, signal.default_int_handler)


def kill_clients():
    while started:
        client = started.pop()
        client.kill()
        client.wait()


class Client(subprocess.Popen):
    script = MEET

    def __init__(self, *request, address=address_at(PORT), stdin=PIPE, stdout=PIPE, **options):
        command = [sys.executable, self.script, address, *request]
        super().__init__(command, stdin=stdin, stdout=stdout, stderr=PIPE, **options)
        started.append(self)

    def give(self, payload):
        self.stdin.write(payload)
        self.stdin.flush()

    def finish(self, payload):
        self.give(payload)
        self.stdin.close()

    def pause(self):
        self.send_signal(signal.SIGSTOP)
        os.waitpid(self.pid, os.WUNTRACED)

    def expect_line(self, start):
        """Reads a line of its standard error, and returns what follows `start`."""
        line = self.stderr.readline().decode().strip()
        assert line.startswith(start), f"expected {start}, but got {line!r}"
        return line.removeprefix(start)

    def expect_loss(self):
        self.expect_line("meet.py: lost the relay")

    def expect_return(self):
        self.expect_line("meet.py: back with the relay")

    def ending(self):
        """Waits for it to exit. Returns its status, and the lines that haven't been read yet."""
        return self.wait(), self.stderr.read().decode().splitlines()

    def expect_success(self):
        ending = self.ending()
        assert ending == (0, []), ending

    def expect_failure(self, words, status=1):
        ending = actual, lines = self.ending()
        assert actual == status and len(lines) == 1 and words in lines[0], ending

    def expect_stopped_by(self, number):
        if number == signal.SIGKILL:
            assert self.wait() == -signal.SIGKILL
        else:
            self.expect_failure(number.name, status=-number)


class HurriedClient(Client):
    """A client whose long waits are SPEED times shorter."""

    script = os.path.join(os.path.dirname(__file__), "hurried.py")


def wait(seconds):
    """Waits that long by a hurried client's clock."""
    time.sleep(seconds / SPEED)
