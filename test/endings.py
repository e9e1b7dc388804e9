#!/usr/bin/env python3
"""Runs the example client at both ends of the built relay, and checks that what the clients and
the counts say about how a transfer ended is true."""
import os
import random
import signal
import socket
import subprocess
import sys
import time
from signal import SIGHUP, SIGINT, SIGKILL
from subprocess import DEVNULL, PIPE

PORT = int(os.environ["PORT"])
MEET = os.path.join(os.path.dirname(__file__), "..", "examples", "meet.py")
children = []


class Client(subprocess.Popen):
    def __init__(self, *request, stdin=PIPE, stdout=PIPE, port=PORT, **options):
        command = [sys.executable, MEET, f"127.0.0.1:{port}", *request]
        super().__init__(command, stdin=stdin, stdout=stdout, stderr=PIPE, **options)
        children.append(self)

    def expect_line(self, word):
        line = self.stderr.readline().decode().strip()
        assert line.startswith(word + " "), f"expected {word}, but got {line!r}"
        return line.removeprefix(word + " ")

    def give(self, payload):
        self.stdin.write(payload)
        self.stdin.flush()

    def ending(self):
        """Waits for it to exit. Returns its status, and the lines that haven't been read yet."""
        return self.wait(), self.stderr.read().decode().splitlines()

    def expect_success(self):
        ending = self.ending()
        assert ending == (0, []), ending

    def expect_failure(self, words, status=1):
        ending = actual, lines = self.ending()
        assert actual == status and len(lines) == 1 and words in lines[0], ending


def pair(sender_role, sending={}, receiving={"stdin": DEVNULL}):
    """Joins two clients that have these options. Returns the sender, the receiver and the ticket."""
    order = 1 if sender_role == "opener" else -1
    opening, joining = [sending, receiving][::order]
    opener = Client("open", **opening)
    joiner = Client("join", opener.expect_line("code"), **joining)
    ticket = opener.expect_line("joined")
    assert joiner.expect_line("joined") == ticket
    return *[opener, joiner][::order], ticket


def counts(ticket):
    with socket.create_connection(("127.0.0.1", PORT)) as caller:
        caller.sendall(f"counts {ticket}\n".encode())
        return caller.makefile().readline().strip()


def wait_for_counts(ticket, words):
    while words not in counts(ticket):
        time.sleep(0.005)


def file_of(payload):
    with open("input", "wb") as file:
        file.write(payload)
    return open("input", "rb")


def opener_is_interrupted_half_way():
    opener, joiner, ticket = pair("opener")
    wait_for_counts(ticket, "joiner 0 finished")
    opener.give(b"first half")
    assert joiner.stdout.read(10) == b"first half"
    opener.send_signal(SIGINT)
    joiner.expect_failure("cut short")
    assert counts(ticket) == "counts opener 10 broken joiner 0 finished"


def joiner_is_killed_half_way():
    joiner, opener, ticket = pair("joiner")
    wait_for_counts(ticket, "opener 0 finished")
    joiner.give(b"first half")
    assert opener.stdout.read(10) == b"first half"
    joiner.send_signal(SIGKILL)
    opener.expect_failure("cut short")
    assert counts(ticket) == "counts opener 0 finished joiner 10 broken"


def opener_cannot_read_its_input():
    opener, joiner, ticket = pair("opener", {"stdin": open(os.devnull, "wb")})
    joiner.expect_failure("cut short")
    opener.expect_failure("Bad file descriptor")
    assert counts(ticket).startswith("counts opener 0 broken ")


def opener_is_interrupted_while_it_waits():
    opener = Client("open", stdin=DEVNULL)
    code = opener.expect_line("code")
    opener.send_signal(SIGINT)
    time.sleep(2)
    Client("join", code, stdin=file_of(bytes(5000))).expect_failure("error no-such-code ")


def output_is_not_read_for_three_seconds():
    payload = random.randbytes(3_000_000)
    opener, joiner, ticket = pair("opener", {"stdin": file_of(payload)})
    time.sleep(3)
    assert joiner.stdout.read() == payload
    opener.expect_success()
    joiner.expect_success()
    assert counts(ticket) == "counts opener 3000000 finished joiner 0 finished"


def both_inputs_are_empty():
    opener, joiner, ticket = pair("opener", {"stdin": DEVNULL})
    opener.expect_success()
    joiner.expect_success()
    assert counts(ticket) == "counts opener 0 finished joiner 0 finished"


def time_out(*_):
    raise AssertionError("it took over a minute")


def run(check, *arguments):
    signal.alarm(60)
    try:
        check(*arguments)
    except AssertionError as failure:
        failures.append(check)
        print(f"{check.__name__}{arguments} failed: {failure}", flush=True)
    finally:
        signal.alarm(0)
        while children:
            with children.pop() as child:
                child.kill()


def start_relay(port):
    command = [os.environ["PROGRAM"], "--listen", f"127.0.0.1:{port}"]
    relay = subprocess.Popen(command, stdout=PIPE)
    assert relay.stdout.readline().startswith(b"listening on ")
    return relay


# If this script was started with these signals ignored, its clients would ignore them too.
for number in [SIGINT, SIGHUP]:
    signal.signal(number, signal.default_int_handler)
signal.signal(signal.SIGALRM, time_out)

failures = []
relay = start_relay(PORT)
try:
    run(opener_is_interrupted_half_way)
    run(joiner_is_killed_half_way)
    run(opener_cannot_read_its_input)
    run(opener_is_interrupted_while_it_waits)
    run(output_is_not_read_for_three_seconds)
    run(both_inputs_are_empty)
finally:
    relay.kill()
    relay.wait()
sys.exit(f"{len(failures)} failed" if failures else 0)
