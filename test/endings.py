#!/usr/bin/env python3
"""Runs the example client at both ends of the built relay, and checks that what the clients and
the counts say about how a transfer ended is true."""
import itertools
import os
import random
import signal
import socket
import struct
import subprocess
import sys
import time
from concurrent.futures import ThreadPoolExecutor
from signal import SIGCONT, SIGHUP, SIGINT, SIGKILL, SIGSTOP, SIGTERM
from subprocess import DEVNULL, PIPE

PORT = int(os.environ["PORT"])
MEET = os.path.join(os.path.dirname(__file__), "..", "examples", "meet.py")
ROLES = ["opener", "joiner"]
SIGNALS = [SIGINT, SIGTERM, SIGHUP, SIGKILL]
children = []
threads = ThreadPoolExecutor(2)


class Client(subprocess.Popen):
    def __init__(self, *request, stdin=PIPE, stdout=PIPE, port=PORT, **options):
        command = [sys.executable, MEET, f"127.0.0.1:{port}", *request]
        super().__init__(command, stdin=stdin, stdout=stdout, stderr=PIPE, **options)
        children.append(self)

    def expect_line(self, word):
        line = self.stderr.readline().decode().strip()
        assert line.startswith(word + " "), f"expected {word}, but got {line!r}"
        return line.removeprefix(word + " ")

    def give(self, payload):
        self.stdin.write(payload)
        self.stdin.flush()

    def ending(self):
        """Waits for it to exit. Returns its status, and the lines that haven't been read yet."""
        return self.wait(), self.stderr.read().decode().splitlines()

    def expect_success(self):
        ending = self.ending()
        assert ending == (0, []), ending

    def expect_failure(self, words, status=1):
        ending = actual, lines = self.ending()
        assert actual == status and len(lines) == 1 and words in lines[0], ending

    def expect_stopped_by(self, number):
        if number == SIGKILL:
            assert self.wait() == -SIGKILL
        else:
            self.expect_failure(number.name, status=-number)


def pair(sender_role, sending={}, receiving={"stdin": DEVNULL}):
    """Joins two clients that have these options. Returns the sender, the receiver and the ticket."""
    order = 1 if sender_role == "opener" else -1
    opening, joining = [sending, receiving][::order]
    opener = Client("open", **opening)
    joiner = Client("join", opener.expect_line("code"), **joining)
    ticket = opener.expect_line("joined")
    assert joiner.expect_line("joined") == ticket
    return *[opener, joiner][::order], ticket


def counts(ticket):
    with socket.create_connection(("127.0.0.1", PORT)) as caller:
        caller.sendall(f"counts {ticket}\n".encode())
        return caller.makefile().readline().strip()


def side(ticket, role):
    _, _, opener_bytes, opener_state, _, joiner_bytes, joiner_state = counts(ticket).split()
    if role == "opener":
        return int(opener_bytes), opener_state
    return int(joiner_bytes), joiner_state


def wait_for_counts(ticket, words):
    while words not in counts(ticket):
        time.sleep(0.005)


def file_of(payload):
    with open("input", "wb") as file:
        file.write(payload)
    return open("input", "rb")


def opener_is_interrupted_half_way():
    opener, joiner, ticket = pair("opener")
    wait_for_counts(ticket, "joiner 0 finished")
    opener.give(b"first half")
    assert joiner.stdout.read(10) == b"first half"
    opener.send_signal(SIGINT)
    joiner.expect_failure("cut short")
    assert counts(ticket) == "counts opener 10 broken joiner 0 finished"


def joiner_is_killed_half_way():
    joiner, opener, ticket = pair("joiner")
    wait_for_counts(ticket, "opener 0 finished")
    joiner.give(b"first half")
    assert opener.stdout.read(10) == b"first half"
    joiner.send_signal(SIGKILL)
    opener.expect_failure("cut short")
    assert counts(ticket) == "counts opener 0 finished joiner 10 broken"


def opener_cannot_read_its_input():
    opener, joiner, ticket = pair("opener", {"stdin": open(os.devnull, "wb")})
    joiner.expect_failure("cut short")
    opener.expect_failure("Bad file descriptor")
    assert counts(ticket).startswith("counts opener 0 broken ")


def receiver_is_interrupted_before_anything_is_sent():
    sender, receiver, ticket = pair("opener")
    wait_for_counts(ticket, "joiner 0 finished")
    receiver.send_signal(SIGINT)
    receiver.wait()
    sender.give(bytes(5000))
    sender.stdin.close()
    sender.expect_failure("cut short")


def opener_is_interrupted_while_it_waits():
    opener = Client("open", stdin=DEVNULL)
    code = opener.expect_line("code")
    opener.send_signal(SIGINT)
    time.sleep(2)
    Client("join", code, stdin=file_of(bytes(5000))).expect_failure("error no-such-code ")


def output_is_not_read_for_three_seconds():
    payload = random.randbytes(3_000_000)
    opener, joiner, ticket = pair("opener", {"stdin": file_of(payload)})
    time.sleep(3)
    assert joiner.stdout.read() == payload
    opener.expect_success()
    joiner.expect_success()
    assert counts(ticket) == "counts opener 3000000 finished joiner 0 finished"


def both_inputs_are_empty():
    opener, joiner, ticket = pair("opener", {"stdin": DEVNULL})
    opener.expect_success()
    joiner.expect_success()
    assert counts(ticket) == "counts opener 0 finished joiner 0 finished"


class Source:
    """An input for a client. It's a socket, so that it can fail as well as end."""

    def __init__(self):
        with socket.create_server(("127.0.0.1", 0)) as server:
            self.writer = socket.create_connection(server.getsockname())
            self.reader = server.accept()[0]

    def end(self):
        self.writer.close()

    def fail(self):
        self.writer.setsockopt(socket.SOL_SOCKET, socket.SO_LINGER, struct.pack("ii", 1, 0))
        self.writer.close()


def only_a_whole_input_looks_finished(role, size, reply, fate):
    """Whatever becomes of a sender, both clients and the counts say whether its input was whole."""
    payload, source = random.randbytes(size), Source()
    sender, receiver, ticket = pair(role, {"stdin": source.reader}, {})
    receiver.give(b"hello")
    if reply == "finished":
        receiver.stdin.close()
    assert sender.stdout.read(5) == b"hello"
    threads.submit(source.writer.sendall, payload)
    assert receiver.stdout.read(size) == payload

    match fate:
        case "input ends":
            source.end()
            receiver.stdin.close()
            sender.expect_success()
        case "input fails":
            source.fail()
            sender.expect_failure("cut short")
        case ("signal", number):
            sender.send_signal(number)
            sender.expect_stopped_by(number)
        case ("signal to its whole pipeline", number):
            # The program that feeds it dies too. Pausing it makes it meet both at once.
            sender.send_signal(SIGSTOP)
            os.waitpid(sender.pid, os.WUNTRACED)
            sender.send_signal(number)
            source.end()
            sender.send_signal(SIGCONT)
            sender.expect_stopped_by(number)

    if fate == "input ends":
        receiver.expect_success()
        assert side(ticket, role) == (size, "finished")
    else:
        receiver.expect_failure("cut short")
        assert side(ticket, role) == (size, "broken")
    assert receiver.stdout.read() == b""


def sender_is_stopped_at_full_speed(role, number):
    sender, receiver, ticket = pair(role, {"stdin": open("/dev/zero", "rb")})
    receiver.stdout.read(random.randrange(5_000_000))
    sender.send_signal(number)
    sender.expect_stopped_by(number)
    receiver.stdout.read()
    receiver.expect_failure("cut short")
    assert side(ticket, role)[1] == "broken"


def stopped_opener_gives_up_its_code(number, size):
    opener = Client("open", stdin=file_of(bytes(size)))
    code = opener.expect_line("code")
    opener.send_signal(number)
    opener.expect_stopped_by(number)
    time.sleep(0.3)

    # This comes from an address of its own, since one address only gets ten wrong guesses.
    source = (f"127.0.1.{int(number)}", 0)
    with socket.create_connection(("127.0.0.1", PORT), source_address=source) as joiner:
        joiner.sendall(f"join {code}\n".encode())
        assert joiner.makefile().readline().startswith("error no-such-code ")


def closed(descriptor):
    return {"preexec_fn": lambda: os.close(descriptor)}


def closed_input_is_not_an_empty_one(role):
    sender, receiver, ticket = pair(role, closed(0))
    sender.expect_failure("Bad file descriptor")
    receiver.expect_failure("cut short")
    assert side(ticket, role) == (0, "broken")


def output_that_cannot_be_written_is_a_failure(role, output):
    options = closed(1) if output == "closed" else {"stdout": open(output, "wb")}
    _, receiver, _ = pair(role, {"stdin": file_of(b"hello")}, {"stdin": DEVNULL, **options})
    receiver.expect_failure("cut short")


def closed_standard_error_changes_no_bytes():
    opener = Client("open", stdin=file_of(b"there"))
    joiner = Client("join", opener.expect_line("code"), **closed(2))
    assert joiner.communicate(b"back") == (b"there", b"") and joiner.wait() == 0
    assert opener.stdout.read() == b"back" and opener.wait() == 0


def ignored_signal_stays_ignored():
    as_nohup_does = {"preexec_fn": lambda: signal.signal(SIGHUP, signal.SIG_IGN)}
    sender, receiver, _ = pair("opener", as_nohup_does)
    sender.send_signal(SIGHUP)
    assert sender.communicate(b"hello") == (b"", b"") and sender.wait() == 0
    assert receiver.stdout.read() == b"hello"
    receiver.expect_success()


def time_out(*_):
    raise AssertionError("it took over a minute")


def run(check, *arguments):
    signal.alarm(60)
    try:
        check(*arguments)
    except AssertionError as failure:
        failures.append(check)
        print(f"{check.__name__}{arguments} failed: {failure}", flush=True)
    finally:
        signal.alarm(0)
        while children:
            with children.pop() as child:
                child.kill()


def run_each(check, *choices):
    for arguments in itertools.product(*choices):
        run(check, *arguments)


def start_relay(port):
    command = [os.environ["PROGRAM"], "--listen", f"127.0.0.1:{port}"]
    relay = subprocess.Popen(command, stdout=PIPE)
    assert relay.stdout.readline().startswith(b"listening on ")
    return relay


# If this script was started with these signals ignored, its clients would ignore them too.
for number in [SIGINT, SIGHUP]:
    signal.signal(number, signal.default_int_handler)
signal.signal(signal.SIGALRM, time_out)

failures = []
relay = start_relay(PORT)
try:
    run(opener_is_interrupted_half_way)
    run(joiner_is_killed_half_way)
    run(opener_cannot_read_its_input)
    run(receiver_is_interrupted_before_anything_is_sent)
    run(opener_is_interrupted_while_it_waits)
    run(output_is_not_read_for_three_seconds)
    run(both_inputs_are_empty)

    stops = itertools.product(["signal", "signal to its whole pipeline"], SIGNALS)
    fates = ["input ends", "input fails", *stops]
    replies = ["finished", "still open"]
    run_each(only_a_whole_input_looks_finished, ROLES, [0, 300_000], replies, fates)
    run_each(sender_is_stopped_at_full_speed, ROLES, SIGNALS)
    run_each(stopped_opener_gives_up_its_code, SIGNALS, [0, 300_000])
    run_each(closed_input_is_not_an_empty_one, ROLES)
    run_each(output_that_cannot_be_written_is_a_failure, ROLES, ["/dev/full", "closed"])
    run(closed_standard_error_changes_no_bytes)
    run(ignored_signal_stays_ignored)
finally:
    relay.kill()
    relay.wait()
sys.exit(f"{len(failures)} failed" if failures else 0)
