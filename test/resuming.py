#!/usr/bin/env python3
"""Runs resumable example clients through links that break, to the built relay."""
import contextlib
import os
import random
import signal
import socket
import struct
import subprocess
import sys
import threading
import time
from select import select
from subprocess import DEVNULL, PIPE

PORT = int(os.environ["PORT"])
MEET = os.path.join(os.path.dirname(__file__), "..", "examples", "meet.py")
children = []


def in_background(work, *arguments):
    threading.Thread(target=work, args=arguments, daemon=True).start()


def reset_on_close(connection, is_on):
    connection.setsockopt(socket.SOL_SOCKET, socket.SO_LINGER, struct.pack("ii", is_on, 0))


class Link:
    """A proxy for one client. It resets the transfer as its total of bytes passes each of `cuts`."""

    def __init__(self, cuts=(), buffer_size=1 << 16):
        self.buffer_size = buffer_size
        self.server = socket.create_server(("127.0.0.1", 0))
        self.port = self.server.getsockname()[1]
        self.cuts, self.total = list(cuts), 0
        self.requests = []  # each with its time
        self.answer = None  # If this is set, new calls get it and then silence, and not the relay.
        self.answer_to_resume = None
        self.fates = {}  # "reset" or "silent", for a transfer's connection
        in_background(self.accept)

    def end_transfer(self, fate):
        self.fates[self.latest] = fate

    def accept(self):
        while True:
            in_background(self.serve, self.server.accept()[0])

    def serve(self, client):
        with client, socket.socket() as relay, contextlib.suppress(OSError):
            request = client.makefile("rb", 0).readline()
            self.requests.append((request.decode(), time.monotonic()))
            answer = request.startswith(b"resume ") and self.answer_to_resume or self.answer
            if answer is not None:
                client.sendall(answer)
                client.recv(1)
                return

            # To the relay this is the caller's computer, so it mustn't acknowledge too much.
            relay.setsockopt(socket.SOL_SOCKET, socket.SO_RCVBUF, self.buffer_size)
            client.setsockopt(socket.SOL_SOCKET, socket.SO_SNDBUF, self.buffer_size)
            relay.connect(("127.0.0.1", PORT))
            if is_transfer := request.startswith(b"resum"):
                self.latest = client
            for end in client, relay:
                reset_on_close(end, True)
            relay.sendall(request)
            if self.carry(client, relay, is_transfer):
                for end in client, relay:
                    reset_on_close(end, False)

    def carry(self, client, relay, is_transfer):
        """Returns whether both ends finished."""
        other, pending = {client: relay, relay: client}, {client: b"", relay: b""}
        while pending:
            to_read = [end for end in pending if not pending[end]]
            to_write = [other[end] for end in pending if pending[end]]
            readable, writable, _ = select(to_read, to_write, [], 0.02)
            while self.fates.get(client) == "silent":
                time.sleep(0.02)
            if self.fates.get(client) == "reset":
                return False
            if is_transfer and self.cuts and self.total >= self.cuts[0]:
                self.cuts.pop(0)
                return False

            for end in writable:
                chunk = pending[other[end]]
                pending[other[end]] = chunk[end.send(chunk, socket.MSG_DONTWAIT) :]
            for end in readable:
                pending[end] = end.recv(1 << 16)
                self.total += len(pending[end])
                if not pending[end]:
                    other[end].shutdown(socket.SHUT_WR)
                    del pending[end]
            if any(end.getsockopt(socket.SOL_SOCKET, socket.SO_ERROR) for end in other):
                return False
        return True


class Client(subprocess.Popen):
    def __init__(self, request, stdin, cuts):
        self.link = Link(cuts)
        command = [sys.executable, MEET, f"127.0.0.1:{self.link.port}", "resumable", request]
        super().__init__(command, stdin=stdin, stdout=PIPE, stderr=PIPE)
        children.append(self)

    def expect_line(self, start):
        line = self.stderr.readline().decode().strip()
        assert line.startswith(start), f"expected {start}, but got {line!r}"
        return line.removeprefix(start)

    def expect_loss(self):
        self.expect_line("meet.py: lost the relay")

    def expect_return(self):
        self.expect_line("meet.py: back with the relay")

    def expect_exit(self, status, last_words=None):
        ending = actual, lines = self.wait(), self.stderr.read().decode().splitlines()
        assert actual == status and len(lines) == bool(last_words), ending
        assert not last_words or last_words in lines[0], ending

    def give(self, payload):
        self.stdin.write(payload)
        self.stdin.flush()

    def finish(self, payload):
        self.give(payload)
        self.stdin.close()


def pair(sender_cuts=(), receiver_cuts=(), answers=False):
    sender = Client("open", PIPE, sender_cuts)
    code = sender.expect_line("code ")
    receiver = Client(f"join {code}", PIPE if answers else DEVNULL, receiver_cuts)
    ticket = sender.expect_line("joined ")
    assert len(ticket) == 32 and receiver.expect_line("joined ") == ticket  # The key isn't shown.
    return sender, receiver, ticket


def pair_under_way():
    sender, receiver, ticket = pair()
    sender.give(b"first")
    assert receiver.stdout.read(5) == b"first" and sender.stdout.read() == b""
    return sender, receiver, ticket


def counts(ticket):
    with socket.create_connection(("127.0.0.1", PORT)) as caller:
        caller.sendall(f"counts {ticket}\n".encode())
        return caller.makefile().readline().strip()


def each_link_is_reset_three_times(size, answer_size):
    payload, answer = random.randbytes(size), random.randbytes(answer_size)
    cuts = [[(n + random.random() / 2) * size / 4 for n in [1, 2, 3]] for _ in range(2)]
    sender, receiver, ticket = pair(*cuts, answers=True)
    in_background(sender.finish, payload)
    in_background(receiver.finish, answer)
    heard = []
    listener = threading.Thread(target=lambda: heard.append(sender.stdout.read()), daemon=True)
    listener.start()
    assert receiver.stdout.read() == payload
    listener.join()
    assert heard == [answer]
    for client in sender, receiver:
        for _ in range(3):
            client.expect_loss()
            client.expect_return()
        client.expect_exit(0)
    assert counts(ticket) == f"counts opener {size} finished joiner {answer_size} finished"


def receiver_leaves_a_blank_and_is_reset(size):
    payload, sender = random.randbytes(size), Client("open", PIPE, [])
    words = sender.expect_line("code ").split()
    words[2] = "_"
    receiver = Client(f"join {' '.join(words)}", DEVNULL, [size // 2])
    assert receiver.expect_line("joined ") == sender.expect_line("joined ")
    in_background(sender.finish, payload)
    assert receiver.stdout.read() == payload
    receiver.expect_loss()
    receiver.expect_return()
    receiver.expect_exit(0)
    sender.expect_exit(0)


def stopped_sender_quits(number):
    sender, receiver, ticket = pair_under_way()
    sender.send_signal(number)
    sender.expect_exit(-number, number.name)
    receiver.expect_loss()
    receiver.expect_exit(1, "no-such-key")
    assert counts(ticket) == "counts opener 5 broken joiner 0 finished"


def failed_receiver_quits():
    sender, receiver, ticket = pair_under_way()
    receiver.stdout.close()
    sender.give(b"second")
    receiver.expect_exit(1, "cut short")
    sender.expect_loss()
    sender.expect_exit(1, "no-such-key")  # Its input is still open.
    assert counts(ticket) == "counts opener 11 broken joiner 0 finished"


def quit_is_not_waited_for():
    sender, _, _ = pair_under_way()
    sender.link.answer = b""
    sender.send_signal(signal.SIGTERM)
    assert sender.wait(4) == -signal.SIGTERM
    assert sender.link.requests[-1][0].startswith("quit ")


def input_may_end_while_the_link_is_down(answer):
    sender, receiver, _ = pair_under_way()
    sender.link.answer = answer
    sender.link.end_transfer("reset")
    sender.expect_loss()
    sender.finish(b"second")
    time.sleep(1.5)
    sender.link.answer = None
    sender.expect_return()
    assert receiver.stdout.read() == b"second"
    sender.expect_exit(0)
    receiver.expect_exit(0)


def client_stops_at(answer, last_words):
    _, receiver, _ = pair_under_way()
    receiver.link.answer = answer
    receiver.link.end_transfer("reset")
    receiver.expect_loss()
    receiver.expect_exit(1, last_words)
    words = [request.partition(" ")[0] for request, _ in receiver.link.requests]
    assert words.count("resume") == 1 and words.count("quit") == 1, words


def last_bytes_are_lost_after_both_finishes(refusal):
    """The connection is over by then, so its reset never reaches the sender."""
    sender, receiver, _ = pair_under_way()
    sender.link.end_transfer("silent")
    sender.finish(b"second")
    time.sleep(0.5)
    sender.link.answer_to_resume = refusal
    sender.link.end_transfer("reset")
    sender.expect_loss()
    if refusal:
        sender.expect_exit(1, "bad-offset")
        assert receiver.wait() == 1
    else:
        sender.expect_return()
        assert receiver.stdout.read() == b"second"
        sender.expect_exit(0)
        receiver.expect_exit(0)


@contextlib.contextmanager
def running_relay(time_limit):
    def time_out(*_):
        raise AssertionError("it took too long")

    # If this script was started with SIGINT ignored, its clients would ignore it too.
    signal.signal(signal.SIGINT, signal.default_int_handler)
    signal.signal(signal.SIGALRM, time_out)
    signal.alarm(time_limit)
    command = [os.environ["PROGRAM"], "--listen", f"127.0.0.1:{PORT}"]
    children.append(relay := subprocess.Popen(command, stdout=PIPE))
    try:
        assert relay.stdout.readline().startswith(b"listening on ")
        yield
    finally:
        for child in children:
            child.kill()
            child.wait()


if __name__ == "__main__":
    with running_relay(time_limit=120):
        each_link_is_reset_three_times(60_000_000, 0)
        each_link_is_reset_three_times(100_000_000, 30_000_000)  # That's more than a client keeps.
        receiver_leaves_a_blank_and_is_reset(3_000_000)
        stopped_sender_quits(signal.SIGINT)
        stopped_sender_quits(signal.SIGTERM)
        failed_receiver_quits()
        quit_is_not_waited_for()
        input_may_end_while_the_link_is_down(b"error busy try again later\n")
        input_may_end_while_the_link_is_down(b"")
        client_stops_at(b"error no-such-key it's wrong\n", "no-such-key")
        client_stops_at(b"error bad-offset that's too old\n", "bad-offset")
        client_stops_at(b"resumed 1\n", "isn't kept")
        last_bytes_are_lost_after_both_finishes(None)
        last_bytes_are_lost_after_both_finishes(b"error bad-offset that's too old\n")
