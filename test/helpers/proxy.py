"""Runs resumable example clients through proxies that can break their links."""
import contextlib
import socket
import time
from select import select
from subprocess import DEVNULL, PIPE

from .callers import in_background, reset_on_close
from .clients import Client
from .relay import PORT, address_at


class Proxy:
    """One client's way to the relay. It resets the transfer as its bytes pass each of `cuts`."""

    def __init__(self, cuts=(), buffer_size=1 << 16):
        self.buffer_size = buffer_size
        self.server = socket.create_server(("127.0.0.1", 0))
        self.address = address_at(self.server.getsockname()[1])
        self.cuts, self.total = list(cuts), 0
        self.requests = []  # each with its time
        self.answer = None  # If this is set, new calls get it and then silence, and not the relay.
        self.answer_to_resume = None
        self.fates = {}  # "reset" or "silent", for a transfer's connection
        in_background(self.accept)

    def end_transfer(self, fate):
        self.fates[self.latest] = fate

    def accept(self):
        while True:
            in_background(self.serve, self.server.accept()[0])

    def serve(self, client):
        with client, socket.socket() as relay, contextlib.suppress(OSError):
            request = client.makefile("rb", 0).readline()
            self.requests.append((request.decode(), time.monotonic()))
            answer = request.startswith(b"resume ") and self.answer_to_resume or self.answer
            if answer is not None:
                client.sendall(answer)
                client.recv(1)
                return

            # To the relay this is the caller's computer, so it mustn't acknowledge too much.
            relay.setsockopt(socket.SOL_SOCKET, socket.SO_RCVBUF, self.buffer_size)
            client.setsockopt(socket.SOL_SOCKET, socket.SO_SNDBUF, self.buffer_size)
            relay.connect(("127.0.0.1", PORT))
            if is_transfer := request.startswith(b"resum"):
                self.latest = client
            for end in client, relay:
                reset_on_close(end, True)
            relay.sendall(request)
            if self.carry(client, relay, is_transfer):
                for end in client, relay:
                    reset_on_close(end, False)

    def carry(self, client, relay, is_transfer):
        """Returns whether both ends finished."""
        other, pending = {client: relay, relay: client}, {client: b"", relay: b""}
        while pending:
            to_read = [end for end in pending if not pending[end]]
            to_write = [other[end] for end in pending if pending[end]]
            readable, writable, _ = select(to_read, to_write, [], 0.02)
            while self.fates.get(client) == "silent":
                time.sleep(0.02)
            if self.fates.get(client) == "reset":
                return False
            if is_transfer and self.cuts and self.total >= self.cuts[0]:
                self.cuts.pop(0)
                return False

            for end in writable:
                chunk = pending[other[end]]
                pending[other[end]] = chunk[end.send(chunk, socket.MSG_DONTWAIT) :]
            for end in readable:
                pending[end] = end.recv(1 << 16)
                self.total += len(pending[end])
                if not pending[end]:
                    other[end].shutdown(socket.SHUT_WR)
                    del pending[end]
            if any(end.getsockopt(socket.SOL_SOCKET, socket.SO_ERROR) for end in other):
                return False
        return True


class ProxiedClient(Client):
    def __init__(self, request, cuts=(), stdin=PIPE):
        self.proxy = Proxy(cuts)
        super().__init__("resumable", request, address=self.proxy.address, stdin=stdin)


def proxied_pair(sender_cuts=(), receiver_cuts=(), answers=False):
    sender = ProxiedClient("open", sender_cuts)
    code = sender.expect_line("code ")
    receiver = ProxiedClient(f"join {code}", receiver_cuts, PIPE if answers else DEVNULL)
    ticket = sender.expect_line("joined ")
    assert len(ticket) == 32 and receiver.expect_line("joined ") == ticket  # The key isn't shown.
    return sender, receiver, ticket


def pair_under_way():
    sender, receiver, ticket = proxied_pair()
    sender.give(b"first")
    assert receiver.stdout.read(5) == b"first" and sender.stdout.read() == b""
    return sender, receiver, ticket
