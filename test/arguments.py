#!/usr/bin/env python3
"""Gives the example client odd arguments."""
import itertools
import random
import socket
from subprocess import DEVNULL

from helpers.checks import time_limit
from helpers.clients import Client
from helpers.relay import PORT, address_at, running_relay


def run(*request, **options):
    """Runs a client whose input is `hello`, and returns its status and its lines."""
    client = Client(*request, **options)
    _, said = client.communicate(b"hello")
    return client.returncode, said.decode().splitlines()


def line_break_after_the_code_is_a_space(prefix, line_break):
    opener = Client("open", stdin=DEVNULL)
    words = opener.expect_line("code ") + line_break

    status, lines = run(*prefix, "join", words + "more")
    assert status == 1 and len(lines) == 1 and lines[0].startswith("error unknown-word 5 "), lines

    status, lines = run(*prefix, "join", words)
    assert opener.stdout.read() == b"hello"
    assert status == 0 and opener.wait() == 0, lines


def any_arguments_make_one_line(rng):
    """A stand-in for the relay gets the same words on one line, and behind it only the input."""
    pieces = [b"join", b"walrus", b" ", b"\n", b"\r", b"\r\n", b"\t", "é".encode(), b"\xff", b"_"]
    request = [b"".join(rng.choices(pieces, k=rng.randrange(5))) for _ in range(rng.randint(1, 4))]
    with socket.create_server(("127.0.0.1", 0)) as server:
        server.settimeout(20)
        client = Client(*request, address=address_at(server.getsockname()[1]))
        client.finish(b"hello")
        with server.accept()[0] as meeting:
            meeting.sendall(b"joined 123\n")
            line, _, rest = meeting.makefile("rb").read().partition(b"\n")
    assert rest == b"hello" and b"\r" not in line, (request, line, rest)
    assert line.split() == b" ".join(request).split(), (request, line)


def bad_address_gets_one_line(address):
    status, lines = run("open", address=address)
    assert status == 1 and len(lines) == 1, (address, status, lines)


with running_relay(), time_limit(120):
    for prefix, line_break in itertools.product([[], ["resumable"]], ["\n", "\r\n"]):
        line_break_after_the_code_is_a_space(prefix, line_break)
    for address in ["nohost", "127.0.0.1:", "a..b:1"]:
        bad_address_gets_one_line(address)

    for seed in range(60):
        any_arguments_make_one_line(random.Random(seed))

    # None of these hosts needs a name server. The relay's port plus 65,536 mustn't wrap around.
    bad_hosts = ["", "[]", ".", "a..b", "a\n..b", "a" * 64, "\udcff"]
    bad_ports = ["", "0", "-1", "x", "1.5", "²", "1\n1", "\udcff", PORT + 65536, "9" * 30]
    for host in bad_hosts:
        bad_address_gets_one_line(f"{host}:{PORT}")
    for port in bad_ports:
        bad_address_gets_one_line(f"127.0.0.1:{port}")
