#!/usr/bin/env python3
"""Starts the built relay and the example client in ways that can't work."""
import socket
import subprocess

from helpers.callers import call, expect_line
from helpers.checks import time_limit
from helpers.clients import Client
from helpers.relay import PORT, PROGRAM, address_at, running_relay


def relay_status(*arguments):
    return subprocess.run([PROGRAM, *arguments], capture_output=True).returncode


def relay_needs_an_address_of_its_own():
    assert relay_status() == 2
    assert relay_status("--listen", address_at(PORT)) == 1
    assert len(expect_line(call("open"), "code").split()) == 5


def complaint(*request, **options):
    """Returns the standard error of a client that has to fail, and write no output."""
    client = Client(*request, **options)
    output, said = client.communicate()
    assert (client.returncode, output) == (1, b""), (client.returncode, output, said)
    return said.decode()


def client_says_why_it_cannot_begin():
    said = complaint()
    assert "meet.py HOST:PORT [resumable] open\n" in said, said

    said = complaint("counts", "0")
    assert said == "error no-such-ticket it's wrong, or its counts have been forgotten\n", said

    with socket.socket() as unused:
        unused.bind(("127.0.0.1", 0))  # This keeps the port from others, and doesn't listen.
        said = complaint("open", address=address_at(unused.getsockname()[1]))
    assert said.startswith("meet.py: couldn't talk to the relay") and said.count("\n") == 1, said


with running_relay(), time_limit(60):
    relay_needs_an_address_of_its_own()
    client_says_why_it_cannot_begin()
