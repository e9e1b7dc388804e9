#!/usr/bin/env python3
"""Starts the built relay and the example client in ways that can't work."""
import os
import socket
import subprocess
import sys

sys.dont_write_bytecode = True
from resuming import MEET, PORT, running_relay

RELAY = f"127.0.0.1:{PORT}"


def relay_status(*arguments):
    return subprocess.run([os.environ["PROGRAM"], *arguments], capture_output=True).returncode


def relay_needs_an_address_of_its_own():
    assert relay_status() == 2
    assert relay_status("--listen", RELAY) == 1
    with socket.create_connection(("127.0.0.1", PORT)) as opener:
        opener.sendall(b"open\n")
        first, *words = opener.makefile().readline().split()
        assert first == "code" and len(words) == 5, (first, words)


def complaint(*arguments):
    """Returns the standard error of a client that has to fail, and write no output."""
    client = subprocess.run([sys.executable, MEET, *arguments], input=b"", capture_output=True)
    assert (client.returncode, client.stdout) == (1, b""), client
    return client.stderr.decode()


def client_says_why_it_cannot_begin():
    said = complaint(RELAY)
    assert "meet.py HOST:PORT [resumable] open\n" in said, said

    said = complaint(RELAY, "counts", "0")
    assert said == "error no-such-ticket it's wrong, or its counts have been forgotten\n", said

    with socket.socket() as unused:
        unused.bind(("127.0.0.1", 0))  # This keeps the port from others, and doesn't listen.
        said = complaint(f"127.0.0.1:{unused.getsockname()[1]}", "open")
    assert said.startswith("meet.py: couldn't talk to the relay") and said.count("\n") == 1, said


with running_relay(time_limit=60):
    relay_needs_an_address_of_its_own()
    client_says_why_it_cannot_begin()
