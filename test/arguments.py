#!/usr/bin/env python3
"""Gives the example client odd arguments."""
import itertools
import subprocess
import sys
from subprocess import DEVNULL, PIPE

sys.dont_write_bytecode = True
from resuming import MEET, PORT, children, running_relay

RELAY = f"127.0.0.1:{PORT}"


def start(*arguments, stdin=PIPE):
    command = [sys.executable, MEET, *arguments]
    children.append(client := subprocess.Popen(command, stdin=stdin, stdout=PIPE, stderr=PIPE))
    return client


def run(*arguments):
    """Runs a client whose input is `hello`, and returns its status and its lines."""
    client = start(*arguments)
    _, said = client.communicate(b"hello")
    return client.returncode, said.decode().splitlines()


def line_break_after_the_code_is_a_space(prefix, line_break):
    opener = start(RELAY, "open", stdin=DEVNULL)
    words = opener.stderr.readline().decode().strip().removeprefix("code ") + line_break

    status, lines = run(RELAY, *prefix, "join", words + "more")
    assert status == 1 and len(lines) == 1 and lines[0].startswith("error unknown-word 5 "), lines

    status, lines = run(RELAY, *prefix, "join", words)
    assert opener.stdout.read() == b"hello"
    assert status == 0 and opener.wait() == 0, lines


def bad_address_gets_one_line(address):
    status, lines = run(address, "open")
    assert status == 1 and len(lines) == 1, (address, status, lines)


with running_relay(time_limit=120):
    for prefix, line_break in itertools.product([[], ["resumable"]], ["\n", "\r\n"]):
        line_break_after_the_code_is_a_space(prefix, line_break)
    for address in ["nohost", "127.0.0.1:", "a..b:1"]:
        bad_address_gets_one_line(address)
