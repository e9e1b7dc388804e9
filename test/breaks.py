#!/usr/bin/env python3
"""Breaks connections again and again, with the built relay and its callers on one core. A caller
then often acts in the middle of one of the relay's steps, which a simulation can't show."""
import contextlib
import os
import random
import re

from helpers.callers import call, counts, expect_line, finish, in_background, read_line
from helpers.callers import reset_on_close
from helpers.checks import time_limit
from helpers.relay import running_relay

RESUMES = 20_000
PAYLOAD = random.randbytes(3_000_000)


def ask(request, source):
    """Returns a caller that's reset when it's closed, and the words of its reply."""
    caller = call(request, source=source, timeout=30)
    reset_on_close(caller, True)
    return caller, read_line(caller).split()


def try_to_finish(caller, payload=b""):
    with contextlib.suppress(OSError):  # A meeting that goes wrong shows at the joiner.
        finish(caller, payload)


def joiner_resets_after_every_read(source):
    """Returns how many times it resumed before the meeting was over."""
    opener, (_, *code) = ask("open", source)
    joiner, (_, ticket, key) = ask(f"resumable join {' '.join(code)}", source)
    in_background(try_to_finish, opener, PAYLOAD)
    received = resumes = 0
    while True:
        with joiner:
            try_to_finish(joiner)
            chunk = joiner.recv(1 << 16)
        assert chunk == PAYLOAD[received : received + len(chunk)], f"wrong bytes at {received}"
        received += len(chunk)
        assert chunk or received == len(PAYLOAD), f"it ended at {received}"

        joiner, reply = ask(f"resume {key} {received}", source)
        if reply[:2] == ["error", "no-such-key"]:
            assert counts(ticket) == "opener 3000000 finished joiner 0 finished"
            joiner.close()
            opener.close()
            return resumes
        assert reply == ["resumed", "0"], (received, reply, counts(ticket))
        resumes += 1

        # Asking every time changes the timing, so that no write is cut short.
        if random.randrange(10) == 0:
            line = counts(ticket)
            assert received <= int(re.match(r"opener (\d+)", line)[1]) <= 3_000_000, line


def close_after_a_quit_is_not_a_finish(source):
    opener, (_, *code) = ask("resumable open", source)
    joiner, (_, ticket) = ask(f"join {' '.join(code)}", source)
    key = expect_line(opener, "joined").split()[1]
    with joiner, opener:
        reset_on_close(opener, False)
        opener.sendall(b"half")
        assert joiner.recv(4) == b"half"
        with call(f"quit {key}") as quitter:
            assert quitter.recv(3) == b"ok\n"
            opener.close()
        assert (line := counts(ticket)) == "opener 4 broken joiner 0 broken", line


def any_address():
    """One address only gets 500 codes."""
    return f"127.0.2.{random.randint(1, 250)}"


if hasattr(os, "sched_setaffinity"):
    os.sched_setaffinity(0, {max(os.sched_getaffinity(0))})
with running_relay(), time_limit(300):
    for _ in range(2000):
        close_after_a_quit_is_not_a_finish(any_address())

    resumes = 0
    while resumes < RESUMES:
        resumes += joiner_resets_after_every_read(any_address())
