#!/usr/bin/env python3
"""Checks the resumable client's long waits, which takes a little over five minutes.

    PROGRAM=tmp/main PORT=9000 slow/silence.py
"""
import os
import random
import sys
import time

sys.path.insert(0, os.path.join(os.path.dirname(__file__), "..", "test"))
from helpers.callers import in_background
from helpers.checks import run_together
from helpers.proxy import pair_under_way


def silent_link_is_noticed(whose, size, answer):
    """The proxy still answers keepalives, so only the counts can show this."""
    sender, receiver, _ = pair_under_way()
    client = sender if whose == "sender" else receiver
    client.proxy.answer = answer
    client.proxy.end_transfer("silent")
    began, payload = time.monotonic(), random.randbytes(size)

    # The input stays open, or the proxy could acknowledge its finish and so end the meeting.
    in_background(sender.give, payload)
    client.expect_loss()
    assert time.monotonic() - began < 90
    client.proxy.answer = None
    client.expect_return()
    assert receiver.stdout.read(size) == payload
    sender.finish(b"")
    assert receiver.stdout.read() == b""
    sender.expect_success()
    receiver.expect_success()


def end_that_a_proxy_acknowledged_and_lost_is_a_failure():
    sender, receiver, _ = pair_under_way()
    receiver.proxy.end_transfer("silent")
    sender.finish(b"second")
    receiver.expect_loss()
    receiver.expect_failure("no-such-key")


def pause_is_not_a_loss(size):
    sender, receiver, _ = pair_under_way()
    payload = random.randbytes(size)
    if payload:
        in_background(sender.finish, payload)
    time.sleep(150)
    if not payload:
        sender.finish(payload)
    assert receiver.stdout.read() == payload
    sender.expect_success()
    receiver.expect_success()


def client_retries_for_five_minutes(answer):
    sender, receiver, _ = pair_under_way()
    sender.proxy.answer = answer
    sender.proxy.end_transfer("reset")
    sender.expect_loss()
    sender.expect_failure("five minutes")
    tries = [at for request, at in sender.proxy.requests if request.startswith("resume ")]
    assert tries[-1] - tries[0] > 299 and max(b - a for a, b in zip(tries, tries[1:])) <= 5
    receiver.expect_loss()
    receiver.expect_failure("no-such-key")


checks = [
    (silent_link_is_noticed, whose, size, answer)
    for whose in ["sender", "receiver"]
    for size in [10, 50_000_000]
    for answer in [None, b""]
]
checks += [(end_that_a_proxy_acknowledged_and_lost_is_a_failure,)]
checks += [(pause_is_not_a_loss, size) for size in [0, 300_000, 1_200_000, 50_000_000]]
checks += [(client_retries_for_five_minutes, answer) for answer in [b"", b"error busy\n"]]
run_together(checks, seconds=400)
