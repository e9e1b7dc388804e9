#!/usr/bin/env python3
"""Takes the built relay to its limits, which needs six minutes, 20,000 open files and 12 GiB.

    PROGRAM=tmp/main PORT=9000 slow/limits.py
"""
import os
import random
import resource
import sys
import time

sys.path.insert(0, os.path.join(os.path.dirname(__file__), "..", "test"))
from helpers.callers import call, expect_line, finish, in_background, pass_on, read_all, reset
from helpers.relay import megabytes_in, running_relay

MAX_MEETINGS = 250_000
MAX_PLACES = 1024
WAITING = 8_000
PAUSE = 300  # This is longer than the kernel waits for keepalives, or keeps a closed socket.


def call_as(number, request):
    """Calls from a different address for every 400 numbers."""
    source = f"127.1.{number // 400 // 250}.{number // 400 % 250 + 1}"
    return call(request, source=source, timeout=2 * PAUSE)


def join_as(number, code):
    joiner = call_as(number, "join " + code)
    expect_line(joiner, "joined")
    return joiner


def report(what):
    peak = megabytes_in(relay, "VmHWM")
    ticks = sum(map(int, open(f"/proc/{relay.pid}/stat").read().split()[13:15]))
    elapsed = time.monotonic() - began
    print(f"{what}: at {elapsed:.0f} s, {ticks / 100} s of CPU, peak {peak:.0f} MB", flush=True)


def start_paused_transfer(size):
    payload, opener = random.randbytes(size), call_as(0, "open")
    joiner = join_as(0, expect_line(opener, "code"))
    finish(joiner, b"")
    in_background(finish, opener, payload)
    return payload, opener, joiner


def fill_places():
    """A place takes the most memory when its partner is plain, and both have sent a lot."""
    payload, held = random.randbytes(3_000_000), []
    for place in range(MAX_PLACES):
        number = 3 * MAX_MEETINGS + place // (MAX_PLACES // 4) * 400
        opener = call_as(number, "resumable open")
        joiner = join_as(number, expect_line(opener, "code"))
        key = expect_line(opener, "joined").split()[1]
        pass_on(opener, joiner, payload)
        pass_on(joiner, opener, payload)
        held.append((key, opener, joiner))
    assert expect_line(call_as(4 * MAX_MEETINGS, "resumable open"), "error").startswith("busy ")
    report(f"{MAX_PLACES} places")
    time.sleep(10)
    report("still held")

    for key, opener, joiner in held:
        with opener, joiner, call_as(0, f"resume {key} {len(payload) - (1 << 20)}") as back:
            assert expect_line(back, "resumed") == str(len(payload))
            finish(joiner, b"")
            assert read_all(back) == (payload[-(1 << 20) :], True)
    report("all resumed")


_, most_files = resource.getrlimit(resource.RLIMIT_NOFILE)
resource.setrlimit(resource.RLIMIT_NOFILE, (most_files, most_files))
with running_relay() as relay:
    began = time.monotonic()
    fill_places()

with running_relay() as relay:
    began = time.monotonic()
    paused = [start_paused_transfer(size) for size in [500_000, 50_000_000]]

    openers = [call_as(number, "open") for number in range(WAITING)]
    codes = [expect_line(opener, "code") for opener in openers]
    report(f"{WAITING} waiting")
    time.sleep(10)
    report("still waiting")

    for number in range(WAITING, WAITING + MAX_MEETINGS - len(paused) - len(openers)):
        expect_line(opener := call_as(number, "open"), "code")
        reset(opener)
    assert expect_line(call_as(2 * MAX_MEETINGS, "open"), "error").startswith("busy ")
    report(f"{MAX_MEETINGS} meetings")

    # A full relay still serves those who have a code.
    for number, (opener, code) in enumerate(zip(openers, codes)):
        with opener, join_as(number, code) as joiner:
            finish(opener, code.encode())
            assert read_all(joiner) == (code.encode(), True)
    report("all joined")

    time.sleep(max(0, began + PAUSE - time.monotonic()))
    for payload, _, joiner in paused:
        assert read_all(joiner) == (payload, True)
    report("paused receivers got everything")
