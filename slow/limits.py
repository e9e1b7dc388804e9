#!/usr/bin/env python3
"""Takes the built relay to its limits, which needs six minutes, 20,000 open files and 12 GiB.

    PROGRAM=tmp/main PORT=9000 slow/limits.py
"""
import contextlib
import os
import random
import resource
import socket
import struct
import subprocess
import threading
import time

PORT = int(os.environ["PORT"])
MAX_MEETINGS = 250_000
MAX_PLACES = 1024
WAITING = 8_000
PAUSE = 300  # This is longer than the kernel waits for keepalives, or keeps a closed socket.


def call(request, number):
    """Sends a request, from a different address for every 400 numbers."""
    source = f"127.1.{number // 400 // 250}.{number // 400 % 250 + 1}"
    caller = socket.socket()
    caller.settimeout(2 * PAUSE)
    caller.setsockopt(socket.IPPROTO_IP, 24, 1)  # IP_BIND_ADDRESS_NO_PORT
    caller.bind((source, 0))
    caller.connect(("127.0.0.1", PORT))
    caller.sendall(request + b"\n")
    return caller


def reply(caller):
    line = caller.recv(256, socket.MSG_PEEK)
    return caller.recv(line.index(b"\n") + 1).strip()


def join(opener_reply, number):
    joiner = call(opener_reply.replace(b"code", b"join", 1), number)
    assert reply(joiner).startswith(b"joined ")
    return joiner


def read_all(caller):
    return caller.makefile("rb").read()


def finish(caller, payload):
    caller.sendall(payload)
    caller.shutdown(socket.SHUT_WR)


def report(what):
    status = open(f"/proc/{relay.pid}/status").read()
    peak = status.split("VmHWM:")[1].split()[0]
    ticks = sum(map(int, open(f"/proc/{relay.pid}/stat").read().split()[13:15]))
    elapsed = time.monotonic() - began
    print(f"{what}: at {elapsed:.0f} s, {ticks / 100} s of CPU, peak {int(peak) >> 10} MB", flush=True)


def start_paused_transfer(size):
    payload, opener = random.randbytes(size), call(b"open", 0)
    joiner = join(reply(opener), 0)
    finish(joiner, b"")
    threading.Thread(target=finish, args=(opener, payload), daemon=True).start()
    return payload, opener, joiner


def fill_places():
    """A place takes the most memory when its partner is plain, and both have sent a lot."""
    payload, held = random.randbytes(3_000_000), []
    for place in range(MAX_PLACES):
        number = 3 * MAX_MEETINGS + place // (MAX_PLACES // 4) * 400
        opener = call(b"resumable open", number)
        joiner = join(reply(opener), number)
        key = reply(opener).split()[2]
        for sender, receiver in (opener, joiner), (joiner, opener):
            threading.Thread(target=sender.sendall, args=(payload,), daemon=True).start()
            assert receiver.makefile("rb").read(len(payload)) == payload
        held.append((key, opener, joiner))
    assert reply(call(b"resumable open", 4 * MAX_MEETINGS)).startswith(b"error busy ")
    report(f"{MAX_PLACES} places")
    time.sleep(10)
    report("still held")

    for key, opener, joiner in held:
        with opener, joiner, call(b"resume %s %d" % (key, len(payload) - (1 << 20)), 0) as back:
            assert reply(back) == b"resumed %d" % len(payload)
            finish(joiner, b"")
            assert read_all(back) == payload[-(1 << 20) :]
    report("all resumed")


@contextlib.contextmanager
def running_relay():
    command = [os.environ["PROGRAM"], "--listen", f"127.0.0.1:{PORT}"]
    relay = subprocess.Popen(command, stdout=subprocess.PIPE)
    try:
        assert relay.stdout.readline().startswith(b"listening on ")
        yield relay
    finally:
        relay.kill()
        relay.wait()


_, most_files = resource.getrlimit(resource.RLIMIT_NOFILE)
resource.setrlimit(resource.RLIMIT_NOFILE, (most_files, most_files))
with running_relay() as relay:
    began = time.monotonic()
    fill_places()

with running_relay() as relay:
    began = time.monotonic()
    paused = [start_paused_transfer(size) for size in [500_000, 50_000_000]]

    openers = [call(b"open", number) for number in range(WAITING)]
    codes = [reply(opener) for opener in openers]
    report(f"{WAITING} waiting")
    time.sleep(10)
    report("still waiting")

    for number in range(WAITING, WAITING + MAX_MEETINGS - len(paused) - len(openers)):
        with call(b"open", number) as opener:
            assert reply(opener).startswith(b"code ")
            opener.setsockopt(socket.SOL_SOCKET, socket.SO_LINGER, struct.pack("ii", 1, 0))
    assert reply(call(b"open", 2 * MAX_MEETINGS)).startswith(b"error busy ")
    report(f"{MAX_MEETINGS} meetings")

    # A full relay still serves those who have a code.
    for number, (opener, code) in enumerate(zip(openers, codes)):
        with opener, join(code, number) as joiner:
            finish(opener, code)
            assert read_all(joiner) == code
    report("all joined")

    time.sleep(max(0, began + PAUSE - time.monotonic()))
    for payload, _, joiner in paused:
        assert read_all(joiner) == payload
    report("paused receivers got everything")
