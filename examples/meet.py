#!/usr/bin/env python3
"""A small client, which pipes standard input and output through the relay.

    meet.py HOST:PORT open
    meet.py HOST:PORT join WORD WORD WORD WORD WORD
    meet.py HOST:PORT counts TICKET

The relay's own lines go to standard error. It exits with 1 if it's refused or cut short.
"""
import contextlib
import os
import signal
import socket
import struct
import sys
import threading

STOP_SIGNALS = [signal.SIGINT, signal.SIGTERM, signal.SIGHUP]
last_word = threading.RLock()  # This is never released, so only one thread reports a failure.


def write_all(descriptor, data):
    while data:
        data = data[os.write(descriptor, data) :]


def say(line):
    write_all(2, f"{line}\n".encode())


@contextlib.contextmanager
def exit_on_error(meaning):
    """A failure in either direction ends the program, whatever the other is waiting for."""
    try:
        yield
    except OSError as error:
        try:
            last_word.acquire()
            say(f"meet.py: {meaning}: {error}")
        finally:
            os._exit(1)


def stop(number, _frame):
    signal.signal(number, signal.SIG_DFL)
    try:
        last_word.acquire()
        say(f"meet.py: cut short by {signal.Signals(number).name}")
    finally:
        signal.raise_signal(number)


def reset_on_close(relay, is_on):
    """While this is on, even SIGKILL resets the connection, and can't pass for a finish."""
    relay.setsockopt(socket.SOL_SOCKET, socket.SO_LINGER, struct.pack("ii", is_on, 0))


def send_input(relay):
    with exit_on_error("the transfer was cut short while sending"):
        while chunk := os.read(0, 1 << 16):
            relay.sendall(chunk)
        relay.shutdown(socket.SHUT_WR)


def receive_output(incoming):
    signal.pthread_sigmask(signal.SIG_BLOCK, STOP_SIGNALS)
    with exit_on_error("the transfer was cut short while receiving"):
        while chunk := incoming.read1(1 << 16):
            write_all(1, chunk)


def meet(address, request):
    host, _, port = address.rpartition(":")
    relay = socket.create_connection((host, int(port)))
    reset_on_close(relay, True)
    relay.sendall(" ".join(request).encode() + b"\n")
    incoming = relay.makefile("rb")

    kind = "code"
    while kind == "code":
        line = incoming.readline().decode().strip() or "error the relay hung up"
        say(line)
        kind = line.split()[0]
    if kind != "joined":
        sys.exit(0 if kind == "counts" else 1)

    # Ctrl-C also ends a program that feeds this one, which looks like the end of the input. So the
    # thread that sends is the one that takes signals, and it's stopped before it can finish.
    receiver = threading.Thread(target=receive_output, args=(incoming,), daemon=True)
    receiver.start()
    send_input(relay)
    receiver.join()
    reset_on_close(relay, False)


if len(sys.argv) < 3:
    sys.exit(__doc__)

# If a standard stream is closed, the socket would get its number, so a stand-in takes that first.
# Those for input and output are opened the wrong way round, so that using them still fails.
for stream, mode in (sys.stdin, os.O_WRONLY), (sys.stdout, os.O_RDONLY), (sys.stderr, os.O_WRONLY):
    if stream is None:
        os.open(os.devnull, mode)

for number in STOP_SIGNALS:
    if signal.getsignal(number) != signal.SIG_IGN:
        signal.signal(number, stop)

with exit_on_error("couldn't talk to the relay"):
    meet(sys.argv[1], sys.argv[2:])
