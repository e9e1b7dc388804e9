#!/usr/bin/env python3
"""A small client, which pipes standard input and output through the relay.

    meet.py HOST:PORT open
    meet.py HOST:PORT join WORD WORD WORD WORD WORD
    meet.py HOST:PORT counts TICKET

The relay's own lines go to standard error. It exits with 0 only if it has written out all that the
other side sent, and all of its own input has reached the other's computer.
"""
import contextlib
import os
import re
import select
import signal
import socket
import struct
import sys
import threading
import time

STOP_SIGNALS = [signal.SIGINT, signal.SIGTERM, signal.SIGHUP]
COUNTS_PATIENCE = 10  # how many seconds the relay may be silent or busy when it's asked for counts
INPUT_IS_TERMINAL = os.isatty(0)
last_word = threading.RLock()  # This is never released, so only one thread reports a failure.


def write_all(descriptor, data):
    while data:
        data = data[os.write(descriptor, data) :]


def say(line):
    write_all(2, f"{line}\n".encode())


def give_up(reason):
    """Ends the program, whatever the other thread is waiting for."""
    try:
        last_word.acquire()
        say(f"meet.py: {reason}")
    finally:
        os._exit(1)


@contextlib.contextmanager
def exit_on_error(meaning, but_first=lambda: None):
    try:
        yield
    except OSError as error:
        but_first()
        give_up(f"{meaning}: {error}")


def stop(number, _frame):
    signal.signal(number, signal.SIG_DFL)
    try:
        last_word.acquire()
        say(f"meet.py: cut short by {signal.Signals(number).name}")
    finally:
        signal.raise_signal(number)


def repeat_signal(wakeups):
    """Python puts off a signal that comes just before a blocking call, so this sends it again."""
    signal.pthread_sigmask(signal.SIG_BLOCK, STOP_SIGNALS)
    number = os.read(wakeups, 1)[0]
    time.sleep(1)
    os.kill(os.getpid(), number)


def handle_signals():
    wakeups, waker = os.pipe()
    os.set_blocking(waker, False)
    signal.set_wakeup_fd(waker)
    threading.Thread(target=repeat_signal, args=(wakeups,), daemon=True).start()
    for number in STOP_SIGNALS:
        if signal.getsignal(number) != signal.SIG_IGN:
            signal.signal(number, stop)


def reset_on_close(relay, is_on):
    """While this is on, even SIGKILL resets the connection, and can't pass for a finish."""
    relay.setsockopt(socket.SOL_SOCKET, socket.SO_LINGER, struct.pack("ii", is_on, 0))


def read_input():
    with exit_on_error("the transfer was cut short while sending"):
        chunk = os.read(0, 1 << 16)
        if not chunk and INPUT_IS_TERMINAL and not os.isatty(0):
            raise OSError("the terminal hung up")  # That reads just like Ctrl-D.
        return chunk


def send_input(relay, may_receive):
    """Returns how many bytes there were. An empty input is finished before anything is received."""
    sent = 0
    try:
        if not select.select([0], [], [], 0)[0]:
            may_receive.set()
        while chunk := read_input():
            may_receive.set()
            relay.sendall(chunk)
            sent += len(chunk)
        relay.shutdown(socket.SHUT_WR)
    finally:
        may_receive.set()
    return sent


def receive_output(incoming, may_receive):
    signal.pthread_sigmask(signal.SIG_BLOCK, STOP_SIGNALS)
    may_receive.wait()
    with exit_on_error("the transfer was cut short while receiving"):
        while chunk := incoming.read1(1 << 16):
            write_all(1, chunk)
        os.close(1)  # Whatever reads the output may be waiting for its end before it answers.


def ask_counts(address, ticket):
    deadline = time.monotonic() + COUNTS_PATIENCE
    while True:
        with socket.create_connection(address, COUNTS_PATIENCE) as relay:
            relay.sendall(f"counts {ticket}\n".encode())
            line = relay.makefile("rb").readline().decode()
        if not line.startswith("error busy") or time.monotonic() >= deadline:
            return line
        time.sleep(1)


def wait_for_delivery(address, ticket, role, sent):
    """Returns whether every byte reached the other's computer. It polls the counts to learn."""
    pause = 0.01
    while True:
        line = ask_counts(address, ticket)
        flow = re.search(rf" {role} (\d+) (sending|finished|broken)\s", line)
        if not flow:
            raise ConnectionError(line.strip() or "the relay hung up")
        if flow[2] != "sending":
            return flow[2] == "finished" and int(flow[1]) == sent
        time.sleep(pause)
        pause = min(pause * 2, 1)


def transfer(relay, incoming, address, ticket, role):
    # Ctrl-C also ends a program that feeds this one, which looks like the end of the input. So the
    # thread that sends is the one that takes signals, and it's stopped before it can finish.
    may_receive = threading.Event()
    receiver = threading.Thread(target=receive_output, args=(incoming, may_receive), daemon=True)
    receiver.start()

    # Whatever the relay does with this side's bytes, the other side's are written out first.
    with exit_on_error("the transfer was cut short while sending", but_first=receiver.join):
        sent = send_input(relay, may_receive)

    # This asks at once, since the counts could be forgotten before a slow output has been written.
    with exit_on_error("couldn't find out whether the input arrived", but_first=receiver.join):
        has_arrived = sent == 0 or wait_for_delivery(address, ticket, role, sent)
    receiver.join()
    if not has_arrived:
        give_up("the transfer was cut short: some of the input may not have arrived")
    reset_on_close(relay, False)


def meet(host_and_port, request):
    host, _, port = host_and_port.rpartition(":")
    address = (host.strip("[]"), int(port))
    relay = socket.create_connection(address)
    reset_on_close(relay, True)
    relay.sendall(" ".join(request).encode() + b"\n")
    incoming = relay.makefile("rb")

    role = "joiner"
    while True:
        line = incoming.readline().decode().strip() or "error the relay hung up"
        say(line)
        kind, _, rest = line.partition(" ")
        if kind == "code":
            role = "opener"
        elif kind == "joined":
            return transfer(relay, incoming, address, rest, role)
        else:
            sys.exit(0 if kind == "counts" else 1)


if len(sys.argv) < 3:
    sys.exit(__doc__)

# If a standard stream is closed, the socket would get its number, so a stand-in takes that first.
# Those for input and output are opened the wrong way round, so that using them still fails.
for stream, mode in (sys.stdin, os.O_WRONLY), (sys.stdout, os.O_RDONLY), (sys.stderr, os.O_WRONLY):
    if stream is None:
        os.open(os.devnull, mode)

handle_signals()
with exit_on_error("couldn't talk to the relay"):
    meet(sys.argv[1], sys.argv[2:])
