#!/usr/bin/env python3
"""A small client, which pipes standard input and output through the relay.

    meet.py HOST:PORT open
    meet.py HOST:PORT join WORD WORD WORD WORD WORD
    meet.py HOST:PORT counts TICKET

The relay's own lines go to standard error. It exits with 1 if it's refused or cut short.
"""
import os
import socket
import sys
import threading


def send_input(relay):
    while chunk := os.read(0, 1 << 16):
        relay.sendall(chunk)
    relay.shutdown(socket.SHUT_WR)


def receive_output(incoming):
    while chunk := incoming.read1(1 << 16):
        sys.stdout.buffer.write(chunk)
        sys.stdout.buffer.flush()


def or_exit(work, *arguments):
    """A failure in either direction ends the program, whatever the other is waiting for."""
    try:
        work(*arguments)
    except OSError as error:
        print(f"meet.py: {error}", file=sys.stderr)
        os._exit(1)


def meet(address, request):
    host, _, port = address.rpartition(":")
    relay = socket.create_connection((host, int(port)))
    relay.sendall(" ".join(request).encode() + b"\n")
    incoming = relay.makefile("rb")

    kind = "code"
    while kind == "code":
        line = incoming.readline().decode().strip() or "error the relay hung up"
        print(line, file=sys.stderr)
        kind = line.split()[0]
    if kind != "joined":
        sys.exit(0 if kind == "counts" else 1)

    sender = threading.Thread(target=or_exit, args=(send_input, relay), daemon=True)
    sender.start()
    receive_output(incoming)
    sender.join()


if len(sys.argv) < 3:
    sys.exit(__doc__)
or_exit(meet, sys.argv[1], sys.argv[2:])
