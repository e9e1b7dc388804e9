"""Calls the relay on plain sockets."""
import socket
import struct
import threading

from .relay import PORT

IP_BIND_ADDRESS_NO_PORT = 24


def in_background(work, *arguments):
    threading.Thread(target=work, args=arguments, daemon=True).start()


def call(request, receive_buffer=None, source=None, ending=b"\n", port=PORT, timeout=60):
    caller = socket.socket()
    caller.settimeout(timeout)
    if source:
        # Otherwise, a script that makes very many calls could run out of ports.
        caller.setsockopt(socket.IPPROTO_IP, IP_BIND_ADDRESS_NO_PORT, 1)
        caller.bind((source, 0))
    if receive_buffer:
        caller.setsockopt(socket.SOL_SOCKET, socket.SO_RCVBUF, receive_buffer)
    caller.connect(("127.0.0.1", port))
    caller.sendall(request.encode() + ending)
    return caller


def read_line(caller):
    """Reads one line, and none of what follows it."""
    line = b""
    while not line.endswith(b"\n"):
        byte = caller.recv(1)
        assert byte, f"the line ended early: {line}"
        line += byte
    return line.decode().strip()


def expect_line(caller, word):
    """Reads a line that begins with the word, and returns the rest of it."""
    first, _, rest = read_line(caller).partition(" ")
    assert first == word, f"expected {word}, but got {first} {rest}"
    return rest


def counts(ticket, port=PORT):
    with call("counts " + ticket, port=port) as caller:
        return expect_line(caller, "counts")


def read_all(caller):
    """Returns what arrived, and whether it ended cleanly."""
    received = bytearray()
    try:
        while chunk := caller.recv(1 << 20):
            received += chunk
    except ConnectionResetError:
        return received, False
    return received, True


def finish(caller, payload=b""):
    caller.sendall(payload)
    caller.shutdown(socket.SHUT_WR)


def reset_on_close(caller, is_on):
    caller.setsockopt(socket.SOL_SOCKET, socket.SO_LINGER, struct.pack("ii", is_on, 0))


def reset(caller):
    reset_on_close(caller, True)
    caller.close()


def pass_on(sender, receiver, payload):
    in_background(sender.sendall, payload)
    assert receiver.makefile("rb").read(len(payload)) == payload
