#!/usr/bin/env python3
"""Silences an example client's link before it has been joined."""
import contextlib
import ctypes
import socket
import struct

from helpers.checks import run_together
from helpers.clients import SPEED, HurriedClient, wait
from helpers.relay import PORT, address_at

DROP = ctypes.create_string_buffer(struct.pack("HBBI", 6, 0, 0, 0))  # a filter that returns 0
SO_ATTACH_FILTER, SO_DETACH_FILTER = 26, 27


def drop_every_packet(connection):
    program = struct.pack("HP", 1, ctypes.addressof(DROP))
    connection.setsockopt(socket.SOL_SOCKET, SO_ATTACH_FILTER, program)


@contextlib.contextmanager
def through_a_proxy(request):
    """Gives a client, the proxy's connection to it, and the relay's reply, which isn't passed on."""
    with socket.create_server(("127.0.0.1", 0)) as server:
        client = HurriedClient(request, address=address_at(server.getsockname()[1]))
        with server.accept()[0] as link, socket.create_connection(("127.0.0.1", PORT)) as relay:
            relay.sendall(link.makefile("rb").readline())
            yield client, link, relay.makefile("rb").readline()


def expect_loss_within(seconds, client):
    client.wait(seconds / SPEED)
    client.expect_failure("lost the relay")


def opener_notices_a_dead_link(request, after):
    with through_a_proxy(request) as (opener, link, reply):
        link.sendall(reply)
        opener.expect_line("code ")
        wait(after)
        drop_every_packet(link)
        expect_loss_within(90, opener)


def caller_notices_that_no_reply_comes(request):
    """The proxy still answers keepalives, so this also covers a request that's never acknowledged,
    for which none are sent."""
    with through_a_proxy(request) as (caller, _, _):
        expect_loss_within(90, caller)


def opener_behind_a_stuck_tunnel_stops_once_its_code_has_expired():
    with through_a_proxy("open") as (opener, link, reply):
        link.sendall(reply)
        opener.expect_line("code ")
        expect_loss_within(690, opener)


def plain_pair_sits_out_a_silence():
    with through_a_proxy("open") as (opener, link, reply):
        link.sendall(reply + b"joined 123\n")
        opener.expect_line("code ")
        opener.expect_line("joined ")
        drop_every_packet(link)
        wait(100)
        link.setsockopt(socket.SOL_SOCKET, SO_DETACH_FILTER, 0)
        link.sendall(b"late")
        assert opener.stdout.read(4) == b"late"


def opener_waits_on_a_healthy_link(request, seconds):
    opener = HurriedClient(request)
    code = opener.expect_line("code ")
    opener.finish(b"there")
    wait(seconds)
    joiner = HurriedClient("join " + code)
    joiner.finish(b"back")
    assert opener.expect_line("joined ") == joiner.expect_line("joined ")
    assert joiner.stdout.read() == b"there" and opener.stdout.read() == b"back"
    opener.expect_success()
    joiner.expect_success()


OPENS = ["open", "resumable open"]
checks = [(opener_notices_a_dead_link, request, after) for request in OPENS for after in [0, 29, 95]]
checks += [(caller_notices_that_no_reply_comes, request) for request in [*OPENS, "counts 123"]]
checks += [(caller_notices_that_no_reply_comes, "join a b c d e"), (plain_pair_sits_out_a_silence,)]
checks += [(opener_waits_on_a_healthy_link, request, 180) for request in OPENS]
if SPEED == 1:  # Even in a hurry, these would take a minute.
    checks += [(opener_waits_on_a_healthy_link, request, 595) for request in OPENS]
    checks += [(opener_behind_a_stuck_tunnel_stops_once_its_code_has_expired,)]
run_together(checks, seconds=100 + 800 // SPEED)
