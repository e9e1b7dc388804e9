#!/usr/bin/env python3
"""Leaves a resumable example client's output unread for a while, as both sides send."""
import random
import time
from concurrent.futures import ThreadPoolExecutor

from helpers.callers import in_background
from helpers.checks import run_together
from helpers.clients import SPEED, HurriedClient, wait
from helpers.proxy import Proxy
from helpers.relay import PORT, address_at, megabytes_in

MB = 1_000_000
BLOCK = random.randbytes(MB)


def stream(megabytes):
    return (b"%8d" % number + BLOCK[8:] for number in range(megabytes))


def feed(client, megabytes):
    for block in stream(megabytes):
        client.give(block)
    client.stdin.close()


def peak_megabytes(client):
    return megabytes_in(client, "VmHWM")


def expect_output(client, megabytes):
    for block in stream(megabytes):
        assert client.stdout.read(MB) == block
        assert peak_megabytes(client) < 150, peak_megabytes(client)
    assert client.stdout.read() == b""


class Transfer:
    """The opener is resumable, and nothing reads either output until `finish` is called."""

    def __init__(self, back, address=address_at(PORT)):
        self.there, self.back = 30, back
        self.opener = HurriedClient("resumable open", address=address)
        self.joiner = HurriedClient("join " + self.opener.expect_line("code "))
        assert self.opener.expect_line("joined ") == self.joiner.expect_line("joined ")
        in_background(feed, self.opener, self.there)
        in_background(feed, self.joiner, self.back)

    def finish(self):
        began = time.monotonic()
        with ThreadPoolExecutor() as threads:
            reading = threads.submit(expect_output, self.joiner, self.there)
            try:
                expect_output(self.opener, self.back)
            except AssertionError:
                self.joiner.kill()
                raise
            reading.result()
        self.opener.expect_success()
        self.joiner.expect_success()
        return time.monotonic() - began


def transfer_is_done_soon_after_a_pause(megabytes):
    transfer = Transfer(megabytes)
    wait(75)
    seconds = transfer.finish()
    assert seconds < 10, seconds


def breaks_during_a_pause_take_no_more_memory():
    proxy = Proxy()
    transfer, peaks = Transfer(100, proxy.address), []
    wait(10)
    for _ in range(60):
        proxy.end_transfer("reset")
        transfer.opener.expect_loss()
        transfer.opener.expect_return()
        time.sleep(0.1)
        peaks.append(peak_megabytes(transfer.opener))
    assert peaks[-1] - peaks[10] < 5, peaks
    transfer.finish()


def dead_link_is_noticed_during_a_pause(earlier_resumes):
    """While the other side holds its bytes up, the client can only find out by resuming."""

    def wait_for_resumes(count):
        began = time.monotonic()
        while sum(line.startswith("resume ") for line, _ in proxy.requests) < count:
            assert (time.monotonic() - began) * SPEED < 90
            wait(1)

    proxy = Proxy()
    transfer = Transfer(100, proxy.address)
    for count in range(earlier_resumes):
        wait_for_resumes(count + 1)
    wait(10)
    proxy.end_transfer("silent")
    wait_for_resumes(earlier_resumes + 1)
    transfer.finish()


def pause_behind_a_large_tunnel_does_no_harm():
    """The tunnel holds more than the relay keeps, so a needless resume would be refused."""
    proxy = Proxy(buffer_size=2 << 20)
    transfer = Transfer(100, proxy.address)
    wait(120)
    transfer.finish()


def input_in_small_pieces_takes_no_more_memory():
    opener = HurriedClient("resumable open")
    joiner = HurriedClient("join " + opener.expect_line("code "))
    peaks = []
    for pieces in 1000, 30_000:
        for _ in range(pieces):
            opener.give(b"ab")
            assert joiner.stdout.read(2) == b"ab"
        peaks.append(peak_megabytes(opener))
    assert peaks[1] - peaks[0] < 0.6, peaks


run_together([(transfer_is_done_soon_after_a_pause, size) for size in [200, 1000]], seconds=120)
checks = [(dead_link_is_noticed_during_a_pause, resumes) for resumes in [0, 3]]
checks += [(breaks_during_a_pause_take_no_more_memory,)]
checks += [(pause_behind_a_large_tunnel_does_no_harm,)]
checks += [(input_in_small_pieces_takes_no_more_memory,)]
run_together(checks, seconds=400)
