#!/usr/bin/env python3
"""Leaves a resumable example client's output unread for a while, as both sides send."""
import random
import re
import sys
import time
from concurrent.futures import ThreadPoolExecutor

sys.dont_write_bytecode = True
from hurried import SPEED, Client, run_together, wait
from resuming import PORT, Link, in_background

MB = 1_000_000
BLOCK = random.randbytes(MB)


def stream(megabytes):
    return (b"%8d" % number + BLOCK[8:] for number in range(megabytes))


def feed(client, megabytes):
    for block in stream(megabytes):
        client.give(block)
    client.stdin.close()


def peak_megabytes(client):
    """That's 0 once it has exited."""
    with open(f"/proc/{client.pid}/status") as status:
        peak = re.search(r"VmHWM:\s+(\d+)", status.read())
    return int(peak[1]) / 1024 if peak else 0


def expect_output(client, megabytes):
    for block in stream(megabytes):
        assert client.stdout.read(MB) == block
        assert peak_megabytes(client) < 150, peak_megabytes(client)
    assert client.stdout.read() == b""


class Transfer:
    """The opener is resumable, and nothing reads either output until `finish` is called."""

    def __init__(self, back, port=PORT):
        self.there, self.back = 30, back
        self.opener = Client("resumable open", port)
        self.joiner = Client("join " + self.opener.expect_line("code "))
        assert self.opener.expect_line("joined ") == self.joiner.expect_line("joined ")
        in_background(feed, self.opener, self.there)
        in_background(feed, self.joiner, self.back)

    def finish(self):
        began = time.monotonic()
        with ThreadPoolExecutor() as threads:
            reading = threads.submit(expect_output, self.joiner, self.there)
            try:
                expect_output(self.opener, self.back)
            except AssertionError:
                self.joiner.kill()
                raise
            reading.result()
        self.opener.expect_exit(0)
        self.joiner.expect_exit(0)
        return time.monotonic() - began


def transfer_is_done_soon_after_a_pause(megabytes):
    transfer = Transfer(megabytes)
    wait(75)
    seconds = transfer.finish()
    assert seconds < 10, seconds


def breaks_during_a_pause_take_no_more_memory():
    link = Link()
    transfer, peaks = Transfer(100, link.port), []
    wait(10)
    for _ in range(60):
        link.end_transfer("reset")
        transfer.opener.expect_loss()
        transfer.opener.expect_return()
        time.sleep(0.1)
        peaks.append(peak_megabytes(transfer.opener))
    assert peaks[-1] - peaks[10] < 5, peaks
    transfer.finish()


def dead_link_is_noticed_during_a_pause(earlier_resumes):
    """While the other side holds its bytes up, the client can only find out by resuming."""

    def wait_for_resumes(count):
        began = time.monotonic()
        while sum(line.startswith("resume ") for line, _ in link.requests) < count:
            assert (time.monotonic() - began) * SPEED < 90
            wait(1)

    link = Link()
    transfer = Transfer(100, link.port)
    for count in range(earlier_resumes):
        wait_for_resumes(count + 1)
    wait(10)
    link.end_transfer("silent")
    wait_for_resumes(earlier_resumes + 1)
    transfer.finish()


def pause_behind_a_large_tunnel_does_no_harm():
    """The tunnel holds more than the relay keeps, so a needless resume would be refused."""
    link = Link(buffer_size=2 << 20)
    transfer = Transfer(100, link.port)
    wait(120)
    transfer.finish()


def input_in_small_pieces_takes_no_more_memory():
    opener = Client("resumable open")
    joiner = Client("join " + opener.expect_line("code "))
    peaks = []
    for pieces in 1000, 30_000:
        for _ in range(pieces):
            opener.give(b"ab")
            assert joiner.stdout.read(2) == b"ab"
        peaks.append(peak_megabytes(opener))
    assert peaks[1] - peaks[0] < 0.6, peaks


run_together([(transfer_is_done_soon_after_a_pause, size) for size in [200, 1000]], time_limit=120)
checks = [(dead_link_is_noticed_during_a_pause, resumes) for resumes in [0, 3]]
checks += [(breaks_during_a_pause_take_no_more_memory,)]
checks += [(pause_behind_a_large_tunnel_does_no_harm,)]
checks += [(input_in_small_pieces_takes_no_more_memory,)]
run_together(checks, time_limit=400)
