#!/usr/bin/env python3
"""Leaves a resumable example client's output unread for a while, as both sides send."""
import random
import re
import sys
import time
from concurrent.futures import ThreadPoolExecutor

sys.dont_write_bytecode = True
from hurried import Client, run_together, wait
from resuming import PORT, in_background

MB = 1_000_000
BLOCK = random.randbytes(MB)


def stream(megabytes):
    return (b"%8d" % number + BLOCK[8:] for number in range(megabytes))


def feed(client, megabytes):
    for block in stream(megabytes):
        client.give(block)
    client.stdin.close()


def peak_megabytes(client):
    """That's 0 once it has exited."""
    with open(f"/proc/{client.pid}/status") as status:
        peak = re.search(r"VmHWM:\s+(\d+)", status.read())
    return int(peak[1]) >> 10 if peak else 0


def expect_output(client, megabytes):
    for block in stream(megabytes):
        assert client.stdout.read(MB) == block
        assert peak_megabytes(client) < 150, peak_megabytes(client)
    assert client.stdout.read() == b""


class Transfer:
    """The opener is resumable, and nothing reads either output until `finish` is called."""

    def __init__(self, back, port=PORT):
        self.there, self.back = 30, back
        self.opener = Client("resumable open", port)
        self.joiner = Client("join " + self.opener.expect_line("code "))
        assert self.opener.expect_line("joined ") == self.joiner.expect_line("joined ")
        in_background(feed, self.opener, self.there)
        in_background(feed, self.joiner, self.back)

    def finish(self):
        began = time.monotonic()
        with ThreadPoolExecutor() as threads:
            reading = threads.submit(expect_output, self.joiner, self.there)
            try:
                expect_output(self.opener, self.back)
            except AssertionError:
                self.joiner.kill()
                raise
            reading.result()
        self.opener.expect_exit(0)
        self.joiner.expect_exit(0)
        return time.monotonic() - began


def transfer_is_done_soon_after_a_pause(megabytes):
    transfer = Transfer(megabytes)
    wait(75)
    seconds = transfer.finish()
    assert seconds < 10, seconds


if __name__ == "__main__":
    run_together([(transfer_is_done_soon_after_a_pause, 200)], time_limit=120)
