#!/usr/bin/env python3
"""Runs resumable example clients through links that break, to the built relay."""
import random
import signal
import threading
import time
from subprocess import DEVNULL

from helpers.callers import counts, in_background
from helpers.checks import time_limit
from helpers.proxy import ProxiedClient, pair_under_way, proxied_pair
from helpers.relay import running_relay


def each_link_is_reset_three_times(size, answer_size):
    payload, answer = random.randbytes(size), random.randbytes(answer_size)
    cuts = [[(n + random.random() / 2) * size / 4 for n in [1, 2, 3]] for _ in range(2)]
    sender, receiver, ticket = proxied_pair(*cuts, answers=True)
    in_background(sender.finish, payload)
    in_background(receiver.finish, answer)
    heard = []
    listener = threading.Thread(target=lambda: heard.append(sender.stdout.read()), daemon=True)
    listener.start()
    assert receiver.stdout.read() == payload
    listener.join()
    assert heard == [answer]
    for client in sender, receiver:
        for _ in range(3):
            client.expect_loss()
            client.expect_return()
        client.expect_success()
    assert counts(ticket) == f"opener {size} finished joiner {answer_size} finished"


def receiver_leaves_a_blank_and_is_reset(size):
    payload, sender = random.randbytes(size), ProxiedClient("open")
    words = sender.expect_line("code ").split()
    words[2] = "_"
    receiver = ProxiedClient(f"join {' '.join(words)}", [size // 2], stdin=DEVNULL)
    assert receiver.expect_line("joined ") == sender.expect_line("joined ")
    in_background(sender.finish, payload)
    assert receiver.stdout.read() == payload
    receiver.expect_loss()
    receiver.expect_return()
    receiver.expect_success()
    sender.expect_success()


def stopped_sender_quits(number):
    sender, receiver, ticket = pair_under_way()
    sender.send_signal(number)
    sender.expect_stopped_by(number)
    receiver.expect_loss()
    receiver.expect_failure("no-such-key")
    assert counts(ticket) == "opener 5 broken joiner 0 finished"


def failed_receiver_quits():
    sender, receiver, ticket = pair_under_way()
    receiver.stdout.close()
    sender.give(b"second")
    receiver.expect_failure("cut short")
    sender.expect_loss()
    sender.expect_failure("no-such-key")  # Its input is still open.
    assert counts(ticket) == "opener 11 broken joiner 0 finished"


def quit_is_not_waited_for():
    sender, _, _ = pair_under_way()
    sender.proxy.answer = b""
    sender.send_signal(signal.SIGTERM)
    assert sender.wait(4) == -signal.SIGTERM
    assert sender.proxy.requests[-1][0].startswith("quit ")


def input_may_end_while_the_link_is_down(answer):
    sender, receiver, _ = pair_under_way()
    sender.proxy.answer = answer
    sender.proxy.end_transfer("reset")
    sender.expect_loss()
    sender.finish(b"second")
    time.sleep(1.5)
    sender.proxy.answer = None
    sender.expect_return()
    assert receiver.stdout.read() == b"second"
    sender.expect_success()
    receiver.expect_success()


def client_stops_at(answer, last_words):
    _, receiver, _ = pair_under_way()
    receiver.proxy.answer = answer
    receiver.proxy.end_transfer("reset")
    receiver.expect_loss()
    receiver.expect_failure(last_words)
    words = [request.partition(" ")[0] for request, _ in receiver.proxy.requests]
    assert words.count("resume") == 1 and words.count("quit") == 1, words


def last_bytes_are_lost_after_both_finishes(refusal):
    """The connection is over by then, so its reset never reaches the sender."""
    sender, receiver, _ = pair_under_way()
    sender.proxy.end_transfer("silent")
    sender.finish(b"second")
    time.sleep(0.5)
    sender.proxy.answer_to_resume = refusal
    sender.proxy.end_transfer("reset")
    sender.expect_loss()
    if refusal:
        sender.expect_failure("bad-offset")
        assert receiver.wait() == 1
    else:
        sender.expect_return()
        assert receiver.stdout.read() == b"second"
        sender.expect_success()
        receiver.expect_success()


with running_relay(), time_limit(120):
    each_link_is_reset_three_times(60_000_000, 0)
    each_link_is_reset_three_times(100_000_000, 30_000_000)  # That's more than a client keeps.
    receiver_leaves_a_blank_and_is_reset(3_000_000)
    stopped_sender_quits(signal.SIGINT)
    stopped_sender_quits(signal.SIGTERM)
    failed_receiver_quits()
    quit_is_not_waited_for()
    input_may_end_while_the_link_is_down(b"error busy try again later\n")
    input_may_end_while_the_link_is_down(b"")
    client_stops_at(b"error no-such-key it's wrong\n", "no-such-key")
    client_stops_at(b"error bad-offset that's too old\n", "bad-offset")
    client_stops_at(b"resumed 1\n", "isn't kept")
    last_bytes_are_lost_after_both_finishes(None)
    last_bytes_are_lost_after_both_finishes(b"error bad-offset that's too old\n")
