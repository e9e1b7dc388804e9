#!/usr/bin/env python3
"""Runs the built relay on real sockets, for what a simulation can't show: the kernel's buffers
and resets, large transfers and many callers."""
import hashlib
import itertools
import random
import re
import socket
import time
from concurrent.futures import ThreadPoolExecutor

from helpers.callers import call, counts, expect_line, finish, pass_on, read_all, read_line, reset
from helpers.relay import megabytes_in, running_relay

MB = 1 << 20
threads = ThreadPoolExecutor(4)


def pair(joiner_buffer=None):
    opener = call("open")
    joiner = call("join " + expect_line(opener, "code"), joiner_buffer)
    ticket = expect_line(opener, "joined")
    assert expect_line(joiner, "joined") == ticket
    return opener, joiner, ticket


def send_until_refused(caller):
    try:
        for _ in range(2000):
            caller.send(b"x" * 1000)
            time.sleep(0.005)
    except (BrokenPipeError, ConnectionResetError):
        return
    raise AssertionError("the sender was never told that its receiver had gone")


def large_transfer_both_ways():
    def send(caller):
        block, digest = random.randbytes(MB), hashlib.sha1()
        for number in range(512):
            chunk = b"%8d" % number + block[8:]
            digest.update(chunk)
            caller.sendall(chunk)
        caller.shutdown(socket.SHUT_WR)
        return digest.digest()

    def receive(caller):
        digest = hashlib.sha1()
        while chunk := caller.recv(MB):
            digest.update(chunk)
        return digest.digest()

    opener, joiner, ticket = pair()
    jobs = [(send, opener), (receive, joiner), (send, joiner), (receive, opener)]
    digests = list(threads.map(lambda job: job[0](job[1]), jobs))
    assert digests[0] == digests[1] and digests[2] == digests[3]
    assert counts(ticket) == f"opener {512 * MB} finished joiner {512 * MB} finished"


def opener_sends_before_anyone_joins():
    payload = random.randbytes(32 * MB)
    opener = call("open")
    code = expect_line(opener, "code")
    sending = threads.submit(finish, opener, payload)
    time.sleep(1.5)
    joiner = call("join " + code)
    expect_line(joiner, "joined")
    assert read_all(joiner) == (payload, True)
    sending.result()


def opener_sends_and_leaves_before_anyone_joins():
    payload = random.randbytes(90_000)
    opener = call("open")
    code = expect_line(opener, "code")
    opener.sendall(payload)
    opener.close()
    time.sleep(0.3)
    joiner = call("join " + code)
    expect_line(joiner, "joined")
    assert read_all(joiner) == (payload, True)


def slow_reader_gets_the_end_after_both_have_finished():
    payload = random.randbytes(60_000)
    opener, joiner, ticket = pair(joiner_buffer=4096)
    finish(joiner, b"")
    finish(opener, payload)
    assert read_all(opener) == (b"", True)
    opener.close()
    time.sleep(3)
    assert counts(ticket).endswith(" sending joiner 0 finished")
    assert read_all(joiner) == (payload, True)
    assert counts(ticket) == "opener 60000 finished joiner 0 finished"


def sender_leaves_while_the_other_side_talks():
    # The reply draws a reset from the closed socket, which mustn't cost the bytes before it.
    payload = random.randbytes(60_000)
    opener, joiner, ticket = pair(joiner_buffer=4096)
    opener.sendall(payload)
    opener.close()
    for _ in range(3):
        time.sleep(0.2)
        joiner.sendall(b"are you there?")
    assert read_all(joiner)[0] == payload
    send_until_refused(joiner)
    assert re.fullmatch(r"opener 60000 finished joiner \d+ broken", counts(ticket))


def receiver_that_broke_before_the_end_never_confirms_it():
    for size in [10, 60_000]:
        opener, joiner, ticket = pair(joiner_buffer=4096)
        finish(joiner, b"")
        assert read_all(opener) == (b"", True)
        opener.sendall(bytes(size))
        time.sleep(0.2)
        reset(joiner)
        time.sleep(0.2)
        opener.shutdown(socket.SHUT_WR)
        deadline = time.monotonic() + 30
        while " sending " in (line := counts(ticket)) and time.monotonic() < deadline:
            time.sleep(0.05)
        assert re.fullmatch(r"opener \d+ broken joiner 0 finished", line), line


def fill_buffers(caller):
    caller.setblocking(False)
    try:
        while True:
            caller.send(bytes(MB))
    except BlockingIOError:
        time.sleep(0.05)


def broken_sender_never_looks_finished():
    # The kernel reports a reset only once, so whatever meets it first could hide it from the read:
    # a write in the other direction, or that direction's wait for delivery.
    for other_side in ["is silent", "talks", "has finished"]:
        opener, joiner, ticket = pair(joiner_buffer=4096)
        fill_buffers(opener)
        if other_side == "has finished":
            finish(joiner, bytes(300_000))
            time.sleep(0.1)
        reset(opener)
        if other_side == "talks":
            joiner.sendall(b"are you there?")
        time.sleep(0.4)
        assert not read_all(joiner)[1], other_side
        assert re.match(r"opener \d+ broken ", counts(ticket)), other_side


def opener_that_broke_while_waiting_never_looks_finished():
    # Past 64 KB of early bytes, the listener takes a reset for a close, so the code stays live.
    for pause in [0, 1.2]:
        opener = call("open")
        code = expect_line(opener, "code")
        fill_buffers(opener)
        reset(opener)
        time.sleep(pause)
        received, is_clean = read_all(call("join " + code))
        assert received.startswith(b"error no-such-code ") or not is_clean


def many_pairs_at_once():
    openers = [call("open") for _ in range(300)]
    codes = [expect_line(opener, "code") for opener in openers]
    for a, b in itertools.combinations(codes, 2):
        assert sum(x != y for x, y in zip(a.split(), b.split())) >= 3

    joiners = [call("join " + code) for code in codes]
    for number, (opener, joiner) in enumerate(zip(openers, joiners)):
        finish(opener, b"from opener %d" % number)
        finish(joiner, b"from joiner %d" % number)
    for number, (opener, joiner) in enumerate(zip(openers, joiners)):
        expect_line(opener, "joined")
        expect_line(joiner, "joined")
        assert read_all(opener) == (b"from joiner %d" % number, True)
        assert read_all(joiner) == (b"from opener %d" % number, True)


def one_guesser_does_not_lock_out_another_address():
    code = expect_line(opener := call("open"), "code")
    for _ in range(10):
        guesser = call("join" + " acrobat" * 5, source="127.0.0.2")
        assert expect_line(guesser, "error").startswith("no-such-code ")
    guesser = call("join " + code, source="127.0.0.2")
    assert expect_line(guesser, "error").startswith("too-many-guesses ")
    expect_line(call("join " + code), "joined")
    expect_line(opener, "joined")


def each_start_draws_different_secrets():
    secrets = []
    for _ in range(2):
        with running_relay():
            secrets += [expect_line(call("open"), "code"), pair()[2]]
    assert len(set(secrets)) == 4, secrets


HOG = "127.0.0.2"


def hog_calls(request, held):
    """Returns the rest of the reply and adds the caller to `held`, or None if the relay is busy."""
    caller = call(request, source=HOG)
    line = read_line(caller)
    if line.startswith("error "):
        assert line == "error busy try again later", line
        caller.close()
        return None
    held.append(caller)
    return line.partition(" ")[2]


def hog_waiting():
    held = []
    while hog_calls("open", held):
        pass
    return held


def hog_paired():
    held = []
    while (code := hog_calls("open", held)) and hog_calls("join " + code, held):
        expect_line(held[-2], "joined")
    return held


def hog_partway():
    # Nothing answers these unless they're refused, so it makes more than the relay has room for.
    # The pauses keep it under the number of refusals that the listener has going at once.
    held = []
    for _ in range(170):
        held.append(call("op", source=HOG, ending=b""))
        time.sleep(0.02 if len(held) > 120 else 0)
    assert read_line(held[-1]) == "error busy try again later"
    return held


HOGS = [hog_waiting, hog_paired, hog_partway]


def one_address_does_not_shut_out_the_others():
    for hog in HOGS:
        with running_relay(open_files=256):  # That leaves room for 160 connections.
            code = expect_line(opener := call("open"), "code")
            held = hog()
            assert 1 + len(held) >= 80

            ticket = expect_line(joiner := call("join " + code, source="127.0.0.3"), "joined")
            expect_line(call("counts " + ticket, source="127.0.0.3"), "counts")
            expect_line(call("open", source="127.0.0.3"), "code")

            assert expect_line(opener, "joined") == ticket
            pairs = list(zip(held[::2], held[1::2])) if hog is hog_paired else []
            for a, b in [(opener, joiner)] + pairs:
                a.sendall(b"ping\n")
                b.sendall(b"pong\n")
                assert (read_line(a), read_line(b)) == ("pong", "ping")


def address_that_closed_its_connections_is_served_again():
    for hog, close in itertools.product(HOGS, [socket.socket.close, reset]):
        with running_relay(open_files=256):
            for caller in hog():
                close(caller)
            time.sleep(0.5)
            expect_line(call("open", source=HOG), "code")


def resumable_pair(sources=(None, None), joiner_buffer=None):
    """Returns each side with its key, and then the ticket."""
    opener = call("resumable open", source=sources[0])
    joiner = call("resumable join " + expect_line(opener, "code"), joiner_buffer, sources[1])
    ticket, opener_key = expect_line(opener, "joined").split()
    return opener, opener_key, joiner, expect_line(joiner, "joined").split()[1], ticket


def resume(key, received, source=None):
    caller = call(f"resume {key} {received}", source=source)
    return caller, int(expect_line(caller, "resumed"))


def resumed_side_goes_back_a_mebibyte():
    payload = random.randbytes(5_000_000)
    opener, key, joiner, _, ticket = resumable_pair()
    pass_on(joiner, opener, payload)
    reset(opener)
    opener, taken = resume(key, 3951424, "127.0.0.3")
    finish(joiner, b"")
    finish(opener, b"")
    assert taken == 0 and read_all(opener) == (payload[-MB:], True)
    assert read_all(joiner) == (b"", True)
    assert counts(ticket) == "opener 0 finished joiner 5000000 finished"


def finish_survives_a_reset():
    opener, key, joiner, _, ticket = resumable_pair()
    finish(opener, b"hello")
    assert read_all(joiner) == (b"hello", True)
    reset(opener)
    finish(joiner, b"bye")
    joiner.close()
    time.sleep(0.6)
    assert counts(ticket).endswith(" sending")
    opener, taken = resume(key, 0)
    assert taken == 5 and read_all(opener) == (b"bye", True)
    assert counts(ticket) == "opener 5 finished joiner 3 finished"
    opener.close()
    time.sleep(0.6)
    assert expect_line(call(f"resume {key} 3"), "error").startswith("no-such-key ")


def resumable_side_that_broke_is_only_away():
    # As above, whatever meets the reset first mustn't make the read take it for a finish.
    for reply, finishes in [(b"", False), (b"are you there?", False), (bytes(300_000), True)]:
        opener, key, joiner, _, ticket = resumable_pair(joiner_buffer=4096)
        fill_buffers(opener)
        if finishes:
            finish(joiner, reply)
            time.sleep(0.1)
        reset(opener)
        if not finishes:
            joiner.sendall(reply)
        time.sleep(0.4)
        receiving = threads.submit(read_all, joiner)
        time.sleep(0.6)
        assert re.match(r"opener \d+ sending ", counts(ticket))
        opener, taken = resume(key, 0)
        finish(opener, b"end")
        assert receiving.result() == (bytes(taken) + b"end", True)


def quit_right_behind_a_finish_loses_nothing():
    first, last = random.randbytes(1_100_000), random.randbytes(700_000)
    for _ in range(200):
        opener = call("resumable open", source="127.0.0.5")
        joiner = call("join " + expect_line(opener, "code"), 1 << 16)
        key = expect_line(opener, "joined").split()[1]
        expect_line(joiner, "joined")
        pass_on(opener, joiner, first)
        finish(opener, last)
        assert read_line(call("quit " + key)) == "ok"
        received, is_clean = read_all(joiner)
        assert received == last and is_clean, (len(received), is_clean)


def one_address_does_not_use_up_the_room_for_resuming():
    payload = random.randbytes(2_000_000)
    for open_files, memory, share in [(None, "3072M", 64), (256, "3072M", 40), (None, "128M", 2)]:
        with running_relay(open_files=open_files, memory=memory):
            held = []
            while code := hog_calls("resumable open", held):
                if not hog_calls("resumable join " + code, held):
                    break
                opener, joiner = held[-2:]
                expect_line(opener, "joined")
                pass_on(opener, joiner, payload)
                pass_on(joiner, opener, payload)
                reset(opener)
                reset(joiner)
            assert len(held) == share, len(held)

            opener, key, joiner, _, _ = resumable_pair(("127.0.0.3", "127.0.0.4"))
            reset(opener)
            pass_on(joiner, resume(key, 0, "127.0.0.3")[0], payload)


def sides_that_finished_and_quit_stay_within_their_share():
    there, back, last = [random.randbytes(size) for size in [1_100_000, 2_100_000, 700_000]]
    with running_relay() as relay:
        at_first, openers, joiners = megabytes_in(relay), [], []
        while len(joiners) < 480 and (code := hog_calls("resumable open", openers)):
            joiners.append(joiner := call("join " + code, 1 << 16, HOG))
            expect_line(joiner, "joined")
            with openers.pop() as opener:
                key = expect_line(opener, "joined").split()[1]
                pass_on(joiner, opener, back)
                pass_on(opener, joiner, there)
                finish(opener, last)
                assert read_line(call("quit " + key, source=HOG)) == "ok"
        growth = megabytes_in(relay) - at_first
        assert growth <= 800 and len(joiners) <= 256, (growth, len(joiners))

        opener, _, joiner, _, _ = resumable_pair(("127.0.0.3", "127.0.0.4"))
        pass_on(opener, joiner, last)
        for joiner in joiners:
            assert read_all(joiner) == (last, True)
        expect_line(call("resumable open", source=HOG), "code")


def run(check):
    began = time.monotonic()
    check()
    print(f"{check.__name__}: {time.monotonic() - began:.1f} s", flush=True)


run(each_start_draws_different_secrets)
run(one_address_does_not_shut_out_the_others)
run(address_that_closed_its_connections_is_served_again)
run(one_address_does_not_use_up_the_room_for_resuming)
run(sides_that_finished_and_quit_stay_within_their_share)
with running_relay() as relay:
    run(large_transfer_both_ways)
    run(opener_sends_before_anyone_joins)
    run(opener_sends_and_leaves_before_anyone_joins)
    run(slow_reader_gets_the_end_after_both_have_finished)
    run(sender_leaves_while_the_other_side_talks)
    run(receiver_that_broke_before_the_end_never_confirms_it)
    run(broken_sender_never_looks_finished)
    run(opener_that_broke_while_waiting_never_looks_finished)
    run(resumed_side_goes_back_a_mebibyte)
    run(finish_survives_a_reset)
    run(resumable_side_that_broke_is_only_away)
    run(quit_right_behind_a_finish_loses_nothing)
    run(many_pairs_at_once)
    run(one_guesser_does_not_lock_out_another_address)

    # Even the death of the relay doesn't look like a finish.
    sides = pair()[:2]
    relay.kill()
    assert [read_all(side) for side in sides] == [(b"", False)] * 2
