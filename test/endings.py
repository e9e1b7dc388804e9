#!/usr/bin/env python3
"""Runs the example client at both ends of the built relay, and checks that what the clients and
the counts say about how a transfer ended is true."""
import itertools
import os
import random
import signal
import socket
import sys
import time
from signal import SIGCONT, SIGHUP, SIGINT, SIGKILL, SIGTERM
from subprocess import DEVNULL

from helpers.callers import call, counts, expect_line, in_background, reset
from helpers.checks import time_limit
from helpers.clients import Client
from helpers.relay import PORT, address_at, running_relay

ROLES = ["opener", "joiner"]
SIGNALS = [SIGINT, SIGTERM, SIGHUP, SIGKILL]


def pair(sender_role, sending={}, receiving={"stdin": DEVNULL}, port=PORT):
    """Joins two clients with these options. Returns the sender, the receiver and the ticket."""
    order = 1 if sender_role == "opener" else -1
    options = [{"address": address_at(port), **own} for own in [sending, receiving]]
    opening, joining = options[::order]
    opener = Client("open", **opening)
    joiner = Client("join", opener.expect_line("code "), **joining)
    ticket = opener.expect_line("joined ")
    assert joiner.expect_line("joined ") == ticket
    return *[opener, joiner][::order], ticket


def side(ticket, role):
    _, opener_bytes, opener_state, _, joiner_bytes, joiner_state = counts(ticket).split()
    if role == "opener":
        return int(opener_bytes), opener_state
    return int(joiner_bytes), joiner_state


def wait_for_counts(ticket, words, port=PORT):
    while words not in counts(ticket, port):
        time.sleep(0.005)


def file_of(payload):
    with open("input", "wb") as file:
        file.write(payload)
    return open("input", "rb")


def opener_is_interrupted_half_way():
    opener, joiner, ticket = pair("opener")
    opener.give(b"first half")
    assert joiner.stdout.read(10) == b"first half"
    opener.send_signal(SIGINT)
    joiner.expect_failure("cut short")
    assert counts(ticket) == "opener 10 broken joiner 0 finished"


def joiner_is_killed_half_way():
    joiner, opener, ticket = pair("joiner")
    joiner.give(b"first half")
    assert opener.stdout.read(10) == b"first half"
    joiner.send_signal(SIGKILL)
    opener.expect_failure("cut short")
    assert counts(ticket) == "opener 0 finished joiner 10 broken"


def opener_cannot_read_its_input():
    opener, joiner, ticket = pair("opener", {"stdin": open(os.devnull, "wb")})
    joiner.expect_failure("cut short")
    opener.expect_failure("Bad file descriptor")
    assert counts(ticket).startswith("opener 0 broken ")


def receiver_is_interrupted_before_anything_is_sent():
    sender, receiver, ticket = pair("opener")
    wait_for_counts(ticket, "joiner 0 finished")
    receiver.send_signal(SIGINT)
    receiver.wait()
    sender.finish(bytes(5000))
    sender.expect_failure("cut short")


def opener_is_interrupted_while_it_waits():
    opener = Client("open", stdin=DEVNULL)
    code = opener.expect_line("code ")
    opener.send_signal(SIGINT)
    time.sleep(2)
    Client("join", code, stdin=file_of(bytes(5000))).expect_failure("error no-such-code ")


def output_is_not_read_for_three_seconds():
    payload = random.randbytes(3_000_000)
    opener, joiner, ticket = pair("opener", {"stdin": file_of(payload)})
    time.sleep(3)
    assert joiner.stdout.read() == payload
    opener.expect_success()
    joiner.expect_success()
    assert counts(ticket) == "opener 3000000 finished joiner 0 finished"


def both_inputs_are_empty():
    opener, joiner, ticket = pair("opener", {"stdin": DEVNULL})
    opener.expect_success()
    joiner.expect_success()
    assert counts(ticket) == "opener 0 finished joiner 0 finished"


def an_ipv6_address_is_written_as_the_relay_takes_it():
    ipv6 = {"stdin": file_of(b"hello"), "address": f"[::ffff:127.0.0.1]:{PORT}"}
    sender, receiver, _ = pair("opener", ipv6)
    assert receiver.stdout.read() == b"hello"
    sender.expect_success()


def a_whole_question_can_be_answered(role, size):
    question = random.randbytes(size)
    asker, answerer, _ = pair(role, {"stdin": file_of(question)}, {})
    assert answerer.stdout.read() == question  # This reads to the end, as `sort` or `wc` would.
    answerer.finish(b"answer")
    assert asker.stdout.read() == b"answer"
    asker.expect_success()
    answerer.expect_success()


class Source:
    """An input for a client. It's a socket, so that it can fail as well as end."""

    def __init__(self):
        with socket.create_server(("127.0.0.1", 0)) as server:
            self.writer = socket.create_connection(server.getsockname())
            self.reader = server.accept()[0]

    def end(self):
        self.writer.close()

    def fail(self):
        reset(self.writer)


def only_a_whole_input_looks_finished(role, size, reply, fate):
    """Whatever becomes of a sender, both clients and the counts say whether its input was whole."""
    payload, source = random.randbytes(size), Source()
    sender, receiver, ticket = pair(role, {"stdin": source.reader}, {})
    receiver.give(b"hello")
    if reply == "finished":
        receiver.stdin.close()
    assert sender.stdout.read(5) == b"hello"
    in_background(source.writer.sendall, payload)
    assert receiver.stdout.read(size) == payload

    match fate:
        case "input ends":
            source.end()
            receiver.stdin.close()
            sender.expect_success()
        case "input fails":
            source.fail()
            sender.expect_failure("cut short")
        case ("signal", number):
            sender.send_signal(number)
            sender.expect_stopped_by(number)
        case ("signal to its whole pipeline", number):
            # The program that feeds it dies too. Pausing it makes it meet both at once.
            sender.pause()
            sender.send_signal(number)
            source.end()
            sender.send_signal(SIGCONT)
            sender.expect_stopped_by(number)

    if fate == "input ends":
        receiver.expect_success()
        assert side(ticket, role) == (size, "finished")
    else:
        receiver.expect_failure("cut short")
        assert side(ticket, role) == (size, "broken")
    assert receiver.stdout.read() == b""


def sender_is_stopped_at_full_speed(role, number):
    sender, receiver, ticket = pair(role, {"stdin": open("/dev/zero", "rb")})
    receiver.stdout.read(random.randrange(5_000_000))
    sender.send_signal(number)
    sender.expect_stopped_by(number)
    receiver.stdout.read()
    receiver.expect_failure("cut short")
    assert side(ticket, role)[1] == "broken"


def only_ctrl_d_finishes_a_terminal(role, fate):
    keyboard, terminal = os.openpty()
    sender, receiver, ticket = pair(role, {"stdin": terminal})
    os.write(keyboard, b"hello\n")
    assert receiver.stdout.read(6) == b"hello\n"
    if fate == "Ctrl-D":
        os.write(keyboard, b"\x04")
        sender.expect_success()
        receiver.expect_success()
    else:
        # A read that begins after the hangup gets no error, and SIGHUP may come later or never.
        sender.pause()
        os.close(keyboard)
        sender.send_signal(SIGCONT)
        receiver.expect_failure("cut short")
        sender.expect_failure("cut short")
        assert side(ticket, role) == (6, "broken")


def stopped_opener_gives_up_its_code(number, size):
    opener = Client("open", stdin=file_of(bytes(size)))
    code = opener.expect_line("code ")
    opener.send_signal(number)
    opener.expect_stopped_by(number)
    time.sleep(0.3)

    # This comes from an address of its own, since one address only gets ten wrong guesses.
    with call("join " + code, source=f"127.0.1.{int(number)}") as joiner:
        assert expect_line(joiner, "error").startswith("no-such-code ")


def closed(descriptor):
    return {"preexec_fn": lambda: os.close(descriptor)}


def closed_input_is_not_an_empty_one(role):
    sender, receiver, ticket = pair(role, closed(0))
    sender.expect_failure("Bad file descriptor")
    receiver.expect_failure("cut short")
    assert side(ticket, role) == (0, "broken")


def output_that_cannot_be_written_is_a_failure(role, output):
    options = closed(1) if output == "closed" else {"stdout": open(output, "wb")}
    _, receiver, _ = pair(role, {"stdin": file_of(b"hello")}, {"stdin": DEVNULL, **options})
    receiver.expect_failure("cut short")


def closed_standard_error_changes_no_bytes():
    opener = Client("open", stdin=file_of(b"there"))
    joiner = Client("join", opener.expect_line("code "), **closed(2))
    assert joiner.communicate(b"back") == (b"there", b"") and joiner.wait() == 0
    assert opener.stdout.read() == b"back" and opener.wait() == 0


def ignored_signal_stays_ignored():
    as_nohup_does = {"preexec_fn": lambda: signal.signal(SIGHUP, signal.SIG_IGN)}
    sender, receiver, _ = pair("opener", as_nohup_does)
    sender.send_signal(SIGHUP)
    assert sender.communicate(b"hello") == (b"", b"") and sender.wait() == 0
    assert receiver.stdout.read() == b"hello"
    receiver.expect_success()


def bytes_for_a_stopped_receiver_never_look_sent(role, number, reply, size):
    source = Source()
    sender, receiver, ticket = pair(role, {"stdin": source.reader}, {})
    source.writer.sendall(b"first half")
    assert receiver.stdout.read(10) == b"first half"
    if reply == "finished":
        receiver.stdin.close()
        wait_for_counts(ticket, " 0 finished")
    receiver.send_signal(number)
    receiver.expect_stopped_by(number)

    source.writer.sendall(bytes(size))
    source.end()
    sender.expect_failure("cut short")
    assert side(ticket, role)[1] == "broken"


def sender_waits_for_bytes_that_are_on_their_way(role, fate):
    """This much fits in the buffers along the way, but not in the receiver's own."""
    payload, port = random.randbytes(1_000_000), PORT + 1
    with running_relay(port) as own_relay:
        sender, receiver, ticket = pair(role, {"stdin": file_of(payload)}, port=port)
        wait_for_counts(ticket, " 0 finished", port)
        time.sleep(0.3)
        assert " sending" in counts(ticket, port) and sender.poll() is None

        match fate:
            case "receiver reads":
                assert receiver.stdout.read() == payload
                sender.expect_success()
                receiver.expect_success()
            case "receiver is killed":
                receiver.kill()
                sender.expect_failure("cut short")
            case "receiver's output is closed":
                receiver.stdout.close()
                receiver.expect_failure("cut short")
                sender.expect_failure("cut short")
            case "sender is killed":
                # How it ends depends on whether the relay had taken it all yet.
                sender.kill()
                is_whole = receiver.stdout.read() == payload
                is_finished = "broken" not in counts(ticket, port)
                assert receiver.wait() == (0 if is_finished else 1)
                assert is_whole or not is_finished
            case "relay is killed":
                own_relay.kill()
                sender.expect_failure("meet.py: ")
                receiver.stdout.read()
                receiver.expect_failure("cut short")


def finished_bytes_are_written_out_whatever_becomes_of_the_reply(role, reply):
    """The sender leaves once its bytes have arrived, while the receiver's output is behind."""
    payload, source = random.randbytes(100_000), Source()  # This is more than a pipe holds.
    sender, receiver, ticket = pair(role, {"stdin": file_of(payload)}, {"stdin": source.reader})
    wait_for_counts(ticket, f"{role} 100000 finished")
    sender.kill()
    sender.wait()
    for piece in reply:
        source.writer.sendall(piece)
        time.sleep(0.2)
    source.end()
    time.sleep(0.2)
    assert receiver.stdout.read() == payload, "some of the bytes were dropped"
    receiver.expect_failure("cut short")


def against_a_stand_in(sent, answers):
    """Joins a client to a stand-in for the relay, which takes its input, sends it a reply and gives
    these answers to `counts`, in turn. Returns the client, once it has written out the reply."""
    with socket.create_server(("127.0.0.1", 0)) as server:
        address = address_at(server.getsockname()[1])
        client = Client("join", "a b c d e", stdin=file_of(sent), address=address)
        meeting = server.accept()[0]
        meeting.sendall(b"joined 123\n")
        assert meeting.makefile("rb").read() == b"join a b c d e\n" + sent
        client.expect_line("joined ")

        server.settimeout(10)
        for answer in answers:
            try:
                asker = server.accept()[0]
            except TimeoutError:
                raise AssertionError(f"it didn't ask for {answer!r}")
            with asker, asker.makefile("rb") as request:
                assert request.readline() == b"counts 123\n"
                if answer is None:
                    assert request.read() == b""
                else:
                    asker.sendall(answer.encode())

    # Whatever became of its own bytes, it still writes out the other side's.
    time.sleep(0.2)
    with meeting:
        meeting.sendall(b"reply")
    assert client.stdout.read() == b"reply"
    return client


def sender_succeeds_only_if_the_relay_confirms_every_byte():
    def joiner(flow):
        return f"counts opener 5 finished joiner {flow}\n"

    busy, unknown = "error busy try again later\n", "error no-such-ticket it's wrong\n"
    against_a_stand_in(b"hello", [joiner("5 sending"), busy, joiner("5 finished")]).expect_success()
    against_a_stand_in(b"", []).expect_success()
    for answers in [joiner("5 sending"), joiner("5 broken")], [joiner("4 finished")]:
        against_a_stand_in(b"hello", answers).expect_failure("cut short")

    # The relay has gone, has forgotten, hangs up, stops part-way through its line, or is silent.
    for answers in [joiner("5 sending")], [unknown], [""], [joiner("5 finished")[:-4]], [None]:
        against_a_stand_in(b"hello", answers).expect_failure("couldn't find out")


def run(check, *arguments):
    try:
        with time_limit(60):
            check(*arguments)
    except AssertionError as failure:
        failures.append(check)
        print(f"{check.__name__}{arguments} failed: {failure}", flush=True)


def run_each(check, *choices):
    for arguments in itertools.product(*choices):
        run(check, *arguments)


failures = []
with running_relay():
    run(opener_is_interrupted_half_way)
    run(joiner_is_killed_half_way)
    run(opener_cannot_read_its_input)
    run(receiver_is_interrupted_before_anything_is_sent)
    run(opener_is_interrupted_while_it_waits)
    run(output_is_not_read_for_three_seconds)
    run(both_inputs_are_empty)
    run(an_ipv6_address_is_written_as_the_relay_takes_it)
    run_each(a_whole_question_can_be_answered, ROLES, [0, 8, 3_000_000])

    stops = itertools.product(["signal", "signal to its whole pipeline"], SIGNALS)
    fates = ["input ends", "input fails", *stops]
    replies = ["finished", "still open"]
    run_each(only_a_whole_input_looks_finished, ROLES, [0, 300_000], replies, fates)
    run_each(sender_is_stopped_at_full_speed, ROLES, SIGNALS)
    run_each(only_ctrl_d_finishes_a_terminal, ROLES, ["Ctrl-D", "hangup"])
    run_each(stopped_opener_gives_up_its_code, SIGNALS, [0, 300_000])
    run_each(closed_input_is_not_an_empty_one, ROLES)
    run_each(output_that_cannot_be_written_is_a_failure, ROLES, ["/dev/full", "closed"])
    run(closed_standard_error_changes_no_bytes)
    run(ignored_signal_stays_ignored)

    run_each(bytes_for_a_stopped_receiver_never_look_sent, ROLES, SIGNALS, replies, [1, 50_000])
    fates = ["receiver reads", "receiver is killed", "receiver's output is closed"]
    fates += ["sender is killed", "relay is killed"]
    run_each(sender_waits_for_bytes_that_are_on_their_way, ROLES, fates)

    # The first piece draws a reset, which the client meets as it finishes, or as it sends again.
    pieces = [[b"a"], [b"a", b"b"]]
    run_each(finished_bytes_are_written_out_whatever_becomes_of_the_reply, ROLES, pieces)
    run(sender_succeeds_only_if_the_relay_confirms_every_byte)
sys.exit(f"{len(failures)} failed" if failures else 0)
