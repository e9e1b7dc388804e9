#!/usr/bin/env python3
"""A small client, which pipes standard input and output through the relay.

    meet.py HOST:PORT [resumable] open
    meet.py HOST:PORT [resumable] join WORD WORD WORD WORD WORD
    meet.py HOST:PORT counts TICKET

The relay's own lines go to standard error. It exits with 0 only if it has written out all that the
other side sent, and all of its own input has reached the other's computer. With `resumable`, it
picks the transfer up again if it loses the relay. One WORD may be _, if you didn't catch it.
"""
import collections
import contextlib
import enum
import os
import re
import select
import signal
import socket
import struct
import sys
import threading
import time

STOP_SIGNALS = [signal.SIGINT, signal.SIGTERM, signal.SIGHUP]
COUNTS_PATIENCE = 10  # how many seconds the relay may be silent or busy when it's asked for counts
REPLY_WITHIN = 60  # how many seconds the relay may take to answer a request
JOINED_WITHIN = 660  # By then, the relay would have said that the code has expired.
INPUT_IS_TERMINAL = os.isatty(0)

RETRY_FOR = 300  # seconds
RETRY_WITHIN = 4.5  # how many seconds one try at resuming may take
QUIT_WITHIN = 1.8  # seconds
CHECK_EVERY = 15  # how many seconds a link may be quiet before it's compared with the counts
MAX_KEPT = 64 << 20  # This has to be more than the buffers between here and the relay can hold.
MAX_UNWRITTEN = 1 << 20  # While the output is this far behind, nothing more is taken for it.
RELAY_KEEPS = 2 << 20  # the most of the other side's bytes that the relay can send again

last_word = threading.RLock()  # A thread that ends the program keeps this, so only one says why.
on_failure = []  # what to call before the program fails or is stopped


def write_all(descriptor, data):
    while data:
        data = data[os.write(descriptor, data) :]


def say(line):
    write_all(2, f"{line}\n".encode())


def start_thread(work, *arguments):
    """Every thread begins here, so that only the main one takes signals. `transfer` says why."""

    def run():
        signal.pthread_sigmask(signal.SIG_BLOCK, STOP_SIGNALS)
        work(*arguments)

    thread = threading.Thread(target=run, daemon=True)
    thread.start()
    return thread


def say_last(reason, end_program):
    try:
        last_word.acquire()
        say(f"meet.py: {reason}")
    finally:
        for work in on_failure:
            work()
        end_program()


def report(news):
    with last_word:  # If the program is ending, this stops the thread instead.
        with contextlib.suppress(OSError):
            say(f"meet.py: {news}")


def give_up(reason):
    """Ends the program, whatever the other thread is waiting for."""
    say_last(reason, lambda: os._exit(1))


@contextlib.contextmanager
def exit_on_error(meaning, but_first=lambda: None):
    try:
        yield
    except OSError as error:
        but_first()
        give_up(f"{meaning}: {error}")


def stop(number, _frame):
    signal.signal(number, signal.SIG_DFL)
    say_last(f"cut short by {signal.Signals(number).name}", lambda: signal.raise_signal(number))


def repeat_signal(wakeups):
    """Python puts off a signal that comes just before a blocking call, so this sends it again."""
    number = os.read(wakeups, 1)[0]
    time.sleep(1)
    os.kill(os.getpid(), number)


def handle_signals():
    wakeups, waker = os.pipe()
    os.set_blocking(waker, False)
    signal.set_wakeup_fd(waker)
    start_thread(repeat_signal, wakeups)
    for number in STOP_SIGNALS:
        if signal.getsignal(number) != signal.SIG_IGN:
            signal.signal(number, stop)


def reset_on_close(relay, is_on):
    """While this is on, even SIGKILL resets the connection, and can't pass for a finish."""
    relay.setsockopt(socket.SOL_SOCKET, socket.SO_LINGER, struct.pack("ii", is_on, 0))


def keep_alive(relay, is_on):
    """While this is on, an idle connection fails within a minute of its link's death."""
    relay.setsockopt(socket.SOL_SOCKET, socket.SO_KEEPALIVE, is_on)
    idle = getattr(socket, "TCP_KEEPIDLE", None) or socket.TCP_KEEPALIVE
    for option, value in (idle, 30), (socket.TCP_KEEPINTVL, 10), (socket.TCP_KEEPCNT, 3):
        relay.setsockopt(socket.IPPROTO_TCP, option, value)


def call(address, request, timeout=None):
    relay = socket.create_connection(address, timeout)
    reset_on_close(relay, True)

    # Whatever followed a line break would go to the other side, as if it were input.
    relay.sendall(os.fsencode(" ".join(request.splitlines())) + b"\n")
    return relay


def read_line(relay):
    """Reads one line, and none of what follows it."""
    return relay.makefile("rb", buffering=0).readline(256).decode(errors="replace")


def flow_in(line, role):
    """Returns one side's bytes and state from a line of counts, or None if it doesn't have them."""
    flow = re.search(rf" {role} (\d+) (sending|finished|broken)\s", line)
    return flow and (int(flow[1]), flow[2])


def wait_for_delivery(ask, role, sent):
    """Returns whether every byte reached the other's computer. It polls the counts to learn."""
    pause = 0.01
    while True:
        line = ask()
        flow = flow_in(line, role)
        if not flow:
            raise ConnectionError(line.strip() or "the relay hung up")
        if flow[1] != "sending":
            return flow == (sent, "finished")
        time.sleep(pause)
        pause = min(pause * 2, 1)


class CannotResume(Exception):
    pass


class Meeting:
    """Makes this side's requests about its meeting, each on a new connection."""

    def __init__(self, address, role, ticket, key=None):
        self.address, self.role, self.ticket, self.key = address, role, ticket, key
        self.partner = "joiner" if role == "opener" else "opener"

    def ask_counts(self):
        deadline = time.monotonic() + COUNTS_PATIENCE
        while True:
            with socket.create_connection(self.address, COUNTS_PATIENCE) as relay:
                relay.sendall(f"counts {self.ticket}\n".encode())
                line = relay.makefile("rb").readline().decode(errors="replace")
            if not line.startswith("error busy") or time.monotonic() >= deadline:
                return line
            time.sleep(1)

    def resume(self, received, deadline):
        """Returns a new connection, and how many of this side's bytes the relay has taken."""
        relay = call(self.address, f"resume {self.key} {received}", RETRY_WITHIN / 2)
        relay.settimeout(max(deadline - time.monotonic(), 0.1))
        line = read_line(relay)
        if taken := re.fullmatch(r"resumed (\d+)\n", line):
            return relay, int(taken[1])
        relay.close()

        # The rest isn't shown, since on a strange network it could be an echo of the key.
        refusal = re.match(r"error ([a-z-]+)(?=\s)", line)
        if refusal and refusal[1] in ["no-such-key", "bad-offset"]:
            raise CannotResume(refusal[0])
        raise ConnectionError(refusal[0] if refusal else "the relay didn't answer")

    def quit(self):
        """Spares the other side a wait of five minutes, if the relay can be told in time."""

        def tell_relay():
            with contextlib.suppress(OSError), socket.create_connection(self.address) as relay:
                relay.sendall(f"quit {self.key}\n".encode())
                relay.recv(256)

        start_thread(tell_relay).join(QUIT_WITHIN)


class PlainChannel:
    """Carries a transfer on one connection. `ResumableChannel` has the same methods."""

    def __init__(self, relay, meeting):
        self.relay, self.meeting = relay, meeting

        # This one can't resume, so it gives a silent link every chance to come back.
        keep_alive(relay, False)
        relay.settimeout(None)

    def send(self, chunk):
        self.relay.sendall(chunk)

    def finish(self):
        self.relay.shutdown(socket.SHUT_WR)

    def receive(self):
        """Returns some of the other side's bytes, or none once it has finished."""
        return self.relay.recv(1 << 16)

    def confirm(self, sent):
        """Returns whether all of the input reached the other's computer."""
        return sent == 0 or wait_for_delivery(self.meeting.ask_counts, self.meeting.role, sent)

    def allow_clean_close(self):
        reset_on_close(self.relay, False)


class ResumableChannel:
    """Carries a transfer on as many connections as it takes. It passes the bytes through a socket
    pair to a `Carrier`, which has a thread of its own, and a `Watchdog` has another."""

    def __init__(self, relay, meeting):
        self.meeting = meeting
        self.to_carrier, to_channel = socket.socketpair()
        self.carrier = Carrier(relay, meeting, to_channel)
        start_thread(self.carrier.run)
        start_thread(Watchdog(self.carrier, meeting).run)

    def send(self, chunk):
        try:
            self.to_carrier.sendall(chunk)
        except OSError as error:
            raise self.carrier.failure or error

    def finish(self):
        self.to_carrier.shutdown(socket.SHUT_WR)

    def receive(self):
        chunk = self.to_carrier.recv(1 << 16)
        if not chunk:
            if not self.carrier.incoming.is_whole:
                raise self.carrier.failure
            self.carrier.incoming.is_written_out.set()
        return chunk

    def confirm(self, sent):
        if sent > 0:
            return wait_for_delivery(self.keep_asking_counts, self.meeting.role, sent)

        # There's nothing to confirm, but the finish may yet have to be sent again.
        with contextlib.suppress(OSError):
            wait_for_delivery(self.keep_asking_counts, self.meeting.role, sent)
        return True

    def keep_asking_counts(self):
        """Keeps trying for as long as the transfer may still be resumed."""
        while not self.carrier.failure:
            with contextlib.suppress(OSError):
                line = self.meeting.ask_counts()
                if re.fullmatch(r"(counts|error) .*\n", line):
                    return line
            time.sleep(1)
        line = self.meeting.ask_counts()
        if (flow := flow_in(line, self.meeting.role)) and flow[1] == "sending":
            raise self.carrier.failure
        return line

    def allow_clean_close(self):
        with contextlib.suppress(OSError):  # It may be between connections.
            reset_on_close(self.carrier.connection.relay, False)


class Outgoing:
    """This side's bytes. The latest that were sent are kept, in case the relay didn't take them."""

    def __init__(self):
        self.kept, self.unsent = collections.deque(), collections.deque()
        self.oldest = self.sent = 0  # `kept` has the input between these two offsets.
        self.has_ended = False

    def take_from(self, channel):
        if chunk := channel.recv(1 << 16):
            self.unsent.append(chunk)
        else:
            self.has_ended = True

    def send_to(self, relay):
        count = relay.send(self.unsent[0])
        chunk = self.unsent.popleft()
        if count < len(chunk):
            self.unsent.appendleft(chunk[count:])
        if self.kept and len(self.kept[-1]) < 4096:  # Tiny pieces would be mostly overhead.
            self.kept[-1] += chunk[:count]
        else:
            self.kept.append(chunk[:count])
        self.sent += count
        while self.sent - self.oldest > MAX_KEPT:
            self.oldest += len(self.kept.popleft())

    def go_back_to(self, taken):
        if not self.oldest <= taken <= self.sent:
            raise CannotResume("the relay asked for input that isn't kept")
        while self.sent > taken:
            chunk = self.kept.pop()
            if (excess := self.sent - taken) < len(chunk):
                self.kept.append(chunk[:-excess])
                chunk = chunk[-excess:]
            self.unsent.appendleft(chunk)
            self.sent -= len(chunk)


class Incoming:
    """The other side's bytes, on their way to the output."""

    def __init__(self):
        self.unwritten = b""
        self.received = 0  # over all connections
        self.is_whole = False
        self.is_written_out = threading.Event()

    def add(self, chunk):
        self.unwritten += chunk
        self.received += len(chunk)

    def write_to(self, channel):
        self.unwritten = self.unwritten[channel.send(self.unwritten) :]

    def is_held_up(self):
        return len(self.unwritten) >= MAX_UNWRITTEN


class Doubt(enum.Enum):
    SILENT = enum.auto()  # The link looks dead.
    STUCK = enum.auto()  # This side's bytes stand still, but the other side may just be slow.


class Connection:
    """One of a resumable transfer's connections, and all that starts afresh with the next."""

    def __init__(self, relay, incoming, is_partner_slow=False):
        self.relay = relay
        self.is_partner_slow = is_partner_slow  # The last one was stuck, and not dead.
        self.has_sent_finish = self.has_read_finish = False

        # The watchdog sets these.
        self.doubt = None
        self.counted = None  # this side's bytes in the latest counts

        self.size_buffer(incoming)
        keep_alive(relay, True)
        relay.setblocking(False)

    def size_buffer(self, incoming):
        # What's acknowledged but unread has to stay under the mebibyte that the relay keeps. While
        # the output is held up, a resume goes back over all of that, so it's far less.
        size = 64 << 10 if incoming.is_held_up() else 384 << 10
        self.relay.setsockopt(socket.SOL_SOCKET, socket.SO_RCVBUF, size)

    def drop(self):
        """Returns what had arrived unread. It peeks, since on a live link a read brings more."""
        with self.relay, contextlib.suppress(OSError):
            return self.relay.recv(RELAY_KEEPS, socket.MSG_PEEK)
        return b""


class Outage:
    """Tells the user once that the relay has been lost, and once that it's back. A resume that
    only finds the other side slow says neither."""

    def __init__(self):
        self.has_begun = False

    def begin(self, cause):
        if not self.has_begun:
            self.has_begun = True
            report(f"lost the relay: {cause}")

    def end(self):
        if self.has_begun:
            report("back with the relay")


class Carrier:
    """Moves bytes between a channel and the relay, and replaces the connection whenever it breaks.

    One thread does all the reading and writing of a connection, since a system only reports a reset
    once, and a read in another thread could then take it for a finish. Other threads only look at
    its state, apart from a connection's `doubt` and `counted`, and `is_written_out`."""

    def __init__(self, relay, meeting, channel):
        self.meeting, self.channel = meeting, channel
        channel.setblocking(False)
        self.outgoing, self.incoming = Outgoing(), Incoming()
        self.connection = Connection(relay, self.incoming)
        self.failure = None  # why it has given up

    def run(self):
        try:
            while True:
                try:
                    self.carry()
                    error = None
                except OSError as raised:
                    error = raised
                unread = self.connection.drop()
                if not self.incoming.is_held_up():
                    self.incoming.add(unread)
                    unread = b""
                self.come_back(error)
        except CannotResume as reason:
            self.incoming.add(unread)  # The meeting may be over, and then this is the only copy.
            self.fail(ConnectionError(reason))

    def carry(self):
        """Carries bytes until the connection breaks, or returns if this side's seem to be stuck."""
        connection, outgoing, incoming = self.connection, self.outgoing, self.incoming
        relay, channel = connection.relay, self.channel
        while not connection.doubt:
            if outgoing.has_ended and not outgoing.unsent and not connection.has_sent_finish:
                relay.shutdown(socket.SHUT_WR)
                connection.has_sent_finish = True
            if connection.has_read_finish and not incoming.is_whole:
                incoming.is_whole = True
                channel.shutdown(socket.SHUT_WR)

            to_read, to_write = [], []
            if incoming.unwritten:
                to_write.append(channel)
            elif not connection.has_read_finish:
                to_read.append(relay)
            if outgoing.unsent:
                to_write.append(relay)
            elif not outgoing.has_ended:
                to_read.append(channel)
            readable, writable, _ = select.select(to_read, to_write, [], 0.25)

            if channel in readable:
                outgoing.take_from(channel)
            if channel in writable:
                was_held_up = incoming.is_held_up()
                incoming.write_to(channel)
                if was_held_up:
                    connection.size_buffer(incoming)
            if relay in readable:
                incoming.add(chunk := relay.recv(1 << 16))
                connection.has_read_finish = not chunk
            if relay in writable:
                outgoing.send_to(relay)
            if number := relay.getsockopt(socket.SOL_SOCKET, socket.SO_ERROR):
                raise OSError(number, os.strerror(number))
        if connection.doubt is Doubt.SILENT:
            raise TimeoutError("the link has gone silent")

    def come_back(self, error):
        """Replaces the connection, which broke with this error, or was only stuck if it's None."""
        outage = Outage()
        if error:
            outage.begin(error)
        relay, taken = self.keep_resuming(outage)

        # If the other side were the one holding things up, the relay would have had bytes in hand.
        if taken == self.connection.counted and taken < self.outgoing.sent:
            outage.begin("the link has gone silent")
        self.outgoing.go_back_to(taken)
        self.connection = Connection(relay, self.incoming, is_partner_slow=not outage.has_begun)
        outage.end()

    def keep_resuming(self, outage):
        deadline = time.monotonic() + RETRY_FOR
        while True:
            began = time.monotonic()
            try:
                return self.meeting.resume(self.incoming.received, began + RETRY_WITHIN)
            except CannotResume as refusal:
                outage.begin(refusal)
                raise
            except OSError as error:
                outage.begin(error)
                if began >= deadline:
                    raise CannotResume(f"couldn't resume for five minutes: {error}")
            time.sleep(max(0, began + 1 - time.monotonic()))

    def fail(self, failure):
        incoming = self.incoming

        # The other side's bytes may all be here, with only their finish lost in the break.
        with contextlib.suppress(OSError):
            if not incoming.is_whole:
                flow = flow_in(self.meeting.ask_counts(), self.meeting.partner)
                incoming.is_whole = flow == (incoming.received, "finished")

        self.failure = failure
        self.channel.setblocking(True)
        if incoming.unwritten:
            self.channel.sendall(incoming.unwritten)
        self.channel.shutdown(socket.SHUT_RDWR)
        if not self.outgoing.has_ended:
            incoming.is_written_out.wait()
            give_up(f"the transfer was cut short while sending: {failure}")


class Watchdog:
    """Keepalives only notice a dead link while it's idle, so this goes by the counts too. If they
    leave it in doubt twice running, it has the carrier replace the connection."""

    def __init__(self, carrier, meeting):
        self.carrier, self.meeting = carrier, meeting

    def run(self):
        earlier = None
        while not self.carrier.failure:
            connection, before = self.carrier.connection, self.progress()
            self.wait_for_next_check()
            doubt = self.check_counts(connection) if self.progress() == before else None
            if self.progress() != before:
                doubt = None
            if doubt and earlier:
                connection.doubt = doubt
            earlier = doubt

    def progress(self):
        return self.carrier.connection, self.carrier.incoming.received

    def wait_for_next_check(self):
        for _ in range(CHECK_EVERY):
            time.sleep(1)

            # After both finishes no reset can come, though a tunnel may still lose the bytes.
            latest = self.carrier.connection
            if latest.has_sent_finish and latest.has_read_finish and not latest.is_partner_slow:
                return

    def check_counts(self, connection):
        """Returns a `Doubt`, or None if the counts give no cause for one."""
        try:
            line = self.meeting.ask_counts()
        except ConnectionResetError:
            return None  # A crowded relay does that.
        except OSError:
            return Doubt.SILENT
        own, theirs = flow_in(line, self.meeting.role), flow_in(line, self.meeting.partner)
        if not own or not theirs:
            return None

        outgoing, incoming = self.carrier.outgoing, self.carrier.incoming
        is_listening = not incoming.unwritten and not connection.has_read_finish
        if is_listening and theirs != (incoming.received, "sending"):
            return Doubt.SILENT
        has_stood_still, connection.counted = own == (connection.counted, "sending"), own[0]
        if theirs[0] - incoming.received > RELAY_KEEPS:
            return None  # A tunnel is holding those bytes, and a resume would lose them for good.
        if has_stood_still and (connection.counted < outgoing.sent or connection.has_sent_finish):
            return Doubt.STUCK
        return None


def read_input():
    with exit_on_error("the transfer was cut short while sending"):
        chunk = os.read(0, 1 << 16)
        if not chunk and INPUT_IS_TERMINAL and not os.isatty(0):
            raise OSError("the terminal hung up")  # That reads just like Ctrl-D.
        return chunk


def send_input(channel, may_receive):
    """Returns how many bytes there were. An empty input is finished before anything is received."""
    sent = 0
    try:
        if not select.select([0], [], [], 0)[0]:
            may_receive.set()
        while chunk := read_input():
            may_receive.set()
            channel.send(chunk)
            sent += len(chunk)
        channel.finish()
    finally:
        may_receive.set()
    return sent


def receive_output(channel, may_receive):
    may_receive.wait()
    with exit_on_error("the transfer was cut short while receiving"):
        while chunk := channel.receive():
            write_all(1, chunk)
        os.close(1)  # Whatever reads the output may be waiting for its end before it answers.


def transfer(channel):
    # Ctrl-C also ends a program that feeds this one, which looks like the end of the input. So the
    # thread that sends is the one that takes signals, and it's stopped before it can finish.
    may_receive = threading.Event()
    receiver = start_thread(receive_output, channel, may_receive)

    # Whatever the relay does with this side's bytes, the other side's are written out first.
    with exit_on_error("the transfer was cut short while sending", but_first=receiver.join):
        sent = send_input(channel, may_receive)

    # This asks at once, since the counts could be forgotten before a slow output has been written.
    with exit_on_error("couldn't find out whether the input arrived", but_first=receiver.join):
        has_arrived = channel.confirm(sent)
    receiver.join()
    if not has_arrived:
        give_up("the transfer was cut short: some of the input may not have arrived")
    channel.allow_clean_close()


def begin(relay, meeting):
    if meeting.key:
        on_failure.append(meeting.quit)
    say(f"joined {meeting.ticket}")
    transfer(ResumableChannel(relay, meeting) if meeting.key else PlainChannel(relay, meeting))


def parse_address(host_and_port):
    host, _, port = host_and_port.rpartition(":")
    with contextlib.suppress(ValueError):
        host = host.strip("[]").encode("idna").decode()
        if host and 0 < int(port) < 65536:
            return host, int(port)
    give_up(f"expected HOST:PORT, but got {host_and_port!r}")


def meet(host_and_port, request):
    address = parse_address(host_and_port)
    relay = call(address, " ".join(request), REPLY_WITHIN)
    keep_alive(relay, True)

    role = "joiner"
    while True:
        with exit_on_error("lost the relay"):
            line = read_line(relay).strip() or "error the relay hung up"
        kind, _, rest = line.partition(" ")
        if kind == "joined":
            return begin(relay, Meeting(address, role, *rest.split(" ", 1)))
        say(line)
        if kind == "code":
            role = "opener"
            relay.settimeout(JOINED_WITHIN)
        else:
            sys.exit(0 if kind == "counts" else 1)


if len(sys.argv) < 3:
    sys.exit(__doc__)

# If a standard stream is closed, the socket would get its number, so a stand-in takes that first.
# Those for input and output are opened the wrong way round, so that using them still fails.
for stream, mode in (sys.stdin, os.O_WRONLY), (sys.stdout, os.O_RDONLY), (sys.stderr, os.O_WRONLY):
    if stream is None:
        os.open(os.devnull, mode)

handle_signals()
with exit_on_error("couldn't talk to the relay"):
    meet(sys.argv[1], sys.argv[2:])
