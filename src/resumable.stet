// Carries bytes both ways for a pair in which either side is resumable.
//
// A `resume` has to find the offsets exactly as they stand. So where plain.stet waits inside its
// reads and writes, this does all that it can without waiting, records the offsets, and only then
// waits. No other task runs in between.
import net
import tasks
import ./backlog { Backlog, resumable_lookback }
import ./carry { Broken, chunk_size, stall_limit }
import ./code { Code }
import ./places { Places, Return }
import ./switchboard { Board, Flow, FlowState, Party, ResumeKey, Role }

const away_limit = 5m

// Whether a side is connected, and whether it can come back from a break. It's `gone` for good if
// it broke without a key or before it was told its key, and once it has quit or stayed away.
type Presence =
  | plain
  | resumable(key: ResumeKey)
  | away(key: ResumeKey, since: MonotonicTime)
  | gone

// How far a side's finish has got, on its way to its partner's latest connection.
type Finish = not_yet | taken | passed_on | arrived

type Side {
  role: Role,
  presence: Presence,

  // These are about its latest connection. One that has broken may still have bytes to read.
  socket: net.ConnId,
  early_bytes: List<u8>,
  has_input: Bool = true,

  // These are about what it has sent.
  backlog: Backlog,
  finish: Finish = :not_yet,
  state: FlowState = :sending,
  held_up_since: MonotonicTime? = none,
}
  // A side only counts as finished once its finish has been taken, and all of its bytes passed on.
  claim if @state is :finished {
    @finish is not :not_yet and @backlog.passed_on == @backlog.all.size
  }

fn Side.new(role: Role, party: Party, partner: Party) -> Side {
  Side {
    role,
    presence: if party.key is some(key) { :resumable(key) } else { :plain },
    socket: party.socket,
    early_bytes: party.early_bytes,
    backlog: Backlog.new(if partner.key is none { 0 } else { resumable_lookback }),
  }
}

fn Side.is_here(self) -> Bool { @presence is :plain | :resumable(_) }

fn Side.can_resume(self) -> Bool { @presence is :resumable(_) | :away(_, _) }

fn Side.key(self) -> Str? {
  match @presence {
    :resumable(key) | :away(key, _) => key
    :plain | :gone => none
  }
}

// Greets each party, and sends it what the other sends until the meeting is over. A connection
// that it doesn't close is left to be reset.
pub fn both_ways(code: Code, opening: Party, joining: Party, ticket: Str) {
  // Each of these has its own claims.
  claim never uses Net.write except [Side.welcome, come_back, deliver]
  claim never uses Net.read except [Side.read]
  claim never uses Net.shutdown except [deliver]
  claim never uses Backlog.add except [Side.read]
  claim never uses Backlog.mark_sent except [deliver]
  claim never uses Backlog.mark_maybe_sent except [deliver]
  claim never uses Backlog.restart_at except [come_back]
  claim never uses come_back except [follow_place]
  claim never uses Board except [Side.record]

  // The backlogs are made here, and their room is only given back once they've done their work.
  claim Backlog.new.calls.size <= 2
  claim before Places.end(ended) { ended == code and (exchange returned _ or exchange failed _) }

  var opener = Side.new(:opener, opening, joining), joiner = Side.new(:joiner, joining, opening)
  opener.welcome(ticket)
  joiner.welcome(ticket)
  {
    exchange(code, edit opener, edit joiner)
    if gets_clean_close(opener, joiner) { Net.close(opener.socket) }
    if gets_clean_close(joiner, opener) { Net.close(joiner.socket) }
  } catch Broken(_) {}

  opener.record_outcome(code)
  joiner.record_outcome(code)
  Places.end(code)
}

// Returns once neither direction has anything left to do.
fn exchange(code: Code, edit opener: Side, edit joiner: Side) {
  var chunk = List<u8>(), pause = 1ms
  chunk.reserve(chunk_size)
  loop {
    follow_place(code, edit opener, edit joiner, edit chunk)
    follow_place(code, edit joiner, edit opener, edit chunk)
    one_way(code, edit opener, edit joiner, edit chunk)
    one_way(code, edit joiner, edit opener, edit chunk)
    if is_settled(opener, joiner) and is_settled(joiner, opener) { return }

    record_range(opener, joiner)
    record_range(joiner, opener)
    opener.let_go_if_broken()
    joiner.let_go_if_broken()

    // Nothing signals an acknowledgment, or a break behind a finish, so this polls as well.
    is_ready = wait_for_sockets(code, opener, joiner, pause)
    pause = if is_ready { 1ms } else { min(pause * 2, 250ms) }
    if not tasks.yield_now() { fail Broken {} }
  }
}

fn Side.welcome(edit self, ticket: Str) {
  // A key is only shown to its own side.
  claim before Net.write_some(to, line) {
    identical(to.id(), old @socket)
      and if (old self).key() is some(own) {
        line == "joined {ticket} {own}\n".bytes
      } else {
        line == "joined {ticket}\n".bytes
      }
  }

  @greet(if @key() is some(key) { "joined {ticket} {key}\n" } else { "joined {ticket}\n" })

  // A side that was never sent its key can't come back.
  if not @is_here() { @presence = :gone }
}

// Begins a connection's stream. It has been sent next to nothing yet, so there's room for a line.
fn Side.greet(edit self, line: Str) {
  Net.reset_on_close(@socket)
  if not (Net.write_some(@socket, line) is :sent(count) and count == line.size) { @note_break() }
}

fn Side.note_break(edit self) {
  match @presence {
    :plain => @presence = :gone
    :resumable(key) => @presence = :away(key, Clock.monotonic())
    :away(_, _) | :gone => {}
  }
}

// Acts on a `resume` or a `quit`, or on the end of the side's five minutes.
fn follow_place(code: Code, edit side: Side, edit partner: Side, edit chunk: List<u8>) {
  // A side's connection is only replaced by one that brought its key.
  claim before come_back(_, _, _, arrival) {
    last Places.take_news(asked) returned :returned(brought)
      and (old side).key() is some(own)
      and asked == own
      and identical(arrival, brought)
  }

  key = side.key() else return
  match Places.take_news(key) {
    :returned(arrival) => come_back(code, edit side, edit partner, arrival)
    :given_up => {
      take_last_bytes(code, edit side, edit partner, edit chunk)
      side.give_up()
    }
    :nothing => if side.presence is :away(_, since) and Clock.monotonic() - since >= away_limit {
      _ = Places.revoke(key)
      side.give_up()
    }
  }
}

fn come_back(code: Code, edit side: Side, edit partner: Side, arrival: Return) {
  // The caller is told how many of its bytes were taken, and goes on from its own offset.
  claim before Net.write_some(to, line) {
    identical(to.id(), arrival.socket)
      and line == "resumed {(old side).backlog.taken()}\n".bytes
      and Net.reset_on_close(to) called
  }

  claim identical(side.socket, arrival.socket) and side.early_bytes == arrival.early_bytes
  claim partner.backlog.next == arrival.received

  // Neither side's bytes, count or finish is lost.
  claim identical(side.backlog, old side.backlog) and side.finish == old side.finish
  claim partner.backlog.all == old partner.backlog.all
    and partner.backlog.passed_on == max(old partner.backlog.passed_on, arrival.received)
    and partner.finish == if old partner.finish is :not_yet { :not_yet } else { :taken }

  // By the time that it's told `resumed`, its partner's count is at least what it has received.
  claim before Net.write_some(_, _) {
    last Board.record_flow(meeting, role, flow) returned _
      and meeting == code
      and role == old partner.role
      and flow.bytes >= arrival.received
  }

  partner.backlog.restart_at(arrival.received)
  partner.record(code)
  partner.held_up_since = none
  if partner.finish is not :not_yet { partner.finish = :taken }

  side.socket = arrival.socket
  side.early_bytes = arrival.early_bytes
  if side.presence is :away(key, _) { side.presence = :resumable(key) }
  side.has_input = true
  side.greet("resumed {side.backlog.taken()}\n")
}

// A `quit` comes on a connection of its own, so it can overtake a finish that has already arrived.
fn take_last_bytes(code: Code, edit side: Side, edit partner: Side, edit chunk: List<u8>) {
  // A connection that a `resume` has just replaced is closed, which could be read as a finish.
  if not Net.is_open(side.socket) { return }

  if partner.is_here() { deliver(code, edit side, edit partner) }  // This may make room.
  while side.is_worth_reading() {
    before = side.backlog.taken()
    side.read(edit chunk)
    if side.backlog.taken() == before { return }
  }
}

fn Side.give_up(edit self) {
  if @key() is some(key) { Places.vacate(key) }
  @presence = :gone
  @has_input = false
}

fn record_range(side: Side, partner: Side) {
  // A `resume` is judged by just the offsets from which its partner's bytes can start again.
  claim before Places.record_range(key, first, final) {
    side.key() == some(key) and every offset: Int {
      (first <= offset <= final) == partner.backlog.can_restart_at(offset)
    }
  }

  claim not side.can_resume() or Places.record_range called

  key = side.key() else return
  Places.record_range(key, partner.backlog.oldest, partner.backlog.offered)
}

// Frees the connection of a side that's away, once all that it brought has been read.
fn Side.let_go_if_broken(self) {
  if @presence is :away(key, _) and not @has_input and Net.is_open(@socket) { Places.vacate(key) }
}

fn one_way(code: Code, edit sender: Side, edit receiver: Side, edit chunk: List<u8>) {
  if sender.is_worth_reading() { sender.read(edit chunk) }
  if receiver.is_here() { deliver(code, edit sender, edit receiver) }

  if receiver.presence is :gone and sender.state is :sending {
    // An empty stream needs no receiver.
    if sender.finish is :taken and sender.backlog.taken() == 0 { sender.state = :finished }
    sender.record_outcome(code)
  }

  if sender.presence is :gone and not sender.has_input and sender.finish is :not_yet {
    fail Broken {}
  }
}

fn Side.is_worth_reading(self) -> Bool {
  @has_input and @state is not :broken and (@finish is not :not_yet or @backlog.room() > 0)
}

fn Side.read(edit self, edit chunk: List<u8>) {
  // It takes the early bytes first, and then just what its own socket gives, up to its finish.
  claim before Net.read_some(from, _, _) {
    identical(from.id(), old @socket)
      and (old @early_bytes).is_empty()
      and Net.read_some never called
  }

  claim if old @finish is not :not_yet {
    @backlog.all == old @backlog.all and @finish == old @finish
  } else if last Net.read_some(_, got, _) returned :ok(_) {
    @backlog.all == old @backlog.all + got and @finish is :not_yet
  } else {
    @backlog.all + @early_bytes == old @backlog.all + old @early_bytes
      and @finish == if Net.read_some returned :closed { :taken } else { :not_yet }
  }

  has_finished = @finish is not :not_yet  // Then this only drops bytes, until it finishes again.
  most = if has_finished { chunk_size } else { @backlog.room() }
  chunk.clear()
  if @early_bytes.is_empty() {
    match Net.read_some(@socket, edit chunk, min(most, chunk_size)) {
      :ok(_) => {}
      :closed => {
        @has_input = false
        if not has_finished { @finish = :taken }
        return
      }
      :broken => {
        @has_input = false
        @note_break()
        return
      }
    }
  } else {
    chunk.extend(@early_bytes.first_items(most))
    @early_bytes.remove_range(0, chunk.size)
  }

  if not has_finished { @backlog.add(chunk) }
}

fn deliver(code: Code, edit sender: Side, edit receiver: Side) {
  // The receiver is written the sender's bytes from where it has got to, which then moves on by
  // just as many as were sent.
  claim before Net.write_some(to, bytes) {
    identical(to.id(), old receiver.socket)
      and bytes == (old sender).backlog.all[(old sender).backlog.next..]
      and Net.write_some never called
  }

  claim if last Net.write_some returned :sent(sent) {
    sender.backlog.next == old sender.backlog.next + sent
  } else {
    sender.backlog.next == old sender.backlog.next
  }

  // The receiver can resume from whatever it may now hold. A write that fails may have sent any
  // part of its bytes.
  claim every held in old sender.backlog.next..=sender.backlog.all.size {
    if held <= sender.backlog.next or Net.write_some returned :closed {
      sender.backlog.can_restart_at(held)
    }
  }

  // But it can't resume from beyond all that a write may have sent.
  claim Net.write_some returned :closed | :secured
    or sender.backlog.offered == max(old sender.backlog.offered, sender.backlog.next)

  // A byte that's sent again isn't counted again.
  claim sender.backlog.passed_on == max(old sender.backlog.passed_on, sender.backlog.next)

  // A clean end is only passed on, or counted, once the sender has finished and it has all arrived.
  claim before Net.shutdown(to) {
    identical(to.id(), old receiver.socket)
      and old sender.finish is :taken
      and last take_acknowledgments returned :complete
  }

  claim sender.state == old sender.state or take_acknowledgments returned :complete

  if not sender.backlog.unsent().is_empty() {
    :sent(count) = Net.write_some(receiver.socket, sender.backlog.unsent()) else {
      sender.backlog.mark_maybe_sent()
      receiver.note_break()
      return
    }

    sender.backlog.mark_sent(count)
    sender.record(code)
  }

  delivery = take_acknowledgments(edit sender, edit receiver)
  if delivery is :complete and sender.finish is :taken {
    // This comes first, so that a receiver who has seen the end finds it in the counts.
    sender.state = :finished
    sender.record(code)
    Net.shutdown(receiver.socket)

    // A resumable receiver keeps its place until the finish has reached it too.
    sender.finish = if receiver.can_resume() { :passed_on } else { :arrived }
  }

  if sender.finish is :passed_on and take_acknowledgments(edit sender, edit receiver) is :complete {
    sender.finish = :arrived
  }

  sender.check_for_stall()
}

// How far the sender's bytes so far have got, toward the receiver's computer.
type Delivery = complete | pending | broken

// Records what the receiver's computer has acknowledged, or else that its connection has broken.
fn take_acknowledgments(edit sender: Side, edit receiver: Side) -> Delivery {
  claim if result is :complete {
    sender.backlog.next == sender.backlog.all.size
      and last Net.unacked_bytes(old receiver.socket) returned 0
      and last Net.is_open(old receiver.socket) returned true
  }

  claim if result is :complete
      and (receiver.can_resume() or (sender.state is :sending and sender.backlog.all.size > 0)) {
    after Net.unacked_bytes returned _ {
      last Net.peek(old receiver.socket) returned state and state is not :broken
    }
  }

  unacknowledged = Net.unacked_bytes(receiver.socket)

  // A system may forget what was unacknowledged at a reset, so then that number shows nothing.
  // A plain receiver's break only matters here while something is owed to it.
  is_needed = receiver.can_resume()
    or (sender.state is :sending and (sender.backlog.taken() > 0 or unacknowledged > 0))
  if not Net.is_open(receiver.socket) or (is_needed and Net.peek(receiver.socket) is :broken) {
    receiver.note_break()
    return :broken
  }

  before = sender.backlog.acknowledged
  sender.backlog.acknowledge(unacknowledged)
  if sender.backlog.acknowledged > before { sender.held_up_since = none }
  if unacknowledged == 0 and sender.backlog.unsent().is_empty() { :complete } else { :pending }
}

fn Side.check_for_stall(edit self) {
  if @backlog.acknowledged == @backlog.taken() and @finish is :not_yet | :arrived {
    @held_up_since = none
    return
  }

  now = Clock.monotonic()
  since = @held_up_since else now
  if now - since >= stall_limit { fail Broken {} }
  @held_up_since = since
}

fn Side.record(self, code: Code) {
  claim before Board.record_flow(meeting, side, flow) {
    meeting == code
      and side == @role
      and flow.bytes == @backlog.passed_on
      and if flow.state is :finished { @finish is not :not_yet and flow.bytes == @backlog.all.size }
  }

  Board.record_flow(code, @role, Flow { bytes: @backlog.passed_on, state: @state })
}

// Records how the side's bytes ended up, which is broken unless they had finished.
fn Side.record_outcome(edit self, code: Code) {
  if @state is :sending { @state = :broken }
  @record(code)
}

// A side that's away may want bytes again, and one that's back has to finish again.
fn is_settled(sender: Side, receiver: Side) -> Bool {
  match receiver.presence {
    :plain | :resumable(_) => sender.finish is :arrived and not sender.has_input
    :away(_, _) => false
    :gone => sender.state is not :sending
  }
}

// Whether a side's connection is closed at the end of the meeting, and not left to be reset. A
// reset could discard a finished partner's last bytes or their end, so a plain side that's broken
// only finds that out when it next sends.
fn gets_clean_close(side: Side, partner: Side) -> Bool {
  partner.state is :finished and (side.state is :finished or not side.can_resume())
}

// Returns false if nothing happened before the pause was over.
fn wait_for_sockets(code: Code, opener: Side, joiner: Side, pause: Duration) -> Bool {
  var to_read = List<net.ConnId>(), to_write = List<net.ConnId>()
  if opener.is_worth_reading() { to_read.push(opener.socket) }
  if joiner.is_worth_reading() { to_read.push(joiner.socket) }
  if has_bytes_for(opener, joiner) { to_write.push(joiner.socket) }
  if has_bytes_for(joiner, opener) { to_write.push(opener.socket) }

  outcome = tasks.cancel_on_wake(
    switchboard.changes_to(code),
    () => tasks.limit_waits(pause, () => Net.wait_for_any(to_read, to_write)),
  )
  outcome is not :timed_out
}

fn has_bytes_for(sender: Side, receiver: Side) -> Bool {
  receiver.is_here() and not sender.backlog.unsent().is_empty()
}
