// Carries bytes both ways for a pair in which either side is resumable.
//
// A `resume` has to find the offsets exactly as they stand. So where carry.stet waits inside its
// reads and writes, this does all that it can without waiting, records the offsets, and only then
// waits. No other task runs in between.
import net
import tasks
import ./backlog { Backlog, resumable_lookback }
import ./carry { Broken, chunk_size, stall_limit }
import ./code { Code }
import ./places { Places, Return }
import ./switchboard { Board, Flow, FlowState, Party, ResumeKey, Role }

const away_limit = 5m

type Presence = here | away(since: MonotonicTime) | gone

// How far a side's finish has got, on its way to its partner's latest connection.
type Finish = not_yet | taken | passed_on | arrived

type Side {
  role: Role,
  key: ResumeKey?,

  // These are about its latest connection. One that has broken may still have bytes to read.
  socket: net.ConnId,
  early_bytes: List<u8>,
  presence: Presence = :here,
  has_input: Bool = true,

  // These are about what it has sent.
  backlog: Backlog,
  finish: Finish = :not_yet,
  state: FlowState = :sending,
  held_up_since: MonotonicTime? = none,
}

fn Side.new(role: Role, party: Party, partner: Party) -> Side {
  Side {
    role,
    key: party.key,
    socket: party.socket,
    early_bytes: party.early_bytes,
    backlog: Backlog.new(if partner.key is none { 0 } else { resumable_lookback }),
  }
}

// Greets each party, and sends it what the other sends until the meeting is over. It closes a
// resumable side's connection if all went well, and leaves it to be reset otherwise.
pub fn both_ways(code: Code, opening: Party, joining: Party, ticket: Str) {
  var opener = Side.new(:opener, opening, joining), joiner = Side.new(:joiner, joining, opening)
  opener.welcome(ticket)
  joiner.welcome(ticket)
  {
    exchange(code, edit opener, edit joiner)
    if opener.state is :finished and joiner.state is :finished {
      opener.close()
      joiner.close()
    }
  } catch Broken(_) {}

  opener.cut_short(code)
  joiner.cut_short(code)
  Places.end(code)
}

// Returns once neither direction has anything left to do.
fn exchange(code: Code, edit opener: Side, edit joiner: Side) {
  var chunk = List<u8>(), pause = 1ms
  chunk.reserve(chunk_size)
  loop {
    follow_place(edit opener, edit joiner)
    follow_place(edit joiner, edit opener)
    one_way(code, edit opener, edit joiner, edit chunk)
    one_way(code, edit joiner, edit opener, edit chunk)
    if is_settled(opener, joiner) and is_settled(joiner, opener) { return }

    update_place(opener, joiner)
    update_place(joiner, opener)

    // Nothing signals an acknowledgment, or a break behind a finish, so this polls as well.
    is_ready = wait_for_sockets(code, opener, joiner, pause)
    pause = if is_ready { 1ms } else { min(pause * 2, 250ms) }
    if not tasks.yield_now() { fail Broken {} }
  }
}

fn Side.welcome(edit self, ticket: Str) {
  @greet(if @key is some(key) { "joined {ticket} {key}\n" } else { "joined {ticket}\n" })

  // A side that was never sent its key can't come back.
  if @presence is :away(_) {
    @key = none
    @presence = :gone
  }
}

// Begins a connection's stream. It has been sent next to nothing yet, so there's room for a line.
fn Side.greet(edit self, line: Str) {
  Net.reset_on_close(@socket)
  if not (Net.write_some(@socket, line) is :sent(count) and count == line.size) { @note_break() }
}

fn Side.note_break(edit self) {
  if @presence is not :here { return }
  @presence = if @key is none { :gone } else { :away(Clock.monotonic()) }
}

// Acts on a `resume` or a `quit`, or on the end of the side's five minutes.
fn follow_place(edit side: Side, edit partner: Side) {
  key = side.key else return
  match Places.take_news(key) {
    :returned(arrival) => come_back(edit side, edit partner, arrival)
    :given_up => side.give_up()
    :nothing => if side.presence is :away(since) and Clock.monotonic() - since >= away_limit {
      _ = Places.remove(key)
      side.give_up()
    }
  }
}

fn come_back(edit side: Side, edit partner: Side, arrival: Return) {
  partner.backlog.restart_at(arrival.received)
  partner.held_up_since = none
  if partner.finish is not :not_yet { partner.finish = :taken }

  side.socket = arrival.socket
  side.early_bytes = arrival.early_bytes
  side.presence = :here
  side.has_input = true
  side.greet("resumed {side.backlog.taken()}\n")
}

fn Side.give_up(edit self) {
  @key = none
  @presence = :gone
  @has_input = false
}

fn update_place(side: Side, partner: Side) {
  key = side.key else return
  Places.record_range(key, partner.backlog.oldest, partner.backlog.passed_on)
  if side.presence is :away(_) and not side.has_input and Net.is_open(side.socket) {
    Places.vacate(key)
  }
}

fn one_way(code: Code, edit sender: Side, edit receiver: Side, edit chunk: List<u8>) {
  if sender.is_worth_reading() { sender.read(edit chunk) }
  if receiver.presence is :here { deliver(code, edit sender, edit receiver) }

  if receiver.presence is :gone and sender.state is :sending {
    // An empty stream needs no receiver.
    if sender.finish is :taken and sender.backlog.taken() == 0 { sender.state = :finished }
    sender.cut_short(code)
  }

  if sender.presence is :gone and not sender.has_input and sender.finish is :not_yet {
    fail Broken {}
  }
}

fn Side.is_worth_reading(self) -> Bool {
  @has_input and @state is not :broken and (@finish is not :not_yet or @backlog.room() > 0)
}

fn Side.read(edit self, edit chunk: List<u8>) {
  is_open = @finish is :not_yet  // Otherwise this only drops bytes, until it finishes again.
  most = if is_open { @backlog.room() } else { chunk_size }
  chunk.clear()
  if @early_bytes.is_empty() {
    match Net.read_some(@socket, edit chunk, min(most, chunk_size)) {
      :ok(_) => {}
      :closed => {
        @has_input = false
        if is_open { @finish = :taken }
        return
      }
      :broken => {
        @has_input = false
        @note_break()
        return
      }
    }
  } else {
    chunk.extend(@early_bytes.first_items(most))
    @early_bytes.remove_range(0, chunk.size)
  }

  if is_open { @backlog.add(chunk) }
}

fn deliver(code: Code, edit sender: Side, edit receiver: Side) {
  if not sender.backlog.unsent().is_empty() {
    :sent(count) = Net.write_some(receiver.socket, sender.backlog.unsent()) else {
      receiver.note_break()
      return
    }

    sender.backlog.mark_sent(count)
    sender.record(code)
  }

  if has_all_arrived(edit sender, edit receiver) and sender.finish is :taken {
    // This comes first, so that a receiver who has seen the end finds it in the counts.
    sender.state = :finished
    sender.record(code)
    Net.shutdown(receiver.socket)

    // A resumable receiver keeps its place until the finish has reached it too.
    sender.finish = if receiver.key is none { :arrived } else { :passed_on }
  }

  if sender.finish is :passed_on and has_all_arrived(edit sender, edit receiver) {
    sender.finish = :arrived
  }

  sender.check_for_stall()
}

// Finds out what the receiver's computer has acknowledged, and returns whether that's everything.
fn has_all_arrived(edit sender: Side, edit receiver: Side) -> Bool {
  unacknowledged = Net.unacked_bytes(receiver.socket)

  // A system may forget what was unacknowledged at a reset, so then that number shows nothing.
  // A plain receiver's break only matters here while something is owed to it.
  is_needed = receiver.key is not none
    or (sender.state is :sending and (sender.backlog.taken() > 0 or unacknowledged > 0))
  if not Net.is_open(receiver.socket) or (is_needed and Net.peek(receiver.socket) is :broken) {
    receiver.note_break()
    return false
  }

  before = sender.backlog.acknowledged
  sender.backlog.acknowledge(unacknowledged)
  if sender.backlog.acknowledged > before { sender.held_up_since = none }
  unacknowledged == 0 and sender.backlog.unsent().is_empty()
}

fn Side.check_for_stall(edit self) {
  if @backlog.acknowledged == @backlog.taken() and @finish is :not_yet | :arrived {
    @held_up_since = none
    return
  }

  now = Clock.monotonic()
  since = @held_up_since else now
  if now - since >= stall_limit { fail Broken {} }
  @held_up_since = since
}

fn Side.record(self, code: Code) {
  Board.record_flow(code, @role, Flow { bytes: @backlog.passed_on, state: @state })
}

// Counts the side as broken, unless it has finished.
fn Side.cut_short(edit self, code: Code) {
  if @state is :sending { @state = :broken }
  @record(code)
}

// A side that's away may want bytes again, and one that's back has to finish again.
fn is_settled(sender: Side, receiver: Side) -> Bool {
  match receiver.presence {
    :here => sender.finish is :arrived and not sender.has_input
    :away(_) => false
    :gone => sender.state is not :sending
  }
}

fn Side.close(self) {
  if @key is not none { Net.close(@socket) }
}

// Returns false if nothing happened before the pause was over.
fn wait_for_sockets(code: Code, opener: Side, joiner: Side, pause: Duration) -> Bool {
  var to_read = List<net.ConnId>(), to_write = List<net.ConnId>()
  if opener.is_worth_reading() { to_read.push(opener.socket) }
  if joiner.is_worth_reading() { to_read.push(joiner.socket) }
  if has_bytes_for(opener, joiner) { to_write.push(joiner.socket) }
  if has_bytes_for(joiner, opener) { to_write.push(opener.socket) }

  outcome = tasks.cancel_on_wake(
    switchboard.changes_to(code),
    () => tasks.limit_waits(pause, () => Net.wait_for_any(to_read, to_write)),
  )
  outcome is not :timed_out
}

fn has_bytes_for(sender: Side, receiver: Side) -> Bool {
  receiver.presence is :here and not sender.backlog.unsent().is_empty()
}
