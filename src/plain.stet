// Carries bytes both ways for a pair in which neither side is resumable. Each direction reads a
// chunk only once it has written the last, so a slow reader slows its sender and nothing piles up.
import net
import tasks
import ./carry { Broken, chunk_size, stall_limit }
import ./code { Code }
import ./switchboard { Board, Flow, Party, Role }

// The receiver's connection is gone. What it had sent before that may still be on its way.
data ReceiverGone {}

// Sends each party the greeting, and then what the other sends. It returns once both directions
// have ended, and leaves it to the caller to reset the sockets unless both finished.
pub fn both_ways(code: Code, opener: Party, joiner: Party, greeting: Str) {
  // Each side's bytes go to the other side, and are counted as its own.
  claim before one_way(meeting, role, sender, receiver, line) {
    meeting == code and line == greeting and match role {
      :opener => identical(sender, opener) and identical(receiver.id(), joiner.socket)
      :joiner => identical(sender, joiner) and identical(receiver.id(), opener.socket)
    }
  }

  claim one_way(role: :opener).calls.size <= 1 and one_way(role: :joiner).calls.size <= 1

  // From the first byte on, any ending but a finish that's passed on is a reset.
  claim before one_way(_, _, _, _, _) {
    Net.reset_on_close(opener.socket) called and Net.reset_on_close(joiner.socket) called
  }

  claim never uses network.io except [one_way, Net.reset_on_close]

  Net.reset_on_close(opener.socket)
  Net.reset_on_close(joiner.socket)
  _ = tasks.all(
    () => one_way(code, :opener, opener, joiner.socket, greeting) catch ReceiverGone(_) {},
    () => one_way(code, :joiner, joiner, opener.socket, greeting) catch ReceiverGone(_) {},
  ) catch Broken(_) {
    return
  }
}

spec fn bytes_written() -> Int {
  net.write_counted.calls.sum(call => if call.result is some(wrote) { wrote.1 } else { 0 })
}

fn one_way(code: Code, role: Role, sender: Party, receiver: net.Conn, greeting: Str) {
  // The receiver is written the greeting, the early bytes, and then just what each read gave.
  claim before Net.write(to, line) {
    identical(to, receiver) and line == greeting.bytes and Net.write never called
  }

  claim before net.write_counted(to, written, _) {
    identical(to, receiver)
      and Net.write returned :sent
      and if Net.read called {
        last Net.read(_, got, _) returned :ok(size) and written == got and got.size == size
      } else {
        written == sender.early_bytes
      }
  }

  // Writes and reads take turns, so no chunk is skipped or repeated, and none follows a gap.
  claim before net.write_counted(_, _, _) { net.write_counted.calls.size == Net.read.calls.size }
  claim before Net.read(from, _, _) {
    identical(from.id(), sender.socket)
      and net.write_counted.calls.size == Net.read.calls.size + 1
      and every net.write_counted returned wrote { wrote.0 is :sent }
  }

  // The count is the number of bytes that were written, and goes to this side of this meeting.
  claim before Board.record_flow(meeting, side, flow) {
    meeting == code and side == role and flow.bytes == bytes_written()
  }

  // No write goes uncounted, even one that was cut short.
  claim after net.write_counted returned _ { Board.record_flow called }

  // Nothing else reads or writes a socket, or closes one.
  claim never uses network.io except [
    Net.write,
    net.write_counted,
    Net.read,
    Net.shutdown,
    Net.unacked_bytes,
    Net.peek,
    Net.is_open,
  ]

  // A clean end is passed on only if the sender finished, and every write before it succeeded.
  claim before Net.shutdown(_) {
    last Net.read returned :closed and every net.write_counted returned wrote { wrote.0 is :sent }
  }

  // It only stops early if a socket or a wait fails. Otherwise the finish is counted, and then
  // passed on to the receiver alone, so that the sender can still listen.
  claim before Net.shutdown(to) {
    identical(to, receiver)
      and last Board.record_flow(_, _, flow) returned _
      and flow.state is :finished
  }

  claim if succeeds { Net.shutdown called }
  claim succeeds
    or require_sent failed _
    or wait_for_delivery failed _
    or Net.peek(receiver) returned :broken
    or (last Net.read returned outcome and outcome is :malformed | :canceled | :timed_out)

  claim before require_sent(outcome) {
    if net.write_counted called {
      last net.write_counted returned wrote and wrote.0 == outcome
    } else {
      last Net.write returned greeted and greeted == outcome
    }
  }

  // A sender takes `finished` in the counts as its receipt, so that also has to wait for delivery.
  claim before Board.record_flow(_, _, flow) {
    if flow.state is :finished {
      last Net.read returned :closed
        and every net.write_counted returned wrote { wrote.0 is :sent }
        and wait_for_delivery(receiver) returned _
        and (flow.bytes == 0 or after wait_for_delivery returned _ {
          last Net.peek(receiver) returned state and state is not :broken
        })
    }
  }

  // A sender waits until it's no longer `sending`, so however this ends, the counts have to say
  // how.
  claim last Board.record_flow(_, _, flow) returned _
    and flow.state == if succeeds { :finished } else { :broken }

  var bytes = 0
  deliver(code, role, sender, receiver, greeting, edit bytes) catch failure {
    Board.record_flow(code, role, Flow { bytes, state: :broken })
    fail failure
  }

  // This comes first, so that a receiver who has seen the end finds it in the counts.
  Board.record_flow(code, role, Flow { bytes, state: :finished })
  Net.shutdown(receiver)
}

// Returns once the sender has finished, and the receiver's computer has all of its bytes.
fn deliver(
  code: Code,
  role: Role,
  sender: Party,
  receiver: net.Conn,
  greeting: Str,
  edit bytes: Int,
) {
  require_sent(Net.write(receiver, greeting))

  var chunk = copy sender.early_bytes
  loop {
    (outcome, count) = net.write_counted(receiver, chunk, stall_limit)
    bytes += count
    Board.record_flow(code, role, Flow { bytes })
    require_sent(outcome)

    chunk.clear()
    match Net.read(sender.socket, edit chunk, chunk_size) {
      :ok(_) => {}
      :closed => break
      :malformed | :canceled | :timed_out => fail Broken {}
    }
  }

  wait_for_delivery(receiver)

  // A system may forget what was unacknowledged at a reset, so then that wait shows nothing.
  if bytes > 0 and Net.peek(receiver) is :broken { fail ReceiverGone {} }
}

fn require_sent(outcome: Net.write) {
  claim succeeds == (outcome is :sent)

  match outcome {
    :sent => {}
    :closed => fail ReceiverGone {}
    :malformed | :canceled | :timed_out => fail Broken {}
  }
}

// Waits until the receiver's computer has acknowledged all that was written. Until then, a reset
// for the sake of the other direction would discard the end of this one. Nothing signals an
// acknowledgment, so this polls.
fn wait_for_delivery(receiver: net.Conn) {
  claim if succeeds {
    last Net.unacked_bytes(receiver) returned 0 and last Net.is_open(receiver) returned true
  }

  // It only gives up if the socket breaks, the wait is interrupted, or an hour has gone by.
  claim succeeds
    or Net.peek(receiver) returned :broken
    or Net.is_open(receiver) returned false
    or has_slept returned false
    or (last Clock.monotonic returned now
      and any Clock.monotonic returned then { now >= then + 1h })

  var left = Net.unacked_bytes(receiver), deadline = Clock.monotonic() + stall_limit, pause = 1ms
  while left > 0 {
    invariant last Net.unacked_bytes(receiver) returned unacked and unacked == left
    invariant any Clock.monotonic returned then { deadline >= then + 1h }

    if Net.peek(receiver) is :broken { fail ReceiverGone {} }
    if Clock.monotonic() >= deadline or not has_slept(pause) { fail Broken {} }
    pause = min(pause * 2, 250ms)

    before = replace(edit left, Net.unacked_bytes(receiver))
    if left < before { deadline = Clock.monotonic() + stall_limit }
  }

  // A socket that has been closed has nothing unacknowledged either.
  if not Net.is_open(receiver) { fail ReceiverGone {} }
}

// A claim can name this, where it can't name `tasks.sleep`.
fn has_slept(pause: Duration) -> Bool { tasks.sleep(pause) is :woke }
