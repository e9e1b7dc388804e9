// What one address can take of the relay's connections. Eve is the one that takes all she can.
import net
import tasks
import server/scenarios { host, wait }
import ./callers { Caller, ask, busy, call, meet, open, with_small_relay }

with scenarios

const room = 32

// The ways to take up a connection, and to give one back.
type Move =
  | stay_silent
  | stop_partway
  | wait_for_joiner
  | finish_and_wait
  | pair_up
  | leave_and_resume
  | stay_after_refusal
  | drop_one
  | pause

type Hoard {
  waiting: List<(Caller, Text)> = [],
  pairs: List<(Caller, Caller)> = [],
  others: List<Caller> = [],
}

// Returns false if the relay is busy.
fn Hoard.open(edit self) -> Bool {
  // The listener resets a caller that it has no room to refuse, so this lets earlier refusals end.
  wait(600ms)
  opener = call("open\n")
  line = opener.line()
  if line == busy {
    @others.push(opener)
    return false
  }

  @waiting.push((opener, line.strip_prefix("code ") else panic("expected a code, but got {line}")))
  true
}

fn Hoard.pair_up(edit self) {
  if not @open() { return }
  (opener, code) = @waiting.pop() else panic("it was just opened")
  joiner = call("join {code}\n")
  line = joiner.line()
  if line == busy {
    @waiting.push((opener, code))
    return
  }

  expect opener.line() == line
  @pairs.push((opener, joiner))
}

// The opener's first connection goes on taking up a slot, since its task runs the meeting.
fn Hoard.leave_and_resume(edit self) {
  wait(600ms)
  opener = call("resumable open\n")
  line = opener.line()
  if line == busy { return }
  joiner = call("join {line.trim_prefix("code ")}\n")
  if joiner.line() == busy { return }

  (_, key) = opener.joined()
  opener.reset()
  @others.push(joiner)
  @others.push(call("resume {key} 0\n"))
}

fn Hoard.make(edit self, move: Move) {
  match move {
    :stay_silent => @others.push(call(""))
    :stop_partway => @others.push(call("op"))
    :wait_for_joiner => _ = @open()
    :finish_and_wait => if @open() { @waiting[@waiting.size - 1].0.finish() }
    :pair_up => @pair_up()
    :leave_and_resume => @leave_and_resume()
    :stay_after_refusal => @others.push(call("hello\n"))
    :drop_one => if @others.pop() is some(caller) { net.reset(caller.socket) }
    :pause => wait(1s)
  }

  wait(1ms)
}

test "whatever one address holds, others can meet, and nothing is ended to make room" (
  moves: [Move; 3],
) {
  set_time_limit(120s)
  with_small_relay(room, () => {
    (ann, code) = host("ann").run_function(open)
    var hoard = Hoard {}
    host("eve").run_function(() => {
      for _ in 0..2 * room {
        for move in moves { hoard.make(move) }
      }
    })

    host("bob").run_function(() => {
      bob = call("join {code}\n")
      ticket = bob.ticket()
      expect ann.ticket() == ticket
      expect ask("counts {ticket}").starts_with("counts ")
      _ = meet()
    })

    for (opener, joiner) in hoard.pairs {
      opener.send("ping\n")
      joiner.send("pong\n")
      expect opener.line() == "pong" and joiner.line() == "ping"
    }

    for (opener, waiting_code) in hoard.waiting {
      joiner = host("bob").run_function(() => call("join {waiting_code}\n"))
      expect joiner.ticket() == opener.ticket()
      net.reset(joiner.socket)
      wait(10ms)
    }
  })
}

// To the relay, a close without a reset looks just like a finish.
fn Hoard.close(take self) {}

test "an address that has closed its connections is served again" {
  with_small_relay(room, () => {
    move = each(Move.stay_silent, :stop_partway, :wait_for_joiner, :pair_up)
    var hoard = Hoard {}
    for _ in 0..room { hoard.make(move) }
    expect not hoard.open()

    hoard.close()
    wait(10ms)
    _ = open()
  })
}

test "an address may hold half of the connections, and then every new call is refused" {
  with_small_relay(room, () => {
    move = each(Move.stay_silent, :stop_partway, :wait_for_joiner, :pair_up)
    var hoard = Hoard {}
    for _ in 0..if move is :pair_up { room / 4 - 1 } else { room / 2 - 2 } { hoard.make(move) }
    expect hoard.open() and hoard.open()

    (opener, code) = host("ann").run_function(open)
    for request in ["open", "join {code}", "counts 0"] { expect ask(request) == busy }
    expect opener.hear() == ("", :open)
  })
}

test "openers that have finished sending may take three quarters of the connections" {
  with_small_relay(room, () => {
    var hoard = Hoard {}
    for _ in 0..room { hoard.make(:finish_and_wait) }
    expect hoard.waiting.size == room * 3 / 4
  })
}

test "of callers who race for the last of their address's share, only one gets it" {
  with_small_relay(room, () => {
    var hoard = Hoard {}
    for _ in 0..room / 2 - 1 { hoard.make(:wait_for_joiner) }
    replies = simulate(only: [], () => tasks.map_index(3, _ => {
      caller = call("open\n")
      (caller.line(), caller)
    }))

    expect replies.count(reply => reply.0.starts_with("code ")) == 1
    expect replies.count(reply => reply.0 == busy) == 2
  })
}

test "a share is half of the room, but never enough to fill the switchboard" {
  for (size, share) in [(160, 80), (63, 32), (400_000, 200_000), (1_000_000, 200_000)] {
    expect Tally.new(size).share == share
  }
}
