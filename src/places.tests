import tasks
import server/scenarios { checkpoint, host, wait }
import ./backlog
import ./callers {
  Meeting, ask, busy, call, meet, noise, open, resume, with_relay, with_small_relay,
}

with scenarios

expect memory_per_place == backlog.resumable_lookback + 2 * backlog.headroom

test "there are 1,024 places, unless connections or memory are short" {
  for (connections, memory, limit, share) in [
    (15_000, 24 << 30, 1024, 256),
    (160, 24 << 30, 160, 40),
    (15_000, 1 << 30, 85, 21),
  ] {
    register = Register.new(connections, memory)
    expect register.limit == limit and register.share == share
  }
}

// These only need the relay for a socket.
test "an address gets its share of the places, until they're all taken" {
  with_relay(() => {
    socket = call("").socket.id()
    var register = Register.new(8, 1 << 30)
    for address in 0..5 {
      code = Code.new(address, 0, 0, 0)
      for n in 0..3 {
        expect register.add("{address} {n}", code, u64(address), socket) == (address < 4 and n < 2)
      }
    }

    register.end(Code.new(0, 0, 0, 0))
    expect register.has_room(0) and register.has_room(4) and not register.has_room(1)
  })
}

test "a place goes to its latest good resume" {
  with_relay(() => {
    socket = call("").socket.id()
    var register = Register.new(8, 1 << 30)
    expect register.add("key", Code.new(0, 0, 0, 0), 0, socket)
    register.record_range("key", 3, 5)
    for received in 2..=6 {
      answer = register.resume("key", Return { socket, early_bytes: [], received })
      expect (answer is :bad_offset) == (received is 2 | 6)
    }

    expect register.is_held_by("key", 3) and not register.is_held_by("key", 2)
    expect register.take_news("key") is :returned(arrival) and arrival.received == 5
    expect register.take_news("key") is :nothing
    expect register.revoke("key") is :revoked(_, 3) and register.revoke("key") is :no_such_key
    expect register.take_news("key") is :given_up
  })
}

// With 32 connections, an address may have 8 places.
fn take_places(count: Int) -> List<Meeting> {
  List.filled_by(count / 2, _ => {
    meeting = meet(:resumable, :resumable)
    meeting.opener.reset()
    meeting.joiner.reset()
    meeting
  })
}

test "without room, a resumable request is busy, costs no guess and leaves the code live" {
  with_small_relay(32, () => {
    meetings = take_places(8)
    (opener, code) = open()
    for _ in 0..11 { expect ask("resumable join {code}") == busy }
    expect ask("resumable open") == busy
    expect call("join {code}\n").line() == opener.line()

    _ = resume(meetings[0].joiner_key, 0, 0)
    host("ann").run_function(() => _ = resume(take_places(2)[0].opener_key, 0, 0))
  })
}

test "of callers who race for their address's last places, only that many get one" {
  with_small_relay(32, () => {
    _ = take_places(6)
    openers = host("ann").run_function(() => List.filled_by(2, _ => open()))
    replies = simulate(only: [], () => tasks.map_index(4, i => {
      caller = call(if i < 2 { "resumable join {openers[i].1}\n" } else { "resumable open\n" })
      (caller.line(), caller)
    }))

    expect replies.count(reply => reply.0 == busy) == 2
  })
}

type Outcome = quits | stays_away | finishes | withdraws | expires | guesses_wrong

test "a place is given back however its meeting ends" {
  with_small_relay(32, () => {
    outcome = each(Outcome.all)
    for _ in 0..9 {
      match outcome {
        :quits => expect ask("quit {take_places(2)[0].joiner_key}") == "ok"
        :stays_away => {
          _ = take_places(2)
          wait(100s)
        }
        :finishes => _ = meet(:resumable, :resumable)
        :withdraws | :expires => {
          opener = call("resumable open\n")
          expect opener.line().starts_with("code ")
          if outcome is :withdraws { opener.reset() } else { wait(10m) }
        }
        :guesses_wrong => expect ask("resumable join x b c d e").starts_with("error unknown-word ")
      }

      wait(1s)
    }
  })
}

test "a side that has gone keeps its room for as long as its bytes are kept" {
  with_small_relay(32, () => {
    (quits, sent) = (each(false, true), noise(1, 200_000))
    meetings = List.filled_by(8, _ => {
      meeting = meet(:resumable, :plain)
      meeting.opener.send(sent)
      meeting.opener.finish()
      wait(1s)
      if quits {
        expect ask("quit {meeting.opener_key}") == "ok"
      } else {
        meeting.opener.reset()
        meeting.joiner.send("x")  // Here only a write shows a reset that follows a finish.
      }

      meeting
    })

    wait(6m)
    expect ask("resume {meetings[0].opener_key} 0").starts_with("error no-such-key ")
    expect ask("resumable open") == busy
    host("ann").run_function(() => _ = meet(:resumable, :resumable))

    expect meetings[0].joiner.bytes() == (sent, :finished)
    wait(1s)
    waiting = call("resumable open\n")
    expect waiting.line().starts_with("code ")
    expect ask("resumable open") == busy
  })
}

test "a connection that has been replaced leaves its address's share" {
  with_small_relay(32, () => {
    meeting = meet(:resumable, :resumable)
    _all = List.filled_by(
      40,
      i => resume(if i < 20 { meeting.opener_key } else { meeting.joiner_key }, 0, 0),
    )
    _others = List.filled_by(14, _ => open())
    expect ask("open") == busy
  })
}

test "keys vary in every digit, and aren't logged or printed" {
  with_relay(() => {
    since = checkpoint()
    keys = List
      .filled_by(150, _ => {
        meeting = meet(:resumable, :resumable)
        _back = resume(meeting.opener_key, 0, 0)
        expect ask("quit {meeting.joiner_key}") == "ok"
        copy [meeting.opener_key, meeting.joiner_key][..]
      })
      .join([])
    for at in 0..32 { expect Set.of(keys.map(key => key[at])).size == 16 }
    for key in keys[..2] { expect since.places_reached(key).is_empty() }
  })
}
