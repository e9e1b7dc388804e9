import net
import tasks
import server/scenarios { checkpoint, kill, send_sigterm, wait }
import ./callers { Caller, Ending, Meeting, ask, call, meet, noise, open, with_relay }

with scenarios

test "either side can finish sending and keep listening" {
  with_relay(() => {
    Meeting { opener, joiner, .. } = meet()
    (first, second) = if each(false, true) { (opener, joiner) } else { (joiner, opener) }
    first.send("question")
    expect second.hear() == ("question", :open)
    first.finish()
    expect second.hear() == ("", :finished)

    wait(2h)  // A pair may be silent for as long as it likes.
    second.send("answer")
    second.finish()
    expect first.hear() == ("answer", :finished)
  })
}

test "bytes that are sent before the other side arrives are kept for it" {
  with_relay(() => {
    opener = call("open\nearly ")
    code = opener.code()
    opener.send("and later")
    opener.finish()
    wait(1m)

    joiner = call("join {code}\nhello")
    joiner.finish()
    expect joiner.ticket() == opener.ticket()
    expect joiner.hear() == ("early and later", :finished)
    expect opener.hear() == ("hello", :finished)
  })
}

// These are around the 64 KB that the listener keeps while an opener waits, and a chunk's size.
table Piece | size: Size {
  byte      | 1
  small     | 5_000
  just_less | 65_535
  exact     | 65_536
  just_more | 65_537
}

type Pieces = List<Piece> where it.size <= 4

// No proof covers what the listener keeps during the opener's wait.
test "what an opener sends as it waits arrives in order and is counted, whatever its pieces" (
  pieces: Pieces,
  behind_request: u8,
  joins_after_seconds: u8,
) {
  with_relay(() => {
    first = noise(0, behind_request)
    later = List.filled_by(pieces.size, i => noise(i + 1, pieces[i].size))
    opener = call(concat(["open\n", first]))
    code = opener.code()
    (_, (ticket, received)) = tasks.all(
      () => {
        for part in later {
          wait(700ms)
          opener.send(part)
        }

        opener.finish()
      },
      () => {
        wait(1s * Int(joins_after_seconds % 5))
        joiner = call("join {code}\n")
        (joiner.ticket(), joiner.bytes())
      },
    )

    sent = first + later.join([])
    expect received == (sent, :finished)
    expect ask("counts {ticket}").starts_with("counts opener {sent.size} finished joiner 0 ")
  })
}

test "bytes that look like a request, HTTP or TLS are only carried" {
  with_relay(() => {
    payload: Str =
      each("open\n", "GET / HTTP/1.1\r\nHost: a\r\n\r\n", "\u{16}\u{3}\u{1}\u{2}\u{0}\u{1}")
    opener = call("open\n{payload}")
    joiner = call("join {opener.code()}\n{payload}")
    expect opener.ticket() == joiner.ticket()
    expect opener.hear() == (payload, :open) and joiner.hear() == (payload, :open)
  })
}

// Sends all of `outgoing` while it reads, and returns what arrived before a clean end.
fn trade(caller: Caller, outgoing: [u8]) -> List<u8> {
  (_, (incoming, ending)) = tasks.all(
    () => {
      caller.send(outgoing)
      caller.finish()
    },
    () => {
      _ = caller.ticket()
      caller.bytes()
    },
  )
  expect ending == :finished
  incoming
}

test "pairs that send both ways at once each get just their partner's bytes" {
  with_relay(() => simulate(only: [], () => tasks.each_index(2, i => {
    (opener, code) = open()
    joiner = call("join {code}\n")
    (there, back) = (noise(i, 200_000), noise(10 + i, 150_000))
    (to_opener, to_joiner) = tasks.all(() => trade(opener, there), () => trade(joiner, back))
    expect to_joiner == there and to_opener == back
  })))
}

test "a receiver that pauses for half an hour loses nothing" {
  with_relay(() => {
    Meeting { opener, joiner, .. } = meet()
    sent = noise(1, each(1000, 500_000))
    (_, received) = tasks.all(
      () => {
        expect net.write_counted(opener.socket, sent, 1h).0 is :sent
        opener.finish()
      },
      () => {
        wait(30m)
        joiner.bytes()
      },
    )
    expect received == (sent, :finished)
  })
}

test "a receiver that accepts nothing for an hour is cut off, and so is its sender" {
  with_relay(() => {
    Meeting { opener, joiner, .. } = meet()
    (outcome, _) =
      tasks.all(() => net.write_counted(opener.socket, noise(1, 500_000), 2h).0, () => wait(62m))
    expect outcome is :closed
    expect joiner.bytes().1 == :reset
  })
}

test "a receiver that keeps accepting bytes within the hour is never cut off" {
  with_relay(() => {
    Meeting { opener, joiner, ticket, .. } = meet()
    sent = noise(1, 300_000)
    (_, received) = tasks.all(
      () => {
        expect net.write_counted(opener.socket, sent, 2h).0 is :sent
        opener.finish()
      },
      () => {
        var bytes = List<u8>()
        loop {
          wait(59m)
          if Net.read(joiner.socket, edit bytes, 40_000) is not :ok(_) { return bytes }
        }
      },
    )
    expect received == sent
    expect ask("counts {ticket}") == "counts opener 300000 finished joiner 0 sending"
  })
}

test "a receiver may take hours over the last bytes, so long as it keeps accepting some" {
  with_relay(() => {
    Meeting { opener, joiner, ticket, .. } = meet()
    sent = noise(1, 60_000)  // The relay can write this at once, and then waits for its delivery.
    opener.send(sent)
    opener.finish()

    var received = List<u8>()
    for _ in 0..3 {
      wait(59m)
      expect Net.read(joiner.socket, edit received, 5_000) is :ok(_)
    }

    expect ask("counts {ticket}") == "counts opener 60000 sending joiner 0 sending"
    (rest, ending) = joiner.bytes()
    expect received + rest == sent and ending == :finished
    expect ask("counts {ticket}") == "counts opener 60000 finished joiner 0 sending"
  })
}

test "a side whose last bytes are never acknowledged doesn't count as finished" {
  with_relay(() => {
    Meeting { opener, joiner, ticket, .. } = meet()
    opener.send(noise(1, 60_000))  // The relay can write this, but the joiner has no room for it.
    opener.finish()
    wait(59m)
    expect ask("counts {ticket}") == "counts opener 60000 sending joiner 0 sending"

    if each(false, true) { net.reset(joiner.socket) }
    wait(2m)
    expect ask("counts {ticket}") == "counts opener 60000 broken joiner 0 broken"
    expect opener.hear() == ("", :reset)
  })
}

// The simulated network hides a reset that follows a finish, so test/sockets.py has that case.
test "a receiver that breaks with bytes unacknowledged never makes them look delivered" {
  with_relay(() => {
    Meeting { opener, joiner, ticket, .. } = meet()

    // This blocks the other direction, whose read would otherwise notice the reset first.
    _ = net.write_counted(joiner.socket, noise(2, 500_000), 1s)
    opener.send(noise(1, 60_000))
    if each(false, true) { opener.finish() }
    wait(1s)
    net.reset(joiner.socket)
    wait(1s)
    opener.finish()
    wait(1s)
    _ = opener.bytes()
    expect ask("counts {ticket}").starts_with("counts opener 60000 broken ")
  })
}

test "a side whose receiver has gone is broken at once, even with bytes still waiting for it" {
  with_relay(() => {
    Meeting { opener, joiner, ticket, .. } = meet()
    role: Str = each("opener", "joiner")
    (sender, receiver) = if role == "opener" { (opener, joiner) } else { (joiner, opener) }
    _ = net.write_counted(receiver.socket, noise(1, 500_000), 1s)
    net.reset(receiver.socket)
    wait(1s)
    sender.send("hello")
    sender.finish()
    wait(1s)
    expect ask("counts {ticket}").contains("{role} 0 broken")
  })
}

test "once a receiver has finished and gone, only a sender with nothing to send can finish" {
  with_relay(() => {
    Meeting { opener, joiner, ticket, .. } = meet()
    joiner.send("bye")
    joiner.finish()
    expect opener.hear() == ("bye", :finished)
    net.reset(joiner.socket)
    wait(1s)

    (payload, state) = each(("", "finished"), ("wait", "broken"))
    opener.send(payload)
    opener.finish()
    wait(1s)
    expect ask("counts {ticket}") == "counts opener 0 {state} joiner 3 finished"
  })
}

test "when one side's connection breaks, the other's is reset" {
  with_relay(() => {
    Meeting { opener, joiner, .. } = meet()
    (first, second) = if each(false, true) { (opener, joiner) } else { (joiner, opener) }
    first.send("half of")
    expect second.hear() == ("half of", :open)
    net.reset(first.socket)
    expect second.hear() == ("", :reset)
  })
}

test "a shutdown resets a pair that hasn't finished, and adds nothing to its stream" {
  with_relay(() => {
    Meeting { opener, joiner, .. } = meet()
    since = checkpoint()
    send_sigterm()
    expect since.exit_codes() == [0]
    expect opener.hear() == ("", :reset) and joiner.hear() == ("", :reset)
  })
}

test "a shutdown gives a pair a moment to finish" {
  with_relay(() => {
    Meeting { opener, joiner, .. } = meet()
    _ = tasks.all(send_sigterm, () => {
      wait(2s)
      opener.send("bye")
      opener.finish()
      joiner.send("bye")
      joiner.finish()
    })

    expect opener.hear() == ("bye", :finished) and joiner.hear() == ("bye", :finished)
  })
}

type Mishap = opener_resets | joiner_resets | sigterm | kill

// Sends all of `outgoing` while it reads, whatever happens to the connection.
fn try_to_trade(caller: Caller, outgoing: [u8]) -> (List<u8>, Ending) {
  tasks.all(
    () => {
      for piece in outgoing.chunks(40_000) {
        if Net.write(caller.socket, piece) is not :sent { return }
        wait(1s)
      }

      caller.finish()
    },
    () => caller.bytes(),
  ).1
}

test "whenever a transfer is cut short, what arrives is its start, and only all of it ends cleanly" {
  set_time_limit(120s)
  with_relay(() => {
    Meeting { opener, joiner, .. } = meet()
    (there, back) = (noise(1, 160_000), noise(2, 80_000))
    (mishap, delay) = (each(Mishap.all), each(0s, 1s, 2s, 4s))
    (to_opener, to_joiner, _) = simulate(
      only: [],
      () => tasks.all(
        () => try_to_trade(opener, there),
        () => try_to_trade(joiner, back),
        () => {
          wait(delay)
          match mishap {
            :opener_resets => net.reset(opener.socket)
            :joiner_resets => net.reset(joiner.socket)
            :sigterm => send_sigterm()
            :kill => kill()
          }
        },
      ),
    )

    for (sent, (received, ending)) in [(there, to_joiner), (back, to_opener)] {
      expect sent.starts_with(received)
      expect ending == :reset or (ending == :finished and received.size == sent.size)
    }
  })
}
