import fake_net { Network, no_faults }
import net
import random
import tasks
import server/scenarios { checkpoint, host, kill, send_sigterm, wait }
import ./callers { Caller, Meeting, ask, call, meet, noise, resume, with_relay }

with scenarios

test "a side picks up where it broke, from another address" {
  with_relay(() => {
    Meeting { a, b, ticket, a_key, .. } = meet(true, false)
    a.send("hello")
    b.send("abcdef")
    expect a.hear() == ("abcdef", :open) and b.hear() == ("hello", :open)
    a.reset()
    b.send("gh")
    expect ask("counts {ticket}") == "counts opener 5 sending joiner 6 sending"

    back = host("ann").run_function(() => resume(a_key, 4, 5))
    expect back.hear() == ("efgh", :open)
    back.send(" world")
    back.finish()
    b.finish()
    expect b.hear() == (" world", :finished) and back.hear() == ("", :finished)
    expect ask("counts {ticket}") == "counts opener 11 finished joiner 8 finished"
    expect ask("resume {a_key} 8").starts_with("error no-such-key ")
  })
}

test "both sides may be away at once" {
  with_relay(() => {
    Meeting { a, b, ticket, a_key, b_key } = meet(true, true)
    expect a_key != b_key
    a.send("one")
    b.send("three")
    expect a.hear() == ("three", :open) and b.hear() == ("one", :open)
    a.reset()
    b.reset()

    b_again = resume(b_key, 3, 5)
    b_again.send("!")
    b_again.finish()
    a_again = resume(a_key, 5, 3)
    expect a_again.hear() == ("!", :finished)
    a_again.finish()
    expect b_again.hear() == ("", :finished)
    expect ask("counts {ticket}") == "counts opener 3 finished joiner 6 finished"
  })
}

test "a finish survives a break, and nothing can be added to it" {
  with_relay(() => {
    Meeting { a, b, ticket, a_key, .. } = meet(true, false)
    a.send("hello")
    a.finish()
    expect b.hear() == ("hello", :finished)
    a.reset()
    b.send("bye")
    b.finish()
    wait(1m)
    expect ask("counts {ticket}").ends_with(" sending")

    back = resume(a_key, 0, 5)
    expect back.hear() == ("bye", :finished)
    expect ask("counts {ticket}") == "counts opener 5 finished joiner 3 finished"
    back.reset()
    again = resume(a_key, 1, 5)
    expect again.hear() == ("ye", :finished)
    again.send(each("", "more"))
    again.finish()
    expect b.hear() == ("", :finished)
    expect ask("counts {ticket}") == "counts opener 5 finished joiner 3 finished"
    expect ask("resume {a_key} 3").starts_with("error no-such-key ")
  })
}

test "a refused resume changes nothing, and a good one replaces a live connection" {
  with_relay(() => {
    Meeting { a, b, ticket, a_key, .. } = meet(true, false)
    b.send("abcdef")
    expect a.hear() == ("abcdef", :open)
    for (request, refusal) in [
      ("resume {a_key} 7", "bad-offset"),
      ("resume {a_key} {"9".repeat(30)}", "bad-offset"),
      ("resume {ticket} 0", "no-such-key"),
      ("resume {ticket} {"9".repeat(30)}", "no-such-key"),
      ("resume {a_key[1..]} 0", "no-such-key"),
      ("quit {ticket}", "no-such-key"),
      ("counts {a_key}", "no-such-ticket"),
      ("resume {a_key}", "bad-request"),
      ("resume {a_key} six", "bad-request"),
      ("resume {a_key} -1", "bad-request"),
      ("resume {a_key} +1", "bad-request"),
      ("resume {a_key} 1 1", "bad-request"),
      ("quit {a_key} 0", "bad-request"),
      ("resumable counts {ticket}", "bad-request"),
    ] {
      expect ask(request).starts_with("error {refusal} ")
    }

    b.send("g")
    expect a.hear() == ("g", :open)

    // None of those cost a guess, and this doesn't need one.
    for _ in 0..10 {
      expect call("join x b c d e\n").line().starts_with("error unknown-word ")
    }

    expect ask("join x b c d e").starts_with("error too-many-guesses ")
    back = resume(a_key.upper_ascii(), 7, 0)
    b.send("h")
    expect a.hear() == ("", :reset) and back.hear() == ("h", :open)
  })
}

test "after a write that met a break, a side may resume from any part of it, and no further" {
  with_relay(() => {
    Meeting { a, b, ticket, a_key, .. } = meet(true, false)
    b.send("abc")
    expect a.hear() == ("abc", :open)
    Net.write_some.answer_next(:closed)
    b.send("def")
    wait(1s)
    b.send("gh")
    wait(1s)
    expect ask("resume {a_key} 7").starts_with("error bad-offset ")
    expect ask("counts {ticket}") == "counts opener 0 sending joiner 3 sending"

    received = each(0..=6)
    expect resume(a_key, received, 0).hear() == ("abcdefgh"[received..], :open)
    expect ask("counts {ticket}") == "counts opener 0 sending joiner 8 sending"
  })
}

test "a resume shows how much of a write that met a break was passed on" {
  with_relay(() => {
    Meeting { b, ticket, a_key, a: _a, .. } = meet(true, false)
    Net.write_some.answer_next(:closed)
    b.send("abc")
    wait(1s)
    expect resume(a_key, 3, 0).hear() == ("", :open)
    expect ask("counts {ticket}") == "counts opener 0 sending joiner 3 sending"
  })
}

test "each break gets five minutes afresh" {
  with_relay(() => {
    Meeting { a, b, ticket, a_key, .. } = meet(true, false)
    a.send("hello")
    expect b.hear() == ("hello", :open)
    a.reset()
    for _ in 0..2 {
      wait(4m)
      resume(a_key, 0, 5).reset()
    }

    wait(288s)
    expect ask("resume {a_key} 1").starts_with("error bad-offset ")  // That earns no more time.
    expect b.hear() == ("", :open)
    wait(5s)
    expect ask("counts {ticket}") == "counts opener 5 sending joiner 0 sending"
    wait(2s)
    expect ask("counts {ticket}") == "counts opener 5 broken joiner 0 broken"
    expect b.hear() == ("", :reset)
    expect ask("resume {a_key} 0").starts_with("error no-such-key ")
  })
}

test "quit gives a side up at once, whoever is away" {
  with_relay(() => {
    Meeting { a, b, ticket, a_key, b_key } = meet(true, each(false, true))
    a.send("hello")
    expect b.hear() == ("hello", :open)
    if each(false, true) { a.reset() }
    if b_key != "" and each(false, true) { b.reset() }

    expect ask("quit {a_key}") == "ok"
    expect ask("counts {ticket}") == "counts opener 5 broken joiner 0 broken"
    expect a.hear() == ("", :reset) and b.hear() == ("", :reset)
    for request in ["resume {a_key} 0", "quit {a_key}"] {
      expect ask(request).starts_with("error no-such-key ")
    }

    if b_key != "" {
      expect ask("resume {b_key} 5").starts_with("error no-such-key ")
    }
  })
}

test "what a side sent before it finished still arrives once it has gone" {
  with_relay(() => {
    Meeting { a, b, ticket, a_key, .. } = meet(true, false)
    sent = noise(1, 200_000)
    a.send(sent)
    a.finish()
    wait(1s)
    b.send("x")
    if each(false, true) {
      expect ask("quit {a_key}") == "ok"
    } else {
      a.reset()
      b.send("y")
      wait(6m)
    }

    expect ask("resume {a_key} 0").starts_with("error no-such-key ")
    expect b.bytes() == (sent, :finished)
    counts = ask("counts {ticket}")
    expect counts.starts_with("counts opener 200000 finished ") and counts.ends_with(" broken")
  })
}

test "whichever the relay sees first, a quit keeps a finish that came before it, and makes none" {
  with_relay(() => {
    // The bytes have to reach the relay no later than the quit does.
    Network.set_faults(no_faults)
    Meeting { a, b, ticket, a_key, .. } = meet(true, false)
    (sent, is_finished) = (noise(1, each(0, 5, 200_000)), each(false, true))
    quitter = call("quit {a_key}")
    wait(1s)
    simulate(only: [], () => {
      a.send(sent)
      if is_finished { a.finish() }
      quitter.send("\n")
      expect quitter.line() == "ok"
    })

    (received, ending) = b.bytes()
    counts = ask("counts {ticket}")
    if is_finished {
      expect (received, ending) == (sent, :finished)
      expect counts == "counts opener {sent.size} finished joiner 0 broken"
    } else {
      expect ending == :reset and counts.ends_with(" broken joiner 0 broken")
    }

    expect a.hear() == ("", :reset)
  })
}

test "a quit that races a resume never looks like a finish" {
  with_relay(() => {
    Meeting { b, ticket, a_key, a: _a, .. } = meet(true, false)
    callers = ["resume {a_key} 0", "quit {a_key}"].map(request => call(request))
    wait(1s)
    simulate(only: [], () => {
      for caller in callers { caller.send("\n") }
      wait(1s)
    })

    expect b.hear() == ("", :reset) and callers[1].line() == "ok"
    expect ask("counts {ticket}") == "counts opener 0 broken joiner 0 broken"
  })
}

test "a plain side's break ends the meeting, though its partner is resumable" {
  with_relay(() => {
    Meeting { a, b, ticket, b_key, .. } = meet(false, true)
    if each(false, true) { b.reset() }
    a.send("half")
    wait(1s)
    a.reset()
    expect b.hear().1 == :reset
    expect ask("counts {ticket}").ends_with(" broken joiner 0 broken")
    expect ask("resume {b_key} 0").starts_with("error no-such-key ")
  })
}

test "a side may go back a mebibyte, but not to the start of a long stream" {
  set_time_limit(120s)
  with_relay(() => {
    Meeting { a, b, ticket, a_key, .. } = meet(true, false)
    sent = noise(1, 5_000_000)
    expect tasks.all(() => a.bytes(), () => b.send(sent)).0 == (sent, :open)
    a.reset()

    // What's sent meanwhile doesn't push out what's kept.
    more = noise(2, each(0, 3_000_000))
    (received, _) = tasks.all(
      () => {
        wait(10s)
        expect ask("resume {a_key} 0").starts_with("error bad-offset ")
        resume(a_key, 3_951_424, 0).bytes()
      },
      () => b.send(more),
    )
    expect received == (concat([sent[3_951_424..], more]), :open)
    expect ask("counts {ticket}").contains(" joiner {sent.size + more.size} sending")
  })
}

test "of several callers who resume together, only one holds the place" {
  with_relay(() => {
    Meeting { a, b, a_key, .. } = meet(true, false)
    var callers = simulate(only: [], () => {
      rivals = tasks.map_index(3, _ => call("resume {a_key} 0\n"))
      wait(1s)
      rivals
    })

    callers.push(a)
    b.send("x")
    heard = callers.map(caller => caller.hear())
    expect heard.count(each => each == ("resumed 0\nx", :open)) == 1
    expect heard.count(each => each.1 == :reset and not each.0.contains("x")) == 3
  })
}

test "nothing beyond M is taken from a connection that's replaced while it sends" {
  with_relay(() => {
    Meeting { a, b, a_key, .. } = meet(true, false)
    stale = noise(1, each(10, 1_000_000))
    (back, _) = simulate(
      only: [],
      () => tasks.all(
        () => call("resume {a_key} 0\nnew"),
        () => net.write_counted(a.socket, stale, 1s),
      ),
    )
    taken = back.line().trim_prefix("resumed ").to_int() else panic("expected a count")
    back.finish()
    expect b.bytes() == (concat([stale[..taken], "new"]), :finished)
  })
}

// Sends all of `outgoing` and returns all that arrives. Its first connections are cut off at
// random, and each time it forgets some of what it had received.
fn trade(take first: Caller, key: Str, outgoing: [u8], seed: Int) -> List<u8> {
  var rng = random.new(seed), caller = first, incoming = List<u8>(), taken = 0
  breaks = if key.is_empty() { 0 } else { 4 }
  for _ in 0..breaks {
    _ = net.write_counted(caller.socket, outgoing[taken..].first_items(rng.below(100_000)), 1s)
    for _ in 0..rng.below(3) {
      _ = tasks.limit_waits(1s, () => Net.read(caller.socket, edit incoming, 50_000))
    }

    wait(1ms * rng.below(3))
    if rng.below(2) == 0 { net.reset(caller.socket) }
    wait(500ms * rng.below(3))
    incoming.truncate(incoming.size - rng.below(incoming.size / 4 + 1))
    next = call("resume {key} {incoming.size}\n")
    taken = next.line().trim_prefix("resumed ").to_int() else panic("expected a count")
    caller = next
  }

  _ = tasks.all(
    () => {
      loop {
        outcome = tasks.limit_waits(1m, () => Net.read(caller.socket, edit incoming, 50_000))
        if outcome is :closed { return }
        expect outcome is :ok(_)
      }
    },
    () => {
      caller.send(outgoing[taken..])
      caller.finish()
    },
  )
  incoming
}

test "however often either side resumes, every byte arrives once and in order" (seed: u16) {
  set_time_limit(120s)
  with_relay(() => {
    Meeting { a, b, ticket, a_key, b_key } = meet(seed % 3 != 1, seed % 3 != 2)
    (there, back) = (noise(1, 200_000), noise(2, 150_000))
    var sides: List<(Caller?, List<u8>)> = [(a, []), (b, [])]
    tasks.each(edit sides, (i, side) => {
      caller = side.0.take() else panic("each is taken once")
      side.1 = if i == 0 {
        trade(caller, a_key, there, seed)
      } else {
        trade(caller, b_key, back, Int(seed) + 1)
      }
    })

    expect sides[0].1 == back and sides[1].1 == there
    expect ask("counts {ticket}") == "counts opener 200000 finished joiner 150000 finished"
  })
}

test "a resumable pair may be silent for hours, but not hold up bytes for one" {
  set_time_limit(120s)
  with_relay(() => {
    Meeting { a, b, ticket, .. } = meet(true, each(false, true))
    wait(2h)
    a.send(noise(1, 200_000))
    wait(59m)
    expect ask("counts {ticket}").ends_with(" sending joiner 0 sending")
    wait(2m)
    expect ask("counts {ticket}").ends_with(" broken joiner 0 broken")
    expect a.bytes().1 == :reset and b.bytes().1 == :reset
  })
}

test "bytes that are being sent again never end cleanly when the relay stops" {
  with_relay(() => {
    Meeting { a, b, ticket, a_key, .. } = meet(true, false)
    b.send(noise(1, 300_000))
    b.finish()
    expect a.bytes().1 == :finished
    back = resume(a_key, 0, 0)
    back.finish()
    expect b.hear() == ("", :finished)
    expect ask("counts {ticket}") == "counts opener 0 finished joiner 300000 finished"

    if each(false, true) { send_sigterm() } else { kill() }
    expect back.bytes().1 == :reset
  })
}

test "resumable requests may have any case, hyphens and tabs, and bytes right behind them" {
  with_relay(() => {
    a = call("Resumable-Open\r\nabc")
    code = a.line().trim_prefix("code ")
    a.finish()
    b = call("{"resumable join {code}".replace(" ", "\t")}\nz")
    (ticket, _) = a.joined()
    expect b.joined().0 == ticket
    expect b.hear() == ("abc", :finished) and a.hear() == ("z", :open)
    expect ask("COUNTS {ticket.upper_ascii()}") == "counts opener 3 finished joiner 1 sending"
  })
}

test "a resume may have zeros before its offset, and bytes right behind it" {
  with_relay(() => {
    Meeting { a, b, ticket, a_key, .. } = meet(true, false)
    b.send("abcdef")
    expect a.hear() == ("abcdef", :open)
    a.reset()

    back = call("resume {a_key} 0004\nxy")
    expect back.hear() == ("resumed 0\nef", :open) and b.hear() == ("xy", :open)
    expect ask("counts {ticket}") == "counts opener 2 sending joiner 6 sending"
  })
}

test "a side that was away still gets the bytes of a partner that has finished and quit" {
  with_relay(() => {
    Meeting { a, b, ticket, a_key, b_key } = meet(true, true)
    b.reset()
    a.send("hello")
    a.finish()
    wait(1s)
    expect ask("quit {a_key}") == "ok"
    expect ask("counts {ticket}") == "counts opener 0 sending joiner 0 broken"

    back = resume(b_key, 0, 0)
    expect back.hear() == ("hello", :finished)
    wait(1s)
    expect ask("counts {ticket}") == "counts opener 5 finished joiner 0 broken"
    expect ask("resume {b_key} 5").starts_with("error no-such-key ")
  })
}

test "of two callers who quit with one key together, only one is told ok" {
  with_relay(() => {
    Meeting { b, ticket, a_key, a: _a, .. } = meet(true, false)
    replies = simulate(only: [], () => tasks.map_index(2, _ => call("quit {a_key}\n").line()))
    expect replies.sorted() == ["error no-such-key it's wrong, or its meeting is over", "ok"]
    expect b.hear() == ("", :reset)
    expect ask("counts {ticket}") == "counts opener 0 broken joiner 0 broken"
  })
}

test "a shutdown tells a resumable opener that's waiting, and resets a side whose partner is away" {
  with_relay(() => {
    waiting = call("resumable open\n")
    expect waiting.line().starts_with("code ")
    Meeting { a, b, .. } = meet(true, true)
    a.reset()

    since = checkpoint()
    send_sigterm()
    expect waiting.hear() == ("error shutting-down try again later\n", :finished)
    expect b.hear() == ("", :reset)
    expect since.exit_codes() == [0]
  })
}
