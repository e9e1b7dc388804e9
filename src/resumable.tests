import fake_net { Network, no_faults }
import net
import random
import tasks
import server/scenarios { checkpoint, host, kill, send_sigterm, wait }
import ./callers { Caller, Kind, Meeting, ask, call, meet, noise, resume, with_relay }

with scenarios

test "a side picks up where it broke, from another address" {
  with_relay(() => {
    Meeting { opener, joiner, ticket, opener_key, .. } = meet(:resumable, :plain)
    opener.send("hello")
    joiner.send("abcdef")
    expect opener.hear() == ("abcdef", :open) and joiner.hear() == ("hello", :open)
    opener.reset()
    joiner.send("gh")
    expect ask("counts {ticket}") == "counts opener 5 sending joiner 6 sending"

    back = host("ann").run_function(() => resume(opener_key, 4, 5))
    expect back.hear() == ("efgh", :open)
    back.send(" world")
    back.finish()
    joiner.finish()
    expect joiner.hear() == (" world", :finished) and back.hear() == ("", :finished)
    expect ask("counts {ticket}") == "counts opener 11 finished joiner 8 finished"
    expect ask("resume {opener_key} 8").starts_with("error no-such-key ")
  })
}

test "both sides may be away at once" {
  with_relay(() => {
    Meeting { opener, joiner, ticket, opener_key, joiner_key } = meet(:resumable, :resumable)
    expect opener_key != joiner_key
    opener.send("one")
    joiner.send("three")
    expect opener.hear() == ("three", :open) and joiner.hear() == ("one", :open)
    opener.reset()
    joiner.reset()

    joiner_again = resume(joiner_key, 3, 5)
    joiner_again.send("!")
    joiner_again.finish()
    opener_again = resume(opener_key, 5, 3)
    expect opener_again.hear() == ("!", :finished)
    opener_again.finish()
    expect joiner_again.hear() == ("", :finished)
    expect ask("counts {ticket}") == "counts opener 3 finished joiner 6 finished"
  })
}

test "a finish survives a break, and nothing can be added to it" {
  with_relay(() => {
    Meeting { opener, joiner, ticket, opener_key, .. } = meet(:resumable, :plain)
    opener.send("hello")
    opener.finish()
    expect joiner.hear() == ("hello", :finished)
    opener.reset()
    joiner.send("bye")
    joiner.finish()
    wait(1m)
    expect ask("counts {ticket}").ends_with(" sending")

    back = resume(opener_key, 0, 5)
    expect back.hear() == ("bye", :finished)
    expect ask("counts {ticket}") == "counts opener 5 finished joiner 3 finished"
    back.reset()
    again = resume(opener_key, 1, 5)
    expect again.hear() == ("ye", :finished)
    again.send(each("", "more"))
    again.finish()
    expect joiner.hear() == ("", :finished)
    expect ask("counts {ticket}") == "counts opener 5 finished joiner 3 finished"
    expect ask("resume {opener_key} 3").starts_with("error no-such-key ")
  })
}

test "a refused resume changes nothing, and a good one replaces a live connection" {
  with_relay(() => {
    Meeting { opener, joiner, ticket, opener_key, .. } = meet(:resumable, :plain)
    joiner.send("abcdef")
    expect opener.hear() == ("abcdef", :open)
    for (request, refusal) in [
      ("resume {opener_key} 7", "bad-offset"),
      ("resume {opener_key} {"9".repeat(30)}", "bad-offset"),
      ("resume {ticket} 0", "no-such-key"),
      ("resume {ticket} {"9".repeat(30)}", "no-such-key"),
      ("resume {opener_key[1..]} 0", "no-such-key"),
      ("quit {ticket}", "no-such-key"),
      ("counts {opener_key}", "no-such-ticket"),
      ("resume {opener_key}", "bad-request"),
      ("resume {opener_key} six", "bad-request"),
      ("resume {opener_key} -1", "bad-request"),
      ("resume {opener_key} +1", "bad-request"),
      ("resume {opener_key} 1 1", "bad-request"),
      ("quit {opener_key} 0", "bad-request"),
      ("resumable counts {ticket}", "bad-request"),
    ] {
      expect ask(request).starts_with("error {refusal} ")
    }

    joiner.send("g")
    expect opener.hear() == ("g", :open)

    // None of those cost a guess, and this doesn't need one.
    for _ in 0..10 {
      expect call("join x b c d e\n").line().starts_with("error unknown-word ")
    }

    expect ask("join x b c d e").starts_with("error too-many-guesses ")
    back = resume(opener_key.upper_ascii(), 7, 0)
    joiner.send("h")
    expect opener.hear() == ("", :reset) and back.hear() == ("h", :open)
  })
}

test "after a write that met a break, a side may resume from any part of it, and no further" {
  with_relay(() => {
    Meeting { opener, joiner, ticket, opener_key, .. } = meet(:resumable, :plain)
    joiner.send("abc")
    expect opener.hear() == ("abc", :open)
    Net.write_some.answer_next(:closed)
    joiner.send("def")
    wait(1s)
    joiner.send("gh")
    wait(1s)
    expect ask("resume {opener_key} 7").starts_with("error bad-offset ")
    expect ask("counts {ticket}") == "counts opener 0 sending joiner 3 sending"

    received = each(0..=6)
    expect resume(opener_key, received, 0).hear() == ("abcdefgh"[received..], :open)
    expect ask("counts {ticket}") == "counts opener 0 sending joiner 8 sending"
  })
}

test "a resume shows how much of a write that met a break was passed on" {
  with_relay(() => {
    Meeting { joiner, ticket, opener_key, opener: _opener, .. } = meet(:resumable, :plain)
    Net.write_some.answer_next(:closed)
    joiner.send("abc")
    wait(1s)
    expect resume(opener_key, 3, 0).hear() == ("", :open)
    expect ask("counts {ticket}") == "counts opener 0 sending joiner 3 sending"
  })
}

test "each break gets five minutes afresh" {
  with_relay(() => {
    Meeting { opener, joiner, ticket, opener_key, .. } = meet(:resumable, :plain)
    opener.send("hello")
    expect joiner.hear() == ("hello", :open)
    opener.reset()
    for _ in 0..2 {
      wait(4m)
      resume(opener_key, 0, 5).reset()
    }

    wait(288s)

    // That earns no more time.
    expect ask("resume {opener_key} 1").starts_with("error bad-offset ")
    expect joiner.hear() == ("", :open)
    wait(5s)
    expect ask("counts {ticket}") == "counts opener 5 sending joiner 0 sending"
    wait(2s)
    expect ask("counts {ticket}") == "counts opener 5 broken joiner 0 broken"
    expect joiner.hear() == ("", :reset)
    expect ask("resume {opener_key} 0").starts_with("error no-such-key ")
  })
}

test "quit gives a side up at once, whoever is away" {
  with_relay(() => {
    Meeting { opener, joiner, ticket, opener_key, joiner_key } = meet(:resumable, each(Kind.all))
    opener.send("hello")
    expect joiner.hear() == ("hello", :open)
    if each(false, true) { opener.reset() }
    if joiner_key != "" and each(false, true) { joiner.reset() }

    expect ask("quit {opener_key}") == "ok"
    expect ask("counts {ticket}") == "counts opener 5 broken joiner 0 broken"
    expect opener.hear() == ("", :reset) and joiner.hear() == ("", :reset)
    for request in ["resume {opener_key} 0", "quit {opener_key}"] {
      expect ask(request).starts_with("error no-such-key ")
    }

    if joiner_key != "" {
      expect ask("resume {joiner_key} 5").starts_with("error no-such-key ")
    }
  })
}

test "what a side sent before it finished still arrives once it has gone" {
  with_relay(() => {
    Meeting { opener, joiner, ticket, opener_key, .. } = meet(:resumable, :plain)
    sent = noise(1, 200_000)
    opener.send(sent)
    opener.finish()
    wait(1s)
    joiner.send("x")
    if each(false, true) {
      expect ask("quit {opener_key}") == "ok"
    } else {
      opener.reset()
      joiner.send("y")
      wait(6m)
    }

    expect ask("resume {opener_key} 0").starts_with("error no-such-key ")
    expect joiner.bytes() == (sent, :finished)
    counts = ask("counts {ticket}")
    expect counts.starts_with("counts opener 200000 finished ") and counts.ends_with(" broken")
  })
}

test "whichever the relay sees first, a quit keeps a finish that came before it, and makes none" {
  with_relay(() => {
    // The bytes have to reach the relay no later than the quit does.
    Network.set_faults(no_faults)
    Meeting { opener, joiner, ticket, opener_key, .. } = meet(:resumable, :plain)
    (sent, is_finished) = (noise(1, each(0, 5, 200_000)), each(false, true))
    quitter = call("quit {opener_key}")
    wait(1s)
    simulate(only: [], () => {
      opener.send(sent)
      if is_finished { opener.finish() }
      quitter.send("\n")
      expect quitter.line() == "ok"
    })

    (received, ending) = joiner.bytes()
    counts = ask("counts {ticket}")
    if is_finished {
      expect (received, ending) == (sent, :finished)
      expect counts == "counts opener {sent.size} finished joiner 0 broken"
    } else {
      expect ending == :reset and counts.ends_with(" broken joiner 0 broken")
    }

    expect opener.hear() == ("", :reset)
  })
}

test "a quit that races a resume never looks like a finish" {
  with_relay(() => {
    Meeting { joiner, ticket, opener_key, opener: _opener, .. } = meet(:resumable, :plain)
    callers = ["resume {opener_key} 0", "quit {opener_key}"].map(request => call(request))
    wait(1s)
    simulate(only: [], () => {
      for caller in callers { caller.send("\n") }
      wait(1s)
    })

    expect joiner.hear() == ("", :reset) and callers[1].line() == "ok"
    expect ask("counts {ticket}") == "counts opener 0 broken joiner 0 broken"
  })
}

test "a plain side's break ends the meeting, though its partner is resumable" {
  with_relay(() => {
    Meeting { opener, joiner, ticket, joiner_key, .. } = meet(:plain, :resumable)
    if each(false, true) { joiner.reset() }
    opener.send("half")
    wait(1s)
    opener.reset()
    expect joiner.hear().1 == :reset
    expect ask("counts {ticket}").ends_with(" broken joiner 0 broken")
    expect ask("resume {joiner_key} 0").starts_with("error no-such-key ")
  })
}

test "a side may go back a mebibyte, but not to the start of a long stream" {
  set_time_limit(120s)
  with_relay(() => {
    Meeting { opener, joiner, ticket, opener_key, .. } = meet(:resumable, :plain)
    sent = noise(1, 5_000_000)
    expect tasks.all(() => opener.bytes(), () => joiner.send(sent)).0 == (sent, :open)
    opener.reset()

    // What's sent meanwhile doesn't push out what's kept.
    more = noise(2, each(0, 3_000_000))
    (received, _) = tasks.all(
      () => {
        wait(10s)
        expect ask("resume {opener_key} 0").starts_with("error bad-offset ")
        resume(opener_key, 3_951_424, 0).bytes()
      },
      () => joiner.send(more),
    )
    expect received == (concat([sent[3_951_424..], more]), :open)
    expect ask("counts {ticket}").contains(" joiner {sent.size + more.size} sending")
  })
}

test "of several callers who resume together, only one holds the place" {
  with_relay(() => {
    Meeting { opener, joiner, opener_key, .. } = meet(:resumable, :plain)
    var callers = simulate(only: [], () => {
      rivals = tasks.map_index(3, _ => call("resume {opener_key} 0\n"))
      wait(1s)
      rivals
    })

    callers.push(opener)
    joiner.send("x")
    heard = callers.map(caller => caller.hear())
    expect heard.count(each => each == ("resumed 0\nx", :open)) == 1
    expect heard.count(each => each.1 == :reset and not each.0.contains("x")) == 3
  })
}

test "nothing beyond M is taken from a connection that's replaced while it sends" {
  with_relay(() => {
    Meeting { opener, joiner, opener_key, .. } = meet(:resumable, :plain)
    stale = noise(1, each(10, 1_000_000))
    (back, _) = simulate(
      only: [],
      () => tasks.all(
        () => call("resume {opener_key} 0\nnew"),
        () => net.write_counted(opener.socket, stale, 1s),
      ),
    )
    taken = back.resumed()
    back.finish()
    expect joiner.bytes() == (concat([stale[..taken], "new"]), :finished)
  })
}

// Sends all of `outgoing` and returns all that arrives. Its first connections are cut off at
// random, and each time it forgets some of what it had received.
fn trade_with_breaks(take first: Caller, key: Str, outgoing: [u8], seed: Int) -> List<u8> {
  var rng = random.new(seed), caller = first, incoming = List<u8>(), taken = 0
  breaks = if key.is_empty() { 0 } else { 4 }
  for _ in 0..breaks {
    _ = net.write_counted(caller.socket, outgoing[taken..].first_items(rng.below(100_000)), 1s)
    for _ in 0..rng.below(3) {
      _ = tasks.limit_waits(1s, () => Net.read(caller.socket, edit incoming, 50_000))
    }

    wait(1ms * rng.below(3))
    if rng.below(2) == 0 { net.reset(caller.socket) }
    wait(500ms * rng.below(3))
    incoming.truncate(incoming.size - rng.below(incoming.size / 4 + 1))
    next = call("resume {key} {incoming.size}\n")
    taken = next.resumed()
    caller = next
  }

  _ = tasks.all(
    () => {
      loop {
        outcome = tasks.limit_waits(1m, () => Net.read(caller.socket, edit incoming, 50_000))
        if outcome is :closed { return }
        expect outcome is :ok(_)
      }
    },
    () => {
      caller.send(outgoing[taken..])
      caller.finish()
    },
  )
  incoming
}

test "however often either side resumes, every byte arrives once and in order" (seed: u16) {
  set_time_limit(120s)
  with_relay(() => {
    Meeting { opener, joiner, ticket, opener_key, joiner_key } = match seed % 3 {
      0 => meet(:resumable, :resumable)
      1 => meet(:plain, :resumable)
      else => meet(:resumable, :plain)
    }

    (there, back) = (noise(1, 200_000), noise(2, 150_000))
    var sides: List<(Caller?, List<u8>)> = [(opener, []), (joiner, [])]
    tasks.each(edit sides, (i, side) => {
      caller = side.0.take() else panic("each is taken once")
      side.1 = if i == 0 {
        trade_with_breaks(caller, opener_key, there, seed)
      } else {
        trade_with_breaks(caller, joiner_key, back, Int(seed) + 1)
      }
    })

    expect sides[0].1 == back and sides[1].1 == there
    expect ask("counts {ticket}") == "counts opener 200000 finished joiner 150000 finished"
  })
}

test "a resumable pair may be silent for hours, but not hold up bytes for one" {
  set_time_limit(120s)
  with_relay(() => {
    Meeting { opener, joiner, ticket, .. } = meet(:resumable, each(Kind.all))
    wait(2h)
    opener.send(noise(1, 200_000))
    wait(59m)
    expect ask("counts {ticket}").ends_with(" sending joiner 0 sending")
    wait(2m)
    expect ask("counts {ticket}").ends_with(" broken joiner 0 broken")
    expect opener.bytes().1 == :reset and joiner.bytes().1 == :reset
  })
}

test "bytes that are being sent again never end cleanly when the relay stops" {
  with_relay(() => {
    Meeting { opener, joiner, ticket, opener_key, .. } = meet(:resumable, :plain)
    joiner.send(noise(1, 300_000))
    joiner.finish()
    expect opener.bytes().1 == :finished
    back = resume(opener_key, 0, 0)
    back.finish()
    expect joiner.hear() == ("", :finished)
    expect ask("counts {ticket}") == "counts opener 0 finished joiner 300000 finished"

    if each(false, true) { send_sigterm() } else { kill() }
    expect back.bytes().1 == :reset
  })
}

test "resumable requests may have any case, hyphens and tabs, and bytes right behind them" {
  with_relay(() => {
    opener = call("Resumable-Open\r\nabc")
    code = opener.code()
    opener.finish()
    joiner = call("{"resumable join {code}".replace(" ", "\t")}\nz")
    (ticket, _) = opener.joined()
    expect joiner.joined().0 == ticket
    expect joiner.hear() == ("abc", :finished) and opener.hear() == ("z", :open)
    expect ask("COUNTS {ticket.upper_ascii()}") == "counts opener 3 finished joiner 1 sending"
  })
}

test "a resume may have zeros before its offset, and bytes right behind it" {
  with_relay(() => {
    Meeting { opener, joiner, ticket, opener_key, .. } = meet(:resumable, :plain)
    joiner.send("abcdef")
    expect opener.hear() == ("abcdef", :open)
    opener.reset()

    back = call("resume {opener_key} 0004\nxy")
    expect back.hear() == ("resumed 0\nef", :open) and joiner.hear() == ("xy", :open)
    expect ask("counts {ticket}") == "counts opener 2 sending joiner 6 sending"
  })
}

test "a side that was away still gets the bytes of a partner that has finished and quit" {
  with_relay(() => {
    Meeting { opener, joiner, ticket, opener_key, joiner_key } = meet(:resumable, :resumable)
    joiner.reset()
    opener.send("hello")
    opener.finish()
    wait(1s)
    expect ask("quit {opener_key}") == "ok"
    expect ask("counts {ticket}") == "counts opener 0 sending joiner 0 broken"

    back = resume(joiner_key, 0, 0)
    expect back.hear() == ("hello", :finished)
    wait(1s)
    expect ask("counts {ticket}") == "counts opener 5 finished joiner 0 broken"
    expect ask("resume {joiner_key} 5").starts_with("error no-such-key ")
  })
}

test "of two callers who quit with one key together, only one is told ok" {
  with_relay(() => {
    Meeting { joiner, ticket, opener_key, opener: _opener, .. } = meet(:resumable, :plain)
    replies = simulate(only: [], () => tasks.map_index(2, _ => call("quit {opener_key}\n").line()))
    expect replies.sorted() == ["error no-such-key it's wrong, or its meeting is over", "ok"]
    expect joiner.hear() == ("", :reset)
    expect ask("counts {ticket}") == "counts opener 0 broken joiner 0 broken"
  })
}

test "a shutdown tells a resumable opener that's waiting, and resets a side whose partner is away" {
  with_relay(() => {
    waiting = call("resumable open\n")
    expect waiting.line().starts_with("code ")
    Meeting { opener, joiner, .. } = meet(:resumable, :resumable)
    opener.reset()

    since = checkpoint()
    send_sigterm()
    expect waiting.hear() == ("error shutting-down try again later\n", :finished)
    expect joiner.hear() == ("", :reset)
    expect since.exit_codes() == [0]
  })
}
